// The command's options and exit codes. Each other subject has its own file of tests.
import server/scenarios { CommandResult, run_command, start_command }
import ./answers { plain_answer }
import ./samples { in_lines, wedding }

// Lets the scene run the real main, on a simulated machine.
pub fn with_tool(scene: fn()) {
  scenarios.run(main, autostart: false, files: [("wedding.plan", wedding)], scene)
}

pub fn run_plan(text: Str, count: Int = 1, options: Str = "") -> CommandResult {
  run_command("-n {count} {options}", input: in_lines(text))
}

pub fn refusal(message: Str) -> CommandResult {
  CommandResult { exit_code: 2, stderr: "special: {message}\n" }
}

fn headlines(result: CommandResult) -> List<Text> {
  result.stdout.lines().filter(line => line.contains(". Leave at")).map(line => "{line}")
}

test "offers timings from a file or standard input" with scenarios {
  with_tool(() => {
    result = run_command("wedding.plan")
    expect result.exit_code == 0 and result.stderr == ""
    expect headlines(result).size == 3
    expect run_command("", input: wedding.utf8_lossy()) == result
    expect headlines(run_command("wedding.plan -n 1"))
      == ["1. Leave at 14:12, 12 minutes late, with 25 minutes of waiting."]
  })
}

test "exits with 1 if no timing works" with scenarios {
  with_tool(() => {
    result = run_command("wedding.plan --margin 45")
    expect result.exit_code == 1 and result.stdout.contains("No timing works")
  })
}

test "exits with 2 for input that it can't use" with scenarios {
  with_tool(() => {
    expect run_command("x")
      == CommandResult { exit_code: 2, stderr: "special: \"x\": no such file or folder\n" }
    expect run_command("", input: "place A\nplace B")
      == CommandResult { exit_code: 2, stderr: "special: line 2: expected a section before B\n" }
    expect run_command("", input: "place A\nsection 5\nplace B")
      == CommandResult { exit_code: 2, stderr: "special: 'margin MINUTES' is missing\n" }
    for option in ["-n 0", "--margin -1", "--margin 1440"] {
      expect run_command("wedding.plan {option}").exit_code == 2
    }
  })
}

test "a reader that goes away ends the tool with 141" with scenarios {
  with_tool(() => {
    process = start_command("wedding.plan")
    process.close_output()
    expect process.wait_for_exit(1m) == 141
  })
}

test "--margin stands in for the plan's own" with scenarios {
  margin = each(0, 7, 20)
  expected = plain_answer(wedding.utf8_lossy().replace("margin 3", "margin {margin}"), 3)
  with_tool(() => {
    expect run_command("wedding.plan --margin {margin}").stdout == expected
  })
}
