// Fetching the plan: through a small buffer, and while someone else is saving it.
import sim
import server/scenarios { CommandResult, run_command }
import ./answers { answer, plain_answer }
import ./main { with_tool }
import ./samples { in_lines, wedding }

// Runs the tool on the first text, and saves the second over it just before one of the tool's file
// operations. Returns none if it doesn't make that many.
fn run_during_save(first: Str, second: Str, operation: Int) -> CommandResult? {
  scenarios.write_file("open.plan", first)
  (result, saved) = sim.pause_at_file_operation(
    operation,
    1m,
    () => run_command("open.plan"),
    _ => scenarios.write_file("open.plan", second),
  )

  if saved is none { none } else { result }
}

// The same plan, with enough blank lines in it to put the buffer's ends anywhere.
fn spaced_out(text: Str) -> Text {
  var lines = text.lines().map(line => "{line}")
  lines.insert(Sim.below(lines.size + 1), "\n".repeat(sim.one_of([0, Sim.below(40_000)])))
  lines.join("\n")
}

test "an empty file is a plan with nothing in it" with scenarios {
  with_tool(() => {
    scenarios.write_file("empty.plan", "")
    expect run_command("empty.plan").stderr.contains("the line needs at least one section")
  })
}

test "a plan is read the same wherever the buffer ends" with scenarios {
  text = wedding.utf8_lossy()
  padding = "\u{feff}#{"é".repeat(each(7700, 7777, 8190, 40_000))}\n"
  expected = plain_answer(text, 3)
  with_tool(() => {
    scenarios.write_file("long.plan", padding + text.trim_end())
    expect run_command("long.plan").stdout == expected
    expect run_command("", input: padding + text).stdout == expected
    expect run_command("", input: padding + text + "oops").stderr.starts_with("special: line 64: ")
  })
}

test "bytes that aren't text are reported before a mistake that's far above them" with scenarios {
  with_tool(() => {
    scenarios.write_file("binary.plan", concat(["oops", "\n".repeat(20_000), [0xff]]))
    expect run_command("binary.plan").stderr == "special: the plan isn't UTF-8 text\n"
  })
}

test "a train that's moved up the file while it's being read isn't lost" with scenarios {
  line = in_lines("""
    margin 3; place A siding; section 10; place B siding
    special Wedding length 100; leave 12:00 window 12:00; wait 0; stop A 0; stop B 0;
    """)
  goods = "train Goods length 50\nat B 12:00\nat A 12:10\n"
  gap = "\n".repeat(20_000)
  with_tool(() => {
    for operation in 1..=12 {
      result = run_during_save(line + gap + goods, line + goods + gap, operation) else break
      expect result.exit_code != 0
    }
  })
}

test "a plan that's saved during a run is read whole or refused" (_seed: u64) with scenarios {
  (first, second) = (samples.any_plan_text(), samples.any_plan_text())
  with_tool(() => {
    (before, after) = (spaced_out(first), spaced_out(second))
    var operation = 1
    while run_during_save(before, after, operation) is some(result) {
      if result.exit_code == 2 {
        expect result.stdout == "" and result.stderr.contains("changed")
      } else {
        expect result.stdout == answer(first, 3) or result.stdout == answer(second, 3)
      }

      operation += 1
    }

    expect operation > 2
    expect run_command("open.plan").stdout == answer(first, 3)
  })
}
