// These tests run the real main on a simulated machine.
import sim
import server/scenarios { CommandResult, run_command, start_command }
import ./answers { answer, plain_answer }
import ./samples { in_lines, short_line, wedding }

pub fn with_tool(scene: fn()) {
  scenarios.run(main, autostart: false, files: [("wedding.plan", wedding)], scene)
}

pub fn run_plan(text: Str, count: Int = 1, options: Str = "") -> CommandResult {
  run_command("-n {count} {options}", input: in_lines(text))
}

pub fn refusal(message: Str) -> CommandResult {
  CommandResult { exit_code: 2, stderr: "special: {message}\n" }
}

fn headlines(result: CommandResult) -> List<Text> {
  result.stdout.lines().filter(line => line.contains(". Leave at")).map(line => "{line}")
}

test "offers timings from a file or standard input" with scenarios {
  with_tool(() => {
    result = run_command("wedding.plan")
    expect result.exit_code == 0 and result.stderr == ""
    expect headlines(result).size == 3
    expect run_command("", input: wedding.utf8_lossy()) == result
    expect headlines(run_command("wedding.plan -n 1"))
      == ["1. Leave at 14:12, 12 minutes late, with 25 minutes of waiting."]
  })
}

test "exits with 1 if no timing works" with scenarios {
  with_tool(() => {
    result = run_command("wedding.plan --margin 45")
    expect result.exit_code == 1 and result.stdout.contains("No timing works")
  })
}

test "exits with 2 for input that it can't use" with scenarios {
  with_tool(() => {
    expect run_command("x")
      == CommandResult { exit_code: 2, stderr: "special: \"x\": no such file or folder\n" }
    expect run_command("", input: "place A\nplace B")
      == CommandResult { exit_code: 2, stderr: "special: line 2: expected a section before B\n" }
    expect run_command("", input: "place A\nsection 5\nplace B")
      == CommandResult { exit_code: 2, stderr: "special: 'margin MINUTES' is missing\n" }
    for option in ["-n 0", "--margin -1", "--margin 1440"] {
      expect run_command("wedding.plan {option}").exit_code == 2
    }
  })
}

test "a reader that goes away ends the tool with 141" with scenarios {
  with_tool(() => {
    process = start_command("wedding.plan")
    process.close_output()
    expect process.wait_for_exit(1m) == 141
  })
}

test "a plan is read the same wherever the buffer ends" with scenarios {
  text = wedding.utf8_lossy()
  padding = "\u{feff}#{"é".repeat(each(7700, 7777, 8190, 40_000))}\n"
  expected = plain_answer(text, 3)
  with_tool(() => {
    scenarios.write_file("long.plan", padding + text.trim_end())
    expect run_command("long.plan").stdout == expected
    expect run_command("", input: padding + text).stdout == expected
    expect run_command("", input: padding + text + "oops").stderr.starts_with("special: line 64: ")
  })
}

test "bytes that aren't text are reported before a mistake that's far above them" with scenarios {
  with_tool(() => {
    scenarios.write_file("binary.plan", concat(["oops", "\n".repeat(20_000), [0xff]]))
    expect run_command("binary.plan").stderr == "special: the plan isn't UTF-8 text\n"
  })
}

test "an empty file is a plan with nothing in it" with scenarios {
  with_tool(() => {
    scenarios.write_file("empty.plan", "")
    expect run_command("empty.plan").stderr.contains("the line needs at least one section")
  })
}

test "--margin stands in for the plan's own" with scenarios {
  margin = each(0, 7, 20)
  expected = plain_answer(wedding.utf8_lossy().replace("margin 3", "margin {margin}"), 3)
  with_tool(() => {
    expect run_command("wedding.plan --margin {margin}").stdout == expected
  })
}

// Runs the tool on the first text, and saves the second over it just before one of the tool's file
// operations. Returns none if it doesn't make that many.
fn run_during_save(first: Str, second: Str, operation: Int) -> CommandResult? {
  scenarios.write_file("open.plan", first)
  (result, saved) = sim.pause_at_file_operation(
    operation,
    1m,
    () => run_command("open.plan"),
    _ => scenarios.write_file("open.plan", second),
  )

  if saved is none { none } else { result }
}

test "a train that's moved up the file while it's being read isn't lost" with scenarios {
  line = in_lines("""
    margin 3; place A siding; section 10; place B siding
    special Wedding length 100; leave 12:00 window 12:00; wait 0; stop A 0; stop B 0;
    """)
  goods = "train Goods length 50\nat B 12:00\nat A 12:10\n"
  gap = "\n".repeat(20_000)
  with_tool(() => {
    for operation in 1..=12 {
      result = run_during_save(line + gap + goods, line + goods + gap, operation) else break
      expect result.exit_code != 0
    }
  })
}

// The same plan, with enough blank lines in it to put the buffer's ends anywhere.
fn spaced_out(text: Str) -> Text {
  var lines = text.lines().map(line => "{line}")
  lines.insert(Sim.below(lines.size + 1), "\n".repeat(sim.one_of([0, Sim.below(40_000)])))
  lines.join("\n")
}

test "a plan that's saved during a run is read whole or refused" (_seed: u64) with scenarios {
  (first, second) = (samples.any_plan_text(), samples.any_plan_text())
  with_tool(() => {
    (before, after) = (spaced_out(first), spaced_out(second))
    var operation = 1
    while run_during_save(before, after, operation) is some(result) {
      if result.exit_code == 2 {
        expect result.stdout == "" and result.stderr.contains("changed")
      } else {
        expect result.stdout == answer(first, 3) or result.stdout == answer(second, 3)
      }

      operation += 1
    }

    expect operation > 2
    expect run_command("open.plan").stdout == answer(first, 3)
  })
}

test "however a line ends, the next one is read or the plan is refused" (_seed: u64) {
  text = samples.any_plan_text()
  lines = text.lines()
  at = 1 + Sim.below(lines.size - 1)
  comment = sim.one_of(["", " #", " # a note", "\n# a note"])
  for ending in ["\n", "\r\n", "\r", "\u{b}", "\u{c}", "\u{85}", "\u{2028}", "\u{2029}"] {
    pasted = "{lines[..at].join("\n")}{comment}{ending}{lines[at..].join("\n")}"
    plan = plan_file.read(pasted) catch _ {
      expect not ending.ends_with("\n")
      continue
    }

    expect samples.report_on(plan, 3) == answer(text, 3)
  }
}

const afternoon_run = """
  special Wedding length 100; leave 14:00 window 14:00-15:00; wait 0; stop Ash 0; stop Coombe 0;
  """

fn under_train(keyword: Str, train: Str) -> Text {
  "'{keyword}' is for the special, but is under {train}: a regular train only takes 'at' lines"
}

test "a line that was meant to hold the railcar doesn't go to the special" with scenarios {
  to_birch = "train Railcar length 40; at Ash 13:30; at Birch 13:38;"
  with_tool(() => {
    expect run_plan(short_line() + afternoon_run + to_birch + "depart 14:30;")
      == refusal("line 15: {under_train("depart", "Railcar")}")

    held = "; # It stands in the platform.; wait 52 at Birch;"
    expect run_plan(short_line() + to_birch + held + afternoon_run)
      == refusal("line 12: {under_train("wait", "Railcar")}")
  })
}

test "an afternoon train that's typed as 2:00 isn't put in the small hours" with scenarios {
  from_birch = "train Railcar length 40; at Birch 2:00; at Ash 2:08;"
  with_tool(() => {
    expect run_plan(short_line() + afternoon_run + from_birch)
      == refusal("line 13: '2:00' needs two digits for its hour, on the 24-hour clock")
  })
}

test "the key tells apart two trains that have one letter" with scenarios {
  var trains = "train T1 length 40; at Birch 10:00-10:01; at Coombe 10:02;"
  var stdout = """
    Wedding, against 53 regular trains with a margin of 0 minutes.
    Tried 1 departure (12:40), with waits of up to 0 minutes at each place.

    1. Leave at 12:40, as wanted, with no waiting.
              arr    dep
       Ash    10:05  12:40  stop 155
       Birch  12:48  12:48

    Train graph for timing 1
            10:00          10:30          11:00          11:30          12:00
    Ash     |.#########################################################################
            |              |              |              |              |
            |              |              |              |              |
            |              |              |              |              |
    Birch   A.BC.DE.FG.HI.JK.LM.NO.PQ.RS.TU.VW.XY.Za.bc.de.fg.hi.jk.lm.no.pq.rs.tu.vw.x
            A BC DE FG HI JK LM NO PQ RS TU VW XY Za bc de fg hi jk lm no pq rs tu vw x
            |B  D  F  H  J |L  N  P  R  T |V  X  Z  b  d |f  h  j  l  n |p  r  t  v  x
    Coombe  |B..D..F..H..J.|L..N..P..R..T.|V..X..Z..b..d.|f..h..j..l..n.|p..r..t..v..x.

            12:30
    Ash     ######.........
            |     #
            |      #
            |       #
    Birch   y.zA.....#.....
            y zA
            |z  A
    Coombe  |z..AA.........

    #  Wedding
    A  T1 (Birch 10:00 to Coombe 10:02)

    """
  for index, letter in "BCDEFGHIJKLMNOPQRSTUVWXYZabcdefghijklmnopqrstuvwxyz".bytes {
    (from, to) = if index % 2 == 0 { ("Coombe", "Birch") } else { ("Birch", "Coombe") }
    (leaves, arrives) = (clock.text(603 + 3 * index), clock.text(605 + 3 * index))
    trains.add("train T{index + 2} length 40; at {from} {leaves}; at {to} {arrives};")
    stdout.add("{Char(letter)}  T{index + 2}\n")
  }

  trains.add("train T53 length 40; at Birch 12:36; at Coombe 12:38-12:40;")
  stdout.add("A  T53 (Birch 12:36 to Coombe 12:40)\n")
  stdout.add("+  two trains at a loop. Places with a loop are ruled with dashes.\n")
  request = """
    special Wedding length 100; leave 12:40 window 12:40-12:40; wait 0; stop Ash 155; stop Birch 0
    """
  with_tool(() => {
    expect run_plan(short_line(margin: 0) + trains + request)
      == CommandResult { exit_code: 0, stdout }
  })
}

test "a train's ends are in the key just when it shares its letter" (_seed: u64) {
  set_time_limit(120s)
  var trains = "", ends = Map<Text, Text>(), cancelled: Request? = none
  for number in 0..sim.one_of([52, 53, 54, 58, 110, 120]) {
    // Most are out around midnight, while the special is boarding. The rest aren't drawn.
    start = if Sim.below(25) == 1 { 720 } else { Sim.below(60) - 30 }
    times = [0, 2, 8, 11, 17, 20].map(minutes => clock.text(start + minutes))
    trains.add("train T{number} length 40; at Birch {times[0]}-{times[1]};")
    trains.add("at Coombe {times[2]}-{times[3]}; at Birch {times[4]}-{times[5]};")
    var last = "Birch {times[5]}"
    if cancelled is none and number % 52 < 2 and Sim.below(3) == 1 {
      from = sim.one_of([none, some(clock.time_of_day(start + 11))])
      cancelled = Request { name: "T{number}", from }
      last = "Coombe {times[3]}"
    }

    ends["T{number}"] = " (Birch {times[0]} to {last})"
  }

  request =
    "special Wedding length 100; leave 01:00 window 01:00; wait 0; stop Ash 75; stop Birch 0"
  text = in_lines(short_line() + trains + request)
  given = answer(text, 1, cancelled)
  key = given.lines().filter(line => line.size > 1 and line[1..].starts_with("  T"))
  expect not key.is_empty()
  for line in key {
    name = line[3..].cut(' ').0
    is_shared = key.count(other => other[0] == line[0]) > 1
    expect line[3 + name.size..] == if is_shared { ends[name] } else { "" }
  }

  expect given == plain_answer(text, 1, cancelled)
}
