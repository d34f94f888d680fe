// These tests run the real main on a simulated machine.
import sim
import server/scenarios { CommandResult, run_command, start_command }
import ./answers { answer, plain_answer }
import ./samples { branch_line, in_lines, short_line, wedding }
import ./sidings { no_siding }

pub fn with_tool(scene: fn()) {
  scenarios.run(main, autostart: false, files: [("wedding.plan", wedding)], scene)
}

pub fn run_plan(text: Str, count: Int = 1, options: Str = "") -> CommandResult {
  run_command("-n {count} {options}", input: in_lines(text))
}

pub fn refusal(message: Str) -> CommandResult {
  CommandResult { exit_code: 2, stderr: "special: {message}\n" }
}

fn headlines(result: CommandResult) -> List<Text> {
  result.stdout.lines().filter(line => line.contains(". Leave at")).map(line => "{line}")
}

test "offers timings from a file or standard input" with scenarios {
  with_tool(() => {
    result = run_command("wedding.plan")
    expect result.exit_code == 0 and result.stderr == ""
    expect headlines(result).size == 3
    expect run_command("", input: wedding.utf8_lossy()) == result
    expect headlines(run_command("wedding.plan -n 1"))
      == ["1. Leave at 14:12, 12 minutes late, with 25 minutes of waiting."]
  })
}

test "exits with 1 if no timing works" with scenarios {
  with_tool(() => {
    result = run_command("wedding.plan --margin 45")
    expect result.exit_code == 1 and result.stdout.contains("No timing works")
  })
}

test "exits with 2 for input that it can't use" with scenarios {
  with_tool(() => {
    expect run_command("x")
      == CommandResult { exit_code: 2, stderr: "special: \"x\": no such file or folder\n" }
    expect run_command("", input: "place A\nplace B")
      == CommandResult { exit_code: 2, stderr: "special: line 2: expected a section before B\n" }
    expect run_command("", input: "place A\nsection 5\nplace B")
      == CommandResult { exit_code: 2, stderr: "special: 'margin MINUTES' is missing\n" }
    for option in ["-n 0", "--margin -1", "--margin 1440"] {
      expect run_command("wedding.plan {option}").exit_code == 2
    }
  })
}

test "a reader that goes away ends the tool with 141" with scenarios {
  with_tool(() => {
    process = start_command("wedding.plan")
    process.close_output()
    expect process.wait_for_exit(1m) == 141
  })
}

test "a plan with the wedding's own terms gets the plain version's answer" (_seed: u64) {
  set_time_limit(120s)
  for bare in [samples.any_plan_text(), samples.any_busy_plan_text()] {
    limited = samples.with_any(:limits, bare)
    for text in [limited, samples.with_any(:promises, bare), samples.with_rash_promises(limited)] {
      expect answer(text, 9) == plain_answer(text, 9)
    }
  }
}

test "a long day gets the plain version's answer" (_seed: u64) {
  set_time_limit(120s)
  text = samples.any_long_day_text()
  expect answer(text, 3) == plain_answer(text, 3)
}

test "a plan is read the same wherever the buffer ends" with scenarios {
  text = wedding.utf8_lossy()
  padding = "\u{feff}#{"é".repeat(each(7700, 7777, 8190, 40_000))}\n"
  expected = plain_answer(text, 3)
  with_tool(() => {
    scenarios.write_file("long.plan", padding + text.trim_end())
    expect run_command("long.plan").stdout == expected
    expect run_command("", input: padding + text).stdout == expected
    expect run_command("", input: padding + text + "oops").stderr.starts_with("special: line 64: ")
  })
}

test "bytes that aren't text are reported before a mistake that's far above them" with scenarios {
  with_tool(() => {
    scenarios.write_file("binary.plan", concat(["oops", "\n".repeat(20_000), [0xff]]))
    expect run_command("binary.plan").stderr == "special: the plan isn't UTF-8 text\n"
  })
}

test "an empty file is a plan with nothing in it" with scenarios {
  with_tool(() => {
    scenarios.write_file("empty.plan", "")
    expect run_command("empty.plan").stderr.contains("the line needs at least one section")
  })
}

test "--margin stands in for the plan's own" with scenarios {
  margin = each(0, 7, 20)
  expected = plain_answer(wedding.utf8_lossy().replace("margin 3", "margin {margin}"), 3)
  with_tool(() => {
    expect run_command("wedding.plan --margin {margin}").stdout == expected
  })
}

// Runs the tool on the first text, and saves the second over it just before one of the tool's file
// operations. Returns none if it doesn't make that many.
fn run_during_save(first: Str, second: Str, operation: Int) -> CommandResult? {
  scenarios.write_file("open.plan", first)
  (result, saved) = sim.pause_at_file_operation(
    operation,
    1m,
    () => run_command("open.plan"),
    _ => scenarios.write_file("open.plan", second),
  )

  if saved is none { none } else { result }
}

test "a train that's moved up the file while it's being read isn't lost" with scenarios {
  line = in_lines("""
    margin 3; place A siding; section 10; place B siding
    special Wedding length 100; leave 12:00 window 12:00; wait 0; stop A 0; stop B 0;
    """)
  goods = "train Goods length 50\nat B 12:00\nat A 12:10\n"
  gap = "\n".repeat(20_000)
  with_tool(() => {
    for operation in 1..=12 {
      result = run_during_save(line + gap + goods, line + goods + gap, operation) else break
      expect result.exit_code != 0
    }
  })
}

// The same plan, with enough blank lines in it to put the buffer's ends anywhere.
fn spaced_out(text: Str) -> Text {
  var lines = text.lines().map(line => "{line}")
  lines.insert(Sim.below(lines.size + 1), "\n".repeat(sim.one_of([0, Sim.below(40_000)])))
  lines.join("\n")
}

test "a plan that's saved during a run is read whole or refused" (_seed: u64) with scenarios {
  (first, second) = (samples.any_plan_text(), samples.any_plan_text())
  with_tool(() => {
    (before, after) = (spaced_out(first), spaced_out(second))
    var operation = 1
    while run_during_save(before, after, operation) is some(result) {
      if result.exit_code == 2 {
        expect result.stdout == "" and result.stderr.contains("changed")
      } else {
        expect result.stdout == answer(first, 3) or result.stdout == answer(second, 3)
      }

      operation += 1
    }

    expect operation > 2
    expect run_command("open.plan").stdout == answer(first, 3)
  })
}

test "however a line ends, the next one is read or the plan is refused" (_seed: u64) {
  text = samples.any_plan_text()
  lines = text.lines()
  at = 1 + Sim.below(lines.size - 1)
  comment = sim.one_of(["", " #", " # a note", "\n# a note"])
  for ending in ["\n", "\r\n", "\r", "\u{b}", "\u{c}", "\u{85}", "\u{2028}", "\u{2029}"] {
    pasted = "{lines[..at].join("\n")}{comment}{ending}{lines[at..].join("\n")}"
    plan = plan_file.read(pasted) catch _ {
      expect not ending.ends_with("\n")
      continue
    }

    expect samples.report_on(plan, 3) == answer(text, 3)
  }
}

// The special may wait at Birch for all but a minute of a day. Each test adds the rest of its
// stops.
const goods_day = short_line(
  "Ashwell loop 200 siding",
  "Birch loop 200 siding",
  "Coombe loop 200 siding",
  runs: (10, 10),
  margin: 2,
) + """
  train Goods length 100; at Birch 13:55; at Ashwell 14:06
  special Wedding length 100; leave 14:00 window 14:00-14:10; wait 1439; stop Ashwell 0;
  """

fn impossible(promise: Str, bound: Str) -> CommandResult {
  refusal("Wedding can't {promise}, even with no other trains: the {bound}")
}

test "the first impossible promise is named, with the nearest time" with scenarios {
  with_tool(() => {
    expect run_plan(goods_day + "stop Coombe 0; arrive 14:00-14:19")
      == impossible("arrive at Coombe 14:00-14:19", "earliest is 14:20")
    expect run_plan(goods_day + "wait 5 at Birch; stop Coombe 0; depart 13:00; arrive 14:36")
      == impossible("arrive at Coombe 14:36", "latest is 14:35")

    // It can't wait at its first call or its last, even to keep a promise.
    expect run_plan(goods_day + "water Ashwell 5; arrive 13:57; depart 14:03; stop Coombe 0")
      == impossible("depart from Ashwell 14:03", "latest is 14:02")
    expect run_plan(goods_day + "wait 9 at Coombe; stop Coombe 2; arrive 14:20; depart 14:23")
      == impossible("depart from Coombe 14:23", "latest is 14:22")
  })
}

test "a day late won't do, though the special could wait that long" with scenarios {
  with_tool(() => {
    expect run_plan(goods_day + "stop Birch 0; depart 14:05; stop Coombe 0")
      == impossible("depart from Birch 14:05", "earliest is 14:10")
    expect run_plan(goods_day + "stop Birch 0; depart 14:00; stop Coombe 0")
      == impossible("depart from Birch 14:00", "earliest is 14:10")
    for time in ["02:10", "02:11", "13:59"] {
      expect run_plan(goods_day + "stop Birch 0; depart {time}; stop Coombe 0").exit_code == 0
    }
  })
}

test "any other mistake is reported before an impossible promise" with scenarios {
  plan = goods_day + "stop Coombe 0; arrive 14:00;"
  with_tool(() => {
    expect run_plan(plan.replace("Coombe loop 200 siding", "Coombe"))
      == refusal(no_siding("Wedding ends at Coombe"))
    expect run_plan(plan + "train Ghost length 40") == refusal("Ghost has no times")
  })
}

test "stops in a row are one call, which takes one arrival" with scenarios {
  calls = "stop Birch 5; arrive 14:10-14:20; water Birch 4; arrive 14:15-14:25; stop Coombe 0"
  with_tool(() => {
    expect run_plan(goods_day + calls) == refusal("line 17: 'arrive' has already been given")
  })
}

const valley_line = """
  margin 3; place Ashwell loop 180 siding; section 8 8; place Birch; section 6 5
  place Coombe loop 140; section 10 9; place Dray loop 90 siding; section 7 7
  place Eastleigh loop 160;
  """

const valley_trains = """
  train Noon length 130; at Ashwell 12:15-12:30; at Birch 12:37-12:38; at Coombe 12:44-12:50
  at Dray 12:59; at Eastleigh 13:06-13:25; at Dray 13:32; at Coombe 13:41-13:50
  at Birch 13:55-13:56; at Ashwell 14:03-14:15
  train Railcar length 40; at Ashwell 13:20-13:30; at Birch 13:36-13:37; at Coombe 13:42-13:45
  at Dray 13:53-13:54; at Eastleigh 14:00-14:12; at Dray 14:18-14:19; at Coombe 14:27-14:29
  at Birch 14:34-14:35; at Ashwell 14:41-14:50
  train Teatime length 130; at Ashwell 14:35-14:50; at Birch 14:57-14:58; at Coombe 15:04-15:10
  at Dray 15:19; at Eastleigh 15:26-15:45; at Dray 15:52; at Coombe 16:01-16:10
  at Birch 16:15-16:16; at Ashwell 16:23-16:35
  train Ballast length 150; at Dray 23:30-23:50; at Coombe 00:05; at Birch 00:13; at Ashwell 00:25;
  """

test "a wait moves to a place that allows it" with scenarios {
  request = """
    special Wedding length 110; leave 14:00 window 13:00-15:30; wait 20; wait 0 at Dray
    wait 0 at Birch; stop Ashwell 10; water Coombe 6; stop Eastleigh 15; stop Ashwell 5;
    """
  stdout = """
    Wedding, against 4 regular trains with a margin of 3 minutes.
    Tried 151 departures (13:00-15:30), with waits of up to 20 minutes at each place, but 0 at Birch, 0 at Dray.

    1. Leave at 14:12, 12 minutes late, with 25 minutes of waiting.
                  arr    dep
       Ashwell    14:02  14:12  stop 10, meets Noon
       Birch      pass   14:20
       Coombe     14:26  14:37  water 6, wait 5, meets Railcar
       Dray       pass   14:47
       Eastleigh  14:54  15:29  stop 15, wait 20, meets Teatime
       Dray       pass   15:36
       Coombe     pass   15:45
       Birch      pass   15:50
       Ashwell    15:58  16:03  stop 5

    2. Leave at 15:05, 65 minutes late, with 8 minutes of waiting.
                  arr    dep
       Ashwell    14:55  15:05  stop 10
       Birch      pass   15:13
       Coombe     15:19  15:25  water 6
       Dray       pass   15:35
       Eastleigh  15:42  15:57  stop 15, meets Teatime
       Dray       pass   16:04
       Coombe     16:13  16:21  wait 8
       Birch      pass   16:26
       Ashwell    16:34  16:39  stop 5, meets Teatime

    Train graph for timing 1
               14:00          14:30          15:00          15:30          16:00
    Ashwell    |++++++A-------|-CCC++++++----|--------------|-------------###---------CCCC
               A      #       |   B      C   |              |            # |         C
               A       #      |   B       C  |              |           #  |         C
               |        #     |  B        C  |              |          #   |        C
    Birch      |.........#....|.B..........CC|..............|.........#....|......CC......
               |          #   |B             C              |        #     |     C
               |           #  B              |C             |       #      |     C
    Coombe     |------------++####-----------|-CCCC---------|------#-------CCCCCC---------
               |           B  |   #          |     C        |     #       C|
               |          B   |    #         |      C       |    #       C |
               |          B   |     #        |      C       |    #       C |
               |         B    |      #       |       C      |   #       C  |
    Dray       |--------B-----|-------#------|--------C-----|--#-------C---|--------------
               |       B      |        #     |         C    |##      CC    |
               |      B       |         ##   |          CC  #       C      |
    Eastleigh  BBBBBBB--------|-----------################++CCCCCCCC-------|--------------

    #  Wedding
    A  Noon
    B  Railcar
    C  Teatime
    +  two trains at a loop. Places with a loop are ruled with dashes.

    """

  with_tool(() => {
    expect run_plan(valley_line + valley_trains + request, count: 2)
      == CommandResult { exit_code: 0, stdout }
  })
}

test "the special stands longer to keep a promise, where it may" with scenarios {
  request = """
    special Wedding length 110; leave 14:00 window 13:00-15:30; wait 20; wait 75 at Eastleigh
    wait 0 at Dray; wait 0 at Birch; stop Ashwell 10; water Coombe 6; stop Eastleigh 15
    depart 15:50-16:15; arrive 14:30-15:00; stop Ashwell 5; arrive 16:00-16:34;
    """
  stdout = """
    Wedding, against 4 regular trains with a margin of 3 minutes.
    Tried 151 departures (13:00-15:30), with waits of up to 20 minutes at each place, but 0 at Birch, 0 at Dray, 75 at Eastleigh.
    Must arrive at Eastleigh 14:30-15:00.
    Must depart from Eastleigh 15:50-16:15.
    Must arrive at Ashwell 16:00-16:34.

    1. Leave at 14:12, 12 minutes late, with 61 minutes of waiting.
                  arr    dep
       Ashwell    14:02  14:12  stop 10, meets Noon
       Birch      pass   14:20
       Coombe     14:26  14:32  water 6, meets Railcar
       Dray       pass   14:42
       Eastleigh  14:49  15:57  stop 15, wait 53, meets Teatime
       Dray       pass   16:04
       Coombe     16:13  16:21  wait 8
       Birch      pass   16:26
       Ashwell    16:34  16:39  stop 5, meets Teatime

    Train graph for timing 1
               14:00          14:30          15:00          15:30          16:00
    Ashwell    |++++++A-------|-CCC++++++----|--------------|--------------|----------CCCC
               A      #       |   B      C   |              |              |         C
               A       #      |   B       C  |              |              |         C
               |        #     |  B        C  |              |              |        C    #
    Birch      |.........#....|.B..........CC|..............|..............|......CC....#.
               |          #   |B             C              |              |     C     #
               |           #  B              |C             |              |     C    #
    Coombe     |------------++##-------------|-CCCC---------|--------------CCCCCC#####----
               |           B  | #            |     C        |             C|    #
               |          B   |  #           |      C       |            C |   #
               |          B   |   #          |      C       |            C |   #
               |         B    |    #         |       C      |           C  |  #
    Dray       |--------B-----|-----#--------|--------C-----|----------C---|-#------------
               |       B      |      #       |         C    |        CC    ##
               |      B       |       #      |          CC  |       C     #|
    Eastleigh  BBBBBBB--------|--------###################++++++++++######-|--------------

               16:30
    Ashwell    CC+##----------
               |#
               #
               |
    Birch      |..............
               |
               |
    Coombe     |--------------
               |
               |
               |
               |
    Dray       |--------------
               |
               |
    Eastleigh  |--------------

    #  Wedding
    A  Noon
    B  Railcar
    C  Teatime
    +  two trains at a loop. Places with a loop are ruled with dashes.

    """

  with_tool(() => {
    expect run_plan(valley_line + valley_trains + request, count: 3)
      == CommandResult { exit_code: 0, stdout }
  })
}

test "a miss keeps the promises" with scenarios {
  request = """
    special Wedding length 110; leave 14:00 window 13:00-15:30; wait 20; stop Ashwell 10
    water Coombe 6; stop Eastleigh 15; stop Ashwell 5; arrive 15:30-15:55;
    """
  stdout = """
    Wedding, against 4 regular trains with a margin of 3 minutes.
    Tried 151 departures (13:00-15:30), with waits of up to 20 minutes at each place.
    Must arrive at Ashwell 15:30-15:55.

    No timing works. These are the nearest misses, and none of them is safe to run.

    1. Leave at 14:12, 12 minutes late, wait 11 at Dray. It overlaps by 3 minutes, and is blocked by:
       Teatime, at Dray 15:19 (special 15:11-15:22): a train of 130 m won't fit the 90 m loop

    2. Leave at 14:13, 13 minutes late, wait 10 at Dray. It overlaps by 4 minutes, and is blocked by:
       Railcar, Coombe to Birch 14:29-14:34 (special 14:21-14:27)
       Teatime, at Dray 15:19 (special 15:12-15:22): a train of 130 m won't fit the 90 m loop

    """

  with_tool(() => {
    expect run_plan(valley_line + valley_trains + request, count: 2)
      == CommandResult { exit_code: 1, stdout }
  })
}

test "promises and limits hold across midnight" with scenarios {
  request = """
    train Ballast length 140; at Dray 23:30-23:50; at Coombe 00:05; at Birch 00:13
    at Ashwell 00:25
    special Wedding length 90; leave 23:50 window 23:20-00:40; wait 20; wait 40 at Coombe
    wait 30 at Ashwell; stop Ashwell 10; stop Coombe 15; arrive 23:50-00:10; stop Ashwell 5
    arrive 00:45;
    """
  stdout = """
    Wedding, against 1 regular train with a margin of 3 minutes.
    Tried 81 departures (23:20-00:40), with waits of up to 20 minutes at each place, but 30 at Ashwell, 40 at Coombe.
    Must arrive at Coombe 23:50-00:10.
    Must arrive at Ashwell 00:45.

    1. Leave at 23:48, 2 minutes early, with 15 minutes of waiting.
                arr    dep
       Ashwell  23:38  23:48  stop 10
       Birch    pass   23:56
       Coombe   00:02  00:17  stop 15, meets Ballast
       Birch    00:22  00:37  wait 15
       Ashwell  00:45  00:50  stop 5

    Train graph for timing 1
               23:30          00:00          00:30
    Ashwell    |---######-----|-----------A--|------####----
               |         #    |         AA   |     #
               |          #   |        A     |    #
               |           #  |      AA      |   #
    Birch      |............#.|.....A....########...........
               |             #|   AA    #    |
               |              #  A     #     |
    Coombe     |--------------|#+######------|--------------
               |              AA             |
               |             A|              |
               |           AA |              |
               |          A   |              |
    Dray       AAAAAAAAAAA----|--------------|--------------
               |              |              |
               |              |              |
    Eastleigh  |--------------|--------------|--------------

    #  Wedding
    A  Ballast
    +  two trains at a loop. Places with a loop are ruled with dashes.

    """

  with_tool(() => {
    expect run_plan(valley_line + request, count: 3) == CommandResult { exit_code: 0, stdout }
  })
}

test "the special isn't offered a path that's a day late" with scenarios {
  request = "stop Coombe 0; arrive 14:15-14:25"
  stdout = """
    Wedding, against 1 regular train with a margin of 2 minutes.
    Tried 11 departures (14:00-14:10), with waits of up to 1,439 minutes at each place.
    Must arrive at Coombe 14:15-14:25.

    No timing works. These are the nearest misses, and none of them is safe to run.

    1. Leave at 14:05, 5 minutes late. It overlaps by 3 minutes, and is blocked by:
       Goods, Birch to Ashwell 13:55-14:06 (special 14:05-14:15)

    """

  with_tool(() => {
    expect run_plan(goods_day + request, count: 3) == CommandResult { exit_code: 1, stdout }
  })
}

test "a promise that needs a longer wait than is allowed is refused" with scenarios {
  request = """
    special Wedding length 110; leave 14:00 window 13:00-15:30; wait 20; stop Ashwell 10
    water Coombe 6; stop Eastleigh 15; arrive 14:30-15:00; depart 15:50-16:15; stop Ashwell 5;
    """
  with_tool(() => {
    expect run_plan(valley_line + valley_trains + request)
      == impossible("depart from Eastleigh 15:50-16:15", "latest is 15:35")
  })
}

const branch_day = branch_line + """
  train Railcar length 40; at Ashwell 13:20-13:30; at Birch 13:36-13:37; at Coombe 13:42-13:58
  at Birch 14:03-14:04; at Ashwell 14:10-14:15
  train Goods length 120; at Coombe 14:20-14:25; at Birch 14:33; at Ashwell 14:43-14:45
  special Wedding length 110; leave 14:00 window 13:55-14:05; wait 5; stop Ashwell 5; stop Coombe 5;
  """

test "a cancelled train isn't in the way, counted or drawn" with scenarios {
  stdout = """
    Wedding, against 1 regular train with a margin of 3 minutes.
    Tried 11 departures (13:55-14:05), with waits of up to 5 minutes at each place.
    Supposing that Railcar is cancelled.

    1. Leave at 14:00, as wanted, with no waiting.
                arr    dep
       Ashwell  13:55  14:00  stop 5
       Birch    pass   14:08
       Coombe   14:14  14:19  stop 5, meets Goods

    Train graph for timing 1
             13:30          14:00
    Ashwell  |-----------####--------------
             |              |#
             |              | #
             |              |  #
    Birch    |..............|...#..........
             |              |    #        A
             |              |     #      A
    Coombe   |--------------|------###AAA--

    #  Wedding
    A  Goods
    +  two trains at a loop. Places with a loop are ruled with dashes.

    """

  with_tool(() => {
    expect run_plan(branch_day).exit_code == 1
    for options in ["--cancel Railcar", "--cancel Goods --cancel Railcar"] {
      expect run_plan(branch_day, options: options) == CommandResult { exit_code: 0, stdout }
    }
  })
}

test "the name to cancel has to be exactly that of one regular train" with scenarios {
  with_tool(() => {
    for name in ["Wedding", "railcar", "Rail", "Railcar ", ""] {
      expect run_plan(branch_day, options: "--cancel '{name}'")
        == refusal("no regular train is called '{name}'")
    }

    twins = branch_day.replace("Goods", "Railcar")
    for options in ["--cancel Railcar", "--cancel Railcar --from 13:58"] {
      expect run_plan(twins, options: options) == refusal("more than one train is called 'Railcar'")
    }

    // Other trains may still share a name, and the special may share this one.
    others = twins.replace("Wedding", "Owl") + "train Owl length 40; at Birch 02:00"
    expect run_plan(others, options: "--cancel Owl").stdout.contains("that Owl is cancelled")
  })
}

test "a plan's mistakes come first, even those of the train that's cancelled" with scenarios {
  options = "--cancel {each("Railcar", "Nobody", "Railcar --from 13:58", "Railcar --from 13:42")}"
  with_tool(() => {
    expect run_plan(branch_day.replace("at Birch 14:03-14:04;", ""), options: options) == refusal(
      "line 11: Ashwell isn't next to Coombe: give a time at every place that the train passes"
    )
    expect run_plan(branch_day.replace("180 siding", "180"), options: options)
      == refusal(no_siding("Railcar begins at Ashwell"))
    expect run_plan(branch_day + "arrive 14:00", options: options)
      == impossible("arrive at Coombe 14:00", "earliest is 14:09")
  })
}

test "a plan with a cancellation gets the plain version's answer" (_seed: u64) {
  set_time_limit(120s)
  small = samples.with_any(sim.one_of(samples.Terms.all), samples.any_plan_text())
  for text in [small, samples.any_busy_plan_text()] {
    request = samples.any_request(text)
    expect answer(text, 9, request) == plain_answer(text, 9, request)
  }
}

test "a train that's cut short is counted, and drawn as far as it runs" with scenarios {
  stdout = """
    Wedding, against 2 regular trains with a margin of 3 minutes.
    Tried 11 departures (13:55-14:05), with waits of up to 5 minutes at each place.
    Must arrive at Coombe 14:15-14:30.
    Supposing that Railcar ends at Coombe at 13:58.

    1. Leave at 14:01, 1 minute late, with no waiting.
                arr    dep
       Ashwell  13:56  14:01  stop 5
       Birch    pass   14:09
       Coombe   14:15  14:20  stop 5, meets Goods

    Train graph for timing 1
             13:30          14:00
    Ashwell  A------------###--------------
             |A             |#
             | A            | #
             | A            |  #
    Birch    |..A...........|...#..........
             |   A          |    #        B
             |    A         |     #      B
    Coombe   |-----AAAAAAAAA|------###+BB--

    #  Wedding
    A  Railcar
    B  Goods
    +  two trains at a loop. Places with a loop are ruled with dashes.

    """

  with_tool(() => {
    for times in ["--from 13:58", "--from 14:04 --from 13:58", "--from noon --from 13:58"] {
      expect run_plan(branch_day + "arrive 14:15-14:30", options: "{times} --cancel Railcar")
        == CommandResult { exit_code: 0, stdout }
    }
  })
}

test "a train that's cut short holds its last place until then, and for the margin" with scenarios {
  plan = branch_line + """
    train Railcar length 40; at Coombe 13:40-13:45; at Birch 13:50-14:04; at Ashwell 14:10-14:15
    special Wedding length 110; leave 13:58 window 13:58-13:58; wait 0; stop Ashwell 5
    stop Coombe 5
    """
  stdout = """
    Wedding, against 1 regular train with a margin of 3 minutes.
    Tried 1 departure (13:58), with waits of up to 0 minutes at each place.
    Supposing that Railcar ends at Birch at 14:04.

    No timing works. These are the nearest misses, and none of them is safe to run.

    1. Leave at 13:58, as wanted. It overlaps by 1 minute, and is blocked by:
       Railcar, at Birch 13:50-14:04 (special 14:06): there's no loop

    """

  options = "--cancel Railcar --from 14:04"
  with_tool(() => {
    expect run_plan(plan, 3, options) == CommandResult { exit_code: 1, stdout }
    expect run_plan(plan, 3, "{options} --margin 2").exit_code == 0
  })
}

test "a train may be cut short after midnight, where it doesn't stop" with scenarios {
  plan = branch_line + """
    train Ballast length 150; at Coombe 23:40-23:52; at Birch 00:05; at Ashwell 00:17-00:25
    special Wedding length 110; leave 23:58 window 23:55-00:10; wait 0; stop Ashwell 5
    stop Coombe 5
    """
  stdout = """
    Wedding, against 1 regular train with a margin of 3 minutes.
    Tried 16 departures (23:55-00:10), with waits of up to 0 minutes at each place.
    Supposing that Ballast ends at Birch at 00:05.

    1. Leave at 00:00, 2 minutes late, with no waiting.
                arr    dep
       Ashwell  23:55  00:00  stop 5
       Birch    pass   00:08
       Coombe   00:14  00:19  stop 5

    Train graph for timing 1
             23:30          00:00
    Ashwell  |-----------####--------------
             |              |#
             |              | #
             |              |  #
    Birch    |..............|.A.#..........
             |             AAA   #
             |           AA |     #
    Coombe   |----AAAAAAA---|------###-----

    #  Wedding
    A  Ballast
    +  two trains at a loop. Places with a loop are ruled with dashes.

    """

  with_tool(() => {
    expect run_plan(plan, options: "--cancel Ballast --from 00:05")
      == CommandResult { exit_code: 0, stdout }
  })
}

test "a train's very last time cancels nothing" with scenarios {
  with_tool(() => {
    as_booked = run_plan(branch_day, 9)
    heading = "each place.\nSupposing that Railcar ends at Ashwell at 14:15.\n"
    expect run_plan(branch_day, 9, "--cancel Railcar --from 14:15")
      == CommandResult { ..as_booked, stdout: as_booked.stdout.replace("each place.\n", heading) }
  })
}

test "--from has to be one of that train's own departures" with scenarios {
  with_tool(() => {
    // These are its arrivals, a minute while it stands, and a departure of the Goods.
    for time in ["13:42", "14:10", "13:50", "14:25"] {
      expect run_plan(branch_day, options: "--cancel Railcar --from {time}")
        == refusal("Railcar has no departure at {time}")
    }
  })
}

test "--from needs --cancel, and a time that a plan would accept" with scenarios {
  with_tool(() => {
    alone = run_plan(branch_day, options: "--from 13:58")
    expect alone.exit_code == 2 and alone.stdout == ""
    expect alone.stderr.contains("--from needs --cancel")

    for time in ["24:00", "2:00", "0:05", "13:60", "1358", "13:58:00", "13:42-13:58", ""] {
      result = run_plan("not a plan", options: "--cancel Railcar --from '{time}'")
      expect result.exit_code == 2 and result.stdout == ""
      expect result.stderr.contains("has to be a time from 00:00 to 23:59")
    }
  })
}

test "a train isn't cut short where it couldn't leave the line, even at a loop" with scenarios {
  plan = branch_day.replace("Birch siding", each("Birch", "Birch loop 200"))
  remedy = "cancel it from another departure, or add 'siding' to the place"
  with_tool(() => {
    for time in ["13:37", "14:04"] {
      expect run_plan(plan, options: "--cancel Railcar --from {time}")
        == refusal("Railcar ends at Birch, which has no siding: {remedy}")
    }

    for options in ["--cancel Railcar", "--cancel Railcar --from 13:58"] {
      expect run_plan(plan, options: options).exit_code == 0
    }
  })
}

const afternoon_run = """
  special Wedding length 100; leave 14:00 window 14:00-15:00; wait 0; stop Ash 0; stop Coombe 0;
  """

fn under_train(keyword: Str, train: Str) -> Text {
  "'{keyword}' is for the special, but is under {train}: a regular train only takes 'at' lines"
}

test "a line that was meant to hold the railcar doesn't go to the special" with scenarios {
  to_birch = "train Railcar length 40; at Ash 13:30; at Birch 13:38;"
  with_tool(() => {
    expect run_plan(short_line() + afternoon_run + to_birch + "depart 14:30;")
      == refusal("line 15: {under_train("depart", "Railcar")}")

    held = "; # It stands in the platform.; wait 52 at Birch;"
    expect run_plan(short_line() + to_birch + held + afternoon_run)
      == refusal("line 12: {under_train("wait", "Railcar")}")
  })
}

test "an afternoon train that's typed as 2:00 isn't put in the small hours" with scenarios {
  from_birch = "train Railcar length 40; at Birch 2:00; at Ash 2:08;"
  with_tool(() => {
    expect run_plan(short_line() + afternoon_run + from_birch)
      == refusal("line 13: '2:00' needs two digits for its hour, on the 24-hour clock")
  })
}

const all_day = "special Wedding length 100; leave 09:00 window 08:00-23:00; wait 0; stop Ash 0;"

test "a promise may be kept at the far end of a wide window" with scenarios {
  stdout = """
    Wedding, against 0 regular trains with a margin of 3 minutes.
    Tried 901 departures (08:00-23:00), with waits of up to 0 minutes at each place.
    Must arrive at Coombe 22:00.

    1. Leave at 21:46, 766 minutes late, with no waiting.
               arr    dep
       Ash     21:46  21:46
       Birch   pass   21:54
       Coombe  22:00  22:00

    Train graph for timing 1
            21:30          22:00
    Ash     |.......#......|..............
            |        #     |
            |         #    |
            |          #   |
    Birch   |...........#..|..............
            |            # |
            |             #|
    Coombe  |..............#..............

    #  Wedding
    +  two trains at a loop. Places with a loop are ruled with dashes.

    """

  with_tool(() => {
    expect run_plan(short_line() + all_day + "stop Coombe 0; arrive 22:00")
      == CommandResult { exit_code: 0, stdout }
  })
}

test "a promise may be kept by a stay of over 12 hours" with scenarios {
  plan = """
    margin 3; place Ash siding; section 20 20; place Hall loop 200
    special Wedding length 100; leave 10:00 window 09:45-10:15; wait 10; wait 800 at Hall
    stop Ash 10; stop Hall 15; depart 23:00; stop Ash 5
    """
  offer = """
    Wedding, against 0 regular trains with a margin of 3 minutes.
    Tried 31 departures (09:45-10:15), with waits of up to 10 minutes at each place, but 800 at Hall.
    Must depart from Hall 23:00.

    1. Leave at 10:15, 15 minutes late, with 730 minutes of waiting.
             arr    dep
       Ash   10:05  10:15  stop 10
       Hall  10:35  23:00  stop 15, wait 730
       Ash   23:20  23:25  stop 5

    Train graph for timing 1
    """

  with_tool(() => {
    result = run_plan(plan)
    expect result.exit_code == 0 and result.stdout.starts_with(offer)
    expect result.stdout == plain_answer(in_lines(plan), 1)
  })
}

test "a later promise can settle the day of an earlier one's whole span" with scenarios {
  to_ash = "train Railcar length 40; at Birch 21:35; at Ash 21:43;"
  promised = "depart 21:00-09:30; stop Coombe 0; arrive 21:50-22:10"
  stdout = """
    Wedding, against 1 regular train with a margin of 3 minutes.
    Tried 901 departures (08:00-23:00), with waits of up to 0 minutes at each place.
    Must depart from Ash 21:00-09:30.
    Must arrive at Coombe 21:50-22:10.

    1. Leave at 21:46, 766 minutes late, with no waiting.
               arr    dep
       Ash     21:46  21:46
       Birch   pass   21:54
       Coombe  22:00  22:00

    Train graph for timing 1
            21:30          22:00
    Ash     |.....A.#......|..............
            |    A   #     |
            |   A     #    |
            |  A       #   |
    Birch   |.A.........#..|..............
            |            # |
            |             #|
    Coombe  |..............#..............

    #  Wedding
    A  Railcar
    +  two trains at a loop. Places with a loop are ruled with dashes.

    """

  with_tool(() => {
    expect run_plan(short_line() + to_ash + all_day + promised)
      == CommandResult { exit_code: 0, stdout }
  })
}

test "a promise that can be kept isn't blamed for one that can't" with scenarios {
  with_tool(() => {
    expect run_plan(short_line() + all_day + "stop Coombe 0; arrive 22:00; depart 22:30")
      == impossible("depart from Coombe 22:30", "latest is 22:00")
  })
}

test "a refusal gives the nearer bound by the clock, or the latest of two as near" with scenarios {
  (window, time, bound) = each(
    ("08:00-23:00", "03:44", "latest is 23:14"),
    ("08:00-23:00", "03:45", "earliest is 08:14"),
    ("09:00", "21:14", "latest is 09:14"),
    ("09:00", "21:15", "earliest is 09:14"),
  )
  request = all_day.replace("08:00-23:00", window) + "stop Coombe 0; arrive {time}"
  with_tool(() => {
    expect run_plan(short_line() + request) == impossible("arrive at Coombe {time}", bound)
  })
}

test "a promise that would be a day late gets the earliest, if the latest is nearer"
    with scenarios {
  with_tool(() => {
    expect run_plan(short_line() + all_day + "wait 531 at Birch; stop Coombe 0; arrive 08:05")
      == impossible("arrive at Coombe 08:05", "earliest is 08:14")
  })
}

test "the key tells apart two trains that have one letter" with scenarios {
  var trains = "train T1 length 40; at Birch 10:00-10:01; at Coombe 10:02;"
  var stdout = """
    Wedding, against 53 regular trains with a margin of 0 minutes.
    Tried 1 departure (12:40), with waits of up to 0 minutes at each place.

    1. Leave at 12:40, as wanted, with no waiting.
              arr    dep
       Ash    10:05  12:40  stop 155
       Birch  12:48  12:48

    Train graph for timing 1
            10:00          10:30          11:00          11:30          12:00
    Ash     |.#########################################################################
            |              |              |              |              |
            |              |              |              |              |
            |              |              |              |              |
    Birch   A.BC.DE.FG.HI.JK.LM.NO.PQ.RS.TU.VW.XY.Za.bc.de.fg.hi.jk.lm.no.pq.rs.tu.vw.x
            A BC DE FG HI JK LM NO PQ RS TU VW XY Za bc de fg hi jk lm no pq rs tu vw x
            |B  D  F  H  J |L  N  P  R  T |V  X  Z  b  d |f  h  j  l  n |p  r  t  v  x
    Coombe  |B..D..F..H..J.|L..N..P..R..T.|V..X..Z..b..d.|f..h..j..l..n.|p..r..t..v..x.

            12:30
    Ash     ######.........
            |     #
            |      #
            |       #
    Birch   y.zA.....#.....
            y zA
            |z  A
    Coombe  |z..AA.........

    #  Wedding
    A  T1 (Birch 10:00 to Coombe 10:02)

    """
  for index, letter in "BCDEFGHIJKLMNOPQRSTUVWXYZabcdefghijklmnopqrstuvwxyz".bytes {
    (from, to) = if index % 2 == 0 { ("Coombe", "Birch") } else { ("Birch", "Coombe") }
    (leaves, arrives) = (clock.text(603 + 3 * index), clock.text(605 + 3 * index))
    trains.add("train T{index + 2} length 40; at {from} {leaves}; at {to} {arrives};")
    stdout.add("{Char(letter)}  T{index + 2}\n")
  }

  trains.add("train T53 length 40; at Birch 12:36; at Coombe 12:38-12:40;")
  stdout.add("A  T53 (Birch 12:36 to Coombe 12:40)\n")
  stdout.add("+  two trains at a loop. Places with a loop are ruled with dashes.\n")
  request = """
    special Wedding length 100; leave 12:40 window 12:40-12:40; wait 0; stop Ash 155; stop Birch 0
    """
  with_tool(() => {
    expect run_plan(short_line(margin: 0) + trains + request)
      == CommandResult { exit_code: 0, stdout }
  })
}

test "a train's ends are in the key just when it shares its letter" (_seed: u64) {
  set_time_limit(120s)
  var trains = "", ends = Map<Text, Text>(), cancelled: Request? = none
  for number in 0..sim.one_of([52, 53, 54, 58, 110, 120]) {
    // Most are out around midnight, while the special is boarding. The rest aren't drawn.
    start = if Sim.below(25) == 1 { 720 } else { Sim.below(60) - 30 }
    times = [0, 2, 8, 11, 17, 20].map(minutes => clock.text(start + minutes))
    trains.add("train T{number} length 40; at Birch {times[0]}-{times[1]};")
    trains.add("at Coombe {times[2]}-{times[3]}; at Birch {times[4]}-{times[5]};")
    var last = "Birch {times[5]}"
    if cancelled is none and number % 52 < 2 and Sim.below(3) == 1 {
      from = sim.one_of([none, some(clock.time_of_day(start + 11))])
      cancelled = Request { name: "T{number}", from }
      last = "Coombe {times[3]}"
    }

    ends["T{number}"] = " (Birch {times[0]} to {last})"
  }

  request =
    "special Wedding length 100; leave 01:00 window 01:00; wait 0; stop Ash 75; stop Birch 0"
  text = in_lines(short_line() + trains + request)
  given = answer(text, 1, cancelled)
  key = given.lines().filter(line => line.size > 1 and line[1..].starts_with("  T"))
  expect not key.is_empty()
  for line in key {
    name = line[3..].cut(' ').0
    is_shared = key.count(other => other[0] == line[0]) > 1
    expect line[3 + name.size..] == if is_shared { ends[name] } else { "" }
  }

  expect given == plain_answer(text, 1, cancelled)
}
