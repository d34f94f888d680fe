// Promises and wait limits: how they're kept, which day they're for and when they're refused.
import server/scenarios { CommandResult }
import ./answers { answer, plain_answer }
import ./main { refusal, run_plan, with_tool }
import ./plain/plan_file as plain_plan_file
import ./plan_file
import ./samples { in_lines, short_line, three_places }
import ./sidings { no_siding }

// The special may wait at Birch for all but a minute of a day. Each test adds the rest of its
// stops.
const goods_day = short_line(
  "Ashwell loop 200 siding",
  "Birch loop 200 siding",
  "Coombe loop 200 siding",
  runs: (10, 10),
  margin: 2,
) + """
  train Goods length 100; at Birch 13:55; at Ashwell 14:06
  special Wedding length 100; leave 14:00 window 14:00-14:10; wait 1439; stop Ashwell 0;
  """

const all_day = "special Wedding length 100; leave 09:00 window 08:00-23:00; wait 0; stop Ash 0;"

const valley_line = """
  margin 3; place Ashwell loop 180 siding; section 8 8; place Birch; section 6 5
  place Coombe loop 140; section 10 9; place Dray loop 90 siding; section 7 7
  place Eastleigh loop 160;
  """

const valley_trains = """
  train Noon length 130; at Ashwell 12:15-12:30; at Birch 12:37-12:38; at Coombe 12:44-12:50
  at Dray 12:59; at Eastleigh 13:06-13:25; at Dray 13:32; at Coombe 13:41-13:50
  at Birch 13:55-13:56; at Ashwell 14:03-14:15
  train Railcar length 40; at Ashwell 13:20-13:30; at Birch 13:36-13:37; at Coombe 13:42-13:45
  at Dray 13:53-13:54; at Eastleigh 14:00-14:12; at Dray 14:18-14:19; at Coombe 14:27-14:29
  at Birch 14:34-14:35; at Ashwell 14:41-14:50
  train Teatime length 130; at Ashwell 14:35-14:50; at Birch 14:57-14:58; at Coombe 15:04-15:10
  at Dray 15:19; at Eastleigh 15:26-15:45; at Dray 15:52; at Coombe 16:01-16:10
  at Birch 16:15-16:16; at Ashwell 16:23-16:35
  train Ballast length 150; at Dray 23:30-23:50; at Coombe 00:05; at Birch 00:13; at Ashwell 00:25;
  """

pub fn impossible(promise: Str, bound: Str) -> CommandResult {
  refusal("Wedding can't {promise}, even with no other trains: the {bound}")
}

// When a promise to reach C opens, which is 20 minutes from the start.
fn opens(wanted: Str, times: Str) -> clock.Time? {
  request = "wait 1439; stop A 0; stop C 0; arrive {times}; leave {wanted}"
  three_places("", special: request).special.route[2].arrive?.earliest
}

type Verdict = accepted(List<Stage>) | refused(Text)

// Keeping promises and limits

test "a wait moves to a place that allows it" with scenarios {
  request = """
    special Wedding length 110; leave 14:00 window 13:00-15:30; wait 20; wait 0 at Dray
    wait 0 at Birch; stop Ashwell 10; water Coombe 6; stop Eastleigh 15; stop Ashwell 5;
    """
  stdout = """
    Wedding, against 4 regular trains with a margin of 3 minutes.
    Tried 151 departures (13:00-15:30), with waits of up to 20 minutes at each place, but 0 at Birch, 0 at Dray.

    1. Leave at 14:12, 12 minutes late, with 25 minutes of waiting.
                  arr    dep
       Ashwell    14:02  14:12  stop 10, meets Noon
       Birch      pass   14:20
       Coombe     14:26  14:37  water 6, wait 5, meets Railcar
       Dray       pass   14:47
       Eastleigh  14:54  15:29  stop 15, wait 20, meets Teatime
       Dray       pass   15:36
       Coombe     pass   15:45
       Birch      pass   15:50
       Ashwell    15:58  16:03  stop 5

    2. Leave at 15:05, 65 minutes late, with 8 minutes of waiting.
                  arr    dep
       Ashwell    14:55  15:05  stop 10
       Birch      pass   15:13
       Coombe     15:19  15:25  water 6
       Dray       pass   15:35
       Eastleigh  15:42  15:57  stop 15, meets Teatime
       Dray       pass   16:04
       Coombe     16:13  16:21  wait 8
       Birch      pass   16:26
       Ashwell    16:34  16:39  stop 5, meets Teatime

    Train graph for timing 1
               14:00          14:30          15:00          15:30          16:00
    Ashwell    |++++++A-------|-CCC++++++----|--------------|-------------###---------CCCC
               A      #       |   B      C   |              |            # |         C
               A       #      |   B       C  |              |           #  |         C
               |        #     |  B        C  |              |          #   |        C
    Birch      |.........#....|.B..........CC|..............|.........#....|......CC......
               |          #   |B             C              |        #     |     C
               |           #  B              |C             |       #      |     C
    Coombe     |------------++####-----------|-CCCC---------|------#-------CCCCCC---------
               |           B  |   #          |     C        |     #       C|
               |          B   |    #         |      C       |    #       C |
               |          B   |     #        |      C       |    #       C |
               |         B    |      #       |       C      |   #       C  |
    Dray       |--------B-----|-------#------|--------C-----|--#-------C---|--------------
               |       B      |        #     |         C    |##      CC    |
               |      B       |         ##   |          CC  #       C      |
    Eastleigh  BBBBBBB--------|-----------################++CCCCCCCC-------|--------------

    #  Wedding
    A  Noon
    B  Railcar
    C  Teatime
    +  two trains at a loop. Places with a loop are ruled with dashes.

    """

  with_tool(() => {
    expect run_plan(valley_line + valley_trains + request, count: 2)
      == CommandResult { exit_code: 0, stdout }
  })
}

test "the special stands longer to keep a promise, where it may" with scenarios {
  request = """
    special Wedding length 110; leave 14:00 window 13:00-15:30; wait 20; wait 75 at Eastleigh
    wait 0 at Dray; wait 0 at Birch; stop Ashwell 10; water Coombe 6; stop Eastleigh 15
    depart 15:50-16:15; arrive 14:30-15:00; stop Ashwell 5; arrive 16:00-16:34;
    """
  stdout = """
    Wedding, against 4 regular trains with a margin of 3 minutes.
    Tried 151 departures (13:00-15:30), with waits of up to 20 minutes at each place, but 0 at Birch, 0 at Dray, 75 at Eastleigh.
    Must arrive at Eastleigh 14:30-15:00.
    Must depart from Eastleigh 15:50-16:15.
    Must arrive at Ashwell 16:00-16:34.

    1. Leave at 14:12, 12 minutes late, with 61 minutes of waiting.
                  arr    dep
       Ashwell    14:02  14:12  stop 10, meets Noon
       Birch      pass   14:20
       Coombe     14:26  14:32  water 6, meets Railcar
       Dray       pass   14:42
       Eastleigh  14:49  15:57  stop 15, wait 53, meets Teatime
       Dray       pass   16:04
       Coombe     16:13  16:21  wait 8
       Birch      pass   16:26
       Ashwell    16:34  16:39  stop 5, meets Teatime

    Train graph for timing 1
               14:00          14:30          15:00          15:30          16:00
    Ashwell    |++++++A-------|-CCC++++++----|--------------|--------------|----------CCCC
               A      #       |   B      C   |              |              |         C
               A       #      |   B       C  |              |              |         C
               |        #     |  B        C  |              |              |        C    #
    Birch      |.........#....|.B..........CC|..............|..............|......CC....#.
               |          #   |B             C              |              |     C     #
               |           #  B              |C             |              |     C    #
    Coombe     |------------++##-------------|-CCCC---------|--------------CCCCCC#####----
               |           B  | #            |     C        |             C|    #
               |          B   |  #           |      C       |            C |   #
               |          B   |   #          |      C       |            C |   #
               |         B    |    #         |       C      |           C  |  #
    Dray       |--------B-----|-----#--------|--------C-----|----------C---|-#------------
               |       B      |      #       |         C    |        CC    ##
               |      B       |       #      |          CC  |       C     #|
    Eastleigh  BBBBBBB--------|--------###################++++++++++######-|--------------

               16:30
    Ashwell    CC+##----------
               |#
               #
               |
    Birch      |..............
               |
               |
    Coombe     |--------------
               |
               |
               |
               |
    Dray       |--------------
               |
               |
    Eastleigh  |--------------

    #  Wedding
    A  Noon
    B  Railcar
    C  Teatime
    +  two trains at a loop. Places with a loop are ruled with dashes.

    """

  with_tool(() => {
    expect run_plan(valley_line + valley_trains + request, count: 3)
      == CommandResult { exit_code: 0, stdout }
  })
}

test "a miss keeps the promises" with scenarios {
  request = """
    special Wedding length 110; leave 14:00 window 13:00-15:30; wait 20; stop Ashwell 10
    water Coombe 6; stop Eastleigh 15; stop Ashwell 5; arrive 15:30-15:55;
    """
  stdout = """
    Wedding, against 4 regular trains with a margin of 3 minutes.
    Tried 151 departures (13:00-15:30), with waits of up to 20 minutes at each place.
    Must arrive at Ashwell 15:30-15:55.

    No timing works. These are the nearest misses, and none of them is safe to run.

    1. Leave at 14:12, 12 minutes late, wait 11 at Dray. It overlaps by 3 minutes, and is blocked by:
       Teatime, at Dray 15:19 (special 15:11-15:22): a train of 130 m won't fit the 90 m loop

    2. Leave at 14:13, 13 minutes late, wait 10 at Dray. It overlaps by 4 minutes, and is blocked by:
       Railcar, Coombe to Birch 14:29-14:34 (special 14:21-14:27)
       Teatime, at Dray 15:19 (special 15:12-15:22): a train of 130 m won't fit the 90 m loop

    """

  with_tool(() => {
    expect run_plan(valley_line + valley_trains + request, count: 2)
      == CommandResult { exit_code: 1, stdout }
  })
}

test "promises and limits hold across midnight" with scenarios {
  request = """
    train Ballast length 140; at Dray 23:30-23:50; at Coombe 00:05; at Birch 00:13
    at Ashwell 00:25
    special Wedding length 90; leave 23:50 window 23:20-00:40; wait 20; wait 40 at Coombe
    wait 30 at Ashwell; stop Ashwell 10; stop Coombe 15; arrive 23:50-00:10; stop Ashwell 5
    arrive 00:45;
    """
  stdout = """
    Wedding, against 1 regular train with a margin of 3 minutes.
    Tried 81 departures (23:20-00:40), with waits of up to 20 minutes at each place, but 30 at Ashwell, 40 at Coombe.
    Must arrive at Coombe 23:50-00:10.
    Must arrive at Ashwell 00:45.

    1. Leave at 23:48, 2 minutes early, with 15 minutes of waiting.
                arr    dep
       Ashwell  23:38  23:48  stop 10
       Birch    pass   23:56
       Coombe   00:02  00:17  stop 15, meets Ballast
       Birch    00:22  00:37  wait 15
       Ashwell  00:45  00:50  stop 5

    Train graph for timing 1
               23:30          00:00          00:30
    Ashwell    |---######-----|-----------A--|------####----
               |         #    |         AA   |     #
               |          #   |        A     |    #
               |           #  |      AA      |   #
    Birch      |............#.|.....A....########...........
               |             #|   AA    #    |
               |              #  A     #     |
    Coombe     |--------------|#+######------|--------------
               |              AA             |
               |             A|              |
               |           AA |              |
               |          A   |              |
    Dray       AAAAAAAAAAA----|--------------|--------------
               |              |              |
               |              |              |
    Eastleigh  |--------------|--------------|--------------

    #  Wedding
    A  Ballast
    +  two trains at a loop. Places with a loop are ruled with dashes.

    """

  with_tool(() => {
    expect run_plan(valley_line + request, count: 3) == CommandResult { exit_code: 0, stdout }
  })
}

test "the special isn't offered a path that's a day late" with scenarios {
  request = "stop Coombe 0; arrive 14:15-14:25"
  stdout = """
    Wedding, against 1 regular train with a margin of 2 minutes.
    Tried 11 departures (14:00-14:10), with waits of up to 1,439 minutes at each place.
    Must arrive at Coombe 14:15-14:25.

    No timing works. These are the nearest misses, and none of them is safe to run.

    1. Leave at 14:05, 5 minutes late. It overlaps by 3 minutes, and is blocked by:
       Goods, Birch to Ashwell 13:55-14:06 (special 14:05-14:15)

    """

  with_tool(() => {
    expect run_plan(goods_day + request, count: 3) == CommandResult { exit_code: 1, stdout }
  })
}

test "a plan with the wedding's own terms gets the plain version's answer" (_seed: u64) {
  set_time_limit(120s)
  for bare in [samples.any_plan_text(), samples.any_busy_plan_text()] {
    limited = samples.with_any(:limits, bare)
    for text in [limited, samples.with_any(:promises, bare), samples.with_rash_promises(limited)] {
      expect answer(text, 9) == plain_answer(text, 9)
    }
  }
}

// Choosing the day of a promise

test "a promise is for the nearest day, on either side of midnight" {
  expect opens("23:50 window 23:00-23:59", "00:15") == clock.day + 15
  expect opens("23:50 window 23:00-23:59", "23:55-00:05") == clock.day - 5
  expect opens("00:10 window 23:00-00:30", "23:55") == -5
  expect opens("11:40 window 11:40", "12:01-12:00") == 721 - clock.day
}

test "of two days as near, a promise is for the later" {
  expect opens("11:40 window 11:41-11:40", "00:00") == clock.day
  expect opens("11:40 window 11:41-11:40", "00:01") == 1
  expect opens("11:40 window 11:41-11:40", "13:00-11:00") == 780
  expect opens("11:40 window 11:41-11:40", "13:00-11:01") == 780 - clock.day
}

test "a long stop moves the day of the departure, even if it's listed after the promise" {
  call = "stop B 1000; arrive 12:10; depart 12:10; water B 440"
  request = "leave 12:00 window 12:00; wait 0; stop A 0; {call}; stop C 0"
  stage = three_places("", special: request).special.route[1]
  expect stage.arrive?.earliest == 730 and stage.depart?.earliest == 730 + clock.day
}

test "promises get the days, or the refusal, that trying every minute gives" (_seed: u64) {
  set_time_limit(120s)
  for _ in 0..30 {
    text = samples.any_long_day_text()
    found = Verdict.accepted(plan_file.read(text).special.route) catch e { :refused(e.message) }
    plain = Verdict.accepted(plain_plan_file.read(text).special.route) catch e {
      :refused(e.message)
    }

    expect found == plain
  }
}

test "a promise may be kept at the far end of a wide window" with scenarios {
  stdout = """
    Wedding, against 0 regular trains with a margin of 3 minutes.
    Tried 901 departures (08:00-23:00), with waits of up to 0 minutes at each place.
    Must arrive at Coombe 22:00.

    1. Leave at 21:46, 766 minutes late, with no waiting.
               arr    dep
       Ash     21:46  21:46
       Birch   pass   21:54
       Coombe  22:00  22:00

    Train graph for timing 1
            21:30          22:00
    Ash     |.......#......|..............
            |        #     |
            |         #    |
            |          #   |
    Birch   |...........#..|..............
            |            # |
            |             #|
    Coombe  |..............#..............

    #  Wedding
    +  two trains at a loop. Places with a loop are ruled with dashes.

    """

  with_tool(() => {
    expect run_plan(short_line() + all_day + "stop Coombe 0; arrive 22:00")
      == CommandResult { exit_code: 0, stdout }
  })
}

test "a promise may be kept by a stay of over 12 hours" with scenarios {
  plan = """
    margin 3; place Ash siding; section 20 20; place Hall loop 200
    special Wedding length 100; leave 10:00 window 09:45-10:15; wait 10; wait 800 at Hall
    stop Ash 10; stop Hall 15; depart 23:00; stop Ash 5
    """
  offer = """
    Wedding, against 0 regular trains with a margin of 3 minutes.
    Tried 31 departures (09:45-10:15), with waits of up to 10 minutes at each place, but 800 at Hall.
    Must depart from Hall 23:00.

    1. Leave at 10:15, 15 minutes late, with 730 minutes of waiting.
             arr    dep
       Ash   10:05  10:15  stop 10
       Hall  10:35  23:00  stop 15, wait 730
       Ash   23:20  23:25  stop 5

    Train graph for timing 1
    """

  with_tool(() => {
    result = run_plan(plan)
    expect result.exit_code == 0 and result.stdout.starts_with(offer)
    expect result.stdout == plain_answer(in_lines(plan), 1)
  })
}

test "a later promise can settle the day of an earlier one's whole period" with scenarios {
  to_ash = "train Railcar length 40; at Birch 21:35; at Ash 21:43;"
  promised = "depart 21:00-09:30; stop Coombe 0; arrive 21:50-22:10"
  stdout = """
    Wedding, against 1 regular train with a margin of 3 minutes.
    Tried 901 departures (08:00-23:00), with waits of up to 0 minutes at each place.
    Must depart from Ash 21:00-09:30.
    Must arrive at Coombe 21:50-22:10.

    1. Leave at 21:46, 766 minutes late, with no waiting.
               arr    dep
       Ash     21:46  21:46
       Birch   pass   21:54
       Coombe  22:00  22:00

    Train graph for timing 1
            21:30          22:00
    Ash     |.....A.#......|..............
            |    A   #     |
            |   A     #    |
            |  A       #   |
    Birch   |.A.........#..|..............
            |            # |
            |             #|
    Coombe  |..............#..............

    #  Wedding
    A  Railcar
    +  two trains at a loop. Places with a loop are ruled with dashes.

    """

  with_tool(() => {
    expect run_plan(short_line() + to_ash + all_day + promised)
      == CommandResult { exit_code: 0, stdout }
  })
}

test "a promise isn't moved to another day to get past a regular train" with scenarios {
  plan = short_line(middle: "Birch loop 150") + """
    train Goods length 200; at Coombe 08:40-08:45; at Birch 08:53; at Ash 09:03-09:05
    special Wedding length 100; leave 22:30 window 08:00-23:00; wait 0; stop Ash 0; stop Coombe 0
    arrive 09:00
    """
  blocked = """
    Wedding, against 1 regular train with a margin of 3 minutes.
    Tried 901 departures (08:00-23:00), with waits of up to 0 minutes at each place.
    Must arrive at Coombe 09:00.

    No timing works. These are the nearest misses, and none of them is safe to run.

    1. Leave at 08:46, 824 minutes early. It overlaps by 8 minutes, and is blocked by:
       Goods, Birch to Ash 08:53-09:03 (special 08:46-08:54)
       Goods, Coombe to Birch 08:45-08:53 (special 08:54-09:00)
       Goods, at Birch 08:53 (special 08:54): a train of 200 m won't fit the 150 m loop

    """

  without_goods = """
    Wedding, against 1 regular train with a margin of 3 minutes.
    Tried 901 departures (08:00-23:00), with waits of up to 0 minutes at each place.
    Must arrive at Coombe 09:00.
    Supposing that Goods ends at Coombe at 08:45.

    1. Leave at 08:46, 824 minutes early, with no waiting.
               arr    dep
       Ash     08:46  08:46
       Birch   pass   08:54
       Coombe  09:00  09:00

    Train graph for timing 1
            08:30          09:00
    Ash     |.......#......|..............
            |        #     |
            |         #    |
            |          #   |
    Birch   |-----------#--|--------------
            |            # |
            |             #|
    Coombe  |....AAA.......#..............

    #  Wedding
    A  Goods
    +  two trains at a loop. Places with a loop are ruled with dashes.

    """

  with_tool(() => {
    expect run_plan(plan, count: 3) == CommandResult { exit_code: 1, stdout: blocked }
    expect run_plan(plan, options: "--cancel Goods --from 08:45")
      == CommandResult { exit_code: 0, stdout: without_goods }
  })
}

test "a long day gets the plain version's answer" (_seed: u64) {
  set_time_limit(120s)
  text = samples.any_long_day_text()
  expect answer(text, 3) == plain_answer(text, 3)
}

// Refusing a promise

test "a promise that needs a longer wait than is allowed is refused" with scenarios {
  request = """
    special Wedding length 110; leave 14:00 window 13:00-15:30; wait 20; stop Ashwell 10
    water Coombe 6; stop Eastleigh 15; arrive 14:30-15:00; depart 15:50-16:15; stop Ashwell 5;
    """
  with_tool(() => {
    expect run_plan(valley_line + valley_trains + request)
      == impossible("depart from Eastleigh 15:50-16:15", "latest is 15:35")
  })
}

test "the first impossible promise is named, with the nearest time" with scenarios {
  with_tool(() => {
    expect run_plan(goods_day + "stop Coombe 0; arrive 14:00-14:19")
      == impossible("arrive at Coombe 14:00-14:19", "earliest is 14:20")
    expect run_plan(goods_day + "wait 5 at Birch; stop Coombe 0; depart 13:00; arrive 14:36")
      == impossible("arrive at Coombe 14:36", "latest is 14:35")

    // It can't wait at its first call or its last, even to keep a promise.
    expect run_plan(goods_day + "water Ashwell 5; arrive 13:57; depart 14:03; stop Coombe 0")
      == impossible("depart from Ashwell 14:03", "latest is 14:02")
    expect run_plan(goods_day + "wait 9 at Coombe; stop Coombe 2; arrive 14:20; depart 14:23")
      == impossible("depart from Coombe 14:23", "latest is 14:22")
  })
}

test "a promise that can be kept isn't blamed for one that can't" with scenarios {
  with_tool(() => {
    expect run_plan(short_line() + all_day + "stop Coombe 0; arrive 22:00; depart 22:30")
      == impossible("depart from Coombe 22:30", "latest is 22:00")
  })
}

test "a day late won't do, though the special could wait that long" with scenarios {
  with_tool(() => {
    expect run_plan(goods_day + "stop Birch 0; depart 14:05; stop Coombe 0")
      == impossible("depart from Birch 14:05", "earliest is 14:10")
    expect run_plan(goods_day + "stop Birch 0; depart 14:00; stop Coombe 0")
      == impossible("depart from Birch 14:00", "earliest is 14:10")
    for time in ["02:10", "02:11", "13:59"] {
      expect run_plan(goods_day + "stop Birch 0; depart {time}; stop Coombe 0").exit_code == 0
    }
  })
}

test "a refusal gives the nearer bound by the clock, or the latest of two as near" with scenarios {
  (window, time, bound) = each(
    ("08:00-23:00", "03:44", "latest is 23:14"),
    ("08:00-23:00", "03:45", "earliest is 08:14"),
    ("09:00", "21:14", "latest is 09:14"),
    ("09:00", "21:15", "earliest is 09:14"),
  )
  request = all_day.replace("08:00-23:00", window) + "stop Coombe 0; arrive {time}"
  with_tool(() => {
    expect run_plan(short_line() + request) == impossible("arrive at Coombe {time}", bound)
  })
}

test "a promise that would be a day late gets the earliest, if the latest is nearer"
    with scenarios {
  with_tool(() => {
    expect run_plan(short_line() + all_day + "wait 531 at Birch; stop Coombe 0; arrive 08:05")
      == impossible("arrive at Coombe 08:05", "earliest is 08:14")
  })
}

test "any other mistake is reported before an impossible promise" with scenarios {
  plan = goods_day + "stop Coombe 0; arrive 14:00;"
  with_tool(() => {
    expect run_plan(plan.replace("Coombe loop 200 siding", "Coombe"))
      == refusal(no_siding("Wedding ends at Coombe"))
    expect run_plan(plan + "train Ghost length 40") == refusal("Ghost has no times")
  })
}

test "stops in a row are one call, which takes one arrival" with scenarios {
  calls = "stop Birch 5; arrive 14:10-14:20; water Birch 4; arrive 14:15-14:25; stop Coombe 0"
  with_tool(() => {
    expect run_plan(goods_day + calls) == refusal("line 17: 'arrive' has already been given")
  })
}
