import sim
import server/scenarios { CommandResult }
import ./answers { answer, plain_answer }
import ./bookings
import ./cancellations { Request }
import ./course
import ./main { run_plan, with_tool }
import ./samples { any_plan, in_lines, short_line, three_places }
import ./miss_search

fn drawn(plan: Plan, special: [Call]) -> Text {
  var out = Page.new(), printed = List<u8>()
  draw(edit out, plan, special, piece => printed.extend(piece))
  out.print(piece => printed.extend(piece))
  printed.utf8_lossy()
}

fn down_run(leave: Time, stand: Int = 0) -> List<Call> {
  [
    Call { place: 0, arrive: leave, depart: leave },
    Call { place: 1, arrive: leave + 10, depart: leave + 10 + stand },
    Call { place: 2, arrive: leave + 20 + stand, depart: leave + 20 + stand },
  ]
}

test "yesterday's train is drawn after midnight, and one that's out of view isn't listed" {
  trains = "train Noon length 50; at A 12:00; train Owl length 50; at C 23:50-00:06"
  lines = drawn(three_places(trains), down_run(4)).lines().map(line => "{line}")
  expect lines[0] == "   00:00"
  expect lines[11] == "C  AAAA........#.."
  expect lines[13..15] == ["#  Wedding", "A  Owl"]
}

test "a long run goes on in a second panel" {
  headings = drawn(three_places(""), down_run(605, stand: 140))
    .lines()
    .filter(line => line.contains(":"))
    .map(line => line.words().list().join(" "))
  expect headings == ["10:00 10:30 11:00 11:30 12:00", "12:30"]
}

test "the special is drawn at each of its calls" (_seed: u64) {
  (plan, _) = any_plan()
  choices = miss_search.best_by_departure(plan.special, course.legs(plan, bookings.of(plan)))
  calls = choices.timing(plan.special.window.earliest).calls(plan.special)
  drawing = drawn(plan, calls)
  start = clock.parse(drawing.lines()[0].trim().first_bytes(5)) else panic("there's no first label")
  for call in calls {
    row = drawing.lines().first_where(line => line.starts_with("P{call.place}")) else ""
    for time in call.arrive..=call.depart {
      expect row["P0  ".size + clock.time_of_day(time - start) / 2] is '#' | '+'
    }
  }
}

fn row_of_b(drawing: Str) -> Str {
  drawing.lines().first_where(line => line.starts_with("B  ")) else panic("B has no row")
}

test "a train that comes a minute after the special isn't drawn beside it in a short loop" {
  plan = three_places("train Goods length 500; at B 12:11-12:15", margin: 1)
  expect row_of_b(drawn(plan, down_run(720))) == "B  |--------------|----#AA-------"
}

test "two trains that have the same letter are seen to meet" {
  others = "train Other length 50; at A 12:28;".repeat(letters.size - 1)
  plan = three_places("train One length 50; at B 12:04; {others} train Two length 50; at B 12:04")
  expect row_of_b(drawn(plan, down_run(720))) == "B  |--------------|-+--#---------"
}

test "a loop has a + just where two trains are in it in the same minute" (_seed: u64) {
  start = sim.one_of([-30, 720])
  special = down_run(start + 15 + Sim.below(10), stand: Sim.below(6))
  var at_loop: List<Call> = [special[1]], trains = ""
  for number in 0..sim.one_of([2, 3, 2 * letters.size + 2]) {
    // The trains at A only use up letters, so that some at B have the same ones.
    place = Int(number % letters.size < 3)
    arrive = start + 20 + Sim.below(16)
    call = Call { place, arrive, depart: arrive + sim.one_of([0, 0, 1, 4, day - 10]) }
    trains.add("train T{number} length 50; at {["A", "B"][place]} ")
    trains.add("{clock.text(call.arrive)}-{clock.text(call.depart)};")
    if place == 1 { at_loop.push(call) }
  }

  row = row_of_b(drawn(three_places(trains), special))
  for column, mark in row.trim_prefix("B  ").bytes {
    is_shared = [start + 2 * column, start + 2 * column + 1].any(now => {
      at_loop.count(call => (now - call.arrive).floor_mod(day) <= call.depart - call.arrive) >= 2
    })

    expect (mark == '+') == is_shared
  }
}

test "the key tells apart two trains that have one letter" with scenarios {
  var trains = "train T1 length 40; at Birch 10:00-10:01; at Coombe 10:02;"
  var stdout = """
    Wedding, against 53 regular trains with a margin of 0 minutes.
    Tried 1 departure (12:40), with waits of up to 0 minutes at each place.

    1. Leave at 12:40, as wanted, with no waiting.
              arr    dep
       Ash    10:05  12:40  stop 155
       Birch  12:48  12:48

    Train graph for timing 1
            10:00          10:30          11:00          11:30          12:00
    Ash     |.#########################################################################
            |              |              |              |              |
            |              |              |              |              |
            |              |              |              |              |
    Birch   A.BC.DE.FG.HI.JK.LM.NO.PQ.RS.TU.VW.XY.Za.bc.de.fg.hi.jk.lm.no.pq.rs.tu.vw.x
            A BC DE FG HI JK LM NO PQ RS TU VW XY Za bc de fg hi jk lm no pq rs tu vw x
            |B  D  F  H  J |L  N  P  R  T |V  X  Z  b  d |f  h  j  l  n |p  r  t  v  x
    Coombe  |B..D..F..H..J.|L..N..P..R..T.|V..X..Z..b..d.|f..h..j..l..n.|p..r..t..v..x.

            12:30
    Ash     ######.........
            |     #
            |      #
            |       #
    Birch   y.zA.....#.....
            y zA
            |z  A
    Coombe  |z..AA.........

    #  Wedding
    A  T1 (Birch 10:00 to Coombe 10:02)

    """
  for index, letter in "BCDEFGHIJKLMNOPQRSTUVWXYZabcdefghijklmnopqrstuvwxyz".bytes {
    (from, to) = if index % 2 == 0 { ("Coombe", "Birch") } else { ("Birch", "Coombe") }
    (leaves, arrives) = (clock.text(603 + 3 * index), clock.text(605 + 3 * index))
    trains.add("train T{index + 2} length 40; at {from} {leaves}; at {to} {arrives};")
    stdout.add("{Char(letter)}  T{index + 2}\n")
  }

  trains.add("train T53 length 40; at Birch 12:36; at Coombe 12:38-12:40;")
  stdout.add("A  T53 (Birch 12:36 to Coombe 12:40)\n")
  stdout.add("+  two trains at a loop. Places with a loop are ruled with dashes.\n")
  request = """
    special Wedding length 100; leave 12:40 window 12:40-12:40; wait 0; stop Ash 155; stop Birch 0
    """
  with_tool(() => {
    expect run_plan(short_line(margin: 0) + trains + request)
      == CommandResult { exit_code: 0, stdout }

    // A train that's cut short has the ends that it's left with.
    longer = trains.replace("10:00-10:01", "10:00") + "at Birch 12:46-12:55;"
    heading = "each place.\nSupposing that T53 ends at Coombe at 12:40.\n"
    expect run_plan(short_line(margin: 0) + longer + request, options: "--cancel T53 --from 12:40")
      == CommandResult { exit_code: 0, stdout: stdout.replace("each place.\n", heading) }
  })
}

test "a train's ends are in the key just when it shares its letter" (_seed: u64) {
  set_time_limit(120s)
  var trains = "", ends = Map<Text, Text>(), cancelled: Request? = none
  for number in 0..sim.one_of([52, 53, 54, 58, 110, 120]) {
    // Most are out around midnight, while the special is boarding. The rest aren't drawn.
    start = if Sim.below(25) == 1 { 720 } else { Sim.below(60) - 30 }
    times = [0, 2, 8, 11, 17, 20].map(minutes => clock.text(start + minutes))
    trains.add("train T{number} length 40; at Birch {times[0]}-{times[1]};")
    trains.add("at Coombe {times[2]}-{times[3]}; at Birch {times[4]}-{times[5]};")
    var last = "Birch {times[5]}"
    if cancelled is none and number % 52 < 2 and Sim.below(3) == 1 {
      from = sim.one_of([none, some(clock.time_of_day(start + 11))])
      cancelled = Request { name: "T{number}", from }
      last = "Coombe {times[3]}"
    }

    ends["T{number}"] = " (Birch {times[0]} to {last})"
  }

  request =
    "special Wedding length 100; leave 01:00 window 01:00; wait 0; stop Ash 75; stop Birch 0"
  text = in_lines(short_line() + trains + request)
  given = answer(text, 1, cancelled)
  key = given.lines().filter(line => line.size > 1 and line[1..].starts_with("  T"))
  expect not key.is_empty()
  for line in key {
    name = line[3..].cut(' ').0
    is_shared = key.count(other => other[0] == line[0]) > 1
    expect line[3 + name.size..] == if is_shared { ends[name] } else { "" }
  }

  expect given == plain_answer(text, 1, cancelled)
}
