import sim
import ./samples { any_plan, three_places }
import ./search
import ./bookings
import ./course

fn drawn(plan: Plan, special: [Call]) -> Text {
  var out = Page.new(), printed = List<u8>()
  draw(edit out, plan, special, piece => printed.extend(piece))
  out.print(piece => printed.extend(piece))
  printed.utf8_lossy()
}

fn down_run(leave: Time, stand: Int = 0) -> List<Call> {
  [
    Call { place: 0, arrive: leave, depart: leave },
    Call { place: 1, arrive: leave + 10, depart: leave + 10 + stand },
    Call { place: 2, arrive: leave + 20 + stand, depart: leave + 20 + stand },
  ]
}

test "yesterday's train is drawn after midnight, and one that's out of view isn't listed" {
  trains = "train Noon length 50; at A 12:00; train Owl length 50; at C 23:50-00:06"
  lines = drawn(three_places(trains), down_run(4)).lines().map(line => "{line}")
  expect lines[0] == "   00:00"
  expect lines[11] == "C  AAAA........#.."
  expect lines[13..15] == ["#  Wedding", "A  Owl"]
}

test "a long run goes on in a second panel" {
  headings = drawn(three_places(""), down_run(605, stand: 140))
    .lines()
    .filter(line => line.contains(":"))
    .map(line => line.words().list().join(" "))
  expect headings == ["10:00 10:30 11:00 11:30 12:00", "12:30"]
}

test "the special is drawn at each of its calls" (_seed: u64) {
  (plan, _) = any_plan()
  choices = search.best_by_departure(plan.special, course.legs(plan, bookings.of(plan)))
  calls = choices.timing(plan.special.window.earliest).calls(plan.special)
  drawing = drawn(plan, calls)
  start = clock.parse(drawing.lines()[0].trim().first_bytes(5)) else panic("there's no first label")
  for call in calls {
    row = drawing.lines().first_where(line => line.starts_with("P{call.place}")) else ""
    for time in call.arrive..=call.depart {
      expect row["P0  ".size + clock.time_of_day(time - start) / 2] is '#' | '+'
    }
  }
}

fn row_of_b(drawing: Str) -> Str {
  drawing.lines().first_where(line => line.starts_with("B  ")) else panic("B has no row")
}

test "a train that comes a minute after the special isn't drawn beside it in a short loop" {
  plan = three_places("train Goods length 500; at B 12:11-12:15", margin: 1)
  expect row_of_b(drawn(plan, down_run(720))) == "B  |--------------|----#AA-------"
}

test "two trains that have the same letter are seen to meet" {
  others = "train Other length 50; at A 12:28;".repeat(letters.size - 1)
  plan = three_places("train One length 50; at B 12:04; {others} train Two length 50; at B 12:04")
  expect row_of_b(drawn(plan, down_run(720))) == "B  |--------------|-+--#---------"
}

test "a loop has a + just where two trains are in it in the same minute" (_seed: u64) {
  start = sim.one_of([-30, 720])
  special = down_run(start + 15 + Sim.below(10), stand: Sim.below(6))
  var at_loop: List<Call> = [special[1]], trains = ""
  for number in 0..sim.one_of([2, 3, 2 * letters.size + 2]) {
    // The trains at A only use up letters, so that some at B have the same ones.
    place = Int(number % letters.size < 3)
    arrive = start + 20 + Sim.below(16)
    call = Call { place, arrive, depart: arrive + sim.one_of([0, 0, 1, 4, day - 10]) }
    trains.add("train T{number} length 50; at {["A", "B"][place]} ")
    trains.add("{clock.text(call.arrive)}-{clock.text(call.depart)};")
    if place == 1 { at_loop.push(call) }
  }

  row = row_of_b(drawn(three_places(trains), special))
  for column, mark in row.trim_prefix("B  ").bytes {
    is_shared = [start + 2 * column, start + 2 * column + 1].any(now => {
      at_loop.count(call => (now - call.arrive).floor_mod(day) <= call.depart - call.arrive) >= 2
    })

    expect (mark == '+') == is_shared
  }
}
