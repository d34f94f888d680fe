import ./samples { any_plan, three_places }
import ./search
import ./bookings
import ./course

fn drawn(plan: Plan, special: [Call]) -> Text {
  var out = Page.new(), printed = List<u8>()
  draw(edit out, plan, special, piece => printed.extend(piece))
  out.print(piece => printed.extend(piece))
  printed.utf8_lossy()
}

fn down_run(leave: Time, stand: Int = 0) -> List<Call> {
  [
    Call { place: 0, arrive: leave, depart: leave },
    Call { place: 1, arrive: leave + 10, depart: leave + 10 + stand },
    Call { place: 2, arrive: leave + 20 + stand, depart: leave + 20 + stand },
  ]
}

test "yesterday's train is drawn after midnight, and one that's out of view isn't listed" {
  trains = "train Noon length 50; at A 12:00; train Owl length 50; at C 23:50-00:06"
  lines = drawn(three_places(trains), down_run(4)).lines().map(line => "{line}")
  expect lines[0] == "   00:00"
  expect lines[11] == "C  AAAA........#.."
  expect lines[13..15] == ["#  Wedding", "A  Owl"]
}

test "a long run goes on in a second panel" {
  headings = drawn(three_places(""), down_run(605, stand: 140))
    .lines()
    .filter(line => line.contains(":"))
    .map(line => line.words().list().join(" "))
  expect headings == ["10:00 10:30 11:00 11:30 12:00", "12:30"]
}

test "the special is drawn at each of its calls" (_seed: u64) {
  (plan, _) = any_plan()
  choices = search.best_by_departure(plan.special, course.legs(plan, bookings.of(plan)))
  calls = choices.timing(plan.special.window.earliest).calls(plan.special)
  drawing = drawn(plan, calls)
  start = clock.parse(drawing.lines()[0].trim().first_bytes(5)) else panic("there's no first label")
  for call in calls {
    row = drawing.lines().first_where(line => line.starts_with("P{call.place}")) else ""
    for time in call.arrive..=call.depart {
      expect row["P0  ".size + clock.time_of_day(time - start) / 2] is '#' | '+'
    }
  }
}

fn row_of_b(drawing: Str) -> Str {
  drawing.lines().first_where(line => line.starts_with("B  ")) else panic("B has no row")
}

test "a train that comes a minute after the special isn't drawn beside it in a short loop" {
  plan = three_places("train Goods length 500; at B 12:11-12:15", margin: 1)
  expect row_of_b(drawn(plan, down_run(720))) == "B  |--------------|----#AA-------"
}

test "two trains that have the same letter are seen to meet" {
  others = "train Other length 50; at A 12:28;".repeat(letters.size - 1)
  plan = three_places("train One length 50; at B 12:04; {others} train Two length 50; at B 12:04")
  expect row_of_b(drawn(plan, down_run(720))) == "B  |--------------|-+--#---------"
}
