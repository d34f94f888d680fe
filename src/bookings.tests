import ./samples { three_places }
import ./spans { Span }

fn booked_at(plan: Plan, place: Size) -> List<Span> { of(plan).at_place(plan, place).spans() }

test "a train books each section and each place without a loop, until the margin after it" {
  plan = three_places("train Up length 80; at C 23:45; at B 23:55-23:58; at A 00:08")
  expect [0, 1].map(section => on_section(plan, section).spans())
    == [[Span { start: 1438, length: 13 }], [Span { start: 1425, length: 13 }]]
  expect [0, 1, 2].map(place => booked_at(plan, place))
    == [[Span { start: 8, length: 3 }], [], [Span { start: 1425, length: 3 }]]
}

test "a train books a loop that's too short for it or for the special" {
  visit = [Span { start: 60, length: 8 }]
  expect booked_at(three_places("train Long length 101; at B 01:00-01:05"), 1) == visit
  expect booked_at(three_places("train Short length 50; at B 01:00-01:05", "loop 99"), 1) == visit
}

test "a loop is booked while two trains are in it" {
  both = "train One length 50; at B 23:50-00:10; train Two length 50; at B 23:58-00:02"
  expect booked_at(three_places(both), 1)
    == [Span { start: 0, length: 5 }, Span { start: 1438, length: 2 }]
}

test "a train that's straight back doesn't fill a loop by itself" {
  back = "train One length 50; at B 01:00; at C 01:01; at B 01:02"
  expect booked_at(three_places(back, margin: each(3, 40, 1439)), 1) == []
}
