import ./samples { three_places }

// The conflicts of a special that leaves A at this time, and stands at B for so many minutes.
fn kinds(plan: Plan, leave: Str, stand: Int = 0) -> List<Kind> {
  start = clock.parse(leave) else panic("a test has a bad time")
  calls = [
    Call { place: 0, arrive: start, depart: start },
    Call { place: 1, arrive: start + 10, depart: start + 10 + stand },
    Call { place: 2, arrive: start + 20 + stand, depart: start + 20 + stand },
  ]
  find(plan, calls).map(conflict => conflict.kind)
}

test "exactly the margin is enough, before or after a train" {
  plan = three_places("train Goods length 50; at A 12:00; at B 12:10")
  expect kinds(plan, each("11:47", "12:13")) == []
  expect kinds(plan, each("11:48", "12:12")) == [:section]
}

test "a train before midnight blocks the special after it, and the other way round" {
  late = three_places("train Late length 50; at A 23:49; at B 23:59")
  expect kinds(late, "00:01") == [:section] and kinds(late, "00:02") == []
  early = three_places("train Early length 50; at B 00:15; at C 00:25")
  expect kinds(early, "23:53") == [:section] and kinds(early, "23:52") == []
}

test "trains cross only at a loop that holds each of them" {
  up = "train Up length 80; at C 12:03; at B 12:13; at A 12:23"
  expect kinds(three_places(up), "12:00", stand: 6) == []
  expect kinds(three_places(up, each("", "loop 99")), "12:00", stand: 6) == [:no_room]
  expect kinds(three_places(up.replace("80", "101")), "12:00", stand: 6) == [:no_room]
}

test "with no margin, trains still can't slip past each other at a halt" {
  up = "train Up length 80; at C 12:00; at B 12:10; at A 12:20"
  expect kinds(three_places(up, margin: 0), "12:00") == []
  expect kinds(three_places(up, "", margin: 0), "12:00") == [:no_room]
}

test "a loop holds two trains at once, and not three" {
  first = "train First length 50; at B 12:00-12:15"
  together = three_places("{first}; train Second length 50; at B 12:17-12:40")
  expect kinds(together, "12:00", stand: 20) == [:loop_full, :loop_full]
  in_turn = three_places("{first}; train Second length 50; at B 12:18-12:40")
  expect kinds(in_turn, "12:00", stand: 20) == []
}
