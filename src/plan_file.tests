const branch = """
  margin 3
  place Ash loop 150  # the main station
  section 9
  place "Birch Halt"
  section 6 7
  place Coombe loop 120

  """

// Says what's wrong with a plan, as "LINE: MESSAGE".
fn complaint(text: Str) -> Text {
  _ = read(text) catch e { return "{e.line_number else 0}: {e.message}" }
  "nothing"
}

test "reads the line" {
  plan = read(branch)
  expect plan.margin == 3
  expect plan.line.places.map(place => place.loop_length else 0) == [150, 0, 120]
  expect plan.line.places[1].name == "Birch Halt"
  expect plan.line.sections == [Section { down: 9, up: 9 }, Section { down: 6, up: 7 }]
}

test "a train's times run on past midnight, and it may turn back" {
  times = "at Coombe 23:50\nat \"Birch Halt\" 23:58-00:02\nat Coombe 00:09"
  expect read("{branch}train Owl length 60\n{times}").trains[0].calls == [
    Call { place: 2, arrive: 1430, depart: 1430 },
    Call { place: 1, arrive: 1438, depart: 1442 },
    Call { place: 2, arrive: 1449, depart: 1449 },
  ]
}

test "mistakes in the line" {
  expect complaint("place A\nplace B") == "2: expected a section before B"
  expect complaint("section 5") == "1: expected a place before a section"
  expect complaint("place A\nsection 5\nplace A") == "3: A is listed twice"
  expect complaint("place A loop") == "1: expected 'place NAME [loop METRES]'"
  expect complaint("plaec A").starts_with("1: expected one of margin, place, section")
  expect complaint("margin 1\nmargin 2") == "2: the margin has already been given"
  expect complaint("place A\nsection 5\nplace B") == "0: 'margin MINUTES' is missing"
  expect complaint(each("", "place A", "place A\nsection 5"))
    == "0: the line needs at least one section, with a place at each end"
}

test "mistakes in the timetable" {
  goods = "{branch}train Goods length 60\nat Ash 10:00\n"
  expect complaint("{branch}at Ash 10:00") == "7: expected a train before its times"
  expect complaint("{branch}train Goods length 60") == "0: Goods has no times"
  expect complaint("{goods}at Dale 10:09") == "9: no place called 'Dale' is listed above"
  expect complaint("{goods}at Coombe 10:20")
    == "9: Coombe isn't next to Ash: give a time at every place that the train passes"
  expect complaint("{goods}at \"Birch Halt\" 10:00")
    == "9: Ash to Birch Halt has to take at least a minute"
  expect complaint("{goods}at \"Birch Halt\" 10:09-10:08")
    == "9: Goods would run for a day or more: are its times in order?"
}
