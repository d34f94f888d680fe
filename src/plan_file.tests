import sim
import server/scenarios
import ./answers { answer, complaint }
import ./main { refusal, run_plan, with_tool }
import ./plain/plan_file as plain_plan_file
import ./samples { afternoon_run, railcar_in_loop, short_line }
import ./timetable { Train }
import ./track { Stay }

const branch = """
  margin 3
  place Ash loop 150 siding  # the main station
  section 9
  place "Birch Halt" siding
  section 6 7
  place Coombe loop 120 siding

  """

const wedding = """
  special Wedding length 110
  leave 14:00 window 13:30-15:00
  wait 20
  stop Ash 10
  water Coombe 6
  stop Coombe 30
  stop Ash 0

  """

fn under_train(keyword: Str, train: Str) -> Text {
  "'{keyword}' is for the special, but is under {train}: a regular train only takes 'at' lines"
}

test "reads the line" {
  plan = read(branch + wedding)
  expect plan.margin == 3
  expect plan.line.places.map(place => place.loop_length else 0) == [150, 0, 120]
  expect plan.line.places[1].name == "Birch Halt"
  expect plan.line.sections == [Section { down: 9, up: 9 }, Section { down: 6, up: 7 }]
}

test "a place may have a loop, a siding or both, whatever it's called" {
  name = each("Ash", "siding", "loop")
  (loop_words, loop_length) = each(("", none), ("loop 90", some(90)))
  siding_word = each("", "siding")
  var draft = Draft.new()
  draft.add_lines("place {name} {loop_words} {siding_word}")
  expect draft.line.places == [Place { name, loop_length }]
  expect draft.sidings == [siding_word == "siding"]
}

test "a train's times run on past midnight, and it may turn back" {
  times = "at Coombe 23:50\nat \"Birch Halt\" 23:58-00:02\nat Coombe 00:09"
  plan = read("{branch}{wedding}train Owl length 60\n{times}")
  expect plan.timetable.trains
    == [Train { name: "Owl", length: 60, first: 1430, last: 1449, first_place: 2, last_place: 2 }]
  expect plan.timetable.visits.map(visits => visits.stays()) == [
    [],
    [Stay { train: 0, start: 1438, length: 4 }],
    [Stay { train: 0, start: 1430, length: 0 }, Stay { train: 0, start: 9, length: 0 }],
  ]
  expect plan.timetable.runs.map(runs => runs.stays()) == [
    [],
    [
      Stay { train: 0, start: 1430, length: 8, is_up: true },
      Stay { train: 0, start: 2, length: 7 },
    ],
  ]
}

test "the route takes in every place between two stops, at the running time for its direction" {
  expect read(branch + wedding).special.route == [
    Stage { place: 0, run: 0, stop: 10 },
    Stage { place: 1, run: 9 },
    Stage { place: 2, run: 6, stop: 30, water: 6 },
    Stage { place: 1, run: 7 },
    Stage { place: 0, run: 9 },
  ]
}

test "a window may reach over midnight" {
  expect read_window("00:10", "23:50-00:30") == Window { earliest: -10, wanted: 10, latest: 30 }
  expect read_window("23:55", "23:50-00:30")
    == Window { earliest: 1430, wanted: 1435, latest: 1470 }
  expect read_window("14:00", "14:00") == Window { earliest: 840, wanted: 840, latest: 840 }
}

test "mistakes in the special" {
  expect complaint(branch) == "0: 'special NAME length METRES' is missing"
  expect complaint(branch + wedding.replace("wait 20", "")) == "0: 'wait MINUTES' is missing"
  expect complaint(branch + wedding.replace("leave", "# leave"))
    == "0: 'leave HH:MM window HH:MM-HH:MM' is missing"
  expect complaint(branch + wedding + wedding) == "14: 'special' has already been given"
  expect complaint(branch + wedding.replace("Coombe", "Ash"))
    == "0: the special needs stops at two or more places"
  expect complaint("leave 13:00 window 13:30-15:00") == "1: 13:00 is outside the window 13:30-15:00"
  expect complaint("leave 15:01 window 13:30-15:00") == "1: 15:01 is outside the window 13:30-15:00"
}

test "mistakes in a place's own wait limit" {
  expect complaint("wait 5 at Ash\n{branch}") == "1: no place called 'Ash' is listed above"
  expect complaint("{branch}wait 5 at Ash\nwait 5 at Ash")
    == "8: 'wait' has already been given for Ash"
  expect complaint("{branch}wait 1440 at Ash")
    == "7: expected minutes from 0 to 1439, but found '1440'"
  expect complaint("{branch}wait 5 Ash") == "7: expected 'wait MINUTES [at PLACE]'"
  expect complaint(branch + wedding.replace("wait 20", "wait 20 at Ash"))
    == "0: 'wait MINUTES' is missing"
}

test "a promise is about the nearest call above it, and no other visit" {
  text = branch
    + wedding.replace("Coombe 6", "Coombe 6\ndepart 15:00")
    + "wait 5 at Ash\narrive 15:00-15:30"
  route = read(text).special.route
  expect route.map(stage => stage.arrive)
    == [none, none, none, none, Period { earliest: 900, latest: 930 }]
  expect route.map(stage => stage.depart)
    == [none, none, Period { earliest: 900, latest: 900 }, none, none]
}

test "mistakes in a promise" {
  (article, word) = each(("an", "arrive"), ("a", "depart"))
  expect complaint("{branch}{word} 14:00\n{wedding}")
    == "7: {article} '{word}' has to follow a 'stop' or 'water'"

  plan = branch + wedding
  expect complaint("{plan}{word} 15:10\nwater Ash 0\n{word} 15:10")
    == "16: '{word}' has already been given"
  expect complaint("{plan}{word} Ash 15:10") == "14: expected '{word} HH:MM[-HH:MM]'"
  expect complaint("{plan}{word} 24:00")
    == "14: expected a time from 00:00 to 23:59, but found '24:00'"
  expect complaint("{word}s").ends_with("wait, stop, water, arrive, depart, but found '{word}s'")
}

test "mistakes in the line" {
  expect complaint("place A\nplace B") == "2: expected a section before B"
  expect complaint("section 5") == "1: expected a place before a section"
  expect complaint("place A\nsection 5\nplace A") == "3: A is listed twice"
  for rest in ["loop", "siding loop 90", "siding siding", "siding 90", "loop 90 sidings"] {
    expect complaint("place A {rest}") == "1: expected 'place NAME [loop METRES] [siding]'"
  }

  expect complaint("place A loop siding")
    == "1: expected a length in whole metres, but found 'siding'"
  expect complaint("plaec A").starts_with("1: expected one of margin, place, section")
  expect complaint("margin 1\nmargin 2") == "2: 'margin' has already been given"
  expect complaint("place A\nsection 5\nplace B") == "0: 'margin MINUTES' is missing"
  expect complaint(each("", "place A", "place A\nsection 5"))
    == "0: the line needs at least one section, with a place at each end"
}

test "mistakes in the timetable" {
  goods = "{branch}train Goods length 60\nat Ash 10:00\n"
  expect complaint("{branch}at Ash 10:00") == "7: an 'at' has to follow its train"
  expect complaint("{goods}{wedding}at \"Birch Halt\" 14:09")
    == "16: an 'at' has to follow its train"
  expect complaint("{branch}train Goods length 60") == "0: Goods has no times"
  expect complaint("{goods}at Dale 10:09") == "9: no place called 'Dale' is listed above"
  expect complaint("{goods}at Coombe 10:20")
    == "9: Coombe isn't next to Ash: give a time at every place that the train passes"
  expect complaint("{goods}at \"Birch Halt\" 10:00")
    == "9: Ash to Birch Halt has to take at least a minute"
  expect complaint("{goods}at \"Birch Halt\" 10:09-10:08")
    == "9: Goods would run for a day or more: are its times in order?"
}

test "a call is refused alike, whether or not it's read the quick way" {
  bad = each("Coombe 10:20", "Ash 10:20", "\"Birch Halt\" 10:00", "\"Birch Halt\" 10:09-10:00")
  goods = "{branch}train Goods length 60\nat Ash 10:00\nat {bad}\n"
  expect complaint(goods).starts_with("9: ")
  expect complaint(goods + "\n".repeat(call_lines.lookahead)) == complaint(goods)
}

test "a train may run for a minute less than a day" {
  plan =
    read("{branch}train Goods length 60\nat Ash 10:00\nat \"Birch Halt\" 10:09-09:59\n{wedding}")
  expect plan.timetable.trains
    == [Train { name: "Goods", length: 60, first: 600, last: 2039, first_place: 0, last_place: 1 }]
}

test "stops of one kind add up, and an earlier call there keeps its own" {
  route = read("{branch}{wedding}stop Ash 2\nwater Ash 3\nstop Ash 4\nwater Ash 5").special.route
  expect route[0] == Stage { place: 0, run: 0, stop: 10 }
  expect route[4..] == [Stage { place: 0, run: 9, stop: 6, water: 8 }]
}

// The proofs begin with the calls that the reader passes on. One that it dropped or misread might
// not show in a report, so this compares them all.
test "everything in a plan is read as the plain version reads it" (_seed: u64) {
  text = samples.any_busy_plan_text()
  (plan, listed) = (read(text), plain_plan_file.read(text))
  expect plan.line == listed.line
    and plan.margin == listed.margin
    and plan.special == listed.special
  expect plan.timetable.trains == listed.trains.map(train => {
    (first, last) = (train.calls[0], train.calls[train.calls.size - 1])
    Train {
      name: train.name,
      length: train.length,
      first: first.arrive,
      last: last.depart,
      first_place: first.place,
      last_place: last.place,
    }
  })

  var visits = List.filled(listed.line.places.size, List<Stay>())
  var runs = List.filled(listed.line.sections.size, List<Stay>())
  for number, train in listed.trains {
    for at, call in train.calls {
      visits[call.place].push(stay_between(number, call.arrive, call.depart))
      next = train.calls.get(at + 1) else continue
      run = stay_between(number, call.depart, next.arrive)
      runs[min(call.place, next.place)].push(Stay { ..run, is_up: next.place < call.place })
    }
  }

  expect plan.timetable.visits.map(used => used.stays()) == visits
  expect plan.timetable.runs.map(used => used.stays()) == runs
}

fn stay_between(train: Int, from: Int, to: Int) -> Stay {
  Stay { train, start: from % clock.day, length: to - from }
}

test "a comment doesn't swallow the lines of a train that end in carriage returns" {
  goods = "# From the old timetable\rtrain Goods length 60\rat Ash 14:00\r"
  expect complaint(branch + wedding + goods) == "14: a line has to end with LF or CR LF"
}

test "however a line ends, the next one is read or the plan is refused" (_seed: u64) {
  text = samples.any_plan_text()
  lines = text.lines()
  at = 1 + Sim.below(lines.size - 1)
  comment = sim.one_of(["", " #", " # a note", "\n# a note"])
  for ending in ["\n", "\r\n", "\r", "\u{b}", "\u{c}", "\u{85}", "\u{2028}", "\u{2029}"] {
    pasted = "{lines[..at].join("\n")}{comment}{ending}{lines[at..].join("\n")}"
    plan = read(pasted) catch _ {
      expect not ending.ends_with("\n")
      continue
    }

    expect samples.report_on(plan, 3) == answer(text, 3)
  }
}

test "a line that was meant to hold the railcar doesn't go to the special" with scenarios {
  to_birch = "train Railcar length 40; at Ash 13:30; at Birch 13:38;"
  with_tool(() => {
    expect run_plan(short_line() + afternoon_run + to_birch + "depart 14:30;")
      == refusal("line 15: {under_train("depart", "Railcar")}")

    held = "; # It stands in the platform.; wait 52 at Birch;"
    expect run_plan(short_line() + to_birch + held + afternoon_run)
      == refusal("line 12: {under_train("wait", "Railcar")}")
  })
}

test "more of the line ends a train's times, but what follows is still under it" with scenarios {
  above = railcar_in_loop + "section 4; place Dray siding;"
  below = afternoon_run.replace("wait 0", "wait 5")
  with_tool(() => {
    expect run_plan("{above} stop Dray 5; {below}")
      == refusal("line 13: {under_train("stop", "Railcar")}")
    expect run_plan("{above} at Birch 14:35; {below}")
      == refusal("line 13: an 'at' has to follow its train")
  })
}

// A good plan whose special is anywhere among its trains. Any of them may be followed by lines that
// belong to no train.
fn any_mixed_plan_text() -> Text {
  (regular, some(request)) = samples.any_plan_text().cut_text("special ") else panic("no special")
  var blocks = regular.replace("train ", ";train ").split(';').map(block => "{block}")
  blocks.insert(1 + Sim.below(blocks.size), "special {request}\n")
  for number, edit block in blocks {
    block.add(sim.one_of(["", "\n# special\n", "section 5\nplace Extra{number}\n"]))
  }

  blocks.join("")
}

test "the special's statements are refused just where a train is nearest above" (_seed: u64) {
  text = any_mixed_plan_text()
  lines = text.lines()
  var nearest: List<Str> = []
  for at in 0..=lines.size {
    (keyword, good) = sim.one_of([
      ("leave", "12:00 window 12:00"),
      ("wait", "5"),
      ("wait", "5 at P1"),
      ("stop", "P1 5"),
      ("water", "P1 5"),
      ("arrive", "12:00-11:59"),
      ("depart", "12:00-11:59"),
    ])
    first = sim.one_of(["{keyword} ", "\t{keyword}\t", "\"{keyword}\""])
    rest = sim.one_of([good, good, "", "24:00", "Nowhere 5", "\"P1 5"])

    // With the blank lines, every `at` is read the quick way.
    end = sim.one_of(["", "\n".repeat(call_lines.lookahead)])
    typed = lines[..at].map(line => "{line}\n").join("") + "{first}{rest}\n"
    said = complaint(typed + lines[at..].join("\n") + end)
    if nearest is ["train", name, ..] {
      expect said == "{at + 1}: {under_train(keyword, name)}"
    } else {
      expect not said.contains("is for the special")
    }

    words = fields.split(lines.get(at) else break)
    if words is ["train" | "special", ..] { nearest = words }
  }
}

test "an afternoon train that's typed as 2:00 isn't put in the small hours" with scenarios {
  from_birch = "train Railcar length 40; at Birch 2:00; at Ash 2:08;"
  with_tool(() => {
    expect run_plan(short_line() + afternoon_run + from_birch)
      == refusal("line 13: '2:00' needs two digits for its hour, on the 24-hour clock")
  })
}

test "a plan is refused if any one of its times loses a digit of its hour" (_seed: u64) {
  end = each("", "\n".repeat(call_lines.lookahead))
  text = samples.with_any(:promises, samples.any_plan_text()) + end
  for at, byte in text.bytes {
    if byte != ':' { continue }
    problem = "'{text[at - 1..at + 3]}' needs two digits for its hour, on the 24-hour clock"

    // A space in its place leaves the line just as long as one that's read the quick way.
    filler = if text[at - 3] == ' ' { sim.one_of(["", " "]) } else { "" }
    expect complaint("{text[..at - 2]}{filler}{text[at - 1..]}")
      == "{text[..at].count("\n") + 1}: {problem}"
  }
}
