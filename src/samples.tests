// Plans for the tests to share. Most have a siding at every place, so trains may end anywhere.
import random
import sim
import ./advice
import ./cancellations { Request }
import ./clock
import ./fields
import ./plain/plan_file as plain_plan_file
import ./plain/timetable
import ./plan_file
import ./railway { Plan }
import ./report
import ./timing { Timing }

pub const wedding: [u8] = embed "../examples/wedding.plan"
pub const ceremony: [u8] = embed "../examples/ceremony.plan"

// In a test's plan, a semicolon stands for a new line.
pub fn in_lines(text: Str) -> Text { text.replace(";", "\n") }

// A line of three places, with the running times between them.
pub fn short_line(
  first: Str = "Ash siding",
  middle: Str = "Birch siding",
  last: Str = "Coombe siding",
  runs: (Int, Int) = (8, 6),
  margin: Int = 3,
) -> Text {
  places = "place {first}; section {runs.0}; place {middle}; section {runs.1}; place {last};"
  "margin {margin}; {places}"
}

// The same, with a loop at each end.
pub const branch_line = short_line("Ashwell loop 180 siding", last: "Coombe loop 140 siding")

// A railcar that stands in the loop at Birch, where there's no siding.
pub const railcar_in_loop = short_line(middle: "Birch loop 150") + """
  train Railcar length 40; at Coombe 13:55-14:00; at Birch 14:05-14:12; at Ash 14:19-14:25;
  """

pub const afternoon_run = """
  special Wedding length 100; leave 14:00 window 14:00-15:00; wait 0; stop Ash 0; stop Coombe 0;
  """

// A line from A through B to C, with 10 minutes between them, and a special that's 100 metres long.
// `middle` is what else B has.
pub fn three_places(
  trains: Str,
  middle: Str = "loop 100",
  margin: Int = 3,
  special: Str = "leave 12:00 window 11:00-13:00; wait 20; stop A 0; stop C 0",
) -> Plan {
  line = short_line("A siding", "B {middle} siding", "C siding", (10, 10), margin)
  plan_file.read(in_lines("{line} {trains}; special Wedding length 100; {special}"))
}

pub fn report_on(plan: Plan, count: advice.Count = 1) -> Text {
  var printed = List<u8>()
  report.write(plan, advice.advise(plan, count), piece => printed.extend(piece))
  printed.into_text() else panic("a report isn't UTF-8")
}

// A small plan whose trains all run within the same hour, which is usually the one around midnight.
pub fn any_plan_text() -> Text {
  place_count = sim.one_of([2, 3, 3, 3, 4])
  var text = "margin {Sim.below(4)}\n"
  for place in 0..place_count {
    if place > 0 { text.add("section {1 + Sim.below(4)} {1 + Sim.below(4)}\n") }
    loop_words = sim.one_of(["", "loop 99", "loop 100", "loop 100", "loop 101"])
    text.add("place P{place} {loop_words} siding\n")
  }

  around = sim.one_of([-10, -3, 0, 4, 720])
  for train in 0..Sim.below(5) {
    text.add("train T{train} length {sim.one_of([50, 50, 100, 100, 101])}\n")
    var place = Sim.below(place_count), now = around - 10 + Sim.below(35)
    for _ in 0..=Sim.below(3) {
      depart = now + sim.one_of([0, 0, 1, 4, 12])
      text.add("at P{place} {clock.text(now)}-{clock.text(depart)}\n")
      now = depart + 1 + Sim.below(5)
      place += if place == 0 or (place < place_count - 1 and Sim.below(2) == 0) { 1 } else { -1 }
    }
  }

  text + any_special(place_count, around)
}

// The window is often a single minute, so that only a wait can get the special through.
fn any_special(place_count: Int, around: Int) -> Text {
  slack = sim.one_of([1, 1, 3, 8])
  window = "{clock.text(around - Sim.below(slack))}-{clock.text(around + Sim.below(slack))}"
  start = sim.one_of([0, place_count - 1])
  far_end = place_count - 1 - start
  finish = if place_count < 4 { sim.one_of([start, far_end, 1]) } else { far_end }

  // The model tries every pattern, so a longer route gets shorter waits.
  max_wait = Sim.below(if place_count == 3 and finish == start { 5 } else { 12 })
  """
    special Wedding length 100
    leave {clock.text(around)} window {window}
    wait {max_wait}
    stop P{start} {Sim.below(3)}
    water P{far_end} {Sim.below(3)}
    stop P{finish} {Sim.below(3)}
    """
}

// The same plan as the program keeps it, and as the model does, with a list of calls for each
// train.
pub fn any_plan(terms: Terms = :bare) -> (Plan, timetable.Plan) {
  text = with_any(terms, any_plan_text())
  (plan_file.read(text), plain_plan_file.read(text))
}

// What to add to a plan: some places' own wait limits, or those and promises of one timing's times.
pub type Terms = bare | limits | promises

pub fn with_any(terms: Terms, text: Str) -> Text {
  match terms {
    :bare => text
    :limits => with_any_limits(text)
    :promises => with_promises(with_any_limits(text), time => {
      slack = sim.one_of([1, 3, 12, 300])
      "{clock.text(time - Sim.below(slack))}-{clock.text(time + Sim.below(slack))}"
    })
  }
}

// These promises are often impossible, or nearly a day long.
pub fn with_rash_promises(text: Str) -> Text {
  with_promises(text, time => {
    opens = time - 10 + Sim.below(sim.one_of([20, clock.day]))
    "{clock.text(opens)}-{clock.text(opens + sim.one_of([0, 9, 1400, 1439]))}"
  })
}

// A plan whose window, waits and stops may last most of a day, so that a promise could be for
// either of two. Its times are on a coarse grid, so there are many ties. Most of the promises are
// around one timing's times, and the rest are anywhere.
pub fn any_long_day_text() -> Text {
  unit = sim.one_of([1, 60, 240])
  opens = any_minutes(unit)
  open_for = any_minutes(unit)
  wanted = opens + unit * Sim.below(open_for / unit + 1)
  text = """
    margin 0
    place A siding
    section {unit}
    place B loop 100
    section {unit}
    place C siding
    train Goods length 50
    at C {clock.text(any_minutes(unit))}-{clock.text(any_minutes(unit))}
    special Wedding length 100
    leave {clock.text(wanted)} window {clock.text(opens)}-{clock.text(opens + open_for)}
    wait {sim.one_of([0, any_minutes(unit)])}
    stop A {sim.one_of([0, any_minutes(unit)])}
    stop B {sim.one_of([0, 0, any_minutes(unit)])}
    stop C 0
    stop {sim.one_of(["A", "C"])} {sim.one_of([0, 0, any_minutes(unit)])}
    """
  with_promises(text, time => {
    (length, rounded) = (any_minutes(unit), time.floor_div(unit) * unit)
    around = rounded - unit * Sim.below(length / unit + 1)
    from = sim.one_of([around, around, any_minutes(unit)])
    "{clock.text(from)}-{clock.text(from + length)}"
  })
}

// A multiple of the unit that's less than a day, and often much less.
fn any_minutes(unit: Int) -> Int {
  Sim.below(sim.one_of([300, clock.day, clock.day])) / unit * unit
}

fn with_any_limits(text: Str) -> Text {
  listed = plain_plan_file.read(text)
  var lines = text.lines().map(line => "{line}")
  for place in listed.line.places {
    name = if place.name.has(' ') { "\"{place.name}\"" } else { place.name }
    limit = sim.one_of([0, Sim.below(min(listed.special.max_wait + 4, clock.day))])
    if Sim.below(3) == 0 { lines.push("wait {limit} at {name}") }
  }

  lines.join("\n")
}

fn with_promises(text: Str, period_for: fn(Int) -> Text) -> Text {
  listed = plain_plan_file.read(text)
  special = listed.special
  calls = Timing {
    departure: special.window.earliest
      + Sim.below(special.window.latest - special.window.earliest + 1),
    waits: List.filled_by(
      special.route.size,
      stage => clock.Minutes(Sim.below(timing.longest_wait(special, stage) + 1)),
    ),
  }.calls(special)

  var lines = List<Text>(), reached = -1
  for line in text.lines() {
    lines.push(line)
    ["stop" | "water", name, _] = fields.split(line) else continue
    if reached >= 0 and listed.line.places[calls[reached].place].name == name { continue }
    reached += 1
    while listed.line.places[calls[reached].place].name != name { reached += 1 }
    if Sim.below(4) == 0 { lines.push("depart {period_for(calls[reached].depart)}") }
    if Sim.below(4) == 0 { lines.push("arrive {period_for(calls[reached].arrive)}") }
  }

  lines.join("\n")
}

// Usually one of the plan's trains, whole or from a departure. Now and then it's a name that no
// regular train has, or a time that the train may only arrive at.
pub fn any_request(text: Str) -> Request {
  trains = plain_plan_file.read(text).trains
  if trains.is_empty() or Sim.below(20) == 0 { return Request { name: "Wedding" } }
  train = trains[Sim.below(trains.size)]
  if Sim.below(3) == 0 { return Request { name: train.name } }
  call = train.calls[Sim.below(train.calls.size)]
  time = if Sim.below(8) == 0 { call.arrive } else { call.depart }
  Request { name: train.name, from: clock.time_of_day(time) }
}

// A plan of any shape, that's too large for the model. Its names are spelled in every way that's
// allowed, and now and then it has waits, margins or stops of about a day.
pub fn any_busy_plan_text() -> Text {
  extreme = sim.one_of(["", "", "", "", "margin", "wait", "stop", "section", "train"])
  place_count = 2 + Sim.below(if extreme == "wait" { 2 } else { 5 })
  names = List.filled_by(place_count, place => any_name(place))
  margin = if extreme == "margin" { sim.one_of([40, 700, 1425, 1439]) } else { Sim.below(9) }
  var lines: List<Text> = ["margin {margin}"]
  for place, name in names {
    slowest = if extreme == "section" { 1439 } else { 16 }
    if place > 0 {
      lines.push("section {1 + Sim.below(slowest)} {1 + Sim.below(9)}")
    }

    loop_words = sim.one_of(["", "loop 99", "loop 100", "loop 120", "loop 120"])
    lines.push("place {name} {loop_words} siding")
  }

  around = sim.one_of([0, Sim.below(clock.day)])
  spread = sim.one_of([120, 400, clock.day])
  for train in 0..Sim.below(if extreme == "wait" { 9 } else { sim.one_of([6, 20, 50]) }) {
    lines.push("train {any_name(train)} length {sim.one_of([50, 50, 100, 110, 121])}")
    stands = if extreme == "train" { [0, 70, 130, 200] } else { [0, 0, 2, 9] }
    lines.append(any_calls(names, around - spread / 2 + Sim.below(spread), stands))
  }

  slack = sim.one_of([1, 20, 100, if place_count == 2 { 720 } else { 5 }])
  window = "{clock.text(around - Sim.below(slack))}-{clock.text(around + Sim.below(slack))}"
  max_wait = if extreme == "wait" { sim.one_of([89, 90, 255, 256, 1439]) } else { Sim.below(14) }
  lines.append(["special Wedding length 100", "leave {clock.text(around)} window {window}"])
  lines.append(["wait {max_wait}", "stop {names[0]} {Sim.below(9)}"])
  for place in [place_count - 1, Sim.below(place_count)] {
    minutes = Sim.below(9) + if extreme == "stop" { sim.one_of([0, 1410, 1430]) } else { 0 }
    lines.push("{sim.one_of(["stop", "water"])} {names[place]} {minutes}")
  }

  lines.join(sim.one_of(["\n", "\n", "\r\n", "\n\n  ", " # 10:00\n\t"]))
}

fn any_name(number: Int) -> Text {
  long = "Llanfairpwllgwyngyllgogerychwyrndrobwllllantysiliogogogoch".first_bytes(Sim.below(59))
  sim.one_of(["P#", "\"P#\"", "\"Birch # \"", "Pen-y-\"#", "Bârn#駅", "{long}#", "\"{long} #\""])
    .replace("#", "{number}")
}

fn any_calls(names: [Text], start: Int, stands: [Int]) -> List<Text> {
  var lines = List<Text>(), place = Sim.below(names.size), now = start
  for _ in 0..=Sim.below(6) {
    depart = now + sim.one_of(stands)

    // The space needs the general reader.
    arrival = sim.one_of(["", "", "", " "]) + clock.text(now)
    lines.push(
      "at {names[place]} {arrival}{if depart > now { "-{clock.text(depart)}" } else { "" }}"
    )
    now = depart + 1 + Sim.below(12)
    place += if place == 0 or (place < names.size - 1 and Sim.below(2) == 0) { 1 } else { -1 }
  }

  lines
}

// A line of 12 places, whose trains each make 9 to 24 calls and set out in the `busy` minutes after
// 18:00. The special goes there and back.
pub fn gala_text(trains: Int, busy: Int) -> Text {
  var rng = random.new(1), text = "margin 4\n"
  for place in 0..12 {
    if place > 0 { text.add("section {2 + rng.below(9)} {2 + rng.below(9)}\n") }
    text.add("place P{place} {if place % 4 == 1 { "" } else { "loop {90 + 5 * place}" }} siding\n")
  }

  for train in 0..trains {
    text.add("train \"Steam {train}\" length {40 + rng.below(100)}\n")
    var place = rng.below(12), step = 2 * rng.below(2) - 1, now = 18 * 60 + rng.below(busy)
    for _ in 0..9 + rng.below(16) {
      depart = now + rng.below(3)
      text.add("  at P{place} {clock.text(now)}-{clock.text(depart)}\n")
      if not (0 <= place + step < 12) { step = -step }
      (place, now) = (place + step, depart + 2 + rng.below(6))
    }
  }

  text + """
    special Wedding length 110
    leave 16:00 window 14:30-17:30
    wait 10
    stop P0 10
    water P4 6
    stop P11 15
    water P6 6
    stop P0 5
    """
}
