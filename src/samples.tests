// Plans for the tests to share.
import sim
import ./clock
import ./plan_file
import ./railway { Plan }

// A line from A through B to C, with 10 minutes between them, and a special that's 100 metres long.
// `middle` is what B has, and a semicolon stands for a new line.
pub fn three_places(
  trains: Str,
  middle: Str = "loop 100",
  margin: Int = 3,
  special: Str = "leave 12:00 window 11:00-13:00; wait 20; stop A 0; stop C 0",
) -> Plan {
  line = "margin {margin}; place A; section 10; place B {middle}; section 10; place C"
  plan_file.read("{line}; {trains}; special Wedding length 100; {special}".replace(";", "\n"))
}

// A small plan whose trains all run within the same hour, which is usually the one around midnight.
pub fn any_plan_text() -> Text {
  place_count = 2 + Sim.below(3)
  var text = "margin {Sim.below(4)}\n"
  for place in 0..place_count {
    if place > 0 { text.add("section {1 + Sim.below(4)} {1 + Sim.below(4)}\n") }
    text.add("place P{place} {sim.one_of(["", "loop 99", "loop 100", "loop 100", "loop 101"])}\n")
  }

  around = sim.one_of([-10, -3, 0, 4, 720])
  for train in 0..Sim.below(6) {
    text.add("train T{train} length {sim.one_of([50, 100, 100, 101])}\n")
    var place = Sim.below(place_count), now = around - 25 + Sim.below(50)
    for _ in 0..=Sim.below(4) {
      depart = now + sim.one_of([0, 0, 1, 4, 12])
      text.add("at P{place} {clock.text(now)}-{clock.text(depart)}\n")
      now = depart + 1 + Sim.below(5)
      place += if place == 0 or (place < place_count - 1 and Sim.below(2) == 0) { 1 } else { -1 }
    }
  }

  text + any_special(place_count, around)
}

fn any_special(place_count: Int, around: Int) -> Text {
  window = "{clock.text(around - Sim.below(8))}-{clock.text(around + Sim.below(8))}"
  start = Sim.below(place_count)
  goal = (start + 1 + Sim.below(place_count - 1)) % place_count
  comes_back = (goal - start).abs() <= 2 and Sim.below(2) == 0
  """
    special Wedding length 100
    leave {clock.text(around)} window {window}
    wait {Sim.below(if comes_back { 4 } else { 8 })}
    stop P{start} {Sim.below(3)}
    water P{goal} {Sim.below(3)}
    stop P{if comes_back { start } else { goal }} {Sim.below(3)}
    """
}

pub fn any_plan() -> Plan { plan_file.read(any_plan_text()) }
