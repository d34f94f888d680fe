// Plans for the tests to share.
import sim
import ./clock
import ./plan_file
import ./railway { Plan }

// A line from A through B to C, with 10 minutes between them, and a special that's 100 metres long.
// `middle` is what B has, and a semicolon stands for a new line.
pub fn three_places(
  trains: Str,
  middle: Str = "loop 100",
  margin: Int = 3,
  special: Str = "leave 12:00 window 11:00-13:00; wait 20; stop A 0; stop C 0",
) -> Plan {
  line = "margin {margin}; place A; section 10; place B {middle}; section 10; place C"
  plan_file.read("{line}; {trains}; special Wedding length 100; {special}".replace(";", "\n"))
}

// A small plan whose trains all run within the same hour, which is usually the one around midnight.
pub fn any_plan_text() -> Text {
  place_count = sim.one_of([2, 3, 3, 3, 4])
  var text = "margin {Sim.below(4)}\n"
  for place in 0..place_count {
    if place > 0 { text.add("section {1 + Sim.below(4)} {1 + Sim.below(4)}\n") }
    text.add("place P{place} {sim.one_of(["", "loop 99", "loop 100", "loop 100", "loop 101"])}\n")
  }

  around = sim.one_of([-10, -3, 0, 4, 720])
  for train in 0..Sim.below(5) {
    text.add("train T{train} length {sim.one_of([50, 50, 100, 100, 101])}\n")
    var place = Sim.below(place_count), now = around - 10 + Sim.below(35)
    for _ in 0..=Sim.below(3) {
      depart = now + sim.one_of([0, 0, 1, 4, 12])
      text.add("at P{place} {clock.text(now)}-{clock.text(depart)}\n")
      now = depart + 1 + Sim.below(5)
      place += if place == 0 or (place < place_count - 1 and Sim.below(2) == 0) { 1 } else { -1 }
    }
  }

  text + any_special(place_count, around)
}

// The window is often a single minute, so that only a wait can get the special through.
fn any_special(place_count: Int, around: Int) -> Text {
  slack = sim.one_of([1, 1, 3, 8])
  window = "{clock.text(around - Sim.below(slack))}-{clock.text(around + Sim.below(slack))}"
  start = sim.one_of([0, place_count - 1])
  far_end = place_count - 1 - start
  finish = if place_count < 4 { sim.one_of([start, far_end, 1]) } else { far_end }

  // The model tries every pattern, so a longer route gets shorter waits.
  max_wait = Sim.below(if place_count == 3 and finish == start { 5 } else { 12 })
  """
    special Wedding length 100
    leave {clock.text(around)} window {window}
    wait {max_wait}
    stop P{start} {Sim.below(3)}
    water P{far_end} {Sim.below(3)}
    stop P{finish} {Sim.below(3)}
    """
}

pub fn any_plan() -> Plan { plan_file.read(any_plan_text()) }
