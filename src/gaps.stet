// Finds the timings that work, by moving one pattern of waits forward through the window.
//
// If two timings work, so does the one that takes the earlier of their times at every stage. So
// each departure has an earliest timing, which waits least, and a later departure's is nowhere
// earlier. A time that meets a booking can therefore jump past it, and never has to come back.
import ./clock { Time, day }
import ./course { Leg }
import ./railway { Special }
import ./spans
import ./timing { Timing }

// Returns the least disruptive timing through each series of gaps between the trains, in order of
// departure. One that slips between the same trains as a better one is no real choice.
pub fn best_timings(special: Special, legs: [Leg]) -> List<Timing> {
  proved require course.keeps_wait_limits(legs, special)
  claim every chosen in result { chosen.is_allowed(special) }

  window = special.window
  var sweep = Sweep.new(legs, window.earliest), found = List<Timing>()
  while sweep.settle(legs, window.latest) {
    invariant sweep.fits(legs) and sweep.shifts[0] >= window.earliest

    // Leaving later only uses up the waits, until some stage reaches the end of its gap.
    last = min(sweep.last_in_same_gaps(), window.latest)
    no_waiting = sweep.shifts[legs.size]
    best = sweep.timing(max(window.wanted, no_waiting).clamp(sweep.shifts[0], last))

    if replace(edit sweep.has_new_gap, false) or found.is_empty() {
      found.push(best)
    } else if best.rank(special) < found[found.size - 1].rank(special) {
      found[found.size - 1] = best
    }

    sweep.shifts[0] = last + 1
  }

  found
}

// The latest shifts at which the special could leave a stage, and still be in the gaps that were
// last found for it.
data Limits { place: Time, section: Time }

type Sweep {
  shifts: List<Time>,  // item s is on arrival at stage s, and so item s + 1 is on leaving it
  limits: List<Limits>,
  has_new_gap: Bool = false,  // on any section
}

spec fn Sweep.fits(self, legs: [Leg]) -> Bool {
  @shifts.size == legs.size + 1 and @limits.size == legs.size
}

spec fn Sweep.waits_are_allowed(self, legs: [Leg], stages: Int) -> Bool {
  every s in 0..stages { 0 <= @shifts[s + 1] - @shifts[s] <= legs[s].longest_wait }
}

fn Sweep.new(legs: [Leg], earliest: Time) -> Sweep {
  unknown = Limits { place: earliest - 1, section: earliest - 1 }
  Sweep { shifts: List.filled(legs.size + 1, earliest), limits: List.filled(legs.size, unknown) }
}

// Raises the shifts to the earliest timing that works, or returns false if that leaves too late.
simd fn Sweep.settle(edit self, legs: [Leg], latest: Time) -> Bool {
  proved require @fits(legs)
  claim @fits(legs) and @shifts[0] >= old @shifts[0]
  claim if result { @waits_are_allowed(legs, legs.size) }

  var stage = 0, furthest = -1, hopeless: Time = 0
  while stage < legs.size {
    // Raising an arrival changes only the wait before it, and the sweep steps back to that stage.
    invariant 0 <= stage <= legs.size and @waits_are_allowed(legs, stage)

    if @shifts[0] > latest { return false }
    leg = legs[stage]
    arrive = @shifts[stage]

    // The timetable repeats, so if there's a way on from here, there's one within a day.
    if stage > furthest {
      (furthest, hopeless) = (stage, max(arrive, @shifts[stage + 1]) + day + leg.longest_wait)
    }

    edit limits = @limits[stage]
    var depart = max(arrive, @shifts[stage + 1])
    while depart > limits.section {
      if depart > hopeless { return false }
      match section_room(leg, depart) {
        :blocked(minutes) => depart += minutes
        :clear(minutes) => (limits.section, @has_new_gap) = (depart + minutes, true)
      }
    }

    var needed = max(arrive, depart - leg.longest_wait)
    if depart > limits.place {
      if depart > hopeless { return false }
      match spans.room(leg.place, leg.arrive + needed, leg.stay + depart - needed) {
        :blocked(minutes) => needed += minutes
        :clear(minutes) => limits.place = depart + minutes
      }
    }

    (@shifts[stage], @shifts[stage + 1]) = (needed, depart)
    stage = if needed == arrive { stage + 1 } else { max(stage - 1, 0) }
  }

  true
}

inline fn section_room(leg: Leg, shift: Time) -> spans.Room {
  section = leg.section else return :clear(spans.endless)
  spans.room(section, leg.depart + shift, leg.run)
}

fn Sweep.last_in_same_gaps(self) -> Time {
  var last = Int.max_value()
  for limits in @limits { last = min(last, min(limits.place, limits.section)) }
  last
}

// The timing that leaves at this time, and is otherwise no later than it has to be.
fn Sweep.timing(self, departure: Time) -> Timing {
  waits = List.filled_by(@limits.size, stage => {
    clock.Minutes(max(@shifts[stage + 1], departure) - max(@shifts[stage], departure))
  })

  Timing { departure, waits }
}
