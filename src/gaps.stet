// The search for offers. It finds the timings that work, by moving one pattern of waits forward
// through the window.
//
// If two timings work, so does the one that takes the earlier of their times at every stage. So
// each departure has an earliest timing, which waits least, and a later departure's is nowhere
// earlier. A time that meets a booking can therefore jump past it, and never has to come back.
part proofs/gaps

import ./clock { Time, day }
import ./course { Leg }
import ./railway { Special }
import ./spans
import ./timing { Timing }

// Any timing at all, as a list of shifts.
pub spec data Path { shifts: List<Int> }

pub spec fn Path.works_between(self, legs: [Leg], earliest: Int, latest: Int) -> Bool {
  course.works(legs, @shifts) and earliest <= @shifts[0] <= latest
}

// Whether each path that works, and leaves by `latest`, is no better than one of those found.
pub spec fn has_the_best(found: [Timing], special: Special, legs: [Leg], latest: Int) -> Bool {
  opaque

  every path: Path {
    if path.works_between(legs, special.window.earliest, latest) {
      any chosen in found {
        chosen.is_as_good_as(special, path.shifts[0], path.shifts[legs.size])
      }
    }
  }
}

// Returns the least disruptive timing through each series of gaps between the trains, in order of
// departure. One that slips between the same trains as a better one is no real choice.
pub fn best_timings(special: Special, legs: [Leg]) -> List<Timing> {
  proved require course.keep_terms(legs, special)
  claim every chosen in result {
    chosen.is_allowed(special) and course.works(legs, chosen.shifts())
  }

  claim has_the_best(result, special, legs, special.window.latest)

  window = special.window
  var sweep = Sweep.new(legs, window.earliest), found = List<Timing>()
  loop {
    // No timing that's still to come is earlier than the sweep, at any stage.
    invariant sweep.knows_its_gaps(legs) and is_earliest(sweep.shifts, legs, sweep.shifts[0])
    invariant every chosen in found {
      chosen.is_allowed(special) and course.works(legs, chosen.shifts())
    }

    invariant has_the_best(found, special, legs, sweep.shifts[0] - 1)

    if not sweep.settle(legs, window.latest) { return found }

    // Leaving later only uses up the waits, until some stage reaches the end of its gap.
    last = min(sweep.last_in_same_gaps(), window.latest)
    no_waiting = sweep.shifts[legs.size]
    best = sweep.timing(max(window.wanted, no_waiting).clamp(sweep.shifts[0], last))
    proof later_departure_works(special, legs, sweep, best, last)
    if replace(edit sweep.has_new_gap, false) or found.is_empty() {
      found.push(best)
    } else if best.rank(special) < found[found.size - 1].rank(special) {
      found[found.size - 1] = best
    }

    sweep.shifts[0] = last + 1
  }
}

// The latest shifts at which the special could leave a stage, and still be in the gaps that were
// last found for it. A section's gap is cut short where a promise would be broken.
data Limits { place: Time, section: Time }

type Sweep {
  shifts: List<Time>,  // item s is on arrival at stage s, and so item s + 1 is on leaving it
  limits: List<Limits>,
  has_new_gap: Bool = false,  // on any section
}

spec fn Sweep.fits(self, legs: [Leg]) -> Bool {
  @shifts.size == legs.size + 1 and @limits.size == legs.size
}

fn Sweep.new(legs: [Leg], earliest: Time) -> Sweep {
  claim result.fits(legs) and result.shifts[0] == earliest
  claim result.knows_its_gaps(legs) and is_earliest(result.shifts, legs, earliest)

  unknown = Limits { place: earliest - 1, section: earliest - 1 }
  Sweep { shifts: List.filled(legs.size + 1, earliest), limits: List.filled(legs.size, unknown) }
}

// Raises the shifts to the earliest timing that works, or returns false if that leaves too late.
simd fn Sweep.settle(edit self, legs: [Leg], latest: Time) -> Bool {
  proved require legs.size > 0 and @knows_its_gaps(legs) and is_earliest(@shifts, legs, @shifts[0])
  proved require course.has_promises_first(legs)
  spec from = old @shifts[0]
  claim @fits(legs) and @shifts[0] >= old @shifts[0]
  claim if result {
    @shifts[0] <= latest
      and @knows_its_gaps(legs)
      and @is_in_gaps(legs, legs.size)
      and is_earliest(@shifts, legs, from)
  } else {
    every path: Path { not path.works_between(legs, from, latest) }
  }

  var stage = 0, furthest = -1, hopeless: Time = 0
  while stage < legs.size {
    // Raising an arrival changes only the wait before it, and the sweep steps back to that stage.
    invariant 0 <= stage <= legs.size and @fits(legs) and @is_in_gaps(legs, stage)
    invariant @shifts[0] >= from and @knows_its_gaps(legs) and is_earliest(@shifts, legs, from)

    // Once a departure is past `hopeless`, nothing works at all.
    invariant stage <= furthest + 1
      and (furthest < 0 or is_in_reach(legs, from, furthest, hopeless))

    if @shifts[0] > latest { return false }
    leg = legs[stage]
    arrive = @shifts[stage]

    // The timetable repeats, so with no promise left, a way on from here is found within a day.
    if stage > furthest {
      furthest = stage
      hopeless = leg.due?.latest else (max(arrive, @shifts[stage + 1]) + day + leg.longest_wait)
      proof a_day_is_enough(legs, self, from, stage, hopeless)
    }

    gap_end = @limits[stage].section
    moved = @limits[stage].move_on(leg, arrive, max(arrive, @shifts[stage + 1]), hopeless)
    proof if moved is none {
      nothing_works(legs, @shifts, from, stage, furthest, hopeless)
    }

    (needed, depart) = moved else return false
    (@shifts[stage], @shifts[stage + 1]) = (needed, depart)
    if @limits[stage].section != gap_end { @has_new_gap = true }
    stage = if needed == arrive { stage + 1 } else { max(stage - 1, 0) }
  }

  true
}

// Moves one stage's arrival and departure past what's in their way, and gives up at `hopeless`. If
// the arrival didn't have to move, the stage now works.
inline fn Limits.move_on(
  edit self,
  leg: Leg,
  arrive: Time,
  ready: Time,
  hopeless: Time,
) -> (Time, Time)? {
  proved require arrive <= ready and @are_true(leg, arrive, ready)
  claim match result {
    none => is_forced(leg, arrive, ready, arrive, hopeless + 1)
    some((needed, depart)) => is_forced(leg, arrive, ready, needed, depart)
      and arrive <= needed
      and ready <= depart <= needed + leg.longest_wait
      and @are_true(leg, needed, depart)
      and (needed > arrive or depart <= min(@place, @section))
  }

  var depart = ready
  while depart > @section {
    if depart > hopeless { return none }
    match room_to_leave(leg, depart) {
      :blocked(minutes) => depart += minutes
      :clear(minutes) => @section = depart + minutes
    }
  }

  needed = max(arrive, depart - leg.longest_wait)
  if depart > @place {
    if depart > hopeless { return none }
    match spans.room(leg.place, leg.arrive + needed, leg.stay + depart - needed) {
      :blocked(minutes) => return (needed + minutes, depart)
      :clear(minutes) => @place = depart + minutes
    }
  }

  (needed, depart)
}

inline fn room_to_leave(leg: Leg, shift: Time) -> spans.Room {
  claim match result {
    :blocked(minutes) => minutes > 0
      and every later in shift..shift + minutes { not leg.can_leave(later) }
    :clear(minutes) => minutes >= 0
      and every later in shift..shift + minutes + 1 { leg.can_leave(later) }
  }

  if leg.due is some(due) {
    if shift < due.earliest { return :blocked(due.earliest - shift) }
    if shift > due.latest { return :blocked(spans.endless) }
  }

  room = section_room(leg, shift)
  if leg.due is some(due) and room is :clear(minutes) {
    :clear(min(minutes, due.latest - shift))
  } else {
    room
  }
}

inline fn section_room(leg: Leg, shift: Time) -> spans.Room {
  section = leg.section else return :clear(spans.endless)
  spans.room(section, leg.depart + shift, leg.run)
}

fn Sweep.last_in_same_gaps(self) -> Time {
  claim every limits in @limits { result <= min(limits.place, limits.section) }
  claim result == Int.max_value()
    or any limits in @limits { result == min(limits.place, limits.section) }

  var last = Int.max_value()
  for limits in @limits { last = min(last, min(limits.place, limits.section)) }
  last
}

// The timing that leaves at this time, and is otherwise no later than it has to be.
fn Sweep.timing(self, departure: Time) -> Timing {
  proved require @shifts.size == @limits.size + 1 and @shifts[0] <= departure
  claim result.departure == departure and is_held_back(result, @shifts)

  waits = List.filled_by(@limits.size, stage => {
    clock.Minutes(max(@shifts[stage + 1], departure) - max(@shifts[stage], departure))
  })

  Timing { departure, waits }
}
