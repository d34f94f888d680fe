// Why a timing keeps its promises just when it leaves every stage on time.
part of course

// Any shift at all, even one that's too large for an Int.
pub spec data Shift { minutes: Int }

// Whether leaving with this shift keeps the promises up to the next arrival, and can keep the rest.
spec fn suits_promises(special: Special, legs: [Leg], s: Int, shift: Int) -> Bool {
  route = special.route
  0 <= s < legs.size
    and legs.size == route.size
    and (s > 0 or rules.keeps(route[0].arrive, legs[0].arrive + shift))
    and rules.keeps(route[s].depart, legs[s].depart + shift)
    and (s == legs.size - 1
      or (rules.keeps(route[s + 1].arrive, legs[s + 1].arrive + shift)
        and legs[s + 1].can_be_on_time(shift)))
}

// Whether `due` has just those shifts. It may leave out any that are before the window.
spec fn is_due(special: Special, legs: [Leg], s: Int, due: Period?) -> Bool {
  (due is not none or legs.get(s + 1)?.due is none) and every shift: Shift {
    suits = suits_promises(special, legs, s, shift.minutes)
    if rules.keeps(due, shift.minutes) {
      suits
    } else {
      shift.minutes < special.window.earliest or not suits
    }
  }
}

spec fn have_promises(legs: [Leg], special: Special) -> Bool {
  opaque

  legs.size == special.route.size and every s, leg in legs {
    leg.depart == timing.offset(special.route, s)
      and leg.arrive == leg.depart - special.route[s].stop - special.route[s].water
      and is_due(special, legs, s, leg.due)
  }
}

pub spec fn are_on_time(legs: [Leg], shifts: [Int]) -> Bool {
  shifts.size == legs.size + 1 and every s, leg in legs { leg.is_on_time(shifts[s + 1]) }
}

pub proof fn being_on_time_keeps_promises(special: Special, legs: [Leg], shifts: [Int]) {
  require keep_terms(legs, special), shifts.size == legs.size + 1
  require special.window.earliest <= shifts[0]
  require every s, leg in legs { 0 <= shifts[s + 1] - shifts[s] <= leg.longest_wait }

  claim timing.shifts_keep_promises(special.route, shifts) == are_on_time(legs, shifts)

  if timing.shifts_keep_promises(special.route, shifts) {
    is_on_time_from(special, legs, shifts, 0)
  }
}

proof fn is_on_time_from(special: Special, legs: [Leg], shifts: [Int], stage: Size) {
  require keep_terms(legs, special), timing.shifts_keep_promises(special.route, shifts)
  require stage <= legs.size, special.window.earliest <= shifts[stage]
  require every s, leg in legs { 0 <= shifts[s + 1] - shifts[s] <= leg.longest_wait }
  decreases legs.size - stage
  claim every s in stage..legs.size { legs[s].is_on_time(shifts[s + 1]) }

  if stage < legs.size { is_on_time_from(special, legs, shifts, stage + 1) }
}

pub spec fn has_no_promise_from(legs: [Leg], stage: Int) -> Bool {
  every s, leg in legs { s < stage or leg.due is none }
}

pub spec fn has_promises_first(legs: [Leg]) -> Bool {
  every s in 1..legs.size { legs[s - 1].due is not none or legs[s].due is none }
}

pub proof fn no_promise_follows(legs: [Leg], stage: Size) {
  require has_promises_first(legs), legs.get(stage)?.due is none
  decreases legs.size - stage
  claim has_no_promise_from(legs, stage)

  if stage < legs.size { no_promise_follows(legs, stage + 1) }
}
