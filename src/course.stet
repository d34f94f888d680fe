// The special's route as the searches for offers and misses see it: what it holds at each stage,
// and what's booked there.
//
// A timing is a list of *shifts*. The shift at any point is the departure time plus all the waiting
// so far, so it never goes down, and adding a stage's fixed offsets to it gives the real times.
part proofs/course

import ./bookings { Bookings }
import ./clock { Minutes, Period, day }
import ./railway { Call, Plan, Special }
import ./rules
import ./spans { Booked }
import ./timing { Timing }
import ./track { Length, Stay }

pub data Leg {
  place: Booked,
  arrive: Int,  // the offset of the arrival
  stay: Size,   // how long the place is held if there's no wait
  longest_wait: Minutes,
  section: Booked?,  // the one that comes next
  depart: Int,       // the offset of the departure
  run: Length,       // how long that section is held

  // The shifts on leaving that let the special keep the promises that it has left, if it has any.
  due: Period? = none,
} where stay > 0 and (section is none or run > 0)

// The shifts on arrival that are worth searching. With no promise left, one day stands for all.
pub inline fn Leg.arrivals(self) -> Period {
  due = @due else return Period { earliest: 0, latest: day - 1 }
  Period { earliest: due.earliest - @longest_wait, latest: due.latest }
}

// The shifts on leaving that those can lead to.
pub inline fn Leg.departures(self) -> Period {
  @due else Period { earliest: 0, latest: day - 1 + @longest_wait }
}

pub spec fn Leg.can_stand(self, arrival: Int, departure: Int) -> Bool {
  @place.is_free(@arrive + arrival, @arrive + departure + @stay)
}

pub spec fn Leg.is_on_time(self, departure: Int) -> Bool { rules.keeps(@due, departure) }

// Whether some wait that's allowed gets it away on time.
pub spec fn Leg.can_be_on_time(self, arrival: Int) -> Bool {
  due = @due else return true
  due.earliest - @longest_wait <= arrival <= due.latest
}

pub spec fn Leg.can_leave(self, shift: Int) -> Bool { @is_on_time(shift) and @has_clear_run(shift) }

pub spec fn Leg.has_clear_run(self, shift: Int) -> Bool {
  section = @section else return true
  section.is_free(@depart + shift, @depart + shift + @run)
}

pub spec fn Leg.allows(self, arrival: Int, departure: Int) -> Bool {
  0 <= departure - arrival <= @longest_wait
    and @can_stand(arrival, departure)
    and @can_leave(departure)
}

// Whether these shifts wait no longer than they may, and overlap no booking.
pub spec fn works(legs: [Leg], shifts: [Int]) -> Bool {
  shifts.size == legs.size + 1 and every s, leg in legs { leg.allows(shifts[s], shifts[s + 1]) }
}

pub spec fn are_legs_of(plan: Plan, legs: [Leg]) -> Bool {
  legs.size == plan.special.route.size
    and begin_route(plan, legs)
    and keep_terms(legs, plan.special)
}

spec fn begin_route(plan: Plan, legs: [Leg]) -> Bool {
  route = plan.special.route
  legs.size <= route.size
    and (legs.is_empty() or legs[0].depart == 0)
    and (every s in 1..legs.size { legs[s].arrive == legs[s - 1].depart + route[s].run })
    and every s, leg in legs { leg.is_for(plan, s) }
}

spec fn Leg.is_for(self, plan: Plan, index: Size) -> Bool {
  stage = plan.special.route.get(index) else return false
  @depart == @arrive + stage.stop + stage.water
    and @stay == stage.stop + stage.water + rules.place_gap(plan)
    and @longest_wait == timing.longest_wait(plan.special, index)
    and bookings.guards_place(plan, stage.place, @place)
    and match plan.special.route.get(index + 1) {
      none => @section is none
      some(next) => @section is some(section)
        and bookings.guards_section(plan, min(stage.place, next.place), section)
        and @run == min(next.run + plan.margin, day)
    }
}

// Whether the legs have the special's wait limits and promises.
pub spec fn keep_terms(legs: [Leg], special: Special) -> Bool {
  legs.size == special.route.size
    and have_promises(legs, special)
    and has_promises_first(legs)
    and every s, leg in legs { leg.longest_wait == timing.longest_wait(special, s) }
}

pub inline fn longest_wait(legs: [Leg]) -> Minutes {
  claim every leg in legs { leg.longest_wait <= result }

  legs.map(leg => leg.longest_wait).max() else 0
}

pub fn legs(plan: Plan, booked: Bookings) -> List<Leg> {
  proved require booked.are_for(plan)
  claim are_legs_of(plan, result)

  route = plan.special.route
  var found = List<Leg>(), now = -route[0].stand()
  found.reserve_exact(route.size)
  for index, stage in route {
    invariant now == if index == 0 { -route[0].stand() } else { found[index - 1].depart }

    arrive = now + stage.run
    now = arrive + stage.stand()
    next = route.get(index + 1)
    found.push(Leg {
      place: booked.at_place(plan, stage.place),
      arrive,
      stay: stage.stand() + bookings.place_margin(plan),
      longest_wait: timing.longest_wait(plan.special, index),
      section: next.map(to => bookings.on_section(plan, min(stage.place, to.place))),
      depart: now,
      run: min((next?.run else 0) + plan.margin, day),
    })
  }

  prove every s in 0..found.size { found[s].depart == timing.offset(route, s) }
  add_promises(plan.special, edit found)
  found
}

fn add_promises(special: Special, edit all: [Leg]) {
  proved require all.size == special.route.size
  claim every s, leg in all { identical(leg, Leg { ..(old all)[s], due: leg.due }) }
  claim every s, leg in all { is_due(special, all, s, leg.due) }

  for index in reverse 0..all.size { all[index].due = when_due(special, all, index) }
}

// Works back from when the next leg is due.
inline fn when_due(special: Special, all: [Leg], index: Size) -> Period? {
  proved require index < all.size and all.size == special.route.size
  claim is_due(special, all, index, result)

  var due: Period? = none
  if all.get(index + 1) is some(next) {
    if next.due is some(later) {
      earliest = max(later.earliest - next.longest_wait, special.window.earliest)
      due = Period { earliest, latest: later.latest }
    }

    due = narrow(due, special.route[index + 1].arrive, next.arrive)
  }

  // With no wait at the first call, its arrival fixes its departure.
  if index == 0 { due = narrow(due, special.route[0].arrive, all[0].arrive) }
  narrow(due, special.route[index].depart, all[index].depart)
}

// Leaves just the shifts that keep a promise about the time at this offset.
inline fn narrow(due: Period?, promise: Period?, offset: Int) -> Period? {
  promised = (promise else return due).moved(-offset)
  so_far = due else return promised
  both = so_far.intersection(promised) else panic("an impossible promise wasn't refused")
  both
}

// Whether the shifts and the calls describe the same timing.
pub spec fn agree(legs: [Leg], shifts: [Int], calls: [Call]) -> Bool {
  calls.size == legs.size and shifts.size == legs.size + 1 and every s, call in calls {
    call.arrive == legs[s].arrive + shifts[s] and call.depart == legs[s].depart + shifts[s + 1]
  }
}

// A timing that can be driven misses all the bookings exactly when it's safe.
pub proof fn bookings_match_the_rules(plan: Plan, legs: [Leg], shifts: [Int], calls: [Call]) {
  require are_legs_of(plan, legs), rules.is_drivable(plan, calls), agree(legs, shifts, calls)
  claim works(legs, shifts) == rules.is_safe(plan, calls)

  being_on_time_keeps_promises(plan.special, legs, shifts)
  prove every s in 0..legs.size {
    legs[s].allows(shifts[s], shifts[s + 1])
      == every theirs: Stay { not rules.clash(plan, calls, s, theirs) }
  } by {
    section_matches(plan, legs[s], s, calls)
  }
}

pub proof fn place_matches(plan: Plan, leg: Leg, stage: Size, ours: Call) {
  require leg.is_for(plan, stage), plan.special.route[stage].place == ours.place
  claim leg.can_stand(ours.arrive - leg.arrive, ours.depart - leg.depart)
    == every theirs: Stay { not rules.meet_badly(plan, ours, theirs) }
}

proof fn section_matches(plan: Plan, leg: Leg, stage: Size, calls: [Call]) {
  require leg.is_for(plan, stage), rules.is_drivable(plan, calls)
  claim leg.has_clear_run(calls[stage].depart - leg.depart)
    == every theirs: Stay { not rules.share_section(plan, calls, stage, theirs) }

  if leg.section is some(section) {
    (leave, reach) = (calls[stage], calls[stage + 1])
    prove reach.arrive - leave.depart == plan.special.route[stage + 1].run
    spans.a_day_is_enough(section, leave.depart, reach.arrive + plan.margin - leave.depart)
  }
}

pub spec fn shifts_of(legs: [Leg], calls: [Call]) -> [Int] {
  require 0 < calls.size, calls.size == legs.size

  range_list(0, legs.size + 1).map(s => {
    if s == 0 { calls[0].arrive - legs[0].arrive } else { calls[s - 1].depart - legs[s - 1].depart }
  })
}

pub proof fn timing_has_shifts(plan: Plan, legs: [Leg], chosen: Timing, calls: [Call]) {
  require are_legs_of(plan, legs), chosen.makes(plan.special, calls)
  claim agree(legs, chosen.shifts(), calls)
}

pub proof fn shifts_give_the_rank(plan: Plan, legs: [Leg], shifts: [Int], calls: [Call]) {
  require are_legs_of(plan, legs), rules.is_drivable(plan, calls), agree(legs, shifts, calls)
  claim calls[0].depart == shifts[0]
  claim rules.rank_of(plan.special, calls)
    == rules.rank(plan.special, shifts[0], shifts[legs.size] - shifts[0])

  prove every n in 0..legs.size + 1 {
    range_list(0, n).sum(i => rules.wait_at(plan.special.route[i], calls[i]))
      == shifts[n] - shifts[0]
  }
}
