// Chooses what to tell the planner. The search proposes timings, and the check decides.
import ./bookings
import ./clock
import ./conflicts
import ./course
import ./gaps
import ./misses { Miss }
import ./railway { Call, Plan }
import ./rules
import ./timing { Timing }

pub type Count = Int where it >= 1

pub data Offer { timing: Timing, calls: List<Call> }

// Each list has the best first.
pub type Advice = offers(List<Offer>) | misses(List<Miss>)

spec fn is_sound(plan: Plan, offer: Offer) -> Bool {
  rules.is_safe(plan, offer.calls) and rules.is_drivable(plan, offer.calls)
}

// Returns up to `count` workable timings, or if there are none, up to `count` nearest misses.
pub fn advise(plan: Plan, count: Count) -> Advice {
  claim if result is :offers(offers) {
    every offer in offers { is_sound(plan, offer) }
  }

  booked = bookings.of(plan)
  legs = course.legs(plan, booked)
  workable = gaps.best_timings(plan.special, legs)
  if not workable.is_empty() { return :offers(best_offers(plan, workable, count)) }
  :misses(misses.nearest(plan, legs, min(count, clock.day)))
}

fn best_offers(plan: Plan, take workable: List<Timing>, count: Count) -> List<Offer> {
  proved require every chosen in workable { chosen.is_allowed(plan.special) }
  claim every offer in result { is_sound(plan, offer) }

  workable.sort_by(chosen => chosen.rank(plan.special))
  workable.truncate(count)

  var offers = List<Offer>()
  for chosen in take workable {
    calls = chosen.calls(plan.special)
    proof timing.allowed_timings_are_drivable(plan, chosen, calls)
    if not conflicts.find(plan, calls).is_empty() { panic("the search overlooked a conflict") }
    offers.push(Offer { timing: chosen, calls })
  }

  offers
}
