// Chooses what to tell the planner. gaps.stet proposes offers, and the check in conflicts.stet
// decides. If there are none, misses.stet chooses the nearest misses.
import ./bookings
import ./clock
import ./conflicts
import ./course
import ./gaps
import ./misses { Miss }
import ./railway { Call, Plan }
import ./rules
import ./timing { Timing }

pub type Count = Int where it >= 1

pub data Offer { timing: Timing, calls: List<Call> }

// Each list has the best first.
pub type Advice = offers(List<Offer>) | misses(List<Miss>)

spec fn is_sound(plan: Plan, offer: Offer) -> Bool {
  opaque

  rules.is_workable(plan, offer.calls)
    and offer.timing.makes(plan.special, offer.calls)
    and rules.rank_of(plan.special, offer.calls) == rank_of(plan, offer.timing)
}

spec fn rank_of(plan: Plan, chosen: Timing) -> (Int, Int, Int) {
  rules.rank(plan.special, chosen.departure, chosen.waits.sum())
}

// Returns up to `count` workable timings, or if there are none, up to `count` nearest misses.
pub fn advise(plan: Plan, count: Count) -> Advice {
  // Every offer is safe, and can be driven.
  claim if result is :offers(offers) {
    1 <= offers.size <= count and every offer in offers { is_sound(plan, offer) }
  }

  // If any timing is workable there's an offer, and none is less disruptive than the first.
  claim every calls: List<Call> {
    if rules.is_workable(plan, calls) {
      result is :offers(offers)
        and rules.rank_of(plan.special, offers[0].calls) <= rules.rank_of(plan.special, calls)
    }
  }

  // Otherwise there's a miss. Each could be driven, and no two are blocked by the same trains.
  claim if result is :misses(nearest) {
    1 <= nearest.size <= count
      and (every miss in nearest { miss.timing.is_allowed(plan.special) })
      and every j in 0..nearest.size, i in 0..j {
        misses.are_blocked_differently(plan, nearest[i].timing, nearest[j].timing)
      }
  }

  // They're the nearest, by their overlap with the plan's bookings.
  claim if result is :misses(nearest) {
    any route: List<course.Leg> {
      course.are_legs_of(plan, route)
        and misses.are_nearest(plan, route, nearest, min(count, clock.day))
    }
  }

  booked = bookings.of(plan)
  legs = course.legs(plan, booked)
  workable = gaps.best_timings(plan.special, legs)
  proof none_is_better(plan, legs, workable)
  if not workable.is_empty() { return :offers(best_offers(plan, workable, count)) }
  :misses(misses.nearest(plan, legs, min(count, clock.day)))
}

proof fn none_is_better(plan: Plan, legs: [course.Leg], found: [Timing]) {
  require course.are_legs_of(plan, legs)
  require gaps.has_the_best(found, plan.special, legs, plan.special.window.latest)
  claim every calls: List<Call> {
    if rules.is_workable(plan, calls) {
      any chosen in found { rank_of(plan, chosen) <= rules.rank_of(plan.special, calls) }
    }
  } by {
    path = gaps.Path { shifts: course.shifts_of(legs, calls) }
    course.bookings_match_the_rules(plan, legs, path.shifts, calls)
    course.shifts_give_the_rank(plan, legs, path.shifts, calls)
  }
}

fn best_offers(plan: Plan, take workable: List<Timing>, count: Count) -> List<Offer> {
  proved require every chosen in workable { chosen.is_allowed(plan.special) }
  claim result.size == min(workable.size, count)
  claim every offer in result { is_sound(plan, offer) }
  claim every chosen in workable { rank_of(plan, result[0].timing) <= rank_of(plan, chosen) }
  claim every i in 1..result.size {
    rank_of(plan, result[i - 1].timing) <= rank_of(plan, result[i].timing)
  }

  workable.sort_by(chosen => chosen.rank(plan.special))

  // Whatever is cut off, it's no better than the first.
  prove every chosen in workable { rank_of(plan, workable[0]) <= rank_of(plan, chosen) }
  workable.truncate(count)
  spec best = workable

  // The offers will have this order, since each is made from the timing in its position.
  prove every i in 1..best.size { rank_of(plan, best[i - 1]) <= rank_of(plan, best[i]) }

  var offers = List<Offer>()
  for done, chosen in take workable {
    invariant offers.size == done
      and every i, offer in offers { offer.timing == best[i] and is_sound(plan, offer) }

    calls = chosen.calls(plan.special)
    proof timing.allowed_timings_are_drivable(plan, chosen, calls)
    if not conflicts.find(plan, calls).is_empty() { panic("the search overlooked a conflict") }
    offers.push(Offer { timing: chosen, calls })
  }

  offers
}
