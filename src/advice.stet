// Chooses what to tell the planner. The search proposes timings, and the plain check decides.
import ./bookings
import ./conflicts { Conflict }
import ./course
import ./gaps
import ./railway { Call, Plan }
import ./rules
import ./search
import ./timing { Timing }

pub type Count = Int where it >= 1

pub data Offer { timing: Timing, calls: List<Call> }

// A timing that doesn't work. `overlap` is the minutes by which it runs into bookings.
pub data Miss { timing: Timing, calls: List<Call>, overlap: Int, conflicts: List<Conflict> }

// Each list has the best first.
pub type Advice = offers(List<Offer>) | misses(List<Miss>)

spec fn is_sound(plan: Plan, offer: Offer) -> Bool {
  rules.is_safe(plan, offer.calls) and rules.is_drivable(plan.special, offer.calls)
}

// Returns up to `count` workable timings, or if there are none, up to `count` nearest misses.
pub fn advise(plan: Plan, count: Count) -> Advice {
  tested claim if result is :offers(offers) {
    every offer in offers { is_sound(plan, offer) }
  }

  claim if result is :misses(misses) {
    every miss in misses { miss.conflicts == conflicts.find(plan, miss.calls) }
  }

  booked = bookings.of(plan)
  legs = course.legs(plan, booked)
  workable = gaps.best_timings(plan.special, legs)
  if not workable.is_empty() { return :offers(best_offers(plan, workable, count)) }

  choices = search.best_by_departure(plan.special, legs)
  ranked = List
    .filled_by(choices.overlaps.size, i => Candidate {
      timing: choices.timing(plan.special.window.earliest + i),
      overlap: choices.overlaps[i],
    })
    .sorted_by(found => (found.overlap, found.timing.rank(plan.special)))
  :misses(nearest_misses(plan, ranked, count))
}

fn best_offers(plan: Plan, take workable: List<Timing>, count: Count) -> List<Offer> {
  workable.sort_by(chosen => chosen.rank(plan.special))
  workable.truncate(count)

  var offers = List<Offer>()
  for chosen in take workable {
    calls = chosen.calls(plan.special)
    if not conflicts.find(plan, calls).is_empty() { panic("the search overlooked a conflict") }
    offers.push(Offer { timing: chosen, calls })
  }

  offers
}

data Candidate { timing: Timing, overlap: Int }

// Of the misses that the same trains block, only the nearest is kept.
fn nearest_misses(plan: Plan, ranked: [Candidate], count: Count) -> List<Miss> {
  var misses = List<Miss>(), seen = List<Set<Size>>()
  for found in ranked {
    calls = found.timing.calls(plan.special)
    clashes = conflicts.find(plan, calls)
    if clashes.is_empty() { panic("the search saw a conflict where there's none") }
    blockers = Set.of(clashes.map(conflict => conflict.theirs.train))
    if seen.has(blockers) { continue }
    seen.push(blockers)

    misses.push(Miss { timing: found.timing, calls, overlap: found.overlap, conflicts: clashes })
    if misses.size == count { break }
  }

  misses
}
