// The plain version's advice. Its one search proposes both offers and misses.
import ./bookings { Bookings }
import ../clock { Time }
import ./conflicts { Conflict }
import ../railway { Call }
import ./timetable { Plan }
import ./search { Candidate }
import ../timing { Timing }

pub type Count = Int where it >= 1

pub data Offer { timing: Timing, calls: List<Call> }

// A timing that doesn't work. `overlap` is the minutes by which it runs into bookings.
pub data Miss { timing: Timing, calls: List<Call>, overlap: Int, conflicts: List<Conflict> }

// Each list has the best first.
pub type Advice = offers(List<Offer>) | misses(List<Miss>)

// Returns up to `count` workable timings, or if there are none, up to `count` nearest misses.
pub fn advise(plan: Plan, count: Count) -> Advice {
  booked = bookings.of(plan)
  ranked = search.best_by_departure(plan, booked).sorted_by(
    found => (
      found.overlap,
      (found.timing.departure - plan.special.window.wanted).abs() + found.timing.waiting(),
      found.timing.waiting(),
      found.timing.departure,
    )
  )

  workable = ranked.filter(found => found.overlap == 0)
  if workable.is_empty() { return :misses(nearest_misses(plan, ranked, count)) }
  :offers(best_offers(plan, booked, workable, count))
}

// A timing that slips between the same trains as a better one is no real choice, so it's left out.
fn best_offers(plan: Plan, booked: Bookings, ranked: [Candidate], count: Count) -> List<Offer> {
  var offers = List<Offer>(), seen = Set<List<Time?>>()
  for found in ranked {
    calls = found.timing.calls(plan.special)
    gaps = gaps_used(booked, calls)
    if seen.has(gaps) { continue }
    seen.add(gaps)

    if not conflicts.find(plan, calls).is_empty() { panic("the search overlooked a conflict") }
    offers.push(Offer { timing: found.timing, calls })
    if offers.size == count { break }
  }

  offers
}

// Names the gap in the timetable that each run over a section uses, by when that gap ends.
fn gaps_used(booked: Bookings, calls: [Call]) -> List<Time?> {
  List.filled_by(calls.size - 1, leg => {
    section = min(calls[leg].place, calls[leg + 1].place)
    booked.sections[section].map(span => clock.next(calls[leg].depart, span.start)).min()
  })
}

// Of the misses that the same trains block, only the nearest is kept.
fn nearest_misses(plan: Plan, ranked: [Candidate], count: Count) -> List<Miss> {
  var misses = List<Miss>(), seen = List<Set<Size>>()
  for found in ranked {
    calls = found.timing.calls(plan.special)
    clashes = conflicts.find(plan, calls)
    if clashes.is_empty() { panic("the search saw a conflict where there's none") }
    blockers = Set.of(clashes.map(conflict => conflict.train))
    if seen.has(blockers) { continue }
    seen.push(blockers)

    misses.push(Miss { timing: found.timing, calls, overlap: found.overlap, conflicts: clashes })
    if misses.size == count { break }
  }

  misses
}
