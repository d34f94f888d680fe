// The search for misses, which only runs if gaps.stet has found nothing to offer. It finds the
// pattern of waits with the least overlap, for every departure.
//
// There are too many patterns to try one by one. So the route is worked through from its end,
// keeping the best way to go on from each stage at each minute of the day. A promise is for one day
// only, so until the last has been kept, the same minute on another day is a different case.
part proofs/miss_search

import ./clock { Minutes, Period, Time, day }
import ./course { Leg, Shift }
import ./overlaps
import ./railway { Special }
import ./sheet
import ./spans { Booked }
import ./timing { Timing }
import ./track

// Each table has the choices for each stage, from the last stage to the first.
type Table = targets(List<u8>) | waits(List<ByShift<u16>>)

// A value for each of a leg's arrivals. They begin at `first`, or if that's none, repeat each day.
data ByShift<T> { first: Time?, values: List<T> }

inline fn position(first: Time?, shift: Time) -> Int {
  if first is some(start) { shift - start } else { clock.time_of_day(shift) }
}

// Each departure that can keep the promises gets the least overlap, and then the least waiting. If
// there's still a choice, it runs on as far as it can before it waits.
pub type Choices {
  pub readonly earliest: Time,       // the first of those departures
  pub readonly overlaps: List<Int>,  // for each of them, and 0 if the timing works
  stages: Size,
  table: Table,
}

pub spec fn Choices.are_best(self, special: Special, legs: [Leg]) -> Bool {
  first = legs.first() else return false
  @has_best_waits(legs)
    and are_departures(special, first, @earliest, @earliest + @overlaps.size - 1)
    and every i, overlap in @overlaps { overlap == overlaps.least(legs, 0, @earliest + i) }
}

spec fn are_departures(special: Special, first: Leg, earliest: Int, latest: Int) -> Bool {
  special.window.earliest <= earliest <= latest <= special.window.latest
    and every time in special.window.earliest..special.window.latest + 1 {
      (earliest <= time <= latest) == first.can_be_on_time(time)
    }
}

spec fn Choices.has_best_waits(self, legs: [Leg]) -> Bool {
  @stages == legs.size and every stage in 0..legs.size, shift: Shift {
    if legs[stage].can_be_on_time(shift.minutes) {
      overlaps.is_best_wait(legs, stage, shift.minutes, @wait_at(stage, shift.minutes))
    }
  }
}

pub spec fn Choices.wait_at(self, stage: Int, shift: Int) -> Int {
  opaque

  (row, minute) = (@stages - 1 - stage, shift.floor_mod(day))
  match @table {
    :targets(targets) => (targets.get(row * day + sheet.cell(minute)) else 0) - minute % sheet.rows
    :waits(waits) => if waits.get(row) is some(chosen) { wait_in(chosen, shift) } else { 0 }
  }
}

// The shift on arrival at a stage, after taking the chosen waits.
pub spec fn Choices.shift_at(self, departure: Int, stage: Int) -> Int {
  if stage <= 0 { return departure }
  before = @shift_at(departure, stage - 1)
  before + @wait_at(stage - 1, before)
}

pub fn best_by_departure(special: Special, legs: [Leg]) -> Choices {
  proved require course.keep_terms(legs, special)
  claim result.are_best(special, legs)

  if not sheet.can_search(legs) { return search_in_full(special, legs) }
  var targets = List<u8>()
  least = sheet.search(legs, special.window.earliest, special.window.latest, edit targets)
  choices = Choices {
    earliest: special.window.earliest,
    overlaps: least,
    stages: legs.size,
    table: :targets(targets),
  }

  proof sheet_serves_each_day(choices, legs)
  choices
}

// How long to wait at a stage, given the shift on arrival and its time of day.
pub inline fn Choices.wait(self, stage: Size, shift: Time, minute: Minutes) -> Minutes {
  proved require minute == shift.floor_mod(day)
  claim result == @wait_at(stage, shift)

  row = @stages - 1 - stage
  match @table {
    :targets(targets) => targets[row * day + sheet.cell(minute)] - minute % sheet.rows
    :waits(waits) => waits[row].values[position(waits[row].first, shift)]
  }
}

pub fn Choices.timing(self, departure: Time) -> Timing {
  claim @leads_to(result) and result.departure == departure

  var shift = departure, minute = clock.time_of_day(departure), waits = List<Minutes>()
  waits.reserve_exact(@stages)
  for stage in 0..@stages {
    invariant waits.size == stage and shift == @shift_at(departure, stage)
    invariant every s, wait in waits {
      @shift_at(departure, s + 1) == @shift_at(departure, s) + wait
    }

    wait = @wait(stage, shift, minute)
    (shift, minute) = (shift + wait, clock.later(minute, wait))
    waits.push(wait)
  }

  Timing { departure, waits }
}

pub spec fn Choices.leads_to(self, chosen: Timing) -> Bool {
  chosen.waits.size == @stages
    and every s in 0..@stages + 1 { chosen.shifts()[s] == @shift_at(chosen.departure, s) }
}

// A departure's overlap is that of its chosen timing.
pub proof fn timing_has_its_overlap(
  choices: Choices,
  special: Special,
  legs: [Leg],
  chosen: Timing,
) {
  require choices.are_best(special, legs), choices.leads_to(chosen)
  require course.keep_terms(legs, special)
  require 0 <= chosen.departure - choices.earliest < choices.overlaps.size
  claim overlaps.are_allowed(legs, chosen.shifts())
  claim overlaps.total(legs, chosen.shifts(), 0) == overlaps.least(legs, 0, chosen.departure)

  shifts = chosen.shifts()
  prove every s in 0..legs.size {
    overlaps.is_best_wait(legs, s, shifts[s], shifts[s + 1] - shifts[s])
  } by {
    stays_on_time(choices, special, legs, chosen.departure, s)
  }

  overlaps.best_waits_overlap_least(legs, shifts, 0)
}

// Handles what a sheet can't hold: promises, waits of many hours and holds of over a day.
fn search_in_full(special: Special, legs: [Leg]) -> Choices {
  proved require course.keep_terms(legs, special)
  claim result.are_best(special, legs)

  // A cost is the minutes of waiting, plus this for each minute of overlap. That's more than all
  // the waits together, so that no saving in them makes up for a conflict.
  longest = course.longest_wait(legs)
  weight = legs.size * longest + 1

  var costs = ByShift { first: none, values: List.filled(day, 0) }, waits = List<ByShift<u16>>()
  for stage in reverse 0..legs.size {
    invariant has_waits(waits, legs, stage)

    // The waiting in a cost never adds up to a minute of overlap.
    invariant has_costs(costs, legs, stage, weight, (legs.size - stage) * longest)

    spec later = costs
    leaving = costs_of_leaving(legs[stage], costs, weight)
    (arriving, chosen) = choose_waits(legs[stage], leaving, weight)
    first = legs[stage].due.map(_ => legs[stage].arrivals().earliest)
    costs = ByShift { first, values: arriving }
    waits.push(ByShift { first, values: chosen })
    spec (slack, added) = ((legs.size - stage - 1) * longest, waits[waits.size - 1])
    proof stage_is_done(special, legs, stage, weight, slack, later, leaving, costs, added)
  }

  window = special.window.period()
  departures =
    window.intersection(legs[0].due else window) else panic("an impossible promise wasn't refused")
  least = List.filled_by(
    departures.size(),
    i => costs.values[position(costs.first, departures.earliest + i)].floor_div(weight),
  )

  Choices {
    earliest: departures.earliest,
    overlaps: least,
    stages: legs.size,
    table: :waits(waits),
  }
}

// Returns the cost of each of the leg's departures, given that of arriving at the next stage.
fn costs_of_leaving(leg: Leg, later: ByShift<Int>, weight: Int) -> List<Int> {
  claim are_costs_of_leaving(leg, weight, later, result)

  departures = leg.departures()
  var costs = List.filled_by(
    departures.size(),
    i => later.values[position(later.first, departures.earliest + i)],
  )
  section = leg.section else return costs
  booked = running_totals(section, leg.depart + departures.earliest, costs.size + leg.run)
  for i in 0..costs.size {
    proof spans.minutes_add_up(section, leg.depart + departures.earliest, i, leg.run)
    costs[i] += (booked[i + leg.run] - booked[i]) * weight
  }

  costs
}

// Returns the cost of each of the leg's arrivals and the wait for it, given the costs of leaving.
simd fn choose_waits(leg: Leg, leaving: [Int], weight: Int) -> (List<Int>, List<u16>) {
  proved require leaving.size == leg.departures().size()
  claim are_cheapest(
    leg,
    leaving,
    weight,
    leg.longest_wait + 1,
    result.0,
    result.1,
    0,
    result.0.size,
  )

  // Shifts are counted from the first arrival. It may leave from `opens` to `closes`, and a shift
  // outside those stands for the nearer of them, so that every range of waits is equally long.
  arrivals = leg.arrivals()
  count = arrivals.size()
  opens = leg.departures().earliest - arrivals.earliest
  closes = opens + leaving.size - 1
  var costs = List.filled(count, Int.max_value()), chosen = List.filled(count, u16(0))

  // With this wait or more, the place is held all day, and so the overlap stops growing.
  all_day = (day - leg.stay).clamp(0, leg.longest_wait + 1)
  origin = leg.arrive + arrivals.earliest
  booked = running_totals(leg.place, origin, count + day)
  if all_day > 0 {
    held = List.filled_by(count + all_day - 1, i => {
      at = i.clamp(opens, closes)
      at + leaving[at - opens] + booked[at + leg.stay] * weight
    })

    for shift, best in least_of_each(held, all_day) {
      invariant are_cheapest(leg, leaving, weight, all_day, costs, chosen, 0, shift)

      if shift + all_day <= opens { continue }
      prove every wait in 0..all_day {
        if opens <= shift + wait <= closes {
          cost_of(leg, leaving, weight, arrivals.earliest + shift, wait)
            == held[shift + wait] - booked[shift] * weight - shift
        }
      } by {
        spans.minutes_add_up(leg.place, origin, shift, leg.stay + wait)
      }

      // If the best shift is only a stand-in, the one that it stands for costs the same.
      prove held[best] == held[best.clamp(opens, closes)]
      costs[shift] = held[best] - booked[shift] * weight - shift
      chosen[shift] = u16(best.clamp(opens, closes) - shift)
    }
  }

  if all_day <= leg.longest_wait {
    onward = List.filled_by(count + leg.longest_wait - all_day, i => {
      at = (all_day + i).clamp(opens, closes)
      at + leaving[at - opens]
    })

    for shift, best in least_of_each(onward, leg.longest_wait + 1 - all_day) {
      invariant are_cheapest(leg, leaving, weight, leg.longest_wait + 1, costs, chosen, 0, shift)

      if shift + all_day > closes { continue }
      proof spans.whole_days_are_alike(leg.place, origin, shift)
      prove every wait in all_day..leg.longest_wait + 1 {
        if opens <= shift + wait <= closes {
          cost_of(leg, leaving, weight, arrivals.earliest + shift, wait)
            == onward[shift + wait - all_day] + booked[day] * weight - shift
        }
      }

      cost = onward[best] + booked[day] * weight - shift
      if all_day == 0 or shift + all_day <= opens or cost < costs[shift] {
        (costs[shift], chosen[shift]) = (cost, u16((all_day + best).clamp(opens, closes) - shift))
      }
    }
  }

  (costs, chosen)
}

// Item i is the position of the first of the least values in values[i..i + width].
fn least_of_each(values: [Int], width: Size) -> List<Size> {
  proved require 0 < width <= values.size
  claim result.size == values.size - width + 1
  claim every i, at in result { is_least(values, i, i + width, at) }

  var found = List<Size>(), rising = List<Size>(), oldest: Size = 0
  for at, value in values {
    invariant found.size == max(at - width + 1, 0)
      and every i, best in found { is_least(values, i, i + width, best) }
    invariant are_least_in_turn(values, rising, oldest, max(at - width, 0), at)
    invariant if at == 0 {
      rising.is_empty()
    } else {
      oldest < rising.size and rising[rising.size - 1] == at - 1
    }

    while rising.size > oldest and values[rising[rising.size - 1]] > value {
      invariant are_least_in_turn(values, rising, oldest, max(at - width, 0), at)
      invariant every i in start_of_turn(rising, oldest, max(at - width, 0), rising.size)..at {
        values[i] > value
      }

      rising.pop()
    }

    rising.push(at)
    if rising[oldest] <= at - width { oldest += 1 }
    if at + 1 >= width { found.push(rising[oldest]) }
  }

  found
}

// Item t is the minutes that are booked from `origin` until t minutes later.
fn running_totals(booked: Booked, origin: Time, length: Int) -> List<Int> {
  claim result.size == max(length, day) + 1
  claim every t, total in result { total == booked.minutes(origin, t) }

  all = booked.spans()
  var changes = List.filled(2 * day, 0), count = 0
  for done, span in all {
    invariant has_changes(changes, all[..done], origin)

    spec before = changes
    start = clock.time_of_day(span.start - origin)
    changes[start] += 1
    changes[start + span.length] -= 1
    proof one_more_span(before, changes, start, start + span.length, 2 * day)
  }

  // What runs on past the end of the day is there at its start too.
  count = changes[..day].sum()
  var totals = List.filled(max(length, day) + 1, 0)
  proof spans.minutes_add_up(booked, origin, 0, 0)
  for minute in 0..day {
    invariant count == changes[..minute].sum() + changes[..day + minute].sum()
    invariant every t in 0..minute + 1 { totals[t] == booked.minutes(origin, t) }

    count += changes[minute] + changes[day + minute]
    proof one_more_minute(booked, all, changes, origin, minute)
    totals[minute + 1] = totals[minute] + count
  }

  for minute in 1..totals.size - day {
    invariant every t in 0..day + minute { totals[t] == booked.minutes(origin, t) }

    proof spans.whole_days_are_alike(booked, origin, minute)
    totals[day + minute] = totals[day] + totals[minute]
  }

  totals
}
