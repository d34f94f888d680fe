// Finds the pattern of waits with the least overlap, for every departure.
//
// There are too many patterns to try one by one. So the route is worked through from its end,
// keeping the best way to go on from each stage at each minute of the day.
part proofs/search

import ./clock { Minutes, Time, day }
import ./course { Leg }
import ./overlaps as plain
import ./railway { Special }
import ./sheet
import ./spans { Booked }
import ./timing { Timing }
import ./track

// Each table has a day's choices for each stage, from the last stage to the first.
type Table = targets(List<u8>) | waits(List<u16>)

// Each departure gets the least overlap, and then the least waiting. If there's still a choice, it
// runs on as far as it can before it waits.
pub type Choices {
  pub readonly overlaps: List<Int>,  // for each minute of the window, and 0 if the timing works
  stages: Size,
  table: Table,
}

pub spec fn Choices.are_best(self, special: Special, legs: [Leg]) -> Bool {
  window = special.window
  @has_best_waits(legs)
    and @overlaps.size == window.latest - window.earliest + 1
    and every i, overlap in @overlaps {
      overlap == plain.least(legs, 0, (window.earliest + i).floor_mod(day))
    }
}

spec fn Choices.has_best_waits(self, legs: [Leg]) -> Bool {
  @stages == legs.size and every stage in 0..legs.size, shift in 0..day {
    plain.is_best_wait(legs, stage, shift, @wait_at(stage, shift))
  }
}

pub spec fn Choices.wait_at(self, stage: Int, shift: Minutes) -> Int {
  opaque

  first = (@stages - 1 - stage) * day
  match @table {
    :targets(targets) => (targets.get(first + sheet.cell(shift)) else 0) - shift % sheet.rows
    :waits(waits) => waits.get(first + shift) else 0
  }
}

// The shift on arrival at a stage, after taking the chosen waits.
pub spec fn Choices.shift_at(self, departure: Int, stage: Int) -> Int {
  if stage <= 0 { return departure }
  before = @shift_at(departure, stage - 1)
  before + @wait_at(stage - 1, before.floor_mod(day))
}

pub fn best_by_departure(special: Special, legs: [Leg]) -> Choices {
  proved require course.keeps_wait_limits(legs, special)
  claim result.are_best(special, legs)

  if not sheet.can_search(legs) { return search_in_full(special, legs) }
  var targets = List<u8>()
  overlaps = sheet.search(legs, special.window.earliest, special.window.latest, edit targets)
  Choices { overlaps, stages: legs.size, table: :targets(targets) }
}

// How long to wait at a stage, if the shift on arrival is this time of day.
pub inline fn Choices.wait(self, stage: Size, shift: Minutes) -> Minutes {
  claim result == @wait_at(stage, shift)

  first = (@stages - 1 - stage) * day
  match @table {
    :targets(targets) => targets[first + sheet.cell(shift)] - shift % sheet.rows
    :waits(waits) => waits[first + shift]
  }
}

pub fn Choices.timing(self, departure: Time) -> Timing {
  claim @leads_to(result) and result.departure == departure

  var shift = clock.time_of_day(departure), waits = List<Minutes>()
  waits.reserve_exact(@stages)
  for stage in 0..@stages {
    invariant waits.size == stage and shift == @shift_at(departure, stage).floor_mod(day)
    invariant every s, wait in waits {
      @shift_at(departure, s + 1) == @shift_at(departure, s) + wait
    }

    wait = @wait(stage, shift)
    shift = clock.later(shift, wait)
    waits.push(wait)
  }

  Timing { departure, waits }
}

pub spec fn Choices.leads_to(self, chosen: Timing) -> Bool {
  chosen.waits.size == @stages
    and every s in 0..@stages + 1 { chosen.shifts()[s] == @shift_at(chosen.departure, s) }
}

// A departure's overlap is that of its chosen timing.
pub proof fn timing_has_its_overlap(
  choices: Choices,
  special: Special,
  legs: [Leg],
  chosen: Timing,
) {
  require choices.are_best(special, legs), choices.leads_to(chosen)
  claim plain.are_allowed(legs, chosen.shifts())
  claim plain.total(legs, chosen.shifts(), 0)
    == plain.least(legs, 0, chosen.departure.floor_mod(day))

  shifts = chosen.shifts()

  prove plain.are_best(legs, shifts)
  plain.best_waits_overlap_least(legs, shifts, 0)
}

// The search for what doesn't fit on a sheet: waits of many hours, and holds of over a day.
fn search_in_full(special: Special, legs: [Leg]) -> Choices {
  proved require course.keeps_wait_limits(legs, special)
  claim result.are_best(special, legs)

  // A cost is the minutes of waiting, plus this for each minute of overlap. That's more than all
  // the waits together, so that no saving in them makes up for a conflict.
  longest = course.longest_wait(legs)
  weight = legs.size * longest + 1

  var costs = List.filled(day, 0), waits = List<u16>()
  for stage in reverse 0..legs.size {
    invariant has_waits(waits, legs, stage)

    // The waiting in a cost never adds up to a minute of overlap.
    invariant has_costs(costs, legs, stage, weight, (legs.size - stage) * longest)

    spec (later_costs, later_waits) = (costs, waits)
    add_section_costs(legs[stage], weight, edit costs)
    spec leaving = costs
    costs = choose_waits(legs[stage], costs, weight, edit waits)
    spec slack = (legs.size - stage - 1) * longest
    proof stage_is_done(
      legs,
      stage,
      weight,
      slack,
      later_costs,
      leaving,
      costs,
      waits[later_waits.size..],
    )
  }

  window = special.window
  overlaps = List.filled_by(
    window.latest - window.earliest + 1,
    i => costs[clock.time_of_day(window.earliest + i)].floor_div(weight),
  )

  Choices { overlaps, stages: legs.size, table: :waits(waits) }
}

fn add_section_costs(leg: Leg, weight: Int, edit costs: List<Int>) {
  proved require costs.size == day
  claim has_section(leg, weight, old costs, costs)

  section = leg.section else return
  booked = running_totals(section, leg.depart)
  for shift in 0..day {
    proof spans.minutes_add_up(section, leg.depart, shift, leg.run)
    costs[shift] += (booked[shift + leg.run] - booked[shift]) * weight
  }
}

// Returns the cost of arriving with each shift, given that of leaving, and adds the waits it chose.
simd fn choose_waits(leg: Leg, leaving: [Int], weight: Int, edit waits: List<u16>) -> List<Int> {
  proved require leaving.size == day
  claim (old waits).is_prefix_of(waits)
  claim are_cheapest(
    leg,
    leaving,
    weight,
    leg.longest_wait + 1,
    result,
    waits[old waits.size..],
    0,
    day,
  )

  booked = running_totals(leg.place, leg.arrive)
  onward = List.filled_by(day + leg.longest_wait, shift => shift + leaving[shift % day])
  var costs = List.filled(day, Int.max_value()), chosen = List.filled(day, u16(0))

  // With this wait or more, the place is held all day, and so the overlap stops growing.
  all_day = (day - leg.stay).clamp(0, leg.longest_wait + 1)
  if all_day > 0 {
    held = List.filled_by(day + all_day - 1, at => onward[at] + booked[at + leg.stay] * weight)
    for shift, best in least_of_each(held, all_day) {
      invariant are_cheapest(leg, leaving, weight, all_day, costs, chosen, 0, shift)

      prove every wait in 0..all_day {
        cost_of(leg, leaving, weight, shift, wait)
          == held[shift + wait] - booked[shift] * weight - shift
      } by {
        spans.minutes_add_up(leg.place, leg.arrive, shift, leg.stay + wait)
      }

      costs[shift] = held[best] - booked[shift] * weight - shift
      chosen[shift] = u16(best - shift)
    }
  }

  if all_day <= leg.longest_wait {
    for shift, best in least_of_each(onward[all_day..], leg.longest_wait + 1 - all_day) {
      proof spans.whole_days_are_alike(leg.place, leg.arrive, shift)
      prove every wait in all_day..leg.longest_wait + 1 {
        cost_of(leg, leaving, weight, shift, wait)
          == onward[all_day..][shift + wait - all_day] + booked[day] * weight - shift
      }

      cost = onward[all_day + best] + booked[day] * weight - shift
      if all_day == 0 or cost < costs[shift] {
        (costs[shift], chosen[shift]) = (cost, u16(all_day + best - shift))
      }
    }
  }

  waits.extend(chosen)
  costs
}

// Item i is the position of the first of the least values in values[i..i + width].
fn least_of_each(values: [Int], width: Size) -> List<Size> {
  proved require 0 < width <= values.size
  claim result.size == values.size - width + 1
  claim every i, at in result { is_least(values, i, i + width, at) }

  var found = List<Size>(), rising = List<Size>(), oldest: Size = 0
  for at, value in values {
    invariant found.size == max(at - width + 1, 0)
      and every i, best in found { is_least(values, i, i + width, best) }
    invariant are_least_in_turn(values, rising, oldest, max(at - width, 0), at)
    invariant if at == 0 {
      rising.is_empty()
    } else {
      oldest < rising.size and rising[rising.size - 1] == at - 1
    }

    while rising.size > oldest and values[rising[rising.size - 1]] > value {
      invariant are_least_in_turn(values, rising, oldest, max(at - width, 0), at)
      invariant every i in start_of_turn(rising, oldest, max(at - width, 0), rising.size)..at {
        values[i] > value
      }

      rising.pop()
    }

    rising.push(at)
    if rising[oldest] <= at - width { oldest += 1 }
    if at + 1 >= width { found.push(rising[oldest]) }
  }

  found
}

// Item t is the minutes that are booked from `origin` until t minutes later, for up to two days.
fn running_totals(booked: Booked, origin: Time) -> List<Int> {
  claim result.size == 2 * day + 1
  claim every t, total in result { total == booked.minutes(origin, t) }

  all = booked.spans()
  var changes = List.filled(2 * day, 0), count = 0
  for done, span in all {
    invariant has_changes(changes, all[..done], origin)

    spec before = changes
    start = clock.time_of_day(span.start - origin)
    changes[start] += 1
    changes[start + span.length] -= 1
    proof one_more_span(before, changes, start, start + span.length, 2 * day)
  }

  // What runs on past the end of the day is there at its start too.
  count = changes[..day].sum()
  var totals = List.filled(2 * day + 1, 0)
  proof spans.minutes_add_up(booked, origin, 0, 0)
  for minute in 0..day {
    invariant count == changes[..minute].sum() + changes[..day + minute].sum()
    invariant every t in 0..minute + 1 { totals[t] == booked.minutes(origin, t) }

    count += changes[minute] + changes[day + minute]
    proof one_more_minute(booked, all, changes, origin, minute)
    totals[minute + 1] = totals[minute] + count
  }

  for minute in 1..day + 1 {
    invariant every t in 0..day + minute { totals[t] == booked.minutes(origin, t) }

    proof spans.whole_days_are_alike(booked, origin, minute)
    totals[day + minute] = totals[day] + totals[minute]
  }

  totals
}
