// Why `search_in_full`, which handles promises and long waits, finds the least overlap.
part of miss_search

// Whether the changes before each minute add up to the spans that reach it, over two days.
spec fn has_changes(changes: [Int], all: [spans.Span], origin: Int) -> Bool {
  changes.size == 2 * day
    and every minute in 0..2 * day + 1 { changes[..minute].sum() == reaching(all, origin, minute) }
}

spec fn reaching(all: [spans.Span], origin: Int, minute: Int) -> Int {
  opaque

  all.sum(span => reaches(span, origin, minute))
}

spec fn reaches(span: spans.Span, origin: Int, minute: Int) -> Int {
  start = (span.start - origin).floor_mod(day)
  Int(start < minute <= start + span.length)
}

proof fn one_more_span(was: [Int], now: [Int], start: Size, end: Size, until: Int) {
  require was.size == now.size, start <= end < now.size, 0 <= until <= now.size
  require every at in 0..now.size { now[at] == was[at] + Int(at == start) - Int(at == end) }
  claim every minute in 0..until + 1 {
    now[..minute].sum() == was[..minute].sum() + Int(start < minute <= end)
  }

  if until > 0 { one_more_span(was, now, start, end, until - 1) }
}

proof fn one_more_minute(
  booked: Booked,
  all: [spans.Span],
  changes: [Int],
  origin: Int,
  minute: Minutes,
) {
  require spans.are_spans_of(booked.used.in_order(), booked.margin, all)
  require has_changes(changes, all, origin)
  claim booked.minutes(origin, minute + 1)
    == booked.minutes(origin, minute)
      + changes[..minute + 1].sum()
      + changes[..day + minute + 1].sum()

  start = origin.floor_mod(day)
  spans.minutes_go_by_stay(booked, origin, minute)
  spans_gain_a_minute(all, origin, minute)
  spans_go_by_stay(booked.used.in_order(), all, start, minute, booked.margin)
  spans_go_by_stay(booked.used.in_order(), all, start, minute + 1, booked.margin)
}

proof fn spans_go_by_stay(
  stays: [track.Stay],
  all: [spans.Span],
  start: Int,
  length: Int,
  margin: Minutes,
) {
  require spans.are_spans_of(stays, margin, all)
  claim spans.total_of(stays, start, length, margin)
    == all.sum(span => spans.plain_overlap(start, length, span))

  if stays.size > 0 {
    spans_go_by_stay(stays[..stays.size - 1], all[..all.size - 1], start, length, margin)
  }
}

proof fn spans_gain_a_minute(all: [spans.Span], origin: Int, minute: Minutes) {
  spec start = origin.floor_mod(day)
  claim all.sum(span => spans.plain_overlap(start, minute + 1, span))
    == all.sum(span => spans.plain_overlap(start, minute, span))
      + reaching(all, origin, minute + 1)
      + reaching(all, origin, day + minute + 1)

  if all.last() is some(last) { spans_gain_a_minute(all[..all.size - 1], origin, minute) }
}

spec fn is_least(values: [Int], from: Int, until: Int, at: Int) -> Bool {
  0 <= from <= at < until <= values.size and every i in from..until { values[at] <= values[i] }
}

spec fn start_of_turn(rising: [Size], oldest: Size, from: Int, turn: Int) -> Int {
  if oldest < turn <= rising.size { rising[turn - 1] + 1 } else { from }
}

// Whether each position from the oldest on has the least value after the one before it.
spec fn are_least_in_turn(
  values: [Int],
  rising: [Size],
  oldest: Size,
  from: Int,
  until: Int,
) -> Bool {
  oldest <= rising.size
    and (every turn in oldest..rising.size {
      is_least(values, start_of_turn(rising, oldest, from, turn), until, rising[turn])
    })
    and every turn in oldest..rising.size, earlier in oldest..turn {
      rising[earlier] < rising[turn]
    }
}

spec fn cost_of(leg: Leg, leaving: [Int], weight: Int, shift: Int, wait: Int) -> Int {
  opaque

  onward = leaving.get(shift + wait - leg.departures().earliest) else 0
  overlaps.at_place(leg, shift, wait) * weight + wait + onward
}

// Whether this wait costs the least of those that leave on time and are shorter than `limit`.
spec fn is_cheapest(
  leg: Leg,
  leaving: [Int],
  weight: Int,
  limit: Int,
  shift: Int,
  cost: Int,
  wait: Int,
) -> Bool {
  0 <= wait < limit
    and leg.is_on_time(shift + wait)
    and cost == cost_of(leg, leaving, weight, shift, wait)
    and every other in 0..limit {
      if leg.is_on_time(shift + other) { cost <= cost_of(leg, leaving, weight, shift, other) }
    }
}

spec fn first_arrival(leg: Leg) -> Int {
  due = leg.due else return 0
  due.earliest - leg.longest_wait
}

// Whether these arrivals have their cheapest waits, but for any that need `limit` minutes or more.
spec fn are_cheapest(
  leg: Leg,
  leaving: [Int],
  weight: Int,
  limit: Int,
  costs: [Int],
  waits: [u16],
  from: Int,
  until: Int,
) -> Bool {
  first = first_arrival(leg)
  costs.size == (leg.due?.latest else (day - 1)) - first + 1
    and waits.size == costs.size
    and every i in max(from, 0)..min(until, costs.size) {
      if max(leg.departures().earliest - (first + i), 0) < limit {
        is_cheapest(leg, leaving, weight, limit, first + i, costs[i], waits[i])
      }
    }
}

spec fn position_of(first: Time?, shift: Int) -> Int {
  if first is some(start) { shift - start } else { shift.floor_mod(day) }
}

spec fn cost_in(costs: ByShift<Int>, shift: Int) -> Int {
  costs.values.get(position_of(costs.first, shift)) else 0
}

spec fn wait_in(waits: ByShift<u16>, shift: Int) -> Int {
  waits.values.get(position_of(waits.first, shift)) else 0
}

spec fn are_costs_of_leaving(leg: Leg, weight: Int, later: ByShift<Int>, leaving: [Int]) -> Bool {
  departures = leg.departures()
  leaving.size == departures.latest - departures.earliest + 1 and every i, cost in leaving {
    shift = departures.earliest + i
    cost == cost_in(later, shift) + overlaps.on_section(leg, shift) * weight
  }
}

// Whether a cost is for this overlap, and at most `slack` minutes of waiting.
spec fn is_cost(cost: Int, overlap: Int, weight: Int, slack: Int) -> Bool {
  0 <= cost - overlap * weight <= slack
}

spec fn has_costs(costs: ByShift<Int>, legs: [Leg], stage: Int, weight: Int, slack: Int) -> Bool {
  0 <= stage and every shift: Shift {
    if stage >= legs.size or legs[stage].can_be_on_time(shift.minutes) {
      is_cost(
        cost_in(costs, shift.minutes),
        overlaps.least(legs, stage, shift.minutes),
        weight,
        slack,
      )
    }
  }
}

spec fn has_waits(waits: [ByShift<u16>], legs: [Leg], first: Int) -> Bool {
  0 <= first and waits.size == legs.size - first and every stage in first..legs.size {
    are_best_waits(waits[legs.size - 1 - stage], legs, stage)
  }
}

spec fn are_best_waits(waits: ByShift<u16>, legs: [Leg], stage: Int) -> Bool {
  0 <= stage < legs.size and every shift: Shift {
    if legs[stage].can_be_on_time(shift.minutes) {
      overlaps.is_best_wait(legs, stage, shift.minutes, wait_in(waits, shift.minutes))
    }
  }
}

proof fn stage_is_done(
  special: Special,
  legs: [Leg],
  stage: Size,
  weight: Int,
  slack: Int,
  later: ByShift<Int>,
  leaving: [Int],
  costs: ByShift<Int>,
  waits: ByShift<u16>,
) {
  require stage < legs.size, course.keep_terms(legs, special)

  spec leg = legs[stage]

  require slack + leg.longest_wait < weight, has_costs(later, legs, stage + 1, weight, slack)
  require are_costs_of_leaving(leg, weight, later, leaving)
  require are_cheapest(
    leg,
    leaving,
    weight,
    leg.longest_wait + 1,
    costs.values,
    waits.values,
    0,
    costs.values.size,
  )
  require waits.first == costs.first, (costs.first is none) == (leg.due is none)
  require (costs.first else 0) == first_arrival(leg)

  claim has_costs(costs, legs, stage, weight, slack + leg.longest_wait)
    and are_best_waits(waits, legs, stage)

  most = slack + leg.longest_wait
  prove every shift: Shift {
    if leg.can_be_on_time(shift.minutes) {
      overlaps.is_best_wait(legs, stage, shift.minutes, wait_in(waits, shift.minutes))
        and is_cost(
          cost_in(costs, shift.minutes),
          overlaps.least(legs, stage, shift.minutes),
          weight,
          most,
        )
    }
  } by {
    at = position_of(costs.first, shift.minutes)
    (searched, cost, wait) = (first_arrival(leg) + at, costs.values[at], waits.values[at])
    cheapest_is_best(special, legs, stage, weight, slack, later, leaving, searched, cost, wait)
    if leg.due is none {
      overlaps.each_day_is_alike(legs, stage, shift.minutes, searched)
    }
  }
}

proof fn cheapest_is_best(
  special: Special,
  legs: [Leg],
  stage: Size,
  weight: Int,
  slack: Int,
  later: ByShift<Int>,
  leaving: [Int],
  shift: Int,
  cost: Int,
  wait: Int,
) {
  require stage < legs.size, course.keep_terms(legs, special)

  spec leg = legs[stage]
  spec most = slack + leg.longest_wait

  require most < weight, has_costs(later, legs, stage + 1, weight, slack)
  require are_costs_of_leaving(leg, weight, later, leaving)
  require is_cheapest(leg, leaving, weight, leg.longest_wait + 1, shift, cost, wait)
  require leg.due is not none or 0 <= shift < day

  claim overlaps.is_best_wait(legs, stage, shift, wait)
  claim is_cost(cost, overlaps.least(legs, stage, shift), weight, most)

  prove every other in 0..leg.longest_wait + 1 {
    if leg.is_on_time(shift + other) {
      is_cost(
        cost_of(leg, leaving, weight, shift, other),
        overlaps.after_wait(legs, stage, shift, other),
        weight,
        most,
      )
    }
  }

  overlaps.unbeaten_wait_is_best(legs, stage, shift, wait)
}

proof fn sheet_serves_each_day(choices: Choices, legs: [Leg]) {
  require course.has_no_promise_from(legs, 0), choices.stages == legs.size
  require choices.table is :targets(targets) and sheet.has_best_waits(targets, legs, 0)
  claim choices.has_best_waits(legs)
  claim every shift: Int {
    overlaps.least(legs, 0, shift) == overlaps.least(legs, 0, shift.floor_mod(day))
  } by {
    overlaps.each_day_is_alike(legs, 0, shift, shift.floor_mod(day))
  }

  prove every stage in 0..legs.size, shift: Shift {
    overlaps.is_best_wait(legs, stage, shift.minutes, choices.wait_at(stage, shift.minutes))
  } by {
    overlaps.each_day_is_alike(legs, stage, shift.minutes, shift.minutes.floor_mod(day))
  }
}

proof fn stays_on_time(
  choices: Choices,
  special: Special,
  legs: [Leg],
  departure: Int,
  stage: Size,
) {
  require course.keep_terms(legs, special), choices.has_best_waits(legs)
  require stage < legs.size, legs[0].can_be_on_time(departure)
  claim legs[stage].can_be_on_time(choices.shift_at(departure, stage))

  if stage > 0 { stays_on_time(choices, special, legs, departure, stage - 1) }
}
