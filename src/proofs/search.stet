// Why the search for long waits finds the least overlap.
part of search

// Whether the changes before each minute add up to the spans that reach it, over two days.
spec fn has_changes(changes: [Int], all: [spans.Span], origin: Int) -> Bool {
  changes.size == 2 * day
    and every minute in 0..2 * day + 1 { changes[..minute].sum() == reaching(all, origin, minute) }
}

spec fn reaching(all: [spans.Span], origin: Int, minute: Int) -> Int {
  opaque

  all.sum(span => reaches(span, origin, minute))
}

spec fn reaches(span: spans.Span, origin: Int, minute: Int) -> Int {
  start = (span.start - origin).floor_mod(day)
  Int(start < minute <= start + span.length)
}

proof fn one_more_span(was: [Int], now: [Int], start: Size, end: Size, until: Int) {
  require was.size == now.size, start <= end < now.size, 0 <= until <= now.size
  require every at in 0..now.size { now[at] == was[at] + Int(at == start) - Int(at == end) }
  claim every minute in 0..until + 1 {
    now[..minute].sum() == was[..minute].sum() + Int(start < minute <= end)
  }

  if until > 0 { one_more_span(was, now, start, end, until - 1) }
}

proof fn one_more_minute(
  booked: Booked,
  all: [spans.Span],
  changes: [Int],
  origin: Int,
  minute: Minutes,
) {
  require spans.are_spans_of(booked.used.in_order(), booked.margin, all)
  require has_changes(changes, all, origin)
  claim booked.minutes(origin, minute + 1)
    == booked.minutes(origin, minute)
      + changes[..minute + 1].sum()
      + changes[..day + minute + 1].sum()

  start = origin.floor_mod(day)
  spans.minutes_go_by_stay(booked, origin, minute)
  spans_gain_a_minute(all, origin, minute)
  spans_go_by_stay(booked.used.in_order(), all, start, minute, booked.margin)
  spans_go_by_stay(booked.used.in_order(), all, start, minute + 1, booked.margin)
}

proof fn spans_go_by_stay(
  stays: [track.Stay],
  all: [spans.Span],
  start: Int,
  length: Int,
  margin: Minutes,
) {
  require spans.are_spans_of(stays, margin, all)
  claim spans.total_of(stays, start, length, margin)
    == all.sum(span => spans.plain_overlap(start, length, span))

  if stays.size > 0 {
    spans_go_by_stay(stays[..stays.size - 1], all[..all.size - 1], start, length, margin)
  }
}

proof fn spans_gain_a_minute(all: [spans.Span], origin: Int, minute: Minutes) {
  spec start = origin.floor_mod(day)
  claim all.sum(span => spans.plain_overlap(start, minute + 1, span))
    == all.sum(span => spans.plain_overlap(start, minute, span))
      + reaching(all, origin, minute + 1)
      + reaching(all, origin, day + minute + 1)

  if all.last() is some(last) { spans_gain_a_minute(all[..all.size - 1], origin, minute) }
}

spec fn is_least(values: [Int], from: Int, until: Int, at: Int) -> Bool {
  0 <= from <= at < until <= values.size and every i in from..until { values[at] <= values[i] }
}

spec fn start_of_turn(rising: [Size], oldest: Size, from: Int, turn: Int) -> Int {
  if oldest < turn <= rising.size { rising[turn - 1] + 1 } else { from }
}

// Whether each position from the oldest on has the least value after the one before it.
spec fn are_least_in_turn(
  values: [Int],
  rising: [Size],
  oldest: Size,
  from: Int,
  until: Int,
) -> Bool {
  oldest <= rising.size
    and (every turn in oldest..rising.size {
      is_least(values, start_of_turn(rising, oldest, from, turn), until, rising[turn])
    })
    and every turn in oldest..rising.size, earlier in oldest..turn {
      rising[earlier] < rising[turn]
    }
}

spec fn cost_of(leg: Leg, leaving: [Int], weight: Int, shift: Int, wait: Int) -> Int {
  opaque

  plain.at_place(leg, shift, wait) * weight + wait + (leaving.get((shift + wait) % day) else 0)
}

// Whether this wait costs the least of those that are shorter than `limit`.
spec fn is_cheapest(
  leg: Leg,
  leaving: [Int],
  weight: Int,
  limit: Int,
  shift: Int,
  cost: Int,
  wait: Int,
) -> Bool {
  0 <= wait < limit
    and cost == cost_of(leg, leaving, weight, shift, wait)
    and every other in 0..limit { cost <= cost_of(leg, leaving, weight, shift, other) }
}

spec fn are_cheapest(
  leg: Leg,
  leaving: [Int],
  weight: Int,
  limit: Int,
  costs: [Int],
  waits: [u16],
  from: Int,
  until: Int,
) -> Bool {
  costs.size == day and waits.size == day and every shift in max(from, 0)..min(until, day) {
    is_cheapest(leg, leaving, weight, limit, shift, costs[shift], waits[shift])
  }
}

spec fn has_section(leg: Leg, weight: Int, was: [Int], now: [Int]) -> Bool {
  was.size == day and now.size == day and every shift in 0..day {
    now[shift] == was[shift] + plain.on_section(leg, shift) * weight
  }
}

// Whether a cost is for this overlap, and at most `slack` minutes of waiting.
spec fn is_cost(cost: Int, overlap: Int, weight: Int, slack: Int) -> Bool {
  0 <= cost - overlap * weight <= slack
}

spec fn has_costs(costs: [Int], legs: [Leg], stage: Int, weight: Int, slack: Int) -> Bool {
  costs.size == day and every shift in 0..day {
    is_cost(costs[shift], plain.least(legs, stage, shift), weight, slack)
  }
}

spec fn wait_in(chosen: ByShift<u16>, shift: Int) -> Int {
  chosen.values.get(position_of(chosen.first, shift)) else 0
}

spec fn position_of(first: Time?, shift: Int) -> Int {
  if first is some(start) { shift - start } else { shift.floor_mod(day) }
}

spec fn has_waits(waits: [u16], legs: [Leg], first: Int) -> Bool {
  waits.size == (legs.size - first) * day and every stage in first..legs.size, shift in 0..day {
    plain.is_best_wait(legs, stage, shift, waits[(legs.size - 1 - stage) * day + shift])
  }
}

spec fn are_best_waits(waits: [u16], legs: [Leg], stage: Int) -> Bool {
  waits.size == day
    and every shift in 0..day { plain.is_best_wait(legs, stage, shift, waits[shift]) }
}

proof fn stage_is_done(
  legs: [Leg],
  stage: Size,
  weight: Int,
  slack: Int,
  later: [Int],
  leaving: [Int],
  costs: [Int],
  waits: [u16],
) {
  require stage < legs.size

  spec leg = legs[stage]

  require slack + leg.longest_wait < weight, has_costs(later, legs, stage + 1, weight, slack)
  require has_section(leg, weight, later, leaving)
  require are_cheapest(leg, leaving, weight, leg.longest_wait + 1, costs, waits, 0, day)

  claim has_costs(costs, legs, stage, weight, slack + leg.longest_wait)
    and are_best_waits(waits, legs, stage)

  most = slack + leg.longest_wait
  prove every shift in 0..day {
    plain.is_best_wait(legs, stage, shift, waits[shift])
      and is_cost(costs[shift], plain.least(legs, stage, shift), weight, most)
  } by {
    prove every wait in 0..leg.longest_wait + 1 {
      is_cost(
        cost_of(leg, leaving, weight, shift, wait),
        plain.after_wait(legs, stage, shift, wait),
        weight,
        most,
      )
    }

    plain.unbeaten_wait_is_best(legs, stage, shift, waits[shift])
  }
}
