// Why a sheet's running totals are the plain counts.
part of sheet

// The total of the bends before this shift.
spec fn slope_at(bends: [i32; day], shift: Int) -> Int {
  if 0 < shift <= day { slope_at(bends, shift - 1) + bends[cell(shift - 1)] } else { 0 }
}

spec fn height(bends: [i32; day], shift: Int) -> Int {
  if shift > 0 { height(bends, shift - 1) + slope_at(bends, shift) } else { 0 }
}

proof fn one_bend(was: [i32; day], now: [i32; day], minute: Minutes, weight: Int, shift: Int) {
  require 0 <= shift <= day
  require every at in 0..day {
    now[at] == was[at] + if at == cell(minute) { weight } else { 0 }
  }

  claim slope_at(now, shift) == slope_at(was, shift) + if shift > minute { weight } else { 0 }
  claim height(now, shift) == height(was, shift) + weight * max(shift - minute, 0)

  if shift > 0 { one_bend(was, now, minute, weight, shift - 1) }
}

// Where a lane's booking starts and ends, in minutes after `origin`.
spec fn start_of(block: Block, origin: Minutes, lane: track.Lane) -> Minutes {
  (block.starts[lane] - origin).floor_mod(day)
}

spec fn end_of(block: Block, margin: Minutes, origin: Minutes, lane: track.Lane) -> Int {
  start_of(block, origin, lane) + spans.booked_length(block, lane, margin)
}

// How many of the first lanes' bookings run on into the next day.
spec fn wraps(block: Block, margin: Minutes, origin: Minutes, lanes: Int) -> Int {
  if not (0 < lanes <= track.lanes) { return 0 }
  wraps(block, margin, origin, lanes - 1) + Int(end_of(block, margin, origin, lanes - 1) >= day)
}

proof fn one_more_bit(bits: u32, at: track.Lane) {
  require u64(bits) >> at == 0

  spec more = bits | (u32(1) << at)
  claim u32(more).count_ones() == bits.count_ones() + 1
  claim u64(more) >> (at + 1) == 0 and u64(bits) >> (at + 1) == 0
}

proof fn booking_bends(block: Block, margin: Minutes, origin: Minutes, lane: track.Lane) {
  require lane < block.size

  spec (start, end) = (start_of(block, origin, lane), end_of(block, margin, origin, lane))
  claim every shift in 0..day + 1 {
    spans.plain_total_in(origin, shift, block, margin, lane + 1)
      == spans.plain_total_in(origin, shift, block, margin, lane)
        + max(shift - start, 0)
        - max(shift - end % day, 0)
        + if end >= day { shift } else { 0 }
  }
}

proof fn empty_lanes_add_nothing(block: Block, margin: Minutes, origin: Minutes, lanes: Int) {
  require block.size <= lanes <= track.lanes
  claim wraps(block, margin, origin, lanes) == wraps(block, margin, origin, block.size)
  claim every shift in 0..day + 1 {
    spans.plain_total_in(origin, shift, block, margin, lanes)
      == spans.plain_total_in(origin, shift, block, margin, block.size)
  }

  if lanes > block.size { empty_lanes_add_nothing(block, margin, origin, lanes - 1) }
}

// Whether these are the running totals down a column, as if the day began at its top.
spec fn is_column_total(bends: [i32; day], column: Int, row: Int, slope: Int, sum: Int) -> Bool {
  top = column * rows
  slope == slope_at(bends, top + row) - slope_at(bends, top)
    and sum == height(bends, top + row) - height(bends, top) - row * slope_at(bends, top)
}

proof fn value_in_row(sheet: Sheet, row: Int) {
  require 0 <= row < rows
  claim every k in 0..columns {
    sheet.value(k * rows + row)
      == height(sheet.bends, k * rows + row) + sheet.least[row * columns + k]
  }
}

// Whether each key in the first rows is the sheet's value for its shift, plus its row.
spec fn has_keys(sheet: Sheet, keys: [Row], count: Int) -> Bool {
  count <= keys.size
    and every row in 0..count, k in 0..columns { keys[row][k] == sheet.value(k * rows + row) + row }
}

// Whether this is the least key in some rows of a column, or the largest i32 if there are none.
spec fn is_least(keys: [Row], column: Int, from: Int, until: Int, key: Int) -> Bool {
  0 <= column < columns
    and 0 <= from
    and until <= keys.size
    and (every row in from..until { key <= keys[row][column] })
    and if from < until {
      any row in from..until { key == keys[row][column] }
    } else {
      key == i32.max_value()
    }
}

spec fn are_least(keys: [Row], from: Int, until: Int, best: Row) -> Bool {
  every k in 0..columns { is_least(keys, k, from, until, best[k]) }
}

// Whether each cell in these rows has the least key from there to the end of its group.
spec fn has_group_ends(keys: [Row], least: [i32; day], first: Int, end: Int, until: Int) -> Bool {
  0 <= first and end <= rows and every at in first * columns..end * columns {
    is_least(keys, at % columns, at / columns, until, least[at])
  }
}

// Whether each cell in the first rows has the least key that it can wait for, split in two.
spec fn has_chosen(keys: [Row], longest: Int, least: [i32; day], targets: [u8], done: Int) -> Bool {
  targets.size == day and done <= rows and every at in 0..done * columns {
    row = at / columns
    least[at] % unit == 0
      and is_least(keys, at % columns, row, row + longest + 1, Int(least[at]) + targets[at])
  }
}

spec fn Sheet.has_least(self, legs: [Leg], stage: Int, unshifted: Int) -> Bool {
  @rise() == 0 and every shift in 0..day {
    @value(shift) == (overlaps.least(legs, stage, shift) - unshifted) * unit
  }
}

spec fn are_best_targets(targets: [u8], legs: [Leg], stage: Int) -> Bool {
  targets.size == day and every shift in 0..day {
    overlaps.is_best_wait(legs, stage, shift, targets[cell(shift)] - shift % rows)
  }
}

proof fn blank_is_flat(sheet: Sheet, until: Int) {
  require 0 <= until <= day, every bend in sheet.bends { bend == 0 }
  claim every shift in 0..until + 1 {
    slope_at(sheet.bends, shift) == 0 and height(sheet.bends, shift) == 0
  }

  if until > 0 { blank_is_flat(sheet, until - 1) }
}

spec fn has_section(leg: Leg, was: Sheet, now: Sheet) -> Bool {
  now.rise() == was.rise() and every shift in 0..day {
    now.value(shift)
      == was.value(shift) + (overlaps.on_section(leg, shift) - overlaps.on_section(leg, 0)) * unit
  }
}

proof fn section_is_added(leg: Leg, section: Booked, was: Sheet, halfway: Sheet, now: Sheet) {
  require leg.section == section, halfway.has_gained(was, section, leg.depart + leg.run, unit)
  require now.has_gained(halfway, section, leg.depart, -unit)
  claim has_section(leg, was, now)

  spans.whole_days_are_alike(section, leg.depart, leg.run)
  prove every shift in 0..day {
    now.value(shift)
      == was.value(shift) + (overlaps.on_section(leg, shift) - overlaps.on_section(leg, 0)) * unit
  } by {
    spans.totals_give_minutes(section, leg.depart, leg.run, shift, 0)
  }
}

// Whether the sheet has the overlap that follows this wait, but for a part that no wait changes.
spec fn Sheet.prices_wait(
  self,
  legs: [Leg],
  stage: Int,
  unshifted: Int,
  shift: Int,
  wait: Int,
) -> Bool {
  leg = legs.get(stage) else return false
  fixed = leg.place.minutes(leg.arrive, shift) - unshifted
  @value(shift + wait) == (overlaps.after_wait(legs, stage, shift, wait) + fixed) * unit
}

spec fn Sheet.prices_waits(self, legs: [Leg], stage: Int, unshifted: Int) -> Bool {
  opaque

  leg = legs.get(stage) else return false
  @rise() == leg.place.minutes(leg.arrive, day) * unit
    and every shift in 0..day, wait in 0..leg.longest_wait + 1 {
      @prices_wait(legs, stage, unshifted, shift, wait)
    }
}

proof fn leaving_is_ready(
  legs: [Leg],
  stage: Size,
  later: Int,
  unshifted: Int,
  was: Sheet,
  with_place: Sheet,
  now: Sheet,
) {
  require stage < legs.size

  spec leg = legs[stage]

  require fits(leg), course.has_no_promise_from(legs, stage), was.has_least(legs, stage + 1, later)
  require with_place.has_gained(was, leg.place, leg.arrive + leg.stay, unit),
    has_section(leg, with_place, now)
  require unshifted == later + overlaps.at_place(leg, 0, 0) + overlaps.on_section(leg, 0)

  claim now.prices_waits(legs, stage, unshifted)

  spans.whole_days_are_alike(leg.place, leg.arrive, leg.stay)
  prove every shift in 0..day, wait in 0..leg.longest_wait + 1 {
    now.prices_wait(legs, stage, unshifted, shift, wait)
  } by {
    spans.totals_give_minutes(leg.place, leg.arrive, leg.stay, shift, wait)
    if shift + wait >= day {
      overlaps.each_day_is_alike(legs, stage + 1, shift + wait, shift + wait - day)
      overlaps.bookings_repeat(leg, shift, shift - day, wait)
      spans.whole_days_are_alike(leg.place, leg.arrive + leg.stay, shift + wait - day)
      prove now.value(shift + wait) == now.value(shift + wait - day) + now.rise()
    }
  }
}

proof fn stage_is_done(
  legs: [Leg],
  stage: Size,
  unshifted: Int,
  leaving: Sheet,
  keys: [Row],
  targets: [u8],
  chosen: Sheet,
  now: Sheet,
) {
  require stage < legs.size

  spec leg = legs[stage]

  require fits(leg),
    leaving.prices_waits(legs, stage, unshifted),
    has_keys(leaving, keys, rows + leg.longest_wait)
  require has_chosen(keys, leg.longest_wait, chosen.least, targets, rows)
  require chosen.daily == leaving.rise(), every bend in chosen.bends { bend == 0 }
  require now.has_gained(chosen, leg.place, leg.arrive, -unit)

  claim now.has_least(legs, stage, unshifted) and are_best_targets(targets, legs, stage)

  blank_is_flat(chosen, day)
  prove every shift in 0..day {
    overlaps.is_best_wait(legs, stage, shift, targets[cell(shift)] - shift % rows)
      and now.value(shift) == (overlaps.least(legs, stage, shift) - unshifted) * unit
  } by {
    at = cell(shift)
    prove chosen.value(shift) == chosen.least[at]
    least_key_is_best(legs, stage, unshifted, leaving, keys, shift, chosen.least[at], targets[at])
  }
}

proof fn least_key_is_best(
  legs: [Leg],
  stage: Size,
  unshifted: Int,
  leaving: Sheet,
  keys: [Row],
  shift: Minutes,
  least: Int,
  target: u8,
) {
  require stage < legs.size

  spec leg = legs[stage]
  spec (row, column) = (shift % rows, shift / rows)

  require fits(leg),
    leaving.prices_waits(legs, stage, unshifted),
    has_keys(leaving, keys, rows + leg.longest_wait)
  require least % unit == 0, is_least(keys, column, row, row + leg.longest_wait + 1, least + target)

  claim overlaps.is_best_wait(legs, stage, shift, target - row)
  claim least
    == (overlaps.least(legs, stage, shift) + leg.place.minutes(leg.arrive, shift) - unshifted)
      * unit

  fixed = leg.place.minutes(leg.arrive, shift) - unshifted

  prove every at in row..row + leg.longest_wait + 1 {
    keys[at][column] == (overlaps.after_wait(legs, stage, shift, at - row) + fixed) * unit + at
  }

  overlaps.unbeaten_wait_is_best(legs, stage, shift, target - row)
}
