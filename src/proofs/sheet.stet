// Why a sheet's running totals are the plain counts.
part of sheet

// The total of the bends before this shift.
spec fn slope_at(bends: [i32; day], shift: Int) -> Int {
  if 0 < shift <= day { slope_at(bends, shift - 1) + bends[cell(shift - 1)] } else { 0 }
}

spec fn height(bends: [i32; day], shift: Int) -> Int {
  if shift > 0 { height(bends, shift - 1) + slope_at(bends, shift) } else { 0 }
}

proof fn one_bend(was: [i32; day], now: [i32; day], minute: Minutes, weight: Int, shift: Int) {
  require 0 <= shift <= day
  require every at in 0..day {
    now[at] == was[at] + if at == cell(minute) { weight } else { 0 }
  }

  claim slope_at(now, shift) == slope_at(was, shift) + if shift > minute { weight } else { 0 }
  claim height(now, shift) == height(was, shift) + weight * max(shift - minute, 0)

  if shift > 0 {
    one_bend(was, now, minute, weight, shift - 1)
    prove (cell(shift - 1) == cell(minute)) == (shift - 1 == minute)
  }
}

// Where a lane's booking starts and ends, in minutes after `origin`.
spec fn start_of(block: Block, origin: Minutes, lane: track.Lane) -> Minutes {
  (block.starts[lane] - origin).floor_mod(day)
}

spec fn end_of(block: Block, margin: Minutes, origin: Minutes, lane: track.Lane) -> Int {
  start_of(block, origin, lane) + spans.booked_length(block, lane, margin)
}

// How many of the first lanes' bookings run on into the next day.
spec fn wraps(block: Block, margin: Minutes, origin: Minutes, lanes: Int) -> Int {
  if not (0 < lanes <= track.lanes) { return 0 }
  wraps(block, margin, origin, lanes - 1) + Int(end_of(block, margin, origin, lanes - 1) >= day)
}

proof fn one_more_bit(bits: u32, at: track.Lane) {
  require u64(bits) >> at == 0

  spec more = bits | (u32(1) << at)
  claim u32(more).count_ones() == bits.count_ones() + 1 by { cases at }
  claim u64(more) >> (at + 1) == 0 and u64(bits) >> (at + 1) == 0
}

proof fn booking_bends(block: Block, margin: Minutes, origin: Minutes, lane: track.Lane) {
  require lane < block.size

  spec (start, end) = (start_of(block, origin, lane), end_of(block, margin, origin, lane))
  claim every shift in 0..day + 1 {
    spans.plain_total_in(origin, shift, block, margin, lane + 1)
      == spans.plain_total_in(origin, shift, block, margin, lane)
        + max(shift - start, 0)
        - max(shift - end % day, 0)
        + if end >= day { shift } else { 0 }
  } by {
    spans.overlap_formula(origin, shift, spans.Span {
      start: block.starts[lane],
      length: end - start,
    })
  }
}

proof fn empty_lanes_add_nothing(block: Block, margin: Minutes, origin: Minutes, lanes: Int) {
  require block.size <= lanes <= track.lanes
  claim wraps(block, margin, origin, lanes) == wraps(block, margin, origin, block.size)
  claim every shift in 0..day + 1 {
    spans.plain_total_in(origin, shift, block, margin, lanes)
      == spans.plain_total_in(origin, shift, block, margin, block.size)
  }

  if lanes > block.size { empty_lanes_add_nothing(block, margin, origin, lanes - 1) }
}

// Whether these are the running totals down a column, as if the day began at its top.
spec fn is_column_total(bends: [i32; day], column: Int, row: Int, slope: Int, sum: Int) -> Bool {
  top = column * rows
  slope == slope_at(bends, top + row) - slope_at(bends, top)
    and sum == height(bends, top + row) - height(bends, top) - row * slope_at(bends, top)
}

proof fn next_row(bends: [i32; day], row: Int) {
  require 0 <= row < rows
  claim every k in 0..columns {
    at = k * rows + row
    slope_at(bends, at + 1) == slope_at(bends, at) + bends[row * columns + k]
      and height(bends, at + 1) == height(bends, at) + slope_at(bends, at + 1)
  }
}

proof fn value_in_row(sheet: Sheet, row: Int) {
  require 0 <= row < rows
  claim every k in 0..columns {
    sheet.value(k * rows + row)
      == height(sheet.bends, k * rows + row) + sheet.least[row * columns + k]
  }
}

// Whether each key in the first rows is the sheet's value for its shift, plus its row.
spec fn has_keys(sheet: Sheet, keys: [Row], count: Int) -> Bool {
  count <= keys.size
    and every row in 0..count, k in 0..columns { keys[row][k] == sheet.value(k * rows + row) + row }
}
