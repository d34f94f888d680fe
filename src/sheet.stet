// The vector part of the search for misses, which finds the least overlap for a whole day at once.
//
// The day is cut into columns of 90 minutes that lie side by side, one in each lane. So a running
// total, or the least of a range of minutes, takes one vector operation for each row.
//
// It has no need to count the waiting. The overlap is a sum with a term for each stage's departure,
// so of the timings with the least overlap one is earliest at every stage, and that one waits
// least.
part proofs/sheet

import ./clock { Minutes, Time, day }
import ./course { Leg }
import ./overlaps
import ./spans { Booked }
import ./track { Block }

const columns = 16
pub const rows = day / columns

type Row = [i32; columns]
type Cell = u16 where it < day

// Where a time of day is on a sheet.
pub inline fn cell(minute: Minutes) -> Minutes { minute % rows * columns + minute / rows }

// A key is a number of minutes times this, plus a row. The least key then names its own row, and
// that's the earliest if there's a tie. Rows past the 90th run on into the next column.
const unit = 256

pub spec fn fits(leg: Leg) -> Bool {
  leg.due is none and rows + leg.longest_wait <= unit and leg.stay + leg.longest_wait <= day
}

// Whether every day is alike, the waits and the overlaps fit in a key, and no place can be held for
// over a day.
pub simd fn can_search(legs: [Leg]) -> Bool {
  claim if result {
    every leg in legs { fits(leg) }
  }

  var all_booked = 0, busiest = 0
  for leg in legs {
    if leg.due is not none { return false }
    if rows + leg.longest_wait > unit or leg.stay + leg.longest_wait > day { return false }
    for booked in [leg.place, leg.section else leg.place] {
      minutes = spans.overlap(booked, 0, day)
      all_booked += minutes
      busiest = max(busiest, minutes + rows * track.lanes * booked.used.blocks.size)
    }
  }

  (all_booked + 8 * busiest) * unit <= i32.max_value()
}

type Sheet {
  // How the slope of the overlap changes at each shift, for the stage that's being worked on.
  bends: [i32; day] = [0; day],

  // The least overlap from here to the end, for each shift, less what it is with a shift of 0 and
  // no waits. It also includes the minutes that this place is booked up to the arrival, so it's
  // greater by `daily` on each later day.
  least: [i32; day] = [0; day],
  daily: i32 = 0,
}

// What the sheet holds for a shift of up to two days, once its bends are added up.
spec fn Sheet.value(self, shift: Int) -> Int {
  opaque

  minute = shift.floor_mod(day)
  height(@bends, minute) + @least[cell(minute)] + if shift < day { 0 } else { @rise() }
}

spec fn Sheet.rise(self) -> Int { @daily + height(@bends, day) }

// Whether there's a sheet of targets for each stage from this one on, with the best waits.
pub spec fn has_best_waits(targets: [u8], legs: [Leg], first: Int) -> Bool {
  targets.size == (legs.size - first) * day and every stage in first..legs.size, shift in 0..day {
    target = targets[(legs.size - 1 - stage) * day + cell(shift)]
    overlaps.is_best_wait(legs, stage, shift, target - shift % rows)
  }
}

// Returns the least overlap for each departure from `earliest` to `latest`. For each stage, from
// the last to the first, it adds a sheet to `targets` with the row to wait for in each cell.
pub simd fn search(legs: [Leg], earliest: Time, latest: Time, edit targets: List<u8>) -> List<Int> {
  proved require targets.is_empty() and every leg in legs { fits(leg) }
  claim has_best_waits(targets, legs, 0)
  claim result.size == latest - earliest + 1
  claim every i, overlap in result {
    overlap == overlaps.least(legs, 0, (earliest + i).floor_mod(day))
  }

  var sheet = Sheet {}, unshifted = 0
  var keys = List.filled(rows + course.longest_wait(legs), [i32(0); columns])
  targets.reserve_exact(legs.size * day)

  proof blank_is_flat(sheet, day)
  for stage in reverse 0..legs.size {
    // The sheet has the least overlap over the stages that are done.
    invariant has_best_waits(targets, legs, stage) and sheet.has_least(legs, stage, unshifted)

    targets.grow_by(day, 0)
    sheet.add_stage(legs, stage, edit unshifted, edit keys, edit targets[targets.size - day..])
  }

  sheet.make_keys(edit keys[..rows])

  List.filled_by(latest - earliest + 1, i => {
    minute = clock.time_of_day(earliest + i)
    unshifted + Int(keys[minute % rows][minute / rows]).floor_div(unit)
  })
}

// Takes the sheet back by one stage. `keys` is scratch space.
inline fn Sheet.add_stage(
  edit self,
  legs: [Leg],
  stage: Size,
  edit unshifted: Int,
  edit keys: [Row],
  edit targets: [u8],
) {
  proved require stage < legs.size and fits(legs[stage]) and @has_least(legs, stage + 1, unshifted)
  proved require course.has_no_promise_from(legs, stage)
  claim @has_least(legs, stage, unshifted) and are_best_targets(targets, legs, stage)

  leg = legs[stage]
  unshifted += spans.overlap(leg.place, leg.arrive, min(leg.stay, day))
  @add_booked_until(leg.place, leg.arrive + leg.stay, unit)
  spec with_place = self
  if leg.section is some(section) {
    unshifted += spans.overlap(section, leg.depart, leg.run)
    @add_booked_until(section, leg.depart + leg.run, unit)
    spec halfway = self
    @add_booked_until(section, leg.depart, -unit)
    proof section_is_added(leg, section, with_place, halfway, self)
  }

  spec leaving = self
  proof leaving_is_ready(legs, stage, old unshifted, unshifted, old self, with_place, leaving)
  @make_keys(edit keys[..rows + leg.longest_wait])
  @choose_waits(keys, leg.longest_wait, edit targets)
  spec chosen = self
  @add_booked_until(leg.place, leg.arrive, -unit)
  proof stage_is_done(legs, stage, unshifted, leaving, keys, targets, chosen, self)
}

inline fn cell_in_lane(minute: i16) -> Cell {
  require 0 <= minute < day
  claim result == cell(minute)

  column = u16(minute) / rows
  (u16(minute) - column * rows) * columns + column
}

// For each shift, adds `weight` for each minute that's booked from `offset` until that much later.
inline fn Sheet.add_booked_until(edit self, booked: Booked, offset: Time, weight: i32) {
  claim @has_gained(old self, booked, offset, weight)

  origin = clock.time_of_day(offset)
  for done, block in booked.used.blocks {
    invariant every shift in 0..day + 1 {
      height(@bends, shift)
        == height(old @bends, shift)
          + weight * spans.plain_total(origin, shift, booked.used.blocks[..done], booked.margin)
    }

    add_block(edit @bends, block.value, booked.margin, origin, weight)
  }

  prove every shift in 0..day + 1 {
    height(@bends, shift) == height(old @bends, shift) + weight * booked.minutes(offset, shift)
  }
}

spec fn Sheet.has_gained(self, before: Sheet, booked: Booked, offset: Int, weight: Int) -> Bool {
  @rise() == before.rise() + weight * booked.minutes(offset, day) and every shift in 0..day {
    @value(shift) == before.value(shift) + weight * booked.minutes(offset, shift)
  }
}

inline fn add_block(
  edit bends: [i32; day],
  block: Block,
  margin: Minutes,
  origin: Minutes,
  weight: i32,
) {
  claim every shift in 0..day + 1 {
    height(bends, shift)
      == height(old bends, shift)
        + weight * spans.plain_total_in(origin, shift, block, margin, track.lanes)
  }

  var starts = [Cell(0); track.lanes], ends = [Cell(0); track.lanes], wrapped: u32 = 0
  for lane in 0..track.lanes {
    invariant u64(wrapped) >> lane == 0
      and wrapped.count_ones() == wraps(block, margin, origin, lane)

    ahead = spans.minutes_ahead(i16(origin), block.starts[lane])
    end = ahead + spans.booked_length(block, lane, margin)
    starts[lane] = cell_in_lane(ahead)
    ends[lane] = cell_in_lane(if end >= day { end - day } else { end })
    proof one_more_bit(wrapped, lane)
    wrapped |= if end >= day { u32(1) << lane } else { 0 }
  }

  add_bend(edit bends, 0, weight * i32(wrapped.count_ones()), proof_only(0))
  for lane in 0..block.size {
    spec still_to_wrap =
      wraps(block, margin, origin, track.lanes) - wraps(block, margin, origin, lane)

    invariant every shift in 0..day + 1 {
      height(bends, shift)
        == height(old bends, shift) + weight * (
          spans.plain_total_in(origin, shift, block, margin, lane) + still_to_wrap * shift
        )
    }

    add_bend(edit bends, starts[lane], weight, proof_only(start_of(block, origin, lane)))
    add_bend(edit bends, ends[lane], -weight, proof_only(end_of(block, margin, origin, lane) % day))
    proof booking_bends(block, margin, origin, lane)
  }

  proof empty_lanes_add_nothing(block, margin, origin, track.lanes)
}

inline fn add_bend(edit bends: [i32; day], at: Cell, weight: i32, minute: ProofOnly<Minutes>) {
  proved require at == cell(minute)
  claim every shift in 0..day + 1 {
    height(bends, shift) == height(old bends, shift) + weight * max(shift - minute, 0)
  } by {
    one_bend(old bends, bends, minute, weight, shift)
  }

  bends[at] += weight
}

// The running totals at the top of each column, and at the end of the day.
data Edges {
  slopes: [i32; columns + 1] = [0; columns + 1],
  sums: [i32; columns + 1] = [0; columns + 1],
}

inline fn Sheet.column_edges(self) -> Edges {
  claim every k in 0..columns + 1 {
    result.slopes[k] == slope_at(@bends, k * rows) and result.sums[k] == height(@bends, k * rows)
  }

  var slopes = [i32(0); columns], sums = [i32(0); columns]
  for row in 0..rows {
    invariant every k in 0..columns { is_column_total(@bends, k, row, slopes[k], sums[k]) }

    for k in 0..columns { slopes[k] += @bends[row * columns + k] }
    for k in 0..columns { sums[k] += slopes[k] }
  }

  var edges = Edges {}
  for k in 0..columns {
    (edges.slopes[k + 1], edges.sums[k + 1]) = (slopes[k], sums[k])
  }

  // Each column carries on from the one before.
  var slope = i32(0), sum = i32(0)
  for k in 1..columns + 1 {
    invariant slope == edges.slopes[k - 1] and sum == edges.sums[k - 1]
    invariant every j in 0..k {
      edges.slopes[j] == slope_at(@bends, j * rows) and edges.sums[j] == height(@bends, j * rows)
    }

    (slope, sum) = (slope + edges.slopes[k], sum + slope * rows + edges.sums[k])
    (edges.slopes[k], edges.sums[k]) = (slope, sum)
  }

  edges
}

// Makes a key for leaving at each shift, by adding up the bends twice, and then clears them.
inline fn Sheet.make_keys(edit self, edit keys: [Row]) {
  require keys.size >= rows
  proved require keys.size <= unit
  claim has_keys(old self, keys, keys.size)
  claim @daily == (old self).rise() and every bend in @bends { bend == 0 }

  edges = @column_edges()
  var slopes = [i32(0); columns], sums = [i32(0); columns]
  for k in 0..columns { slopes[k] = edges.slopes[k] + 1 }  // The extra slope counts the rows.
  for k in 0..columns { sums[k] = edges.sums[k] - slopes[k] }
  for row in 0..rows {
    invariant every k in 0..columns {
      slopes[k] == slope_at(old @bends, k * rows + row) + 1
        and sums[k] + slopes[k] == height(old @bends, k * rows + row) + row
    }

    proof value_in_row(old self, row)
    for k in 0..columns { sums[k] += slopes[k] }
    for k in 0..columns { keys[row][k] = sums[k] + @least[row * columns + k] }
    for k in 0..columns { slopes[k] += @bends[row * columns + k] }
    for k in 0..columns { @bends[row * columns + k] = 0 }
  }

  @daily += edges.sums[columns]
  var later = [i32(rows); columns]
  later[columns - 1] += @daily
  for row in rows..keys.size {
    prove (old self).value(row - rows + day) == (old self).value(row - rows) + @daily
    above = keys[row - rows]
    var next = [i32(0); columns]
    for k in 0..columns { next[k] = above[(k + 1) % columns] + later[k] }
    keys[row] = next
  }
}

// Finds the least key within the longest wait of each row. The rows are taken in groups as long as
// that range, so each range is the end of one group and the start of the next.
inline fn Sheet.choose_waits(edit self, keys: [Row], longest: Minutes, edit targets: [u8]) {
  require keys.size >= rows + longest, targets.size == day
  claim has_chosen(keys, longest, @least, targets, rows)

  for first in 0..rows by longest + 1 {
    end = min(first + longest + 1, rows)
    var best = [i32.max_value(); columns]
    for row in end..first + longest + 1 { best = lesser(best, keys[row]) }

    for row in reverse first..end {
      invariant are_least(keys, row, first + longest + 1, best)
      invariant has_chosen(keys, longest, @least, targets, first)

      // Each row that's done has the least key from there to the end of its group.
      invariant has_group_ends(keys, @least, row, end, first + longest + 1)

      best = lesser(best, keys[row])
      for k in 0..columns { @least[row * columns + k] = best[k] }
    }

    best = [i32.max_value(); columns]
    for row in first..end {
      invariant are_least(keys, first + longest, row + longest, best)
      invariant has_chosen(keys, longest, @least, targets, row)
      invariant has_group_ends(keys, @least, row, end, first + longest + 1)

      best = lesser(best, keys[row + longest])
      var chosen = [i32(0); columns]
      for k in 0..columns { chosen[k] = min(best[k], @least[row * columns + k]) }

      for k in 0..columns { targets[row * columns + k] = u8(chosen[k] & (unit - 1)) }
      for k in 0..columns { @least[row * columns + k] = chosen[k] & -unit }
    }
  }
}

inline fn lesser(one: Row, other: Row) -> Row {
  claim every k in 0..columns { result[k] == min(one[k], other[k]) }

  var least = [i32(0); columns]
  for k in 0..columns { least[k] = min(one[k], other[k]) }
  least
}
