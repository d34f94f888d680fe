// The vector search for the least overlap, which works on the whole day at once.
//
// The day is cut into columns of 90 minutes that lie side by side, one in each lane. So a running
// total, or the least of a range of minutes, takes one vector operation for each row.
//
// It has no need to count the waiting. The overlap is a sum with a term for each stage's departure,
// so of the timings with the least overlap one is earliest at every stage, and that one waits
// least.
import ./clock { Minutes, Time, day }
import ./course { Leg }
import ./spans { Booked }
import ./track

const columns = 16
pub const rows = day / columns

type Row = [i32; columns]
type Cell = u16 where it < day

// Where a time of day is on a sheet.
pub inline fn cell(minute: Minutes) -> Minutes { minute % rows * columns + minute / rows }

// A key is a number of minutes times this, plus a row. The least key then names its own row, and
// that's the earliest if there's a tie. Rows past the 90th run on into the next column.
const unit = 256

// Whether the waits and the overlaps fit in a key, and no place can be held for over a day.
pub simd fn can_search(legs: [Leg]) -> Bool {
  var all_booked = 0, busiest = 0
  for leg in legs {
    if rows + leg.longest_wait > unit or leg.stay + leg.longest_wait > day { return false }
    for booked in [leg.place, leg.section else leg.place] {
      minutes = spans.overlap(booked, 0, day)
      all_booked += minutes
      busiest = max(busiest, minutes + rows * track.lanes * booked.used.blocks.size)
    }
  }

  (all_booked + 8 * busiest) * unit <= i32.max_value()
}

type Sheet {
  // How the slope of the overlap changes at each shift, for the stage that's being worked on.
  bends: [i32; day] = [0; day],

  // The least overlap from here to the end, for each shift, less what it is with a shift of 0 and
  // no waits. It also includes the minutes that this place is booked up to the arrival, so it's
  // greater by `daily` on each later day.
  least: [i32; day] = [0; day],
  daily: i32 = 0,
}

// Returns the least overlap for each departure from `earliest` to `latest`. For each stage, from
// the last to the first, it adds a sheet to `targets` with the row to wait for in each cell.
pub simd fn search(legs: [Leg], earliest: Time, latest: Time, edit targets: List<u8>) -> List<Int> {
  var sheet = Sheet {}, unshifted = 0
  var keys = List.filled(rows + (legs.map(leg => leg.longest_wait).max() else 0), [i32(0); columns])
  targets.reserve_exact(legs.size * day)

  for leg in reverse legs {
    unshifted += spans.overlap(leg.place, leg.arrive, min(leg.stay, day))
    sheet.add_booked_until(leg.place, leg.arrive + leg.stay, unit)
    if leg.section is some(section) {
      unshifted += spans.overlap(section, leg.depart, leg.run)
      sheet.add_booked_until(section, leg.depart + leg.run, unit)
      sheet.add_booked_until(section, leg.depart, -unit)
    }

    sheet.make_keys(edit keys[..rows + leg.longest_wait])
    targets.grow_by(day, 0)
    sheet.choose_waits(keys, leg.longest_wait, edit targets[targets.size - day..])
    sheet.add_booked_until(leg.place, leg.arrive, -unit)
  }

  sheet.make_keys(edit keys[..rows])
  List.filled_by(latest - earliest + 1, i => {
    minute = clock.time_of_day(earliest + i)
    unshifted + Int(keys[minute % rows][minute / rows]).floor_div(unit)
  })
}

inline fn cell_in_lane(minute: i16) -> Cell {
  require 0 <= minute < day

  column = u16(minute) / rows
  (u16(minute) - column * rows) * columns + column
}

// For each shift, adds `weight` for each minute that's booked from `offset` until that much later.
inline fn Sheet.add_booked_until(edit self, booked: Booked, offset: Time, weight: i32) {
  origin = i16(clock.time_of_day(offset))
  for block in booked.used.blocks {
    var starts = [Cell(0); track.lanes], ends = [Cell(0); track.lanes], wrapped: u32 = 0
    for lane in 0..track.lanes {
      ahead = spans.minutes_ahead(origin, block.starts[lane])
      end = ahead + spans.booked_length(block.value, lane, booked.margin)
      starts[lane] = cell_in_lane(ahead)
      ends[lane] = cell_in_lane(if end >= day { end - day } else { end })
      wrapped |= if end >= day { u32(1) << lane } else { 0 }
    }

    @bends[0] += weight * i32(wrapped.count_ones())
    for lane in 0..block.size {
      @bends[starts[lane]] += weight
      @bends[ends[lane]] -= weight
    }
  }
}

// The running totals at the top of each column, and at the end of the day.
data Edges {
  slopes: [i32; columns + 1] = [0; columns + 1],
  sums: [i32; columns + 1] = [0; columns + 1],
}

inline fn Sheet.column_edges(self) -> Edges {
  var slopes = [i32(0); columns], sums = [i32(0); columns]
  for row in 0..rows {
    for k in 0..columns { slopes[k] += @bends[row * columns + k] }
    for k in 0..columns { sums[k] += slopes[k] }
  }

  var edges = Edges {}
  for k in 0..columns {
    (edges.slopes[k + 1], edges.sums[k + 1]) = (slopes[k], sums[k])
  }

  // Each column carries on from the one before.
  var slope = i32(0), sum = i32(0)
  for k in 1..=columns {
    (slope, sum) = (slope + edges.slopes[k], sum + slope * rows + edges.sums[k])
    (edges.slopes[k], edges.sums[k]) = (slope, sum)
  }

  edges
}

// Makes a key for leaving at each shift, by adding up the bends twice, and then clears them.
inline fn Sheet.make_keys(edit self, edit keys: [Row]) {
  require keys.size >= rows

  edges = @column_edges()
  var slopes = [i32(0); columns], sums = [i32(0); columns]
  for k in 0..columns { slopes[k] = edges.slopes[k] + 1 }  // The extra slope counts the rows.
  for k in 0..columns { sums[k] = edges.sums[k] - slopes[k] }
  for row in 0..rows {
    for k in 0..columns { sums[k] += slopes[k] }
    for k in 0..columns { keys[row][k] = sums[k] + @least[row * columns + k] }
    for k in 0..columns { slopes[k] += @bends[row * columns + k] }
    for k in 0..columns { @bends[row * columns + k] = 0 }
  }

  @daily += edges.sums[columns]
  var later = [i32(rows); columns]
  later[columns - 1] += @daily
  for row in rows..keys.size {
    above = keys[row - rows]
    var next = [i32(0); columns]
    for k in 0..columns { next[k] = above[(k + 1) % columns] + later[k] }
    keys[row] = next
  }
}

// Finds the least key within the longest wait of each row. The rows are taken in groups as long as
// that range, so each range is the end of one group and the start of the next.
inline fn Sheet.choose_waits(edit self, keys: [Row], longest: Minutes, edit targets: [u8]) {
  require keys.size >= rows + longest, targets.size == day

  for first in 0..rows by longest + 1 {
    end = min(first + longest + 1, rows)
    var best = [i32.max_value(); columns]
    for row in end..first + longest + 1 { best = lesser(best, keys[row]) }
    for row in reverse first..end {
      best = lesser(best, keys[row])
      for k in 0..columns { @least[row * columns + k] = best[k] }
    }

    best = [i32.max_value(); columns]
    for row in first..end {
      best = lesser(best, keys[row + longest])
      var chosen = [i32(0); columns]
      for k in 0..columns { chosen[k] = min(best[k], @least[row * columns + k]) }
      for k in 0..columns { targets[row * columns + k] = u8(chosen[k] & (unit - 1)) }
      for k in 0..columns { @least[row * columns + k] = chosen[k] & -unit }
    }
  }
}

inline fn lesser(one: Row, other: Row) -> Row {
  var least = [i32(0); columns]
  for k in 0..columns { least[k] = min(one[k], other[k]) }
  least
}
