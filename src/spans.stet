// Intervals on the 24-hour clock, and the vector code that compares them.
import ./clock { Minutes, Time, day }
import ./track { Block, Lane, Length, Track }

// `length` minutes, of which `start` is the first. They may run on past midnight.
pub data Span { start: Minutes, length: Length }

// The bookings on one piece of track, which are its stays with the margin after each.
pub data Booked { used: read Track, margin: Minutes }

pub fn Booked.spans(self) -> List<Span> {
  @used.stays().map(stay => between(stay.start, stay.end() + @margin))
}

// The length of a lane's booking, which is 0 if the lane is empty.
pub inline fn booked_length(block: Block, lane: Lane, margin: Minutes) -> i16 {
  claim 0 <= result <= day

  length = min(block.lengths[lane] + i16(margin), day)
  if i16(lane) < i16(block.size) { length } else { 0 }
}

// The minutes of the day that are taken up by holding track from `from` until just before `until`.
// A hold of more than a day takes them all.
pub fn between(from: Time, until: Time) -> Span {
  Span { start: clock.time_of_day(from), length: min(until - from, day) }
}

// The plain meaning of an overlap: go through our minutes one at a time, and count those that the
// booking has too.
pub spec fn plain_overlap(start: Int, length: Int, booking: Span) -> Int {
  if length <= 0 { return 0 }
  last = start + length - 1
  is_booked = (last - booking.start).floor_mod(day) < booking.length
  plain_overlap(start, length - 1, booking) + if is_booked { 1 } else { 0 }
}

pub spec fn plain_total(start: Int, length: Int, bookings: [Span]) -> Int {
  bookings.sum(booking => plain_overlap(start, length, booking))
}

// The count has a closed form, which is what each lane works out.
proof fn overlap_formula(start: Minutes, length: Length, booking: Span) {
  spec ahead = (booking.start - start).floor_mod(day)
  claim plain_overlap(start, length, booking)
    == max(min(length - ahead, booking.length), 0)
      + max(min(ahead + booking.length - day, length), 0)

  if length > 0 { overlap_formula(start, length - 1, booking) }
}

// How many vector row_lanes are worked on at once. A day is a whole number of such rows.
const row_lanes = 48

// How many bookings can be added up in 16 bits, if each overlaps for a whole day.
const batch_size = 65_535 / day

// Counts the minutes that two spans have in common, in 16 bits and with no branch. Measured from
// our start, theirs begins `ahead` minutes later, and its previous day's run a day before that.
inline fn shared_minutes(start: i16, length: i16, their_start: i16, their_length: i16) -> u16 {
  require 0 <= start < day, 0 <= length <= day, 0 <= their_start < day, 0 <= their_length <= day
  spec booking = Span { start: their_start, length: their_length }
  claim result == plain_overlap(start, length, booking) and result <= day

  proof overlap_formula(start, length, booking)  // It holds by induction on our length.
  offset = their_start - start
  ahead = if offset < 0 { offset + day } else { offset }
  today = max(min(length - ahead, their_length), 0)
  yesterday = max(min(ahead + their_length - day, length), 0)
  u16(today + yesterday)
}

// Compares the spans that start in a row of minutes, one in each lane, with a batch of bookings.
inline fn overlaps_in_row(first: Minutes, length: Length, batch: [Span]) -> [u16; row_lanes] {
  require first + row_lanes <= day, batch.size <= batch_size
  claim every k in 0..row_lanes { result[k] == plain_total(first + k, length, batch) }

  var starts = [i16(0); row_lanes], sums = [u16(0); row_lanes]
  for k in 0..row_lanes { starts[k] = i16(first + k) }
  for done, booking in batch {
    invariant every k in 0..row_lanes {
      sums[k] == plain_total(first + k, length, batch[..done]) and sums[k] <= done * day
    }

    for k in 0..row_lanes {
      // The batch is too small for this to wrap, and a guard would slow every comparison.
      sums[k] +%= shared_minutes(starts[k], i16(length), i16(booking.start), i16(booking.length))
    }
  }

  sums
}

// Tries a span of this length at every start in the day, against every booking. Item t is the
// number of minutes by which the span that starts at t overlaps the bookings.
pub simd fn overlaps_by_start(length: Length, bookings: [Span]) -> List<Int> {
  claim result.size == day
  claim every start in 0..day { result[start] == plain_total(start, length, bookings) }

  var totals = List.filled(day, 0)
  var done: Size = 0
  while done < bookings.size {
    end = min(done + batch_size, bookings.size)
    batch = bookings[done..end]

    for row in 0..day / row_lanes {
      // The rows before this one have the batch added in.
      invariant every start in 0..day {
        totals[start] == plain_total(
          start,
          length,
          bookings[..if start < row * row_lanes { end } else { done }],
        )
      }

      first = row * row_lanes
      sums = overlaps_in_row(first, length, batch)
      for k in 0..row_lanes { totals[first + k] += sums[k] }
    }

    done = end
  }

  totals
}

// How far a span has to move to get past the bookings that it overlaps, or if there are none, how
// far it can move before it reaches one.
pub type Room = blocked(Int) | clear(Int)

// The room on track that has no bookings. It's further than any shift can go.
pub const endless = 1 << 62

// Compares the span that starts at `from` with every booking.
pub inline fn room(booked: Booked, from: Time, held: Size) -> Room {
  if booked.used.blocks.is_empty() { return :clear(endless) }
  start = i16(clock.time_of_day(from))
  length = i16(min(held, day))

  var ends = [i16(0); track.lanes], nexts = [i16(day); track.lanes]
  for block in booked.used.blocks {
    for lane in 0..track.lanes {
      theirs = booked_length(block.value, lane, booked.margin)
      offset = block.starts[lane] - start
      ahead = if theirs == 0 { i16(day) } else if offset < 0 { offset + day } else { offset }

      // If today's run is after us, yesterday's may still be going.
      ends[lane] =
        max(ends[lane], if ahead < length { ahead + theirs } else { ahead + theirs - day })
      nexts[lane] = min(nexts[lane], ahead)
    }
  }

  var end = i16(0), next = i16(day)
  for lane in 0..track.lanes { end = max(end, ends[lane]) }
  if end > 0 { return :blocked(end) }
  for lane in 0..track.lanes { next = min(next, nexts[lane]) }
  :clear(Int(next) - length)
}
