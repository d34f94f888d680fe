// The plain version's intervals on the 24-hour clock, and the vector code that compares them.
import ../clock { Minutes, Time, day }

pub type Length = Int where 0 <= it <= day

// `length` minutes, of which `start` is the first. They may run on past midnight.
pub data Span { start: Minutes, length: Length }

// The minutes of the day that are taken up by holding track from `from` until just before `until`.
// A hold of more than a day takes them all.
pub fn between(from: Time, until: Time) -> Span {
  Span { start: clock.time_of_day(from), length: min(until - from, day) }
}

// How many vector lanes are worked on at once. A day is a whole number of such rows.
const lanes = 48

// How many bookings can be added up in 16 bits, if each overlaps for a whole day.
const batch_size = 65_535 / day

// Counts the minutes that two spans have in common, in 16 bits and with no branch. Measured from
// our start, theirs begins `ahead` minutes later, and its previous day's run a day before that.
inline fn shared_minutes(start: i16, length: i16, their_start: i16, their_length: i16) -> u16 {
  require 0 <= start < day, 0 <= length <= day, 0 <= their_start < day, 0 <= their_length <= day

  offset = their_start - start
  ahead = if offset < 0 { offset + day } else { offset }
  today = max(min(length - ahead, their_length), 0)
  yesterday = max(min(ahead + their_length - day, length), 0)
  u16(today + yesterday)
}

// Compares the spans that start in a row of minutes, one in each lane, with a batch of bookings.
inline fn overlaps_in_row(first: Minutes, length: Length, batch: [Span]) -> [u16; lanes] {
  require first + lanes <= day, batch.size <= batch_size

  var starts = [i16(0); lanes], sums = [u16(0); lanes]
  for k in 0..lanes { starts[k] = i16(first + k) }
  for done, booking in batch {
    for k in 0..lanes {
      // The batch is too small for this to wrap, and a guard would slow every comparison.
      sums[k] +%= shared_minutes(starts[k], i16(length), i16(booking.start), i16(booking.length))
    }
  }

  sums
}

// Tries a span of this length at every start in the day, against every booking. Item t is the
// number of minutes by which the span that starts at t overlaps the bookings.
pub simd fn overlaps_by_start(length: Length, bookings: [Span]) -> List<Int> {
  var totals = List.filled(day, 0)
  var done: Size = 0
  while done < bookings.size {
    end = min(done + batch_size, bookings.size)
    batch = bookings[done..end]

    for row in 0..day / lanes {
      first = row * lanes
      sums = overlaps_in_row(first, length, batch)
      for k in 0..lanes { totals[first + k] += sums[k] }
    }

    done = end
  }

  totals
}
