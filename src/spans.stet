// Intervals on the 24-hour clock, and the vector code that compares them.
import ./clock { Minutes, Time, day }
import ./track { Block, Lane, Length, Track }

// `length` minutes, of which `start` is the first. They may run on past midnight.
pub data Span { start: Minutes, length: Length }

// The bookings on one piece of track, which are its stays with the margin after each.
pub data Booked { used: read Track, margin: Minutes }

pub fn Booked.spans(self) -> List<Span> {
  @used.stays().map(stay => between(stay.start, stay.end() + @margin))
}

// The length of a lane's booking, which is 0 if the lane is empty.
pub inline fn booked_length(block: Block, lane: Lane, margin: Minutes) -> i16 {
  claim 0 <= result <= day

  length = min(block.lengths[lane] + i16(margin), day)
  if i16(lane) < i16(block.size) { length } else { 0 }
}

// The minutes of the day that are taken up by holding track from `from` until just before `until`.
// A hold of more than a day takes them all.
pub fn between(from: Time, until: Time) -> Span {
  Span { start: clock.time_of_day(from), length: min(until - from, day) }
}

// The plain meaning of an overlap: go through our minutes one at a time, and count those that the
// booking has too.
pub spec fn plain_overlap(start: Int, length: Int, booking: Span) -> Int {
  if length <= 0 { return 0 }
  last = start + length - 1
  is_booked = (last - booking.start).floor_mod(day) < booking.length
  plain_overlap(start, length - 1, booking) + if is_booked { 1 } else { 0 }
}

spec fn plain_total_in(start: Int, length: Int, block: Block, margin: Minutes, lanes: Int) -> Int {
  if not (0 < lanes <= track.lanes) { return 0 }
  lane = lanes - 1
  booking = Span { start: block.starts[lane], length: min(Int(block.lengths[lane]) + margin, day) }
  plain_total_in(start, length, block, margin, lane)
    + if lane < block.size { plain_overlap(start, length, booking) } else { 0 }
}

pub spec fn plain_total(start: Int, length: Int, blocks: [Box<Block>], margin: Minutes) -> Int {
  blocks.sum(block => plain_total_in(start, length, block.value, margin, track.lanes))
}

// The count has a closed form, which is what each lane works out.
proof fn overlap_formula(start: Minutes, length: Length, booking: Span) {
  spec ahead = (booking.start - start).floor_mod(day)
  claim plain_overlap(start, length, booking)
    == max(min(length - ahead, booking.length), 0)
      + max(min(ahead + booking.length - day, length), 0)

  if length > 0 { overlap_formula(start, length - 1, booking) }
}

// The minutes from one time of day until another next comes round.
pub inline fn minutes_ahead(from: i16, to: i16) -> i16 {
  require 0 <= from < day, 0 <= to < day
  claim result == (to - from).floor_mod(day)

  offset = to - from
  if offset < 0 { offset + day } else { offset }
}

// Counts the minutes that two spans have in common, in 16 bits and with no branch. Measured from
// our start, theirs begins `ahead` minutes later, and its previous day's run a day before that.
inline fn shared_minutes(start: i16, length: i16, their_start: i16, their_length: i16) -> u16 {
  require 0 <= start < day, 0 <= length <= day, 0 <= their_start < day, 0 <= their_length <= day
  spec booking = Span { start: their_start, length: their_length }
  claim result == plain_overlap(start, length, booking) and result <= day

  proof overlap_formula(start, length, booking)  // It holds by induction on our length.
  ahead = minutes_ahead(start, their_start)
  today = max(min(length - ahead, their_length), 0)
  yesterday = max(min(ahead + their_length - day, length), 0)
  u16(today + yesterday)
}

// The minutes by which the span that starts at `from` overlaps the bookings.
pub inline fn overlap(booked: Booked, from: Time, length: Length) -> Int {
  claim result == plain_total(from.floor_mod(day), length, booked.used.blocks, booked.margin)

  start = clock.time_of_day(from)
  var total = 0
  for block in booked.used.blocks {
    total += overlap_in(block.value, booked.margin, start, length)
  }

  total
}

inline fn overlap_in(block: Block, margin: Minutes, start: Minutes, length: Length) -> u16 {
  claim result == plain_total_in(start, length, block, margin, track.lanes)

  var sum: u16 = 0
  for lane in 0..track.lanes {
    invariant sum == plain_total_in(start, length, block, margin, lane) and sum <= lane * day

    theirs = booked_length(block, lane, margin)
    proof overlap_formula(start, length, Span { start: block.starts[lane], length: theirs })
    sum += shared_minutes(i16(start), i16(length), block.starts[lane], theirs)
  }

  sum
}

// How far a span has to move to get past the bookings that it overlaps, or if there are none, how
// far it can move before it reaches one.
pub type Room = blocked(Int) | clear(Int)

// The room on track that has no bookings. It's further than any shift can go.
pub const endless = 1 << 62

// Compares the span that starts at `from` with every booking.
pub inline fn room(booked: Booked, from: Time, held: Size) -> Room {
  claim if result is :blocked(minutes) { minutes > 0 }

  if booked.used.blocks.is_empty() { return :clear(endless) }
  start = i16(clock.time_of_day(from))
  length = i16(min(held, day))

  var ends = [i16(0); track.lanes], nexts = [i16(day); track.lanes]
  for block in booked.used.blocks {
    for lane in 0..track.lanes {
      theirs = booked_length(block.value, lane, booked.margin)
      ahead = if theirs == 0 { i16(day) } else { minutes_ahead(start, block.starts[lane]) }

      // If today's run is after us, yesterday's may still be going.
      ends[lane] =
        max(ends[lane], if ahead < length { ahead + theirs } else { ahead + theirs - day })
      nexts[lane] = min(nexts[lane], ahead)
    }
  }

  var end = i16(0), next = i16(day)
  for lane in 0..track.lanes { end = max(end, ends[lane]) }
  if end > 0 { return :blocked(end) }
  for lane in 0..track.lanes { next = min(next, nexts[lane]) }
  :clear(Int(next) - length)
}
