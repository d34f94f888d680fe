// Intervals on the 24-hour clock, and the vector code that compares them.
import ./clock { Minutes, Time, day }
import ./track { Block, Lane, Length, Stay, Track }

// `length` minutes, of which `start` is the first. They may run on past midnight.
pub data Span { start: Minutes, length: Length }

// The bookings on one piece of track, which are its stays with the margin after each.
pub data Booked { used: read Track, margin: Minutes }

// Whether a stay, or the margin after it, has this minute's time of day.
pub spec fn covers(stay: Stay, margin: Int, minute: Int) -> Bool {
  (minute - stay.start).floor_mod(day) < stay.length + margin
}

pub spec fn is_taken(used: Track, margin: Int, minute: Int) -> Bool {
  opaque

  any stay: Stay { used.has(stay) and covers(stay, margin, minute) }
}

pub spec fn Booked.takes(self, minute: Int) -> Bool { is_taken(@used, @margin, minute) }

pub spec fn Booked.is_free(self, from: Int, until: Int) -> Bool {
  every minute in from..until { not @takes(minute) }
}

// Adds a booking that includes its margin, and doesn't say whose it is.
pub inline fn book(edit used: Track, start: Minutes, length: Length) {
  claim every minute in 0..day {
    is_taken(used, 0, minute)
      == (is_taken(old used, 0, minute) or (minute - start).floor_mod(day) < length)
  }

  stay = Stay { train: 0, start, length }
  used.add(stay)
  proof track.has_its_stays(old used)
  proof track.has_its_stays(used)
}

pub fn Booked.spans(self) -> List<Span> {
  claim are_spans_of(@used.in_order(), @margin, result)

  @used.stays().map(stay => between(stay.start, stay.end() + @margin))
}

pub spec fn are_spans_of(stays: [Stay], margin: Minutes, all: [Span]) -> Bool {
  all.size == stays.size and every i, span in all { span == span_of(stays[i], margin) }
}

spec fn span_of(stay: Stay, margin: Minutes) -> Span {
  Span { start: stay.start, length: min(stay.length + margin, day) }
}

// The length of a lane's booking, which is 0 if the lane is empty.
pub inline fn booked_length(block: Block, lane: Lane, margin: Minutes) -> i16 {
  claim 0 <= result <= day

  length = min(block.lengths[lane] + i16(margin), day)
  if i16(lane) < i16(block.size) { length } else { 0 }
}

// The minutes of the day that are taken up by holding track from `from` until just before `until`.
// A hold of more than a day takes them all.
pub fn between(from: Time, until: Time) -> Span {
  Span { start: clock.time_of_day(from), length: min(until - from, day) }
}

// The plain meaning of an overlap: go through our minutes one at a time, and count those that the
// booking has too.
pub spec fn plain_overlap(start: Int, length: Int, booking: Span) -> Int {
  claim result >= 0

  if length <= 0 { return 0 }
  last = start + length - 1
  is_booked = (last - booking.start).floor_mod(day) < booking.length
  plain_overlap(start, length - 1, booking) + if is_booked { 1 } else { 0 }
}

pub spec fn plain_total_in(
  start: Int,
  length: Int,
  block: Block,
  margin: Minutes,
  lanes: Int,
) -> Int {
  claim result >= 0

  if not (0 < lanes <= track.lanes) { return 0 }
  lane = lanes - 1
  booking = Span { start: block.starts[lane], length: min(Int(block.lengths[lane]) + margin, day) }
  plain_total_in(start, length, block, margin, lane)
    + if lane < block.size { plain_overlap(start, length, booking) } else { 0 }
}

pub spec fn plain_total(start: Int, length: Int, blocks: [Box<Block>], margin: Minutes) -> Int {
  blocks.sum(block => plain_total_in(start, length, block.value, margin, track.lanes))
}

// The plain count of the booked minutes in a span, which has each once for every booking.
pub spec fn Booked.minutes(self, from: Int, length: Int) -> Int {
  opaque

  claim result >= 0

  plain_total(from.floor_mod(day), length, @used.blocks, @margin)
}

// The count has a closed form, which is what each lane works out.
pub proof fn overlap_formula(start: Minutes, length: Length, booking: Span) {
  spec ahead = (booking.start - start).floor_mod(day)
  claim plain_overlap(start, length, booking)
    == max(min(length - ahead, booking.length), 0)
      + max(min(ahead + booking.length - day, length), 0)

  if length > 0 { overlap_formula(start, length - 1, booking) }
}

// The minutes from one time of day until another next comes round.
pub inline fn minutes_ahead(from: i16, to: i16) -> i16 {
  require 0 <= from < day, 0 <= to < day
  claim result == (to - from).floor_mod(day)

  offset = to - from
  if offset < 0 { offset + day } else { offset }
}

// Counts the minutes that two spans have in common, in 16 bits and with no branch. Measured from
// our start, theirs begins `ahead` minutes later, and its previous day's run a day before that.
inline fn shared_minutes(start: i16, length: i16, their_start: i16, their_length: i16) -> u16 {
  require 0 <= start < day, 0 <= length <= day, 0 <= their_start < day, 0 <= their_length <= day
  spec booking = Span { start: their_start, length: their_length }
  claim result == plain_overlap(start, length, booking) and result <= day

  proof overlap_formula(start, length, booking)  // It holds by induction on our length.
  ahead = minutes_ahead(start, their_start)
  today = max(min(length - ahead, their_length), 0)
  yesterday = max(min(ahead + their_length - day, length), 0)
  u16(today + yesterday)
}

// The minutes by which the span that starts at `from` overlaps the bookings.
pub inline fn overlap(booked: Booked, from: Time, length: Length) -> Int {
  claim result == booked.minutes(from, length)

  start = clock.time_of_day(from)
  var total = 0
  for block in booked.used.blocks {
    total += overlap_in(block.value, booked.margin, start, length)
  }

  total
}

inline fn overlap_in(block: Block, margin: Minutes, start: Minutes, length: Length) -> u16 {
  claim result == plain_total_in(start, length, block, margin, track.lanes)

  var sum: u16 = 0
  for lane in 0..track.lanes {
    invariant sum == plain_total_in(start, length, block, margin, lane) and sum <= lane * day

    theirs = booked_length(block, lane, margin)
    proof overlap_formula(start, length, Span { start: block.starts[lane], length: theirs })
    sum += shared_minutes(i16(start), i16(length), block.starts[lane], theirs)
  }

  sum
}

// How far a span has to move to get past the bookings that it overlaps, or if there are none, how
// far it can move before it reaches one.
pub type Room = blocked(Int) | clear(Int)

// The room on track that has no bookings. It's further than any shift can go.
pub const endless = 1 << 62

// Whether the span would overlap a booking after any move that's shorter than `jump`, even if only
// its start moved.
pub spec fn Booked.blocks_until(self, from: Int, held: Int, jump: Int) -> Bool {
  jump > 0 and every minute in from + min(held, jump) - 1..from + jump { @takes(minute) }
}

// Compares the span that starts at `from` with every booking.
pub inline fn room(booked: Booked, from: Time, held: Size) -> Room {
  require held > 0

  // It sees a conflict just when a minute-by-minute check does, and jumps over no free start.
  claim (result is :clear(_)) == booked.is_free(from, from + held)
  claim match result {
    :blocked(minutes) => booked.blocks_until(from, held, minutes)
    :clear(minutes) => minutes >= 0 and booked.is_free(from, from + held + minutes)
  }

  if booked.used.blocks.is_empty() { return :clear(endless) }
  start = i16(clock.time_of_day(from))
  length = i16(min(held, day))

  var ends = [i16(0); track.lanes], nexts = [i16(day); track.lanes]
  for done, block in booked.used.blocks {
    for lane in 0..track.lanes {
      invariant every k in 0..track.lanes {
        ends[k] <= 0 or booked.blocks_until(from, held, ends[k])
      }

      invariant every k in 0..track.lanes { ends[k] > 0 or length <= nexts[k] <= day }
      invariant every b in 0..done + 1, k in 0..track.lanes {
        if (b < done or k < lane) and ends[k] <= 0 {
          leaves_free(booked.used.blocks[b].value, k, booked.margin, from, nexts[k])
        }
      }

      theirs = booked_length(block.value, lane, booked.margin)
      ahead = if theirs == 0 { i16(day) } else { minutes_ahead(start, block.starts[lane]) }

      // If today's run is after us, yesterday's may still be going.
      past = if ahead < length { ahead + theirs } else { ahead + theirs - day }
      proof if past > 0 {
        stay_blocks(booked, block.value.stay(lane), from, held, past)
      }

      ends[lane] = max(ends[lane], past)
      nexts[lane] = min(nexts[lane], ahead)
    }
  }

  var end = i16(0), next = i16(day)
  for lane in 0..track.lanes {
    invariant every k in 0..lane { ends[k] <= end }

    end = max(end, ends[lane])
  }

  if end > 0 { return :blocked(end) }
  for lane in 0..track.lanes {
    invariant length <= next <= day and every k in 0..lane { next <= nexts[k] }

    next = min(next, nexts[lane])
  }

  :clear(Int(next) - length)
}

// Whether a lane's booking is over by `from`, and doesn't come again for so many minutes.
spec fn leaves_free(block: Block, lane: Lane, margin: Int, from: Int, minutes: Int) -> Bool {
  ahead = (block.starts[lane] - from).floor_mod(day)
  length = block.lengths[lane] + margin
  lane >= block.size or length == 0 or (minutes <= ahead and ahead + length <= day)
}

proof fn stay_blocks(booked: Booked, stay: Stay, from: Int, held: Int, jump: Int) {
  spec ahead = (stay.start - from).floor_mod(day)
  spec end = ahead + min(stay.length + booked.margin, day)

  require booked.used.has(stay), held > 0, end > ahead
  require jump > 0, jump == if ahead < held { end } else { end - day }

  claim booked.blocks_until(from, held, jump)
}

pub proof fn each_day_is_alike(used: Track, margin: Int, minute: Int, other: Int) {
  require (minute - other).floor_mod(day) == 0
  claim is_taken(used, margin, minute) == is_taken(used, margin, other)
}

pub proof fn a_day_is_enough(booked: Booked, from: Int, held: Int) {
  claim booked.is_free(from, from + held) == booked.is_free(from, from + min(held, day))

  prove every minute in from..from + held {
    booked.takes(minute) == booked.takes(from + (minute - from).floor_mod(day))
  }
}

pub proof fn minutes_add_up(booked: Booked, from: Int, first: Int, rest: Int) {
  require 0 <= first, 0 <= rest
  claim booked.minutes(from, first + rest)
    == booked.minutes(from, first) + booked.minutes(from + first, rest)

  (start, middle) = (from.floor_mod(day), (from + first).floor_mod(day))
  prove every block in booked.used.blocks {
    plain_total_in(start, first + rest, block.value, booked.margin, track.lanes)
      == plain_total_in(start, first, block.value, booked.margin, track.lanes)
        + plain_total_in(middle, rest, block.value, booked.margin, track.lanes)
  } by {
    lanes_add_up(start, middle, first, rest, block.value, booked.margin, track.lanes)
  }
}

proof fn lanes_add_up(
  start: Int,
  middle: Int,
  first: Int,
  rest: Int,
  block: Block,
  margin: Minutes,
  lanes: Int,
) {
  require 0 <= first, 0 <= rest, middle == (start + first).floor_mod(day)
  claim plain_total_in(start, first + rest, block, margin, lanes)
    == plain_total_in(start, first, block, margin, lanes)
      + plain_total_in(middle, rest, block, margin, lanes)

  if 0 < lanes <= track.lanes {
    lane = lanes - 1
    lanes_add_up(start, middle, first, rest, block, margin, lane)
    length = min(Int(block.lengths[lane]) + margin, day)
    overlaps_add_up(start, middle, first, rest, Span { start: block.starts[lane], length })
  }
}

proof fn overlaps_add_up(start: Int, middle: Int, first: Int, rest: Int, booking: Span) {
  require 0 <= first, 0 <= rest, middle == (start + first).floor_mod(day)
  decreases rest
  claim plain_overlap(start, first + rest, booking)
    == plain_overlap(start, first, booking) + plain_overlap(middle, rest, booking)

  if rest > 0 { overlaps_add_up(start, middle, first, rest - 1, booking) }
}

// The minutes in a span are the difference of two running totals.
pub proof fn totals_give_minutes(booked: Booked, from: Int, length: Int, shift: Int, longer: Int) {
  require 0 <= length, 0 <= shift, 0 <= longer
  claim booked.minutes(from + shift, length + longer)
    == booked.minutes(from, length)
      + booked.minutes(from + length, shift + longer)
      - booked.minutes(from, shift)

  minutes_add_up(booked, from, length, shift + longer)
  minutes_add_up(booked, from, shift, length + longer)
}

pub proof fn whole_days_are_alike(booked: Booked, from: Int, more: Int) {
  require 0 <= more
  claim booked.minutes(from + more, day) == booked.minutes(from, day)
  claim booked.minutes(from, day + more) == booked.minutes(from, day) + booked.minutes(from, more)

  minutes_add_up(booked, from, day, more)
  minutes_add_up(booked, from, more, day)
}

// The count doesn't depend on how the stays are laid out in blocks.
pub proof fn minutes_go_by_stay(booked: Booked, from: Int, length: Int) {
  claim booked.minutes(from, length)
    == total_of(booked.used.in_order(), from.floor_mod(day), length, booked.margin)

  blocks_go_by_stay(booked.used.blocks, from.floor_mod(day), length, booked.margin)
}

pub spec fn total_of(stays: [Stay], start: Int, length: Int, margin: Minutes) -> Int {
  stays.sum(stay => plain_overlap(start, length, span_of(stay, margin)))
}

proof fn blocks_go_by_stay(blocks: [Box<Block>], start: Int, length: Int, margin: Minutes) {
  claim plain_total(start, length, blocks, margin)
    == total_of(track.stays_in(blocks), start, length, margin)

  if blocks.last() is some(last) {
    blocks_go_by_stay(blocks[..blocks.size - 1], start, length, margin)
    lanes_go_by_stay(last.value, start, length, margin, track.lanes)
  }
}

proof fn lanes_go_by_stay(block: Block, start: Int, length: Int, margin: Minutes, lanes: Int) {
  require 0 <= lanes <= track.lanes
  claim plain_total_in(start, length, block, margin, lanes)
    == total_of(block.in_order()[..min(lanes, block.size)], start, length, margin)

  if lanes > 0 { lanes_go_by_stay(block, start, length, margin, lanes - 1) }
}
