// Turns the timetable into spans that the special mustn't overlap.
//
// Every train, the special included, holds a piece of track until the margin after it has left. So
// two trains keep the margin exactly when their spans have no minute in common.
import ./clock { Minutes, day }
import ./railway { Metres, Plan }
import ./spans { Booked }
import ./track { Length, Stay, Track }

// Most track is booked by its own stays. But a train that the special may pass doesn't book a loop,
// until a second train fills it. So a place whose loop holds the special has a track here instead.
pub type Bookings { loops: List<Track?> }

// How long a place is held after a train's departure. It's always held for that minute itself.
pub fn place_margin(plan: Plan) -> Minutes { max(plan.margin, 1) }

pub fn of(plan: Plan) -> Bookings {
  var loops = List<Track?>()
  for index, place in plan.line.places {
    if place.loop_length is some(room) and plan.special.length <= room {
      loops.push(book_loop(plan, plan.visits[index], room))
    } else {
      loops.push(none)
    }
  }

  Bookings { loops }
}

pub inline fn Bookings.at_place(self, plan: Plan, place: Size) -> Booked {
  if @loops[place] is some(used) { return Booked { used, margin: 0 } }
  Booked { used: plan.visits[place], margin: place_margin(plan) }
}

pub inline fn on_section(plan: Plan, section: Size) -> Booked {
  Booked { used: plan.runs[section], margin: plan.margin }
}

// These bookings include their margins, and don't say whose they are.
simd fn book_loop(plan: Plan, visits: Track, room: Metres) -> Track {
  var booked = Track {}, crowd = Crowd {}
  var train = -1, first: Minutes = 0, counted: Length = 0
  margin = place_margin(plan)
  for block in visits.blocks {
    for lane in 0..block.size {
      visit = block.value.stay(lane)
      length = min(visit.length + margin, day)
      if plan.trains[visit.train].length > room {
        booked.add(Stay { train: 0, start: visit.start, length })
      } else if visit.train != train {
        (train, first, counted) = (visit.train, visit.start, length)
        crowd.add(visit.start, length)
      } else {
        // A train that comes back within the margin of its own last visit is still one train.
        since = clock.time_of_day(visit.start - first)
        from = max(since, counted)
        counted = min(since + length, day)
        crowd.add(clock.time_of_day(first + from), max(counted - from, 0))
      }
    }
  }

  crowd.book_full_spans(edit booked)
  booked
}

const word_bits = 32
const words = day / word_bits

// A bit for each minute in which a loop has a train, and one for each in which it has two. Word w
// begins at minute 32w but has 64 bits, so that most visits fit in one.
type Crowd { once: [u64; words] = [0; words], twice: [u64; words] = [0; words] }

inline fn Crowd.add(edit self, start: Minutes, length: Length) {
  var word = start / word_bits, left: Int = length
  while left > word_bits {
    @add_bits(word, u64(0xffff_ffff) << (start % word_bits))
    word = (word + 1) % words
    left -= word_bits
  }

  @add_bits(word, ((u64(1) << left) - 1) << (start % word_bits))
}

inline fn Crowd.add_bits(edit self, word: Int, bits: u64) {
  @twice[word] |= @once[word] & bits
  @once[word] |= bits
}

inline fn Crowd.book_full_spans(self, edit booked: Track) {
  var start: Minutes = 0, was_full: u64 = 0
  for word in 0..words {
    before = if word == 0 { words - 1 } else { word - 1 }
    spilled = (@twice[before] >> word_bits) | ((@once[before] >> word_bits) & @once[word])
    full = (@twice[word] | spilled) & 0xffff_ffff

    var changes = (full ^ ((full << 1) | was_full)) & 0xffff_ffff
    while changes != 0 {
      minute = word * word_bits + changes.trailing_zeros()
      if was_full == 1 { booked.add(Stay { train: 0, start, length: minute - start }) }
      (start, was_full) = (minute, was_full ^ 1)
      changes &= changes - 1
    }
  }

  if was_full == 1 { booked.add(Stay { train: 0, start, length: day - start }) }
}
