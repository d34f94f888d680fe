// Turns the timetable into spans that the special mustn't overlap.
//
// Every train, the special included, holds a piece of track until the margin after it has left. So
// two trains keep the margin exactly when their spans have no minute in common.
import ./clock { Minutes, day }
import ./crowds { Crowd }
import ./railway { Metres, Plan }
import ./spans { Booked }
import ./track { Block, Length, Stay, Track }

// Most track is booked by its own stays. But a train that the special may pass doesn't book a loop,
// until a second train fills it. So a place whose loop holds the special has a track here instead.
pub type Bookings { loops: List<Track?> }

// How long a place is held after a train's departure. It's always held for that minute itself.
pub fn place_margin(plan: Plan) -> Minutes { max(plan.margin, 1) }

pub fn of(plan: Plan) -> Bookings {
  var loops = List<Track?>()
  for index, place in plan.line.places {
    if place.loop_length is some(room) and plan.special.length <= room {
      loops.push(book_loop(plan, plan.timetable.visits[index], room))
    } else {
      loops.push(none)
    }
  }

  Bookings { loops }
}

pub inline fn Bookings.at_place(self, plan: Plan, place: Size) -> Booked {
  if @loops[place] is some(used) { return Booked { used, margin: 0 } }
  Booked { used: plan.timetable.visits[place], margin: place_margin(plan) }
}

pub inline fn on_section(plan: Plan, section: Size) -> Booked {
  Booked { used: plan.timetable.runs[section], margin: plan.margin }
}

// These bookings include their margins, and don't say whose they are.
simd fn book_loop(plan: Plan, visits: Track, room: Metres) -> Track {
  var booked = Track.new(), crowd = Crowd.new()
  var train = -1, first: Minutes = 0, counted: Length = 0
  margin = place_margin(plan)
  for block in visits.blocks {
    // Which trains fit can't be predicted, so they're sorted out with a mask and not a branch.
    var fitting: u64 = 0
    for lane in 0..block.size {
      fitting |= u64(Int(plan.timetable.trains[block.value.stay(lane).train].length <= room))
        << lane
    }

    each_stay(block.value, ((u64(1) << block.size) - 1) ^ fitting, visit => {
      booked.add(Stay { train: 0, start: visit.start, length: min(visit.length + margin, day) })
    })

    each_stay(block.value, fitting, visit => {
      // A train that comes back within the margin of its own last visit is still one train. So its
      // minutes are counted from its first visit, and those that are already in are left out.
      is_back = Int(visit.train == train)
      since = is_back * clock.minutes_until(first, visit.start)
      skipped = max(is_back * counted - since, 0)
      counted = min(since + visit.length + margin, day)
      (train, first) = (visit.train, visit.start + is_back * (first - visit.start))
      crowd.add(clock.later(visit.start, skipped), max(counted - since - skipped, 0))
    })
  }

  crowd.book_full_spans(edit booked)
  booked
}

inline fn each_stay(block: Block, lanes: u64, handle: fn(Stay)) {
  var left = u32(lanes)
  while left != 0 {
    handle(block.stay(left.trailing_zeros()))
    left &= left - 1
  }
}
