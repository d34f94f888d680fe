// Turns the timetable into spans that the special mustn't overlap.
//
// Every train, the special included, holds a piece of track until the margin after it has left. So
// two trains keep the margin exactly when their spans have no minute in common.
part proofs/bookings

import ./bit_sets
import ./clock { Minutes, Time, day }
import ./crowds { Crowd }
import ./railway { Call, Metres, Plan }
import ./rules
import ./spans { Booked }
import ./timetable { Train }
import ./track { Block, Length, Stay, Track }

// Most track is booked by its own stays. But a train that the special may pass doesn't book a loop,
// until a second train fills it. So a place whose loop holds the special has a track here instead.
pub type Bookings { loops: List<Track?> }

// Whether a call at this place overlaps these bookings exactly when it breaks a rule.
pub spec fn guards_place(plan: Plan, place: Int, booked: Booked) -> Bool {
  opaque

  every ours: Call {
    if ours.place == place {
      booked.is_free(ours.arrive, ours.depart + rules.place_gap(plan))
        == every theirs: Stay { not rules.meet_badly(plan, ours, theirs) }
    }
  }
}

// The same, for a run over this section.
pub spec fn guards_section(plan: Plan, section: Int, booked: Booked) -> Bool {
  opaque

  every from: Time, to: Time {
    if from < to {
      booked.is_free(from, to + plan.margin) == every theirs: Stay {
        not (rules.is_run(plan.timetable.calls, section, theirs)
          and rules.is_near(from, to, theirs, plan.margin))
      }
    }
  }
}

pub spec fn Bookings.are_for(self, plan: Plan) -> Bool {
  @loops.size == plan.line.places.size
    and every place, used in @loops { is_loop_of(plan, place, used) }
}

spec fn is_loop_of(plan: Plan, place: Int, booked: Track?) -> Bool {
  match booked {
    none => not rules.fits_loop(plan, place, plan.special.length)
    some(used) => guards_place(plan, place, Booked { used, margin: 0 })
  }
}

// How long a place is held after a train's departure. It's always held for that minute itself.
pub fn place_margin(plan: Plan) -> Minutes { max(plan.margin, 1) }

pub fn of(plan: Plan) -> Bookings {
  claim result.are_for(plan)

  var loops = List<Track?>()
  for index, place in plan.line.places {
    if place.loop_length is some(room) and plan.special.length <= room {
      used =
        book_loop(plan.timetable.trains, plan.timetable.visits[index], room, place_margin(plan))
      proof loop_is_guarded(plan, index, room, used)
      loops.push(used)
    } else {
      loops.push(none)
    }
  }

  Bookings { loops }
}

pub inline fn Bookings.at_place(self, plan: Plan, place: Size) -> Booked {
  proved require @are_for(plan)
  claim guards_place(plan, place, result)

  if @loops[place] is some(used) { return Booked { used, margin: 0 } }
  booked = Booked { used: plan.timetable.visits[place], margin: place_margin(plan) }
  proof halt_is_guarded(plan, place, booked)
  booked
}

pub inline fn on_section(plan: Plan, section: Size) -> Booked {
  claim guards_section(plan, section, result)

  booked = Booked { used: plan.timetable.runs[section], margin: plan.margin }
  proof section_is_guarded(plan, section, booked)
  booked
}

spec fn fits(trains: [Train], visit: Stay, room: Int) -> Bool {
  trains.get(visit.train) is some(train) and train.length <= room
}

spec fn has_a_train(visits: [Stay], margin: Int, minute: Int) -> Bool {
  any visit in visits { spans.covers(visit, margin, minute) }
}

spec fn has_two_trains(visits: [Stay], margin: Int, minute: Int) -> Bool {
  any one in visits, other in visits {
    one.train != other.train
      and spans.covers(one, margin, minute)
      and spans.covers(other, margin, minute)
  }
}

// Whether a loop has a train that's too long for it, or any two trains.
spec fn is_loop_closed(
  trains: [Train],
  visits: [Stay],
  room: Int,
  margin: Int,
  minute: Int,
) -> Bool {
  has_two_trains(visits, margin, minute) or any visit in visits {
    not fits(trains, visit, room) and spans.covers(visit, margin, minute)
  }
}

simd fn book_loop(trains: [Train], visits: Track, room: Metres, margin: Minutes) -> Track {
  spec all = visits.in_order()
  proved require timetable.is_in_order(trains, all)
  claim every minute in 0..day {
    spans.is_taken(result, 0, minute) == is_loop_closed(trains, all, room, margin, minute)
  }

  var booked = Track.new(), crowd = Crowd.new(), latest = LatestTrain {}
  spec var long = List<Stay>()
  spec var short = List<Stay>()
  for done, block in visits.blocks {
    spec base = track.stays_in(visits.blocks[..done]).size

    // The visits so far of trains that are too long have been booked.
    invariant are_sorted_out(trains, all, base, room, false, long) and books(booked, long, margin)

    // The other visits so far are in the crowd.
    invariant are_sorted_out(trains, all, base, room, true, short)
    invariant counts(crowd, short, margin) and latest.sums_up(trains, short, margin)

    proof track.block_is_in_order(visits, done)

    // Which trains fit can't be predicted, so they're sorted out with a mask and not a branch.
    (fitting, too_long) = sort_out(trains, block.value, room)
    var left = too_long
    spec var next = 0
    while left != 0 {
      invariant 0 <= next <= block.size and has_lanes(left, trains, block.value, next, room, false)
      invariant are_sorted_out(trains, all, base + next, room, false, long)
      invariant books(booked, long, margin)

      spec before = left
      lane = bit_sets.take_lowest(edit left)
      visit = block.value.stay(lane)
      proof skip_lanes(trains, all, base, block.value, before, next, lane, room, false, long)
      book_visit(edit booked, visit, margin, proof_only(long))
      spec long = long + [visit]
      spec next = lane + 1
    }

    left = fitting
    spec next = 0
    while left != 0 {
      invariant 0 <= next <= block.size and has_lanes(left, trains, block.value, next, room, true)
      invariant are_sorted_out(trains, all, base + next, room, true, short)

      spec before = left
      lane = bit_sets.take_lowest(edit left)
      visit = block.value.stay(lane)

      // No train that fits was passed over.
      proof skip_lanes(trains, all, base, block.value, before, next, lane, room, true, short)
      proof comes_next(trains, all, base + lane, room, short)
      count_visit(edit crowd, edit latest, trains, visit, margin, proof_only(short))
      spec short = short + [visit]
      spec next = lane + 1
    }
  }

  proof both_kinds_close(trains, all, room, margin, long, short, booked, crowd)
  crowd.book_full_spans(edit booked)
  booked
}

// Returns the lanes whose trains fit a loop, and those whose trains don't.
inline fn sort_out(trains: [Train], block: Block, room: Metres) -> (u32, u32) {
  claim has_lanes(result.0, trains, block, 0, room, true)
  claim has_lanes(result.1, trains, block, 0, room, false)

  var fitting: u64 = 0
  for lane in 0..block.size {
    fitting = bit_sets.with_bit_if(fitting, lane, trains[block.stay(lane).train].length <= room)
  }

  (u32(fitting), u32(bit_sets.range(0, block.size) ^ fitting))
}

inline fn book_visit(
  edit booked: Track,
  visit: Stay,
  margin: Minutes,
  earlier: ProofOnly<List<Stay>>,
) {
  proved require books(booked, earlier, margin)
  claim books(booked, earlier + [visit], margin)

  spans.book(edit booked, visit.start, min(visit.length + margin, day))
}

inline fn count_visit(
  edit crowd: Crowd,
  edit latest: LatestTrain,
  trains: [Train],
  visit: Stay,
  margin: Minutes,
  earlier: ProofOnly<List<Stay>>,
) {
  proved require is_next(trains, earlier, visit)
  proved require counts(crowd, earlier, margin) and latest.sums_up(trains, earlier, margin)
  claim counts(crowd, earlier + [visit], margin)
    and latest.sums_up(trains, earlier + [visit], margin)

  fresh = latest.add(visit, margin)
  crowd.add(fresh.start, fresh.length)
  proof latest_moves_on(trains, earlier, visit, margin, old latest, latest, fresh)
}

// A train that comes back within the margin of its own last visit is still one train. So its
// minutes are counted from its first visit, and those that are already in are left out.
data LatestTrain { train: Int = -1, first: Minutes = 0, counted: Length = 0 }

// Returns the part of the visit that hasn't been counted yet.
inline fn LatestTrain.add(edit self, visit: Stay, margin: Minutes) -> spans.Span {
  claim (old self).leads_to(visit, margin, self, result)

  is_back = Int(visit.train == @train)
  since = is_back * clock.minutes_until(@first, visit.start)
  skipped = max(is_back * @counted - since, 0)
  @counted = min(since + visit.length + margin, day)
  (@train, @first) = (visit.train, visit.start + is_back * (@first - visit.start))
  spans.Span {
    start: clock.later(visit.start, skipped),
    length: max(@counted - since - skipped, 0),
  }
}
