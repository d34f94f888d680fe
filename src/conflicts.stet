// The check, which compares one timing with every stay on the track that it uses. It shares no
// arithmetic with the search, and has the last word on what's offered.
import masks
import ./clock { Minutes, Time, day, minutes_until }
import ./railway { Call, Metres, Plan }
import ./rules
import ./track { Block, Stay, Track }

pub type Kind =
  | section    // both trains need the same single track
  | no_room    // they meet where there's no loop, or one that's too short for either
  | loop_full  // they meet at a loop while a third train is there

// `stage` is one of the special's calls. For a section, it's the call from which it enters it.
pub data Conflict { kind: Kind, stage: Size, theirs: Stay }

// A stay of ours, in the form that the lanes compare. Their run to look at is the latest that
// starts by our last minute. It's too close if it began less than its own length and `reach` before
// then.
data Probe { last: i16, reach: i16 } where 0 <= last < day and -day <= reach <= day

inline fn Probe.new(from: Time, to: Time, gap: Minutes) -> Probe {
  Probe {
    last: i16(clock.time_of_day(to + gap - 1)),
    reach: i16((to - from + 2 * gap - 1).clamp(-day, day)),
  }
}

// Returns a bit for each lane whose stay is too close.
inline fn Probe.close_lanes(self, block: Block) -> u32 {
  masks.bitmask_x32(lane => {
    offset = @last - block.starts[lane]
    since = if offset < 0 { offset + day } else { offset }
    (i16(lane) < i16(block.size)) & (since < block.lengths[lane] + @reach)
  })
}

// Passes on each stay that's less than `gap` from ours, on any day. Call it from a simd function.
pub inline fn each_near(used: Track, from: Time, to: Time, gap: Minutes, found: fn(Stay)) {
  probe = Probe.new(from, to, gap)
  for block in used.blocks {
    var close = probe.close_lanes(block.value)
    while close != 0 {
      found(block.value.stay(close.trailing_zeros()))
      close &= close - 1
    }
  }
}

// Replaces `found` with those stays.
pub inline fn find_near(used: Track, from: Time, to: Time, gap: Minutes, edit found: List<Stay>) {
  found.clear()
  each_near(used, from, to, gap, stay => found.push(stay))
}

// Two trains that are at a place in the same minute meet there, even with no margin.
fn gap_at_places(plan: Plan) -> Minutes { max(plan.margin, 1) }

// Replaces `found` with the visits that are close enough to our call to count as meetings.
pub inline fn find_meetings(plan: Plan, ours: Call, edit found: List<Stay>) {
  find_near(plan.visits[ours.place], ours.arrive, ours.depart, gap_at_places(plan), edit found)
}

// Replaces `found` with the runs that are within the margin of ours, from one call to the next.
inline fn find_blocking_runs(plan: Plan, leave: Call, reach: Call, edit found: List<Stay>) {
  section = min(leave.place, reach.place)
  find_near(plan.runs[section], leave.depart, reach.arrive, plan.margin, edit found)
}

pub fn loop_holds(plan: Plan, place: Size, length: Metres) -> Bool {
  plan.line.places[place].loop_length is some(room) and length <= room
}

// Whether a visit, or the gap after it, takes up this time of day.
inline fn is_there(visit: Stay, minute: Minutes, gap: Minutes) -> Bool {
  minutes_until(visit.start, minute) < visit.length + gap
}

// If three trains are ever at a place together, they are as the last of them arrives.
inline fn are_all_there(ours: Call, one: Stay, other: Stay, gap: Minutes) -> Bool {
  start = clock.time_of_day(ours.arrive)
  held = ours.depart + gap - ours.arrive
  (is_there(one, start, gap) & is_there(other, start, gap))
    | ((minutes_until(start, one.start) < held) & is_there(other, one.start, gap))
    | ((minutes_until(start, other.start) < held) & is_there(one, other.start, gap))
}

// Says what's wrong, if anything, with one of the meetings that we have at a call.
pub inline fn fault_in_meeting(plan: Plan, ours: Call, theirs: Stay, meetings: [Stay]) -> Kind? {
  longer = max(plan.special.length, plan.trains[theirs.train].length)
  if not loop_holds(plan, ours.place, longer) { return :no_room }
  for other in meetings {
    if other.train != theirs.train and are_all_there(ours, theirs, other, gap_at_places(plan)) {
      return :loop_full
    }
  }

  none
}

spec fn lists(found: [Conflict], stage: Int, theirs: Stay) -> Bool {
  any each in found { each.stage == stage and each.theirs == theirs }
}

// Lists all the conflicts of a special that makes these calls, stage by stage. Those at one stage
// are in the order of the timetable.
pub simd fn find(plan: Plan, ours: [Call]) -> List<Conflict> {
  tested claim result.is_empty() == rules.is_safe(plan, ours)

  // No train is blamed wrongly, and none is left out.
  tested claim every each in result { rules.clash(plan, ours, each.stage, each.theirs) }
  tested claim every stage: Int, theirs: Stay {
    if rules.clash(plan, ours, stage, theirs) { lists(result, stage, theirs) }
  }

  var found = List<Conflict>(), meetings = List<Stay>(), runs = List<Stay>()
  found.reserve(ours.size)
  meetings.reserve(track.lanes)
  runs.reserve(track.lanes)
  for stage, call in ours {
    find_meetings(plan, call, edit meetings)
    runs.clear()
    if ours.get(stage + 1) is some(next) { find_blocking_runs(plan, call, next, edit runs) }

    var listed: Size = 0
    for visit in meetings {
      kind = fault_in_meeting(plan, call, visit, meetings) else continue
      while listed < runs.size and is_earlier_in_timetable(plan, runs[listed], visit) {
        found.push(Conflict { kind: :section, stage, theirs: runs[listed] })
        listed += 1
      }

      found.push(Conflict { kind, stage, theirs: visit })
    }

    for run in runs[listed..] { found.push(Conflict { kind: :section, stage, theirs: run }) }
  }

  found
}

fn is_earlier_in_timetable(plan: Plan, one: Stay, other: Stay) -> Bool {
  if one.train != other.train { return one.train < other.train }
  first = plan.trains[one.train].first
  minutes_until(first, one.start) < minutes_until(first, other.start)
}
