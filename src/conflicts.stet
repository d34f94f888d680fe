// The check, which compares one timing with every stay on the track that it uses. It shares no
// arithmetic with the searches for offers and misses, and has the last word on what's offered.
import masks
import ./bit_sets
import ./clock { Minutes, Time, day, minutes_until }
import ./railway { Call, Metres, Plan }
import ./rules
import ./track { Block, Stay, Track }

pub type Kind =
  | section    // both trains need the same single track
  | no_room    // they meet where there's no loop, or one that's too short for either
  | loop_full  // they meet at a loop while a third train is there

// `stage` is one of the special's calls. For a section, it's the call from which it enters it.
pub data Conflict { kind: Kind, stage: Size, theirs: Stay }

// Whether it breaks a rule, and its kind says which.
pub spec fn Conflict.is_real(self, plan: Plan, ours: [Call]) -> Bool {
  if @kind is :section { return rules.share_section(plan, ours, @stage, @theirs) }
  ours.get(@stage) is some(call) and is_fault(plan, call, @theirs, @kind)
}

spec fn is_fault(plan: Plan, ours: Call, theirs: Stay, kind: Kind) -> Bool {
  rules.meet_badly(plan, ours, theirs)
    and kind == if rules.may_pass(plan, ours.place, theirs) { Kind.loop_full } else { Kind.no_room }
}

// A stay of ours, in the form that the lanes compare. Their run to look at is the latest that
// starts by our last minute. It's too close if it began less than its own length and `reach` before
// then.
data Probe { last: i16, reach: i16 } where 0 <= last < day and -day <= reach <= day

spec fn Probe.catches(self, theirs: Stay) -> Bool {
  (@last - theirs.start).floor_mod(day) < theirs.length + @reach
}

proof fn latest_run_decides(from: Time, to: Time, gap: Minutes, theirs: Stay) {
  spec since = (to + gap - 1 - theirs.start).floor_mod(day)
  claim rules.is_near(from, to, theirs, gap) == (since < theirs.length + to - from + 2 * gap - 1)

  spec days = (to + gap - 1 - theirs.start).floor_div(day)
  prove if since < theirs.length + to - from + 2 * gap - 1 {
    not rules.is_clear(from, to, theirs.start, theirs.start + theirs.length, gap, days)
  }
}

inline fn Probe.new(from: Time, to: Time, gap: Minutes) -> Probe {
  claim every theirs: Stay {
    result.catches(theirs) == rules.is_near(from, to, theirs, gap)
  } by {
    latest_run_decides(from, to, gap, theirs)
  }

  Probe {
    last: i16(clock.time_of_day(to + gap - 1)),
    reach: i16((to - from + 2 * gap - 1).clamp(-day, day)),
  }
}

// Returns a bit for each lane whose stay is too close.
inline fn Probe.close_lanes(self, block: Block) -> u64 {
  claim every k in 0..64 {
    has_bit(result, k) == (k < block.size and @catches(block.stay(k)))
  }

  masks.bitmask_x32(lane => {
    offset = @last - block.starts[lane]
    since = if offset < 0 { offset + day } else { offset }
    (i16(lane) < i16(block.size)) & (since < block.lengths[lane] + @reach)
  })
}

// Passes on each stay that's less than `gap` from ours, on any day. Call it from a simd function.
pub inline fn each_near(used: Track, from: Time, to: Time, gap: Minutes, found: fn(Stay)) {
  var passed: ProofOnly<List<Stay>> = proof_only([])
  Probe.new(from, to, gap).walk(used, edit passed, found)
}

// A claim can't name a closure's calls, so `passed` lists them for the callers' proofs.
inline fn Probe.walk(self, used: Track, edit passed: ProofOnly<List<Stay>>, found: fn(Stay)) {
  proved require passed.is_empty()
  claim every stay: Stay { passed.has(stay) == (used.has(stay) and @catches(stay)) }

  for done, block in used.blocks {
    invariant every stay: Stay {
      passed.has(stay) == (@catches(stay) and any b in 0..done { used.blocks[b].value.has(stay) })
    }

    var close = @close_lanes(block.value)
    spec before = passed
    spec var next = 0
    while close != 0 {
      invariant 0 <= next <= block.size
      invariant every k in 0..64 {
        has_bit(close, k) == (next <= k < block.size and @catches(block.value.stay(k)))
      }

      invariant every stay: Stay {
        passed.has(stay)
          == (before.has(stay)
            or (@catches(stay) and any k in 0..next { block.value.stay(k) == stay }))
      }

      lane = masks.first_set_bit(close)
      found(block.value.stay(lane))
      passed = proof_only(passed + [block.value.stay(lane)])
      close = masks.clear_first_set_bit(close)
      spec next = lane + 1
    }
  }
}

// Replaces `found` with the stays that `each_near` would pass on.
pub inline fn find_near(used: Track, from: Time, to: Time, gap: Minutes, edit found: List<Stay>) {
  claim every stay: Stay {
    found.has(stay) == (used.has(stay) and rules.is_near(from, to, stay, gap))
  }

  found.clear()
  var passed: ProofOnly<List<Stay>> = proof_only([])
  Probe.new(from, to, gap).walk(used, edit passed, stay => {
    invariant found == passed

    found.push(stay)
  })
}

// Adds the trains of those stays to a set.
pub inline fn mark_near(used: Track, from: Time, to: Time, gap: Minutes, edit trains: [u64]) {
  claim every train: Int {
    bit_sets.has(trains, train)
      == (bit_sets.has(old trains, train) or any stay: Stay {
        stay.train == train and used.has(stay) and rules.is_near(from, to, stay, gap)
      })
  }

  var passed: ProofOnly<List<Stay>> = proof_only([])
  Probe.new(from, to, gap).walk(used, edit passed, stay => {
    invariant every train: Int {
      bit_sets.has(trains, train)
        == (bit_sets.has(old trains, train) or any earlier in passed { earlier.train == train })
    }

    bit_sets.include(edit trains, stay.train)
  })
}

// Two trains that are at a place in the same minute meet there, even with no margin.
fn gap_at_places(plan: Plan) -> Minutes { max(plan.margin, 1) }

// Replaces `found` with the visits that are close enough to our call to count as meetings.
pub inline fn find_meetings(plan: Plan, ours: Call, edit found: List<Stay>) {
  claim every visit: Stay { found.has(visit) == rules.meet(plan, ours, visit) }

  find_near(
    plan.timetable.visits[ours.place],
    ours.arrive,
    ours.depart,
    gap_at_places(plan),
    edit found,
  )
}

// Replaces `found` with the runs that are within the margin of ours after this stage.
inline fn find_blocking_runs(plan: Plan, ours: [Call], stage: Size, edit found: List<Stay>) {
  proved require rules.skips_no_place(ours)
  claim every run: Stay {
    found.has(run) == rules.share_section(plan, ours, stage, run)
  }

  if stage + 1 >= ours.size {
    found.clear()
    return
  }

  (leave, reach) = (ours[stage], ours[stage + 1])
  section = min(leave.place, reach.place)
  find_near(plan.timetable.runs[section], leave.depart, reach.arrive, plan.margin, edit found)
}

pub fn loop_holds(plan: Plan, place: Size, length: Metres) -> Bool {
  plan.line.places[place].loop_length is some(room) and length <= room
}

// Whether a visit, or the gap after it, takes up this time of day.
inline fn is_there(visit: Stay, minute: Minutes, gap: Minutes) -> Bool {
  minutes_until(visit.start, minute) < visit.length + gap
}

// If three trains are ever at a place together, they are as the last of them arrives.
inline fn are_all_there(plan: Plan, ours: Call, one: Stay, other: Stay) -> Bool {
  claim result == rules.are_together(plan, ours, one, other)

  gap = gap_at_places(plan)
  start = clock.time_of_day(ours.arrive)
  held = ours.depart + gap - ours.arrive
  (until_one, until_other) = (minutes_until(start, one.start), minutes_until(start, other.start))
  with_ours = is_there(one, start, gap) & is_there(other, start, gap)
  with_one = (until_one < held) & is_there(other, one.start, gap)
  with_other = (until_other < held) & is_there(one, other.start, gap)

  prove if with_ours { are_there(plan, one, other, ours.arrive) }
  prove if with_one { are_there(plan, one, other, ours.arrive + until_one) }
  prove if with_other { are_there(plan, one, other, ours.arrive + until_other) }
  with_ours | with_one | with_other
}

spec fn are_there(plan: Plan, one: Stay, other: Stay, minute: Int) -> Bool {
  rules.takes_road(plan, one, minute) and rules.takes_road(plan, other, minute)
}

// A train that's there at the same time as the special is one that it meets.
proof fn company_is_met(plan: Plan, ours: Call, one: Stay, other: Stay) {
  claim if rules.are_together(plan, ours, one, other) {
    rules.is_near(ours.arrive, ours.depart, other, rules.place_gap(plan))
  }

  latest_run_decides(ours.arrive, ours.depart, rules.place_gap(plan), other)
}

// Says what's wrong, if anything, with one of the meetings that we have at a call.
pub inline fn fault_in_meeting(plan: Plan, ours: Call, theirs: Stay, meetings: [Stay]) -> Kind? {
  proved require meetings.has(theirs)
  proved require every visit: Stay { meetings.has(visit) == rules.meet(plan, ours, visit) }
  claim (result is not none) == rules.meet_badly(plan, ours, theirs)
  claim if result is some(kind) { is_fault(plan, ours, theirs, kind) }

  prove every other: Stay {
    if rules.is_visit(plan.timetable.calls, ours.place, other)
        and rules.are_together(plan, ours, theirs, other) {
      meetings.has(other)
    }
  } by {
    company_is_met(plan, ours, theirs, other)
  }

  longer = max(plan.special.length, plan.timetable.trains[theirs.train].length)
  if not loop_holds(plan, ours.place, longer) { return :no_room }
  for other in meetings {
    if other.train != theirs.train and are_all_there(plan, ours, theirs, other) {
      return :loop_full
    }
  }

  none
}

spec fn lists(found: [Conflict], stage: Int, theirs: Stay) -> Bool {
  any each in found { each.stage == stage and each.theirs == theirs }
}

// Lists all the conflicts of a special that makes these calls, stage by stage. Those at one stage
// are in the order of the timetable.
pub simd fn find(plan: Plan, ours: [Call]) -> List<Conflict> {
  proved require rules.skips_no_place(ours)
  claim result.is_empty() == rules.is_safe(plan, ours)

  // No train is blamed wrongly, and none is left out.
  claim every each in result {
    each.is_real(plan, ours) and rules.clash(plan, ours, each.stage, each.theirs)
  }

  claim every stage: Int, theirs: Stay {
    if rules.clash(plan, ours, stage, theirs) { lists(result, stage, theirs) }
  }

  var found = List<Conflict>(), meetings = List<Stay>(), runs = List<Stay>()
  found.reserve(ours.size)
  meetings.reserve(track.lanes)
  runs.reserve(track.lanes)
  for stage, call in ours {
    invariant every s: Int, theirs: Stay {
      lists(found, s, theirs) == (s < stage and rules.clash(plan, ours, s, theirs))
    }

    find_meetings(plan, call, edit meetings)
    find_blocking_runs(plan, ours, stage, edit runs)
    add_in_order(plan, call, stage, meetings, runs, edit found)
  }

  found
}

// Adds a conflict for each of the runs, and for each meeting that has a fault.
inline fn add_in_order(
  plan: Plan,
  ours: Call,
  stage: Size,
  meetings: [Stay],
  runs: [Stay],
  edit found: List<Conflict>,
) {
  proved require every visit: Stay { meetings.has(visit) == rules.meet(plan, ours, visit) }
  claim every s: Int, theirs: Stay {
    lists(found, s, theirs)
      == (lists(old found, s, theirs)
        or (s == stage and (runs.has(theirs) or rules.meet_badly(plan, ours, theirs))))
  }

  claim every each in found {
    (old found).has(each)
      or (each.stage == stage
        and if each.kind is :section {
          runs.has(each.theirs)
        } else {
          is_fault(plan, ours, each.theirs, each.kind)
        })
  }

  var listed: Size = 0
  for done, visit in meetings {
    kind = fault_in_meeting(plan, ours, visit, meetings) else continue
    while listed < runs.size and is_earlier_in_timetable(plan, runs[listed], visit) {
      invariant has_added(found, old found, plan, ours, stage, meetings[..done], runs[..listed])

      add(edit found, Conflict { kind: :section, stage, theirs: runs[listed] })
      listed += 1
    }

    add(edit found, Conflict { kind, stage, theirs: visit })
  }

  for next in listed..runs.size {
    add(edit found, Conflict { kind: :section, stage, theirs: runs[next] })
  }
}

spec fn has_added(
  found: [Conflict],
  before: [Conflict],
  plan: Plan,
  ours: Call,
  stage: Int,
  meetings: [Stay],
  runs: [Stay],
) -> Bool {
  every s: Int, theirs: Stay {
    is_new = runs.has(theirs) or (meetings.has(theirs) and rules.meet_badly(plan, ours, theirs))
    lists(found, s, theirs) == (lists(before, s, theirs) or (s == stage and is_new))
  }
}

inline fn add(edit found: List<Conflict>, conflict: Conflict) {
  claim every s: Int, theirs: Stay {
    lists(found, s, theirs)
      == (lists(old found, s, theirs) or (s == conflict.stage and theirs == conflict.theirs))
  }

  found.push(conflict)
}

fn is_earlier_in_timetable(plan: Plan, one: Stay, other: Stay) -> Bool {
  if one.train != other.train { return one.train < other.train }
  first = plan.timetable.trains[one.train].first
  minutes_until(first, one.start) < minutes_until(first, other.start)
}
