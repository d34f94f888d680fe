// The harms that the rules are there to prevent. These speak only of the regular trains' calls, as
// they were written, and know nothing of stays, tracks or bookings.
part of rules

// The minutes from one time until the clock next shows another.
spec fn until(from: Int, to: Int) -> Int { (to - from).floor_mod(day) }

spec fn is_standing(call: TrainCall, minute: Int) -> Bool {
  until(call.arrive, minute) <= until(call.arrive, call.depart)
}

// The special and a train are never in one section together, whether nose to nose or nose to tail,
// and neither enters it until the margin after the other has left.
pub proof fn never_share_a_section(plan: Plan, ours: [Call], stage: Size, call: Size, minute: Int) {
  spec theirs = plan.timetable.calls

  require is_safe(plan, ours), stage + 1 < ours.size
  require call + 1 < theirs.size, theirs[call].train == theirs[call + 1].train
  require ours[stage].depart <= minute < ours[stage + 1].arrive + plan.margin
  require until(theirs[call].depart, minute)
    < until(theirs[call].depart, theirs[call + 1].arrive) + plan.margin

  spec ends = (ours[stage].place, ours[stage + 1].place)
  claim ends != (theirs[call].place, theirs[call + 1].place)
  claim ends != (theirs[call + 1].place, theirs[call].place)

  (leave, reach) = (theirs[call], theirs[call + 1])
  length = until(leave.depart, reach.arrive)
  run = Stay { train: leave.train, start: leave.depart, length, is_up: reach.place < leave.place }
  section = min(leave.place, reach.place)
  prove makes_run(leave, reach, section, run)
  shared_minute_is_near(ours[stage].depart, ours[stage + 1].arrive, run, plan.margin, minute)
}

// A train is only ever beside the special in a loop that's long enough for each of them.
pub proof fn only_pass_in_a_loop(
  plan: Plan,
  ours: [Call],
  stage: Size,
  call: TrainCall,
  minute: Int,
) {
  require is_safe(plan, ours), stage < ours.size
  require is_beside(plan, ours[stage], call, minute)
  claim plan.line.places.get(call.place)?.loop_length is some(room)
    and plan.special.length <= room
    and plan.timetable.trains[call.train].length <= room

  is_a_meeting(plan, ours[stage], call, minute)
}

// There are never two trains beside it at once.
pub proof fn never_make_three(
  plan: Plan,
  ours: [Call],
  stage: Size,
  one: TrainCall,
  other: TrainCall,
  minute: Int,
) {
  require is_safe(plan, ours), stage < ours.size
  require is_beside(plan, ours[stage], one, minute), is_beside(plan, ours[stage], other, minute)
  claim one.train == other.train

  is_a_meeting(plan, ours[stage], one, minute)
  is_a_meeting(plan, ours[stage], other, minute)
  prove are_together(plan, ours[stage], visit_of(one), visit_of(other))
}

// A train never appears or vanishes where there's no siding. It comes from a neighboring place, and
// goes on to one.
pub proof fn never_vanish(plan: Plan, call: Size) {
  spec theirs = plan.timetable.calls

  require call < theirs.size, plan.sidings.get(theirs[call].place) == false

  claim every neighbor in [call - 1, call + 1] {
    theirs.get(neighbor) is some(other)
      and other.train == theirs[call].train
      and (other.place - theirs[call].place).abs() == 1
  }
}

// Nor is the special ever left on the line, before its run or after it.
pub proof fn never_strand_the_special(plan: Plan, ours: [Call]) {
  require is_drivable(plan, ours)
  claim plan.sidings[ours[0].place] and plan.sidings[ours[ours.size - 1].place]
}

// The guests never find the special gone, or still to come, between a call's two promised times.
pub proof fn never_miss_the_ceremony(plan: Plan, ours: [Call], stage: Size, minute: Int) {
  require is_drivable(plan, ours), stage < ours.size
  require plan.special.route[stage].arrive is some(arrival) and arrival.latest <= minute
  require plan.special.route[stage].depart is some(departure) and minute <= departure.earliest
  claim ours[stage].arrive <= minute <= ours[stage].depart
}

// Nor are they held at a place for longer than its own limit, whatever the general one is.
pub proof fn never_overstay(plan: Plan, ours: [Call], stage: Size, limit: Int) {
  require is_drivable(plan, ours), stage < ours.size
  require plan.special.own_limits.get(ours[stage].place) is some(some(own)) and own == limit

  spec here = plan.special.route[stage]
  claim ours[stage].depart - ours[stage].arrive <= here.stop + here.water + limit
}

// A train that's cancelled outright is never in the special's way.
pub proof fn never_blame_a_cancelled_train(
  plan: Plan,
  written: [TrainCall],
  train: Int,
  ours: [Call],
) {
  require runs_the_rest(plan.timetable.calls, written, train, none)
  claim not is_blocked_by(plan, ours, train)
}

// Once a train has been cut short, it's only in the way for what it does up to that call.
pub proof fn never_blame_the_rest_of_a_run(
  plan: Plan,
  written: [TrainCall],
  last: Size,
  ours: [Call],
  stage: Int,
  theirs: Stay,
) {
  require last < written.size, theirs.train == written[last].train
  require runs_the_rest(plan.timetable.calls, written, theirs.train, written[last].depart)
  require clash(plan, ours, stage, theirs)
  claim any i in 0..=last {
    written[i].train == theirs.train
      and (theirs.start == written[i].arrive or (i < last and theirs.start == written[i].depart))
  }
}

// A cancellation never hides another train, or its own up to the departure that it's cut short at.
pub proof fn never_hide_what_still_runs(
  plan: Plan,
  written: [TrainCall],
  train: Int,
  from: Minutes?,
  i: Size,
) {
  require runs_the_rest(plan.timetable.calls, written, train, from), i < written.size
  require written[i].train != train
    or (from is some(time)
      and every earlier in written[..i] { earlier.train != train or earlier.depart != time })

  claim is_visit(plan.timetable.calls, written[i].place, visit_of(written[i]))
  claim every section: Int, run: Stay {
    if i > 0 and makes_run(written[i - 1], written[i], section, run) {
      is_run(plan.timetable.calls, section, run)
    }
  }
}

spec fn is_beside(plan: Plan, ours: Call, theirs: TrainCall, minute: Int) -> Bool {
  plan.timetable.calls.has(theirs)
    and theirs.place == ours.place
    and ours.arrive <= minute <= ours.depart
    and is_standing(theirs, minute)
}

pub spec fn visit_of(call: TrainCall) -> Stay {
  Stay { train: call.train, start: call.arrive, length: until(call.arrive, call.depart) }
}

proof fn is_a_meeting(plan: Plan, ours: Call, theirs: TrainCall, minute: Int) {
  require is_beside(plan, ours, theirs, minute)
  claim meet(plan, ours, visit_of(theirs)) and takes_road(plan, visit_of(theirs), minute)

  shared_minute_is_near(ours.arrive, ours.depart, visit_of(theirs), place_gap(plan), minute)
}

pub proof fn shared_minute_is_near(from: Int, to: Int, theirs: Stay, gap: Int, minute: Int) {
  require Int.min_value() <= from <= minute < to + gap, to <= Int.max_value(), 0 <= gap < day
  require until(theirs.start, minute) < theirs.length + gap
  claim is_near(from, to, theirs, gap)

  days = (minute - theirs.start).floor_div(day)
  prove not is_clear(from, to, theirs.start, theirs.start + theirs.length, gap, days)
}
