// What it means for a timing to be safe and drivable. Only claims use this, and it calls no code.
part harms

import ./clock { Minutes, Period, day }
import ./railway { Call, Line, Plan, Special, Stage }
import ./timetable { TrainCall }
import ./track { Stay }

// Whether each train's calls come together, and take it to a neighboring place in a minute or more.
pub spec fn are_journeys(calls: [TrainCall]) -> Bool {
  every i in 1..calls.size {
    (leave, reach) = (calls[i - 1], calls[i])
    is_next_door = reach.place == leave.place + 1 or reach.place == leave.place - 1
    leave.train < reach.train
      or (leave.train == reach.train and is_next_door and reach.arrive != leave.depart)
  }
}

pub spec fn begins_journey(calls: [TrainCall], i: Int) -> Bool {
  0 <= i < calls.size and (i == 0 or calls[i - 1].train != calls[i].train)
}

pub spec fn ends_journey(calls: [TrainCall], i: Int) -> Bool {
  0 <= i < calls.size and (i == calls.size - 1 or calls[i + 1].train != calls[i].train)
}

pub spec fn has_siding(sidings: [Bool], place: Int) -> Bool {
  0 <= place < sidings.size and sidings[place]
}

// Whether each regular train, and the special, begins and ends at a place with a siding.
pub spec fn has_sidings_at_ends(sidings: [Bool], calls: [TrainCall], route: [Stage]) -> Bool {
  (every i, call in calls {
    if begins_journey(calls, i) or ends_journey(calls, i) { has_siding(sidings, call.place) }
  })
    and every i, stage in route {
      if i == 0 or i == route.size - 1 { has_siding(sidings, stage.place) }
    }
}

// Whether the stay is this train's, from one time of day until another next comes round.
pub spec fn is_stay(stay: Stay, train: Int, from: Int, to: Int) -> Bool {
  stay.train == train and stay.start == from and stay.length == (to - from).floor_mod(day)
}

pub spec fn makes_visit(call: TrainCall, place: Int, stay: Stay) -> Bool {
  call.place == place and is_stay(stay, call.train, call.arrive, call.depart) and not stay.is_up
}

// Whether a train goes over this section on its way from one place to another.
pub spec fn is_between(section: Int, from: Int, to: Int) -> Bool {
  from <= section < to or to <= section < from
}

pub spec fn makes_run(leave: TrainCall, reach: TrainCall, section: Int, stay: Stay) -> Bool {
  leave.train == reach.train
    and is_between(section, leave.place, reach.place)
    and is_stay(stay, leave.train, leave.depart, reach.arrive)
    and stay.is_up == (reach.place < leave.place)
}

pub spec fn is_visit(calls: [TrainCall], place: Int, stay: Stay) -> Bool {
  any call in calls { makes_visit(call, place, stay) }
}

pub spec fn is_run(calls: [TrainCall], section: Int, stay: Stay) -> Bool {
  any i in 1..calls.size { makes_run(calls[i - 1], calls[i], section, stay) }
}

// A cancellation takes all of the train's calls, or with a time, those after it has departed then.
pub spec fn is_cancelled(written: [TrainCall], i: Int, train: Int, from: Minutes?) -> Bool {
  if not (0 <= i < written.size and written[i].train == train) { return false }
  time = from else return true
  any j in 0..i { written[j].train == train and written[j].depart == time }
}

pub spec fn is_kept_visit(
  written: [TrainCall],
  train: Int,
  from: Minutes?,
  place: Int,
  stay: Stay,
) -> Bool {
  any i, call in written {
    makes_visit(call, place, stay) and not is_cancelled(written, i, train, from)
  }
}

// A run is cancelled along with the call that it leads to.
pub spec fn is_kept_run(
  written: [TrainCall],
  train: Int,
  from: Minutes?,
  section: Int,
  stay: Stay,
) -> Bool {
  any i in 1..written.size {
    makes_run(written[i - 1], written[i], section, stay)
      and not is_cancelled(written, i, train, from)
  }
}

// Whether the calls that are running make every stay that isn't cancelled, and no other.
pub spec fn runs_the_rest(
  running: [TrainCall],
  written: [TrainCall],
  train: Int,
  from: Minutes?,
) -> Bool {
  (every place: Int, stay: Stay {
    is_visit(running, place, stay) == is_kept_visit(written, train, from, place, stay)
  })
    and every section: Int, stay: Stay {
      is_run(running, section, stay) == is_kept_run(written, train, from, section, stay)
    }
}

// Whether our stay is at least `gap` away from theirs, when theirs is put off by so many days.
pub spec fn is_clear(
  from: Int,
  to: Int,
  their_from: Int,
  their_to: Int,
  gap: Int,
  days: Int,
) -> Bool {
  to + gap <= their_from + days * day or their_to + days * day + gap <= from
}

pub spec fn keep_apart(from: Int, to: Int, their_from: Int, their_to: Int, gap: Int) -> Bool {
  every days: Int { is_clear(from, to, their_from, their_to, gap, days) }
}

pub spec fn is_near(from: Int, to: Int, theirs: Stay, gap: Int) -> Bool {
  not keep_apart(from, to, theirs.start, theirs.start + theirs.length, gap)
}

// Whether our run after this stage is within the margin of their run over any section on our way,
// in either direction.
pub spec fn share_section(plan: Plan, ours: [Call], stage: Int, theirs: Stay) -> Bool {
  if not (0 <= stage < ours.size - 1) { return false }
  (leave, reach) = (ours[stage], ours[stage + 1])
  is_near(leave.depart, reach.arrive, theirs, plan.margin) and any section: Int {
    is_between(section, leave.place, reach.place) and is_run(plan.timetable.calls, section, theirs)
  }
}

pub spec fn place_gap(plan: Plan) -> Int {
  if plan.margin == 0 { 1 } else { plan.margin }
}

pub spec fn meet(plan: Plan, ours: Call, theirs: Stay) -> Bool {
  is_visit(plan.timetable.calls, ours.place, theirs)
    and is_near(ours.arrive, ours.depart, theirs, place_gap(plan))
}

pub spec fn fits_loop(plan: Plan, place: Int, length: Int) -> Bool {
  plan.line.places.get(place) is some(here) and here.loop_length is some(room) and length <= room
}

// Whether a visit takes up a road at this minute's time of day.
pub spec fn takes_road(plan: Plan, visit: Stay, minute: Int) -> Bool {
  (minute - visit.start).floor_mod(day) < visit.length + place_gap(plan)
}

pub spec fn are_together(plan: Plan, ours: Call, one: Stay, other: Stay) -> Bool {
  any minute in ours.arrive..ours.depart + place_gap(plan) {
    takes_road(plan, one, minute) and takes_road(plan, other, minute)
  }
}

pub spec fn makes_three(plan: Plan, ours: Call, theirs: Stay) -> Bool {
  any other: Stay {
    is_visit(plan.timetable.calls, ours.place, other)
      and other.train != theirs.train
      and are_together(plan, ours, theirs, other)
  }
}

pub spec fn may_pass(plan: Plan, place: Int, theirs: Stay) -> Bool {
  fits_loop(plan, place, plan.special.length)
    and plan.timetable.trains.get(theirs.train) is some(train)
    and fits_loop(plan, place, train.length)
}

// Whether the special meets this visit of a train anywhere but at a loop with room for them both.
pub spec fn meet_badly(plan: Plan, ours: Call, theirs: Stay) -> Bool {
  meet(plan, ours, theirs)
    and (not may_pass(plan, ours.place, theirs) or makes_three(plan, ours, theirs))
}

// Whether a stage of the special and a stay of a regular train get in each other's way.
pub spec fn clash(plan: Plan, ours: [Call], stage: Int, theirs: Stay) -> Bool {
  0 <= stage < ours.size
    and (share_section(plan, ours, stage, theirs) or meet_badly(plan, ours[stage], theirs))
}

pub spec fn is_blocked_by(plan: Plan, ours: [Call], train: Int) -> Bool {
  any stage: Int, theirs: Stay { theirs.train == train and clash(plan, ours, stage, theirs) }
}

pub spec fn is_safe(plan: Plan, ours: [Call]) -> Bool {
  every stage: Int, theirs: Stay { not clash(plan, ours, stage, theirs) }
}

pub spec fn skips_no_place(ours: [Call]) -> Bool {
  every i in 1..ours.size { (ours[i].place - ours[i - 1].place).abs() == 1 }
}

// The less disruptive of two timings has the lower rank. If they lose the wedding as many minutes,
// that's the one that waits less, and then the earlier.
pub spec fn rank(special: Special, departure: Int, waiting: Int) -> (Int, Int, Int) {
  ((departure - special.window.wanted).abs() + waiting, waiting, departure)
}

// The minutes that a call takes, on top of its stops.
pub spec fn wait_at(stage: Stage, call: Call) -> Int {
  call.depart - call.arrive - stage.stop - stage.water
}

pub spec fn rank_of(special: Special, calls: [Call]) -> (Int, Int, Int) {
  require calls.size == special.route.size

  waiting = range_list(0, calls.size).sum(i => wait_at(special.route[i], calls[i]))
  rank(special, calls[0].depart, waiting)
}

// Whether the places are neighbors, and this is the special's running time in that direction.
pub spec fn is_running_time(line: Line, from: Int, to: Int, minutes: Int) -> Bool {
  (to == from + 1 and line.sections.get(from) is some(ahead) and minutes == ahead.down)
    or (to == from - 1 and line.sections.get(to) is some(behind) and minutes == behind.up)
}

pub spec fn follows_line(line: Line, route: [Stage]) -> Bool {
  every i in 1..route.size {
    is_running_time(line, route[i - 1].place, route[i].place, route[i].run)
  }
}

pub spec fn wait_limit(special: Special, place: Int) -> Int {
  if special.own_limits.get(place) is some(some(own)) { own } else { special.max_wait }
}

pub spec fn keeps(promise: Period?, time: Int) -> Bool {
  promised = promise else return true
  promised.earliest <= time <= promised.latest
}

// Whether these calls follow the route, at the line's running times, with every stop made in full
// and every promise kept. They may only wait between the first place and the last.
pub spec fn is_drivable(plan: Plan, calls: [Call]) -> Bool {
  special = plan.special
  route = special.route
  calls.size == route.size
    and special.window.earliest <= calls[0].depart <= special.window.latest
    and (every i in 1..calls.size {
      (leave, reach) = (calls[i - 1], calls[i])
      is_running_time(plan.line, leave.place, reach.place, reach.arrive - leave.depart)
    })
    and every i in 0..calls.size {
      wait = wait_at(route[i], calls[i])
      is_end = i == 0 or i == calls.size - 1
      calls[i].place == route[i].place
        and keeps(route[i].arrive, calls[i].arrive)
        and keeps(route[i].depart, calls[i].depart)
        and 0 <= wait <= if is_end { 0 } else { wait_limit(special, calls[i].place) }
    }
}

pub spec fn is_workable(plan: Plan, calls: [Call]) -> Bool {
  is_drivable(plan, calls) and is_safe(plan, calls)
}

// Whether these calls could be driven if nothing were promised.
pub spec fn follows_route(special: Special, calls: [Call]) -> Bool {
  route = special.route
  calls.size == route.size
    and special.window.earliest <= calls[0].depart <= special.window.latest
    and (every i in 1..calls.size { calls[i].arrive == calls[i - 1].depart + route[i].run })
    and every i, stage in route {
      is_end = i == 0 or i == calls.size - 1
      0 <= wait_at(stage, calls[i]) <= if is_end { 0 } else { wait_limit(special, stage.place) }
    }
}

// Whether they also keep every promise on the day that it has been put on.
pub spec fn keeps_promises(special: Special, calls: [Call]) -> Bool {
  follows_route(special, calls) and every i, stage in special.route {
    keeps(stage.arrive, calls[i].arrive) and keeps(stage.depart, calls[i].depart)
  }
}

// So whatever is claimed of calls that keep the promises holds of all that can be driven.
pub proof fn drivable_calls_keep_promises(plan: Plan, calls: [Call]) {
  claim is_drivable(plan, calls)
    == (keeps_promises(plan.special, calls)
      and every i, stage in plan.special.route { calls[i].place == stage.place })
}

pub spec fn keeps_by_clock(promise: Period?, time: Int, deadline: Int) -> Bool {
  promised = promise else return true
  time < deadline
    and (time - promised.earliest).floor_mod(day) <= promised.latest - promised.earliest
}

// Whether these calls could be driven, and keep every promise by the clock, whatever day it has
// been put on, less than 24 hours after the window opens.
pub spec fn keeps_promises_by_clock(special: Special, calls: [Call]) -> Bool {
  deadline = special.window.earliest + day
  follows_route(special, calls) and every i, stage in special.route {
    keeps_by_clock(stage.arrive, calls[i].arrive, deadline)
      and keeps_by_clock(stage.depart, calls[i].depart, deadline)
  }
}
