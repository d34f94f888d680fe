// What it means for a timing to be safe and drivable. Only claims use this, and it calls no code.
import ./clock { day }
import ./railway { Call, Plan, Special }

// Whether our stay is at least `gap` away from theirs, when theirs is put off by so many days.
pub spec fn is_clear(
  from: Int,
  to: Int,
  their_from: Int,
  their_to: Int,
  gap: Int,
  days: Int,
) -> Bool {
  to + gap <= their_from + days * day or their_to + days * day + gap <= from
}

pub spec fn keep_apart(from: Int, to: Int, their_from: Int, their_to: Int, gap: Int) -> Bool {
  every days: Int { is_clear(from, to, their_from, their_to, gap, days) }
}

// Whether the runs after these two calls use one section, in either direction, within the margin.
pub spec fn share_section(
  ours: [Call],
  stage: Int,
  theirs: [Call],
  call: Int,
  margin: Int,
) -> Bool {
  if not (0 <= stage < ours.size - 1 and 0 <= call < theirs.size - 1) { return false }
  (leave, reach) = (ours[stage], ours[stage + 1])
  (they_leave, they_reach) = (theirs[call], theirs[call + 1])
  follows = leave.place == they_leave.place and reach.place == they_reach.place
  opposes = leave.place == they_reach.place and reach.place == they_leave.place
  (follows or opposes)
    and not keep_apart(leave.depart, reach.arrive, they_leave.depart, they_reach.arrive, margin)
}

pub spec fn place_gap(plan: Plan) -> Int {
  if plan.margin == 0 { 1 } else { plan.margin }
}

pub spec fn meet(plan: Plan, ours: Call, theirs: Call) -> Bool {
  ours.place == theirs.place
    and not keep_apart(ours.arrive, ours.depart, theirs.arrive, theirs.depart, place_gap(plan))
}

pub spec fn fits_loop(plan: Plan, place: Int, length: Int) -> Bool {
  plan.line.places.get(place) is some(here) and here.loop_length is some(room) and length <= room
}

// Whether a call takes up a road at this minute's time of day.
pub spec fn takes_road(plan: Plan, call: Call, minute: Int) -> Bool {
  (minute - call.arrive).floor_mod(day) < call.depart + place_gap(plan) - call.arrive
}

pub spec fn another_is_there(plan: Plan, place: Int, minute: Int, train: Int) -> Bool {
  any other in 0..plan.trains.size {
    other != train and any call in plan.trains[other].calls {
      call.place == place and takes_road(plan, call, minute)
    }
  }
}

pub spec fn makes_three(plan: Plan, ours: Call, train: Int, theirs: Call) -> Bool {
  any minute in ours.arrive..ours.depart + place_gap(plan) {
    takes_road(plan, theirs, minute) and another_is_there(plan, ours.place, minute, train)
  }
}

// Whether the special meets this call of a train anywhere but at a loop with room for them both.
pub spec fn meet_badly(plan: Plan, ours: Call, train: Int, theirs: Call) -> Bool {
  0 <= train < plan.trains.size
    and meet(plan, ours, theirs)
    and not (fits_loop(plan, ours.place, plan.special.length)
      and fits_loop(plan, ours.place, plan.trains[train].length)
      and not makes_three(plan, ours, train, theirs))
}

// Whether a stage of the special and a call of a regular train get in each other's way.
pub spec fn clash(plan: Plan, ours: [Call], stage: Int, train: Int, call: Int) -> Bool {
  if not (0 <= stage < ours.size and 0 <= train < plan.trains.size) { return false }
  theirs = plan.trains[train].calls
  share_section(ours, stage, theirs, call, plan.margin)
    or (0 <= call < theirs.size and meet_badly(plan, ours[stage], train, theirs[call]))
}

pub spec fn is_safe(plan: Plan, ours: [Call]) -> Bool {
  every stage: Int, train: Int, call: Int { not clash(plan, ours, stage, train, call) }
}

// The harm that all this is for: in no minute are the special and a train in one section, whether
// nose to nose or nose to tail.
pub proof fn safe_timings_never_collide(
  plan: Plan,
  ours: [Call],
  stage: Size,
  train: Size,
  call: Size,
  minute: Int,
  days: Int,
) {
  require is_safe(plan, ours), stage + 1 < ours.size
  require train < plan.trains.size, call + 1 < plan.trains[train].calls.size

  spec theirs = plan.trains[train].calls
  claim if ours[stage].depart <= minute < ours[stage + 1].arrive
      and theirs[call].depart <= minute - days * day < theirs[call + 1].arrive {
    Set.of([ours[stage].place, ours[stage + 1].place])
      != Set.of([theirs[call].place, theirs[call + 1].place])
  }

  prove not clash(plan, ours, stage, train, call)
  prove if ours[stage].depart <= minute < ours[stage + 1].arrive
      and theirs[call].depart <= minute - days * day < theirs[call + 1].arrive {
    not is_clear(
      ours[stage].depart,
      ours[stage + 1].arrive,
      theirs[call].depart,
      theirs[call + 1].arrive,
      plan.margin,
      days,
    )
  }
}

// Whether these calls follow the route, at its running times, with every stop made in full.
pub spec fn is_drivable(special: Special, calls: [Call]) -> Bool {
  route = special.route
  calls.size == route.size
    and special.window.earliest <= calls[0].depart <= special.window.latest
    and (every i in 1..calls.size { calls[i].arrive == calls[i - 1].depart + route[i].run })
    and every i in 0..calls.size {
      wait = calls[i].depart - calls[i].arrive - route[i].stop - route[i].water
      calls[i].place == route[i].place and 0 <= wait <= special.max_wait
    }
}
