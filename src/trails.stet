// Finds which trains block the timing that the search for misses chose for a departure.
part proofs/trails

import ./bit_sets
import ./bookings
import ./clock { Time, day }
import ./conflicts
import ./course { Leg }
import ./railway { Call, Plan }
import ./rules
import ./miss_search { Choices }
import ./spans
import ./timing { Timing }
import ./track { Stay }

// The timing that was followed last. Departures that are close together soon wait for the same
// moment, and from there on they're the same, so only the stages before that are checked again.
pub type Trail {
  shifts: List<Time>,        // item s is on arrival at stage s, and so item s + 1 is on leaving it
  pub readonly words: Size,  // in a set of trains, which has a bit for each
  sets: List<u64>,           // set s has the trains that are in the way from stage s on
  meetings: List<Stay> = [],
}

pub fn Trail.new(plan: Plan) -> Trail {
  claim result.is_new(plan) and result.has_room(plan)

  words = plan.timetable.trains.size / 64 + 1
  Trail {
    shifts: List.filled(plan.special.route.size + 1, plan.special.window.earliest - 1),
    words,
    sets: List.filled((plan.special.route.size + 1) * words, 0),
  }
}

pub inline fn Trail.blockers(self) -> [u64] {
  claim result == @set(0)

  @sets[..@words]
}

pub inline fn Trail.waiting(self) -> Int { @shifts[@shifts.size - 1] - @shifts[0] }

pub simd fn Trail.follow(edit self, plan: Plan, legs: [Leg], choices: Choices, departure: Time) {
  proved require course.are_legs_of(plan, legs) and departure >= plan.special.window.earliest
  proved require @is_true(plan, legs, choices)
  claim @is_true(plan, legs, choices)
  claim @shifts[0] == departure and @shifts[legs.size] == choices.shift_at(departure, legs.size)
  claim every train: Int {
    bit_sets.has(@set(0), train) == blames(plan, legs, choices, departure, train)
  }

  changed = min(change_shifts(edit @shifts, choices, departure), legs.size)
  for stage in reverse 0..changed {
    // The later stages' shifts haven't changed, so their sets are still right.
    invariant @has_room(plan) and every s in stage..legs.size { @has_stage(plan, legs, s) }

    @check_stage(plan, legs, stage)
  }

  proof sets_add_up(self, plan, legs, 0)
}

// Returns how many it had to change before it met those that were there.
inline fn change_shifts(edit shifts: [Time], choices: Choices, departure: Time) -> Size {
  proved require are_chosen(shifts, choices) or every shift in shifts { shift < departure }
  claim result <= shifts.size and every s in result..shifts.size { shifts[s] == (old shifts)[s] }
  claim result == shifts.size or (old shifts)[result] >= departure
  claim are_chosen(shifts, choices)
    and every s, shift in shifts { shift == choices.shift_at(departure, s) }

  var changed: Size = 0, shift = departure, minute = clock.time_of_day(departure)
  while changed < shifts.size and shifts[changed] != shift {
    invariant changed <= shifts.size and shift >= departure and minute == shift.floor_mod(day)
    invariant changed == shifts.size or shift == choices.shift_at(departure, changed)

    shifts[changed] = shift
    if changed < shifts.size - 1 {
      wait = choices.wait(changed, shift, minute)
      (shift, minute) = (shift + wait, clock.later(minute, wait))
    }

    changed += 1
  }

  changed
}

inline fn Trail.check_stage(edit self, plan: Plan, legs: [Leg], stage: Size) {
  proved require course.are_legs_of(plan, legs) and stage < legs.size and @has_room(plan)
  claim @has_room(plan) and @has_stage(plan, legs, stage)
  claim every s in stage + 1..legs.size + 1 { @set(s) == (old self).set(s) }

  (first, next) = (stage * @words, (stage + 1) * @words)
  for word in first..next {
    invariant every at in 0..@sets.size {
      @sets[at] == (old @sets)[if first <= at < word { at + @words } else { at }]
    }

    @sets[word] = @sets[word + @words]
  }

  prove @sets[first..next] == (old self).set(stage + 1)
  (arrival, departure) = (@shifts[stage], @shifts[stage + 1])
  mark_stage(plan, legs, stage, arrival, departure, edit @meetings, edit @sets[first..next])
  prove @set(stage) == @sets[first..next]
  prove every s in stage + 1..legs.size + 1 { @set(s) == (old self).set(s) } by {
    prove s * @words >= next
  }
}

// Adds the trains that are in the way of one stage. `meetings` is scratch space.
inline fn mark_stage(
  plan: Plan,
  legs: [Leg],
  stage: Size,
  arrival: Time,
  departure: Time,
  edit meetings: List<Stay>,
  edit trains: [u64],
) {
  proved require course.are_legs_of(plan, legs) and stage < legs.size
  claim every train: Int {
    bit_sets.has(trains, train)
      == (bit_sets.has(old trains, train) or blocks(plan, legs, stage, arrival, departure, train))
  }

  leg = legs[stage]
  place = plan.special.route[stage].place
  ours = Call { place, arrive: leg.arrive + arrival, depart: leg.depart + departure }
  if plan.special.route.get(stage + 1) is some(next) {
    runs = plan.timetable.runs[min(place, next.place)]
    conflicts.mark_near(runs, ours.depart, ours.depart + next.run, plan.margin, edit trains)
  }

  proof course.place_matches(plan, leg, stage, ours)
  if not conflicts.loop_holds(plan, place, plan.special.length) {
    visits = plan.timetable.visits[place]
    conflicts.mark_near(visits, ours.arrive, ours.depart, bookings.place_margin(plan), edit trains)
  } else if spans.room(leg.place, ours.arrive, leg.stay + departure - arrival) is :blocked(_) {
    mark_bad_meetings(plan, ours, edit meetings, edit trains)
  }
}

inline fn mark_bad_meetings(plan: Plan, ours: Call, edit meetings: List<Stay>, edit trains: [u64]) {
  claim every train: Int {
    bit_sets.has(trains, train)
      == (bit_sets.has(old trains, train) or any theirs: Stay {
        theirs.train == train and rules.meet_badly(plan, ours, theirs)
      })
  }

  conflicts.find_meetings(plan, ours, edit meetings)
  for done, visit in meetings {
    invariant every train: Int {
      bit_sets.has(trains, train)
        == (bit_sets.has(old trains, train) or any i in 0..done {
          meetings[i].train == train and rules.meet_badly(plan, ours, meetings[i])
        })
    }

    if conflicts.fault_in_meeting(plan, ours, visit, meetings) is not none {
      bit_sets.include(edit trains, visit.train)
    }
  }
}

// Whether a train is in the way of the timing that's chosen for this departure.
pub spec fn blames(plan: Plan, legs: [Leg], choices: Choices, departure: Int, train: Int) -> Bool {
  opaque

  any s in 0..legs.size {
    blocks(plan, legs, s, choices.shift_at(departure, s), choices.shift_at(departure, s + 1), train)
  }
}

// Those are just the trains that the rules blame, and so just those that the check lists.
pub proof fn blame_follows_the_rules(
  plan: Plan,
  legs: [Leg],
  choices: Choices,
  chosen: Timing,
  calls: [Call],
) {
  require course.are_legs_of(plan, legs), choices.leads_to(chosen)
  require chosen.makes(plan.special, calls)
  claim every train: Int {
    blames(plan, legs, choices, chosen.departure, train) == rules.is_blocked_by(plan, calls, train)
  }

  course.timing_has_shifts(plan, legs, chosen, calls)
  prove every s in 0..legs.size, train: Int {
    blocks(
      plan,
      legs,
      s,
      choices.shift_at(chosen.departure, s),
      choices.shift_at(chosen.departure, s + 1),
      train,
    )
      == any theirs: Stay {
        theirs.train == train and rules.clash(plan, calls, s, theirs)
      }
  }
}
