// Why the sweep passes over no timing that works.
part of gaps

// Whether the stage's place and section are free from these shifts up to their limits.
spec fn Limits.are_true(self, leg: Leg, arrive: Int, depart: Int) -> Bool {
  (arrive > @place or leg.can_stand(arrive, @place))
    and every shift in max(arrive, depart)..@section + 1 { leg.can_leave(shift) }
}

spec fn Sweep.knows_its_gaps(self, legs: [Leg]) -> Bool {
  @fits(legs) and every s, leg in legs { @limits[s].are_true(leg, @shifts[s], @shifts[s + 1]) }
}

// Whether the first stages wait no longer than they may, and leave by their limits.
spec fn Sweep.is_in_gaps(self, legs: [Leg], stages: Int) -> Bool {
  @fits(legs) and stages <= legs.size and every s in 0..stages {
    0 <= @shifts[s + 1] - @shifts[s] <= legs[s].longest_wait
      and @shifts[s + 1] <= min(@limits[s].place, @limits[s].section)
  }
}

spec fn Path.works_from(self, legs: [Leg], from: Int) -> Bool {
  course.works(legs, @shifts) and from <= @shifts[0]
}

// Whether no path that works, and leaves at `from` or later, is anywhere before these shifts.
spec fn is_earliest(shifts: [Int], legs: [Leg], from: Int) -> Bool {
  shifts.size == legs.size + 1 and every path: Path {
    if path.works_from(legs, from) {
      every s, shift in shifts { shift <= path.shifts[s] }
    }
  }
}

// Whether some path has left this stage by `hopeless`, if any works at all.
spec fn is_in_reach(legs: [Leg], from: Int, stage: Int, hopeless: Int) -> Bool {
  opaque

  0 <= stage < legs.size
    and ((every path: Path { not path.works_from(legs, from) }) or any path: Path {
      path.works_from(legs, from) and path.shifts[stage + 1] <= hopeless
    })
}

spec data Stand { arrive: Int, depart: Int }

// Whether a stage that's no earlier than `arrive` and `ready` can only work from `needed` and
// `depart` on.
spec fn is_forced(leg: Leg, arrive: Int, ready: Int, needed: Int, depart: Int) -> Bool {
  every stand: Stand {
    if arrive <= stand.arrive and ready <= stand.depart and leg.allows(stand.arrive, stand.depart) {
      needed <= stand.arrive and depart <= stand.depart
    }
  }
}

proof fn nothing_works(
  legs: [Leg],
  shifts: [Int],
  from: Int,
  stage: Size,
  furthest: Int,
  hopeless: Int,
) {
  require is_earliest(shifts, legs, from), stage < legs.size
  require stage <= furthest, is_in_reach(legs, from, furthest, hopeless)

  spec arrive = shifts[stage]

  require is_forced(legs[stage], arrive, max(arrive, shifts[stage + 1]), arrive, hopeless + 1)

  claim every path: Path { not path.works_from(legs, from) }

  prove every path: Path {
    if path.works_from(legs, from) { path.shifts[furthest + 1] > hopeless }
  }
}

proof fn a_day_is_enough(legs: [Leg], sweep: Sweep, from: Int, stage: Size, hopeless: Int) {
  require stage < legs.size, sweep.knows_its_gaps(legs), sweep.is_in_gaps(legs, stage)
  require from <= sweep.shifts[0], course.has_promises_first(legs)
  require match legs[stage].due {
    some(due) => due.latest <= hopeless
    none => sweep.shifts[stage] + day + legs[stage].longest_wait <= hopeless
  }

  claim is_in_reach(legs, from, stage, hopeless)

  prove every path: Path {
    if path.works_from(legs, from) { is_in_reach(legs, from, stage, hopeless) }
  } by {
    if path.shifts[stage + 1] > hopeless {
      paths_join(legs, sweep.shifts, path, from, stage, hopeless)
    }
  }
}

// A path that works can be moved back by whole days, until it reaches this stage within a day after
// our shifts do. Up to there, the later of the two works as well.
proof fn paths_join(legs: [Leg], ours: [Int], path: Path, from: Int, stage: Size, hopeless: Int) {
  require stage < legs.size, ours.size == legs.size + 1, course.works(legs, path.shifts)
  require every s in 0..stage { legs[s].allows(ours[s], ours[s + 1]) }
  require course.has_no_promise_from(legs, stage), ours[stage] <= path.shifts[stage]
  require from <= ours[0], ours[stage] + day + legs[stage].longest_wait <= hopeless
  claim is_in_reach(legs, from, stage, hopeless)

  days = (path.shifts[stage] - ours[stage]).floor_div(day)
  joined = Path {
    shifts: range_list(0, legs.size + 1).map(s => {
      moved = path.shifts[s] - days * day
      if s <= stage { max(ours[s], moved) } else { moved }
    }),
  }

  prove every s in 0..legs.size { legs[s].allows(joined.shifts[s], joined.shifts[s + 1]) } by {
    any_day_will_do(legs[s], path.shifts[s], path.shifts[s + 1], days)
  }
}

proof fn any_day_will_do(leg: Leg, arrive: Int, depart: Int, days: Int) {
  require leg.allows(arrive, depart)
  claim leg.can_stand(arrive - days * day, depart - days * day)
  claim leg.has_clear_run(depart - days * day)

  is_free_each_day(leg.place, leg.arrive + arrive, leg.arrive + depart + leg.stay, days)
  if leg.section is some(section) {
    is_free_each_day(section, leg.depart + depart, leg.depart + depart + leg.run, days)
  }
}

proof fn is_free_each_day(booked: spans.Booked, from: Int, until: Int, days: Int) {
  require booked.is_free(from, until)
  claim every minute in from - days * day..until - days * day { not booked.takes(minute) } by {
    spans.each_day_is_alike(booked.used, booked.margin, minute, minute + days * day)
  }
}

// Whether the timing has these shifts, except for those that are before its departure.
spec fn is_held_back(chosen: Timing, shifts: [Int]) -> Bool {
  shifts.size == chosen.waits.size + 1
    and every s, shift in shifts { chosen.shifts()[s] == max(shift, chosen.departure) }
}

proof fn later_departure_works(
  special: Special,
  legs: [Leg],
  sweep: Sweep,
  chosen: Timing,
  last: Int,
) {
  require course.keep_terms(legs, special)
  require sweep.knows_its_gaps(legs),
    sweep.is_in_gaps(legs, legs.size),
    is_held_back(chosen, sweep.shifts)
  require special.window.earliest <= chosen.departure <= last <= special.window.latest
  require every limits in sweep.limits { last <= min(limits.place, limits.section) }
  claim course.works(legs, chosen.shifts()) and chosen.is_allowed(special)

  prove every s in 0..legs.size { legs[s].allows(chosen.shifts()[s], chosen.shifts()[s + 1]) }

  course.being_on_time_keeps_promises(special, legs, chosen.shifts())
}
