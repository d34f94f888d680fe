// Why the bookings say what the rules do.
part of bookings

// Whether the mask has the lanes, from `next` on, whose trains do or don't fit.
spec fn has_lanes(
  mask: u32,
  trains: [Train],
  block: Block,
  next: Int,
  room: Int,
  do_fit: Bool,
) -> Bool {
  every k in 0..64 {
    has_bit(mask, k) == (next <= k < block.size and fits(trains, block.stay(k), room) == do_fit)
  }
}

// Whether `chosen` has those of the first `count` visits whose trains do or don't fit.
spec fn are_sorted_out(
  trains: [Train],
  all: [Stay],
  count: Int,
  room: Int,
  do_fit: Bool,
  chosen: [Stay],
) -> Bool {
  opaque

  0 <= count <= all.size and every visit: Stay {
    chosen.has(visit)
      == (fits(trains, visit, room) == do_fit and any i in 0..count { all[i] == visit })
  }
}

proof fn skip_lanes(
  trains: [Train],
  all: [Stay],
  base: Int,
  block: Block,
  mask: u32,
  next: Int,
  lane: Int,
  room: Int,
  do_fit: Bool,
  chosen: [Stay],
) {
  require 0 <= base, base + block.size <= all.size, 0 <= next <= lane <= block.size
  require every k in 0..block.size { all[base + k] == block.stay(k) }
  require has_lanes(mask, trains, block, next, room, do_fit),
    every k in 0..lane { not has_bit(mask, k) }
  require are_sorted_out(trains, all, base + next, room, do_fit, chosen)
  claim are_sorted_out(trains, all, base + lane, room, do_fit, chosen)
  claim if has_bit(mask, lane) {
    are_sorted_out(trains, all, base + lane + 1, room, do_fit, chosen + [block.stay(lane)])
  }
}

spec fn is_next(trains: [Train], earlier: [Stay], visit: Stay) -> Bool {
  opaque

  visit.train < trains.size
    and trains[visit.train].age(visit.start) + visit.length < day
    and every other in earlier { timetable.is_before(trains, other, visit) }
}

proof fn comes_next(trains: [Train], all: [Stay], at: Int, room: Int, earlier: [Stay]) {
  require timetable.is_in_order(trains, all), 0 <= at < all.size
  require are_sorted_out(trains, all, at, room, true, earlier)
  claim is_next(trains, earlier, all[at])
}

spec fn books(booked: Track, visits: [Stay], margin: Int) -> Bool {
  opaque

  every minute in 0..day {
    spans.is_taken(booked, 0, minute) == has_a_train(visits, margin, minute)
  }
}

spec fn counts(crowd: Crowd, visits: [Stay], margin: Int) -> Bool {
  opaque

  every minute in 0..day {
    crowd.is_used(minute) == has_a_train(visits, margin, minute)
      and crowd.is_full(minute) == has_two_trains(visits, margin, minute)
  }
}

// Whether this has the last train of these visits, with the start of its first and the end of its
// last.
spec fn LatestTrain.sums_up(self, trains: [Train], visits: [Stay], margin: Int) -> Bool {
  opaque

  last = visits.last() else return @train == -1
  train = trains.get(last.train) else return false
  @train == last.train
    and @counted == min(train.age(last.start) + last.length + margin - train.age(@first), day)
    and (any visit in visits { visit.train == @train and visit.start == @first })
    and every visit in visits {
      visit.train < @train
        or (visit.train == @train
          and train.age(@first) <= train.age(visit.start)
          and train.age(visit.start) + visit.length <= train.age(last.start) + last.length)
    }
}

spec fn LatestTrain.leads_to(
  self,
  visit: Stay,
  margin: Int,
  then: LatestTrain,
  fresh: spans.Span,
) -> Bool {
  is_back = visit.train == @train
  start = if is_back { since(@first, visit.start) } else { 0 }
  skipped = if is_back { max(@counted - start, 0) } else { 0 }
  then.train == visit.train
    and then.first == (if is_back { @first } else { visit.start })
    and then.counted == min(start + visit.length + margin, day)
    and fresh.start == (visit.start + skipped).floor_mod(day)
    and fresh.length == max(then.counted - start - skipped, 0)
}

// Whether the span has the visit's minutes, less those of its own train's earlier visits.
spec fn is_fresh(
  fresh: spans.Span,
  earlier: [Stay],
  visit: Stay,
  margin: Int,
  minute: Int,
) -> Bool {
  ((minute - fresh.start).floor_mod(day) < fresh.length)
    == (spans.covers(visit, margin, minute) and not any other in earlier {
      other.train == visit.train and spans.covers(other, margin, minute)
    })
}

proof fn latest_moves_on(
  trains: [Train],
  earlier: [Stay],
  visit: Stay,
  margin: Minutes,
  was: LatestTrain,
  now: LatestTrain,
  fresh: spans.Span,
) {
  require is_next(trains, earlier, visit), was.sums_up(trains, earlier, margin)
  require was.leads_to(visit, margin, now, fresh)
  claim now.sums_up(trains, earlier + [visit], margin)
  claim every minute in 0..day { is_fresh(fresh, earlier, visit, margin, minute) }

  if visit.train != was.train { return }

  train = trains[visit.train]
  last = earlier[earlier.size - 1]
  prove timetable.is_before(trains, last, visit)
  prove every other in earlier + [visit] {
    if other.train == visit.train {
      since(was.first, other.start) == train.age(other.start) - train.age(was.first)
    }
  }

  prove every minute in 0..day { is_fresh(fresh, earlier, visit, margin, minute) } by {
    at = since(was.first, minute)
    prove every other in earlier {
      spans.covers(other, margin, minute)
        == is_within(at, since(was.first, other.start), other.length + margin)
    }

    measured_from(was.first, last.start, last.length + margin, minute)
    measured_from(was.first, visit.start, visit.length + margin, minute)
    measured_from(was.first, fresh.start, fresh.length, minute)
    prove fresh.length == 0
      or since(was.first, fresh.start) == max(was.counted, since(was.first, visit.start))
  }
}

spec fn since(first: Int, minute: Int) -> Int {
  opaque

  claim 0 <= result < day

  (minute - first).floor_mod(day)
}

spec fn is_within(minute: Int, start: Int, length: Int) -> Bool {
  start <= minute < start + length or minute + day < start + length
}

proof fn measured_from(first: Minutes, start: Minutes, length: Int, minute: Minutes) {
  claim ((minute - start).floor_mod(day) < length)
    == is_within(since(first, minute), since(first, start), length)
}

proof fn both_kinds_close(
  trains: [Train],
  all: [Stay],
  room: Int,
  margin: Int,
  long: [Stay],
  short: [Stay],
  booked: Track,
  crowd: Crowd,
) {
  require are_sorted_out(trains, all, all.size, room, false, long), books(booked, long, margin)
  require are_sorted_out(trains, all, all.size, room, true, short), counts(crowd, short, margin)
  claim every minute in 0..day {
    (spans.is_taken(booked, 0, minute) or crowd.is_full(minute))
      == is_loop_closed(trains, all, room, margin, minute)
  }

  prove every visit in all {
    if fits(trains, visit, room) { short.has(visit) } else { long.has(visit) }
  }
}

// Whether the special would break a rule by being at this place in this minute.
spec fn is_closed(plan: Plan, place: Int, minute: Int) -> Bool {
  opaque

  any theirs: Stay { closes(plan, place, theirs, minute) }
}

spec fn closes(plan: Plan, place: Int, theirs: Stay, minute: Int) -> Bool {
  is_there(plan, place, theirs, minute)
    and not (rules.fits_loop(plan, place, plan.special.length)
      and plan.timetable.trains.get(theirs.train) is some(train)
      and rules.fits_loop(plan, place, train.length)
      and not any other: Stay {
        other.train != theirs.train and is_there(plan, place, other, minute)
      })
}

spec fn is_there(plan: Plan, place: Int, visit: Stay, minute: Int) -> Bool {
  rules.is_visit(plan.timetable.calls, place, visit) and rules.takes_road(plan, visit, minute)
}

proof fn bad_meetings_are_in_closed_minutes(plan: Plan, ours: Call) {
  spec until = ours.depart + rules.place_gap(plan)
  claim (every theirs: Stay { not rules.meet_badly(plan, ours, theirs) })
    == every minute in ours.arrive..until { not is_closed(plan, ours.place, minute) }

  prove every theirs: Stay {
    rules.meet_badly(plan, ours, theirs)
      == any minute in ours.arrive..until { closes(plan, ours.place, theirs, minute) }
  } by {
    near_stays_share_a_minute(ours.arrive, ours.depart, theirs, rules.place_gap(plan))
  }
}

proof fn near_stays_share_a_minute(from: Time, to: Time, theirs: Stay, gap: Minutes) {
  require from < to + gap, theirs.length + gap > 0
  claim rules.is_near(from, to, theirs, gap)
    == any minute in from..to + gap { spans.covers(theirs, gap, minute) }

  prove every minute in from..to + gap {
    if spans.covers(theirs, gap, minute) { rules.is_near(from, to, theirs, gap) }
  } by {
    rules.shared_minute_is_near(from, to, theirs, gap, minute)
  }

  prove every days: Int {
    minute = max(from, theirs.start + days * day)
    rules.is_clear(from, to, theirs.start, theirs.start + theirs.length, gap, days)
      or (minute < to + gap and spans.covers(theirs, gap, minute))
  }
}

proof fn section_is_guarded(plan: Plan, section: Size, booked: Booked) {
  require plan.timetable.runs.get(section) == booked.used, booked.margin == plan.margin
  claim guards_section(plan, section, booked)

  prove every theirs: Stay {
    booked.used.has(theirs) == rules.is_run(plan.timetable.calls, section, theirs)
  }

  prove every from: Time, to: Time, theirs: Stay {
    if from < to and booked.used.has(theirs) {
      rules.is_near(from, to, theirs, plan.margin)
        == any minute in from..to + plan.margin { spans.covers(theirs, plan.margin, minute) }
    }
  } by {
    near_stays_share_a_minute(from, to, theirs, plan.margin)
  }
}

// A minute that may be past the end of an Int's range.
spec data AnyMinute { minute: Int }

proof fn closed_minutes_guard(plan: Plan, place: Size, booked: Booked) {
  require every at: AnyMinute { booked.takes(at.minute) == is_closed(plan, place, at.minute) }
  claim guards_place(plan, place, booked)

  prove every ours: Call {
    if ours.place == place {
      booked.is_free(ours.arrive, ours.depart + rules.place_gap(plan))
        == every theirs: Stay { not rules.meet_badly(plan, ours, theirs) }
    }
  } by {
    bad_meetings_are_in_closed_minutes(plan, ours)
  }
}

proof fn halt_is_guarded(plan: Plan, place: Size, booked: Booked) {
  require plan.timetable.visits.get(place) == booked.used, booked.margin == rules.place_gap(plan)
  require not rules.fits_loop(plan, place, plan.special.length)
  claim guards_place(plan, place, booked)

  closed_minutes_guard(plan, place, booked)
}

proof fn loop_is_guarded(plan: Plan, place: Size, room: Metres, used: Track) {
  require place < plan.line.places.size
  require plan.line.places[place].loop_length == room, plan.special.length <= room

  spec visits = plan.timetable.visits[place].in_order()
  spec gap = rules.place_gap(plan)

  require every minute in 0..day {
    spans.is_taken(used, 0, minute)
      == is_loop_closed(plan.timetable.trains, visits, room, gap, minute)
  }

  claim guards_place(plan, place, Booked { used, margin: 0 })

  track.has_its_stays(plan.timetable.visits[place])
  prove every theirs: Stay {
    visits.has(theirs) == rules.is_visit(plan.timetable.calls, place, theirs)
  }

  prove every theirs in visits { visits.has(theirs) }
  prove every at: AnyMinute {
    spans.is_taken(used, 0, at.minute) == is_closed(plan, place, at.minute)
  } by {
    minute = at.minute.floor_mod(day)
    spans.each_day_is_alike(used, 0, at.minute, minute)
    prove every theirs: Stay {
      spans.covers(theirs, gap, minute) == rules.takes_road(plan, theirs, at.minute)
    }
  }

  closed_minutes_guard(plan, place, Booked { used, margin: 0 })
}
