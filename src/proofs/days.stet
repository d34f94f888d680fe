// Why a timing that keeps the special's promises keeps those of its points.
part of days

spec fn is_point(special: Special, at: Int, point: Point) -> Bool {
  if not (0 <= at < 2 * special.route.size) { return false }
  stage = special.route[at / 2]
  stand = stage.stop + stage.water
  gap = (point.gap.earliest, point.gap.latest)
  if point.stage != at / 2 or (point.event is :depart) != (at % 2 == 1) { return false }
  if point.event is :depart {
    point.promised == stage.depart and gap == (stand, stand + timing.longest_wait(special, at / 2))
  } else if at == 0 {
    point.promised == stage.arrive
      and gap == (special.window.earliest - stand, special.window.latest - stand)
  } else {
    point.promised == stage.arrive and gap == (stage.run, stage.run)
  }
}

spec fn are_points_of(special: Special, points: [Point]) -> Bool {
  points.size == 2 * special.route.size
    and every at, point in points { is_point(special, at, point) }
}

spec fn times_of(calls: [Call]) -> [Time] {
  opaque

  claim result.size == 2 * calls.size
  claim every at, time in result {
    time == if at % 2 == 0 { calls[at / 2].arrive } else { calls[at / 2].depart }
  }

  range_list(0, 2 * calls.size).map(at => {
    if at % 2 == 0 { calls[at / 2].arrive } else { calls[at / 2].depart }
  })
}

proof fn calls_give_times(special: Special, points: [Point], calls: [Call]) {
  require are_points_of(special, points), rules.follows_route(special, calls)
  claim if rules.keeps_promises(special, calls) { are_kept(points, times_of(calls)) }
  claim if rules.keeps_promises_by_clock(special, calls) {
    are_kept_by_clock(points, times_of(calls), special.window.earliest + clock.day)
  }
}
