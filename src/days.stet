// Chooses the day that each promise is for. A plan only gives its times by the clock.
part proofs/days

import ./clock { Period, Time }
import ./promises { Event, Impossible, Promise }
import ./railway { Call, Special, Stage }
import ./rules
import ./timing

// The arrival or the departure at a stage of the route. `gap` is how many minutes it may come after
// the point before, or for the first, after midnight.
data Point { stage: Size, event: Event, gap: Period, promised: Period? }

// Each promise goes on the day that's nearest to the wanted run. If they can't all be kept on those
// days, they take the days of the earliest timing that keeps them by the clock. If there's none, it
// fails with the first that's impossible. The regular trains play no part in this.
pub fn date_promises(edit special: Special) {
  special.route = on_nearest_days(special.route, special.window.wanted)
  settle(edit special)
}

// Puts each promise on the day that's nearest to a run that leaves as wanted and never waits.
fn on_nearest_days(take route: List<Stage>, wanted: Time) -> List<Stage> {
  claim result.size == route.size and every i, stage in result {
    stage == Stage { ..route[i], arrive: stage.arrive, depart: stage.depart }
  }

  var now = wanted - route[0].stand()
  for edit stage in route {
    now += stage.run
    if stage.arrive is some(promised) { stage.arrive = promised.on_day_nearest(now) }
    now += stage.stand()
    if stage.depart is some(promised) { stage.depart = promised.on_day_nearest(now) }
  }

  route
}

// Moves the promises to other days if it has to, or fails with the first that couldn't be kept even
// on an empty line.
fn settle(edit special: Special) {
  claim special.route.size == old special.route.size and every i, stage in special.route {
    stage == Stage { ..(old special.route)[i], arrive: stage.arrive, depart: stage.depart }
  }

  // They're left alone if they can be kept on the days that they have.
  claim every calls: List<Call> {
    if rules.keeps_promises(old special, calls) { succeeds and special == old special }
  }

  // They're never refused if a timing keeps them within 24 hours of the window's opening.
  claim every calls: List<Call> {
    if rules.keeps_promises_by_clock(old special, calls) { succeeds }
  }

  points = points_of(special)
  deadline = special.window.earliest + clock.day
  prove every calls: List<Call> {
    if rules.keeps_promises(special, calls) {
      any times: List<Time> { are_kept(points, times) }
    }
  } by {
    calls_give_times(special, points, calls)
  }

  // The same goes for keeping them by the clock.
  prove every calls: List<Call> {
    if rules.keeps_promises_by_clock(special, calls) {
      any times: List<Time> { are_kept_by_clock(points, times, deadline) }
    }
  }

  chosen = choose(points, deadline) else fail first_impossible(special.route, points, deadline)
  for point in chosen {
    match point.event {
      :arrive => special.route[point.stage].arrive = point.promised
      :depart => special.route[point.stage].depart = point.promised
    }
  }
}

// Each stage has two points, its arrival and then its departure.
fn points_of(special: Special) -> List<Point> {
  claim are_points_of(special, result)

  boarding = special.window.period().moved(-special.route[0].stand())
  var points = List<Point>()
  points.reserve_exact(2 * special.route.size)
  for index, stage in special.route {
    run = Period { earliest: stage.run, latest: stage.run }
    waits = Period { earliest: 0, latest: timing.longest_wait(special, index) }
    (to_arrive, to_depart) = (if index == 0 { boarding } else { run }, waits.moved(stage.stand()))
    points.push(Point { stage: index, event: :arrive, gap: to_arrive, promised: stage.arrive })
    points.push(Point { stage: index, event: :depart, gap: to_depart, promised: stage.depart })
  }

  points
}

spec fn time_before(times: [Time], at: Int) -> Int { times.get(at - 1) else 0 }

spec fn Point.suits(self, times: [Time], at: Int) -> Bool {
  0 <= at < times.size and @gap.has(times[at] - time_before(times, at))
}

// Whether these times can be driven, and keep each promise on the day that it has.
spec fn are_kept(points: [Point], times: [Time]) -> Bool {
  times.size == points.size and every at, point in points {
    point.suits(times, at) and rules.keeps(point.promised, times[at])
  }
}

spec fn are_kept_by_clock(points: [Point], times: [Time], deadline: Int) -> Bool {
  times.size == points.size and every at, point in points {
    point.suits(times, at) and rules.keeps_by_clock(point.promised, times[at], deadline)
  }
}

// The promises stay on the days that they have, if they can be kept on those. Otherwise they take
// the days of the earliest timing that keeps them by the clock, if it does so before the deadline.
fn choose(take points: List<Point>, deadline: Time) -> List<Point>? {
  claim every times: List<Time> {
    if are_kept(points, times) { result == points }
  }

  claim every times: List<Time> {
    if are_kept_by_clock(points, times, deadline) { result is not none }
  }

  if last_times(points) is not none { return points }
  times = try earliest_by_clock(points, deadline)
  for at, edit point in points {
    if point.promised is some(period) { point.promised = period.on_day_nearest(times[at]) }
  }

  points
}

// Whether `choose` would find days for them. Calling it would copy the points, which is slower.
fn can_choose(points: [Point], deadline: Time) -> Bool {
  last_times(points) is not none or earliest_by_clock(points, deadline) is not none
}

// Takes points that `choose` refuses. Returns the first whose promise can't be kept together with
// those before it, and the times that those allow it, on the days that they'd get alone.
fn first_impossible(route: [Stage], points: [Point], deadline: Time) -> Impossible {
  counts = List.filled_by(points.size, at => at + 1)
  at = counts.partition_point(count => can_choose(points[..count], deadline))
  before = choose(points[..at], deadline) else panic("an earlier promise is impossible")
  reached = last_times(before) else panic("the days that were chosen can't be kept")

  point = points[at]
  times = point.promised else panic("only a promise can be impossible")
  promise = Promise { event: point.event, place: route[point.stage].place, times }
  Impossible { promise, allowed: reached.after(point.gap) }
}

// When the last point can be reached, with each promise kept on the day that it has.
fn last_times(points: [Point]) -> Period? {
  claim every times: List<Time> {
    if are_kept(points, times) { result is not none }
  }

  var possible = Period { earliest: 0, latest: 0 }
  for at, point in points {
    invariant every times: List<Time> {
      if are_kept(points, times) { possible.has(time_before(times, at)) }
    }

    possible = possible.after(point.gap)
    if point.promised is some(period) { possible = try possible.intersection(period) }
  }

  possible
}

// A time is only ever put off as far as it has to be. When that leaves too long a gap, this goes
// back to put off the point before.
fn earliest_by_clock(points: [Point], deadline: Time) -> List<Time>? {
  claim if result is some(found) { are_kept_by_clock(points, found, deadline) }
  claim every other: List<Time> {
    if are_kept_by_clock(points, other, deadline) {
      result is some(found) and every at, time in found { time <= other[at] }
    }
  }

  var times = List.filled(points.size, Int.min_value()), at = 0
  while at < points.size {
    // The times so far keep their gaps and promises.
    invariant every done in 0..at {
      points[done].suits(times, done)
        and rules.keeps_by_clock(points[done].promised, times[done], deadline)
    }

    // No time is later than in any timing that keeps them all.
    invariant every other: List<Time> {
      if are_kept_by_clock(points, other, deadline) {
        every i, time in times { time <= other[i] }
      }
    }

    point = points[at]
    previous = if at == 0 { 0 } else { times[at - 1] }
    var time = max(times[at], previous + point.gap.earliest)
    if point.promised is some(period) {
      time = period.next_by_clock(time)
      if time >= deadline { return none }
    }

    times[at] = time
    if time - previous <= point.gap.latest {
      at += 1
    } else {
      if at == 0 { return none }
      at -= 1
      times[at] = time - point.gap.latest
    }
  }

  times
}
