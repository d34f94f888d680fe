// Chooses the day that each promise is for, on an empty line.
import ./clock { Period, Time }
import ./rules

// An arrival or a departure. `gap` is how many minutes it may come after the point before, or for
// the first, after midnight.
pub data Point { gap: Period, promised: Period? }

spec fn time_before(times: [Time], at: Int) -> Int { times.get(at - 1) else 0 }

spec fn Point.suits(self, times: [Time], at: Int) -> Bool {
  0 <= at < times.size and @gap.has(times[at] - time_before(times, at))
}

// Whether these times can be driven, and keep each promise on the day that it has.
pub spec fn are_kept(points: [Point], times: [Time]) -> Bool {
  times.size == points.size and every at, point in points {
    point.suits(times, at) and rules.keeps(point.promised, times[at])
  }
}

pub spec fn are_kept_by_clock(points: [Point], times: [Time], deadline: Int) -> Bool {
  times.size == points.size and every at, point in points {
    point.suits(times, at) and rules.keeps_by_clock(point.promised, times[at], deadline)
  }
}

// The promises stay on the days that they have, if they can be kept on those. Otherwise they take
// the days of the earliest timing that keeps them by the clock, if it does so before the deadline.
pub fn choose(take points: List<Point>, deadline: Time) -> List<Point>? {
  claim every times: List<Time> {
    if are_kept(points, times) { result == points }
  }

  claim every times: List<Time> {
    if are_kept_by_clock(points, times, deadline) { result is not none }
  }

  if last_times(points) is not none { return points }
  times = try earliest_by_clock(points, deadline)
  for at, edit point in points {
    if point.promised is some(span) { point.promised = span.on_day_nearest(times[at]) }
  }

  points
}

// Takes points that `choose` refuses. Returns the first whose promise can't be kept together with
// those before it, and the times that those allow it, on the days that they'd get alone.
pub fn first_impossible(points: [Point], deadline: Time) -> (Size, Period) {
  counts = List.filled_by(points.size, at => at + 1)
  at = counts.partition_point(count => choose(copy points[..count], deadline) is not none)
  before = choose(points[..at], deadline) else panic("an earlier promise is impossible")
  reached = last_times(before) else panic("the days that were chosen can't be kept")
  (at, reached.after(points[at].gap))
}

// When the last point can be reached, with each promise kept on the day that it has.
fn last_times(points: [Point]) -> Period? {
  claim every times: List<Time> {
    if are_kept(points, times) { result is not none }
  }

  var possible = Period { earliest: 0, latest: 0 }
  for at, point in points {
    invariant every times: List<Time> {
      if are_kept(points, times) { possible.has(time_before(times, at)) }
    }

    possible = possible.after(point.gap)
    if point.promised is some(span) { possible = try possible.intersection(span) }
  }

  possible
}

// A time is only ever put off as far as it has to be. When that leaves too long a gap, this goes
// back to put off the point before.
fn earliest_by_clock(points: [Point], deadline: Time) -> List<Time>? {
  claim if result is some(found) { are_kept_by_clock(points, found, deadline) }
  claim every other: List<Time> {
    if are_kept_by_clock(points, other, deadline) {
      result is some(found) and every at, time in found { time <= other[at] }
    }
  }

  var times = List.filled(points.size, Int.min_value()), at = 0
  while at < points.size {
    // The times so far keep their gaps and promises.
    invariant every done in 0..at {
      points[done].suits(times, done)
        and rules.keeps_by_clock(points[done].promised, times[done], deadline)
    }

    // No time is later than in any timing that keeps them all.
    invariant every other: List<Time> {
      if are_kept_by_clock(points, other, deadline) {
        every i, time in times { time <= other[i] }
      }
    }

    point = points[at]
    previous = if at == 0 { 0 } else { times[at - 1] }
    var time = max(times[at], previous + point.gap.earliest)
    if point.promised is some(span) {
      time = span.next_by_clock(time)
      if time >= deadline { return none }
    }

    times[at] = time
    if time - previous <= point.gap.latest {
      at += 1
    } else {
      if at == 0 { return none }
      at -= 1
      times[at] = time - point.gap.latest
    }
  }

  times
}
