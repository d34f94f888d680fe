// Works out what the promised times mean for the special, before any other train is considered.
part proofs/promises

import ./clock { Period, Time }
import ./days { Point }
import ./railway { Call, Line, Special, Stage }
import ./rules
import ./timing

pub table Event | words: Str {
  arrive        | "arrive at"
  depart        | "depart from"
}

pub data Promise { event: Event, place: Size, times: Period }

// `allowed` has the times that the window, the limits and the earlier promises leave for it.
pub data Impossible { promise: Promise, allowed: Period }

// For example, "arrive at Eastleigh 14:30-15:00".
pub fn Promise.describe(self, line: Line) -> Text {
  until = if @times.latest > @times.earliest { "-{clock.text(@times.latest)}" } else { "" }
  "{@event.words} {line.places[@place].name} {clock.text(@times.earliest)}{until}"
}

// For example, "the latest is 15:35".
pub fn Impossible.describe_bound(self) -> Text {
  span = @promise.times
  is_a_day_late = span.next_by_clock(@allowed.earliest) <= @allowed.latest
  late_by = clock.time_of_day(@allowed.earliest - span.latest)
  early_by = clock.time_of_day(span.earliest - @allowed.latest)
  if is_a_day_late or late_by < early_by {
    "the earliest is {clock.text(@allowed.earliest)}"
  } else {
    "the latest is {clock.text(@allowed.latest)}"
  }
}

// Lists them in route order, with each call's arrival first.
pub fn of(route: [Stage]) -> List<Promise> {
  var all = List<Promise>()
  for stage in route {
    if stage.arrive is some(times) {
      all.push(Promise { event: :arrive, place: stage.place, times })
    }

    if stage.depart is some(times) {
      all.push(Promise { event: :depart, place: stage.place, times })
    }
  }

  all
}

// Puts each promise on the day that's nearest to a run that leaves as wanted and never waits.
pub fn on_nearest_days(take route: List<Stage>, wanted: Time) -> List<Stage> {
  claim result.size == route.size and every i, stage in result {
    stage == Stage { ..route[i], arrive: stage.arrive, depart: stage.depart }
  }

  var now = wanted - route[0].stand()
  for edit stage in route {
    now += stage.run
    if stage.arrive is some(promised) { stage.arrive = promised.on_day_nearest(now) }
    now += stage.stand()
    if stage.depart is some(promised) { stage.depart = promised.on_day_nearest(now) }
  }

  route
}

// Moves the promises to other days if it has to, or fails with the first that couldn't be kept even
// on an empty line.
pub fn settle(edit special: Special) {
  claim special.route.size == old special.route.size and every i, stage in special.route {
    stage == Stage { ..(old special.route)[i], arrive: stage.arrive, depart: stage.depart }
  }

  // They're left alone if they can be kept on the days that they have.
  claim every calls: List<Call> {
    if rules.keeps_promises(old special, calls) { succeeds and special == old special }
  }

  // They're never refused if a timing keeps them within 24 hours of the window's opening.
  claim every calls: List<Call> {
    if rules.keeps_promises_by_clock(old special, calls) { succeeds }
  }

  points = points_of(special)
  deadline = special.window.earliest + clock.day
  prove every calls: List<Call> {
    if rules.keeps_promises(special, calls) {
      any times: List<Time> { days.are_kept(points, times) }
    }
  } by {
    calls_give_times(special, points, calls)
  }

  // The same goes for keeping them by the clock.
  prove every calls: List<Call> {
    if rules.keeps_promises_by_clock(special, calls) {
      any times: List<Time> { days.are_kept_by_clock(points, times, deadline) }
    }
  } by {
    calls_give_times(special, points, calls)
  }

  chosen = days.choose(points, deadline) else {
    (at, allowed) = days.first_impossible(points, deadline)
    times = points[at].promised else panic("only a promise can be impossible")
    promise = Promise { event: Event.all[at % 2], place: special.route[at / 2].place, times }
    fail Impossible { promise, allowed }
  }

  for index in 0..special.route.size {
    special.route[index].arrive = chosen[2 * index].promised
    special.route[index].depart = chosen[2 * index + 1].promised
  }
}

// Each stage has two points, its arrival and then its departure.
fn points_of(special: Special) -> List<Point> {
  claim are_points_of(special, result)

  boarding = special.window.period().moved(-special.route[0].stand())
  var points = List<Point>()
  points.reserve_exact(2 * special.route.size)
  for index, stage in special.route {
    run = Period { earliest: stage.run, latest: stage.run }
    waits = Period { earliest: 0, latest: timing.longest_wait(special, index) }
    points.push(Point { gap: if index == 0 { boarding } else { run }, promised: stage.arrive })
    points.push(Point { gap: waits.moved(stage.stand()), promised: stage.depart })
  }

  points
}
