// The plain version chooses the promises' days by listing every minute at which the special could
// be at each point.
import ../clock { Period, day }
import ../fields { mistake }
import ../railway { Line, Special, Window }

// An arrival or a departure, which comes `least` to `most` minutes after the one before, or after
// midnight. `wanted` is its time in a run that leaves as wanted and never waits.
data Point { words: Text, least: Int, most: Int, wanted: Int, promised: Period? }

pub fn on_their_days(line: Line, take special: Special) -> Special {
  points = points_of(line, special)
  var settled = List<Point>()
  for index, point in points {
    settled = settle(points[..index + 1], special.window)
      else fail mistake("{special.name} can't {refusal(settled, point)}")
  }

  for index in 0..special.route.size {
    special.route[index].arrive = settled[2 * index].promised
    special.route[index].depart = settled[2 * index + 1].promised
  }

  special
}

fn points_of(line: Line, special: Special) -> List<Point> {
  (window, boarding) = (special.window, special.route[0].stand())
  var points = List<Point>(), wanted = window.wanted - boarding
  for index, stage in special.route {
    place = line.places[stage.place].name
    wanted += stage.run
    points.push(Point {
      words: "arrive at {place}",
      least: if index == 0 { window.earliest - boarding } else { stage.run },
      most: if index == 0 { window.latest - boarding } else { stage.run },
      wanted,
      promised: stage.arrive,
    })

    is_end = index == 0 or index == special.route.size - 1
    limit = if is_end { 0 } else { special.own_limits[stage.place] else special.max_wait }
    wanted += stage.stand()
    points.push(Point {
      words: "depart from {place}",
      least: stage.stand(),
      most: stage.stand() + limit,
      wanted,
      promised: stage.depart,
    })
  }

  points
}

fn settle(written: [Point], window: Window) -> List<Point>? {
  var points = copy written
  for edit point in points {
    point.promised = point.promised.map(period => nearest(period, point.wanted))
  }

  if all_times(points, is_during).all(times => not times.is_empty()) { return points }

  // The earliest timing is read off from its end.
  var times = all_times(points, is_shown)
  for index in reverse 0..points.size {
    time = try times[index].min()
    if index > 0 {
      times[index - 1].retain(before => time - before <= points[index].most)
    }

    period = points[index].promised else continue
    if time - window.earliest >= day { return none }
    points[index].promised = nearest(period, time)
  }

  points
}

fn refusal(settled: [Point], point: Point) -> Text {
  period = point.promised else panic("only a promise can be impossible")
  allowed = all_times(settled + [Point { ..point, promised: none }], is_during)[settled.size]
  (first, last) = (allowed[0], allowed[allowed.size - 1])
  var distance = 0
  while not is_shown(period, first - distance) and not is_shown(period, last + distance) {
    distance += 1
  }

  is_a_day_late = allowed.any(time => is_shown(period, time))
  bound = if is_shown(period, last + distance) and not is_a_day_late {
    "latest is {clock.text(last)}"
  } else {
    "earliest is {clock.text(first)}"
  }

  var times = clock.text(period.earliest)
  if period.latest != period.earliest { times.add("-{clock.text(period.latest)}") }
  "{point.words} {times}, even with no other trains: the {bound}"
}

// For each point, the times at which it can be reached with every promise so far kept, in order.
fn all_times(points: [Point], keeps: fn(Period, Int) -> Bool) -> List<List<Int>> {
  var all = List<List<Int>>(), previous: List<Int> = [0]
  for point in points {
    var times = List<Int>()
    for before in previous {
      from = if times.last() is some(last) {
        max(last + 1, before + point.least)
      } else {
        before + point.least
      }

      for time in from..=before + point.most { times.push(time) }
    }

    if point.promised is some(period) { times.retain(time => keeps(period, time)) }
    all.push(times)
    previous = times
  }

  all
}

fn is_during(period: Period, time: Int) -> Bool { period.earliest <= time <= period.latest }

fn is_shown(period: Period, time: Int) -> Bool {
  clock.time_of_day(time - period.earliest) <= period.latest - period.earliest
}

// Looks further and further from this time, ahead first, for one that the clock shows as promised.
fn nearest(promised: Period, time: Int) -> Period {
  length = promised.latest - promised.earliest
  for distance in 0..clock.day {
    for found in [time + distance, time - distance] {
      since = clock.time_of_day(found - promised.earliest)
      if since <= length {
        return Period { earliest: found - since, latest: found - since + length }
      }
    }
  }

  panic("the promised time never comes")
}
