// The special's promises, in the words of the heading and of a refusal.
import ./clock { Period }
import ./railway { Line, Stage }

pub table Event | words: Str {
  arrive        | "arrive at"
  depart        | "depart from"
}

pub data Promise { event: Event, place: Size, times: Period }

// `allowed` has the times that the window, the limits and the earlier promises leave for it.
pub data Impossible { promise: Promise, allowed: Period }

// For example, "arrive at Eastleigh 14:30-15:00".
pub fn Promise.describe(self, line: Line) -> Text {
  until = if @times.latest > @times.earliest { "-{clock.text(@times.latest)}" } else { "" }
  "{@event.words} {line.places[@place].name} {clock.text(@times.earliest)}{until}"
}

// For example, "the latest is 15:35".
pub fn Impossible.describe_bound(self) -> Text {
  span = @promise.times
  is_a_day_late = span.next_by_clock(@allowed.earliest) <= @allowed.latest
  late_by = clock.time_of_day(@allowed.earliest - span.latest)
  early_by = clock.time_of_day(span.earliest - @allowed.latest)
  if is_a_day_late or late_by < early_by {
    "the earliest is {clock.text(@allowed.earliest)}"
  } else {
    "the latest is {clock.text(@allowed.latest)}"
  }
}

// Lists them in route order, with each call's arrival first.
pub fn of(route: [Stage]) -> List<Promise> {
  var all = List<Promise>()
  for stage in route {
    if stage.arrive is some(times) {
      all.push(Promise { event: :arrive, place: stage.place, times })
    }

    if stage.depart is some(times) {
      all.push(Promise { event: :depart, place: stage.place, times })
    }
  }

  all
}
