// The special's promises, in the words of the heading and of a refusal.
import ./clock { Period }
import ./railway { Line, Stage }

pub table Event | words: Str {
  arrive        | "arrive at"
  depart        | "depart from"
}

pub data Promise { event: Event, place: Size, times: Period }

// `allowed` has the times that the window, the limits and the earlier promises leave for it.
pub data Impossible { promise: Promise, allowed: Period }

// For example, "arrive at Eastleigh 14:30-15:00".
pub fn Promise.describe(self, line: Line) -> Text {
  until = if @times.latest > @times.earliest { "-{clock.text(@times.latest)}" } else { "" }
  "{@event.words} {line.places[@place].name} {clock.text(@times.earliest)}{until}"
}

// For example, "can't arrive at Coombe 14:36, even with no other trains: the latest is 14:35".
pub fn Impossible.describe(self, line: Line) -> Text {
  bound = if @is_too_early() {
    "the earliest is {clock.text(@allowed.earliest)}"
  } else {
    "the latest is {clock.text(@allowed.latest)}"
  }

  "can't {@promise.describe(line)}, even with no other trains: {bound}"
}

// By the clock, a promise is both before the allowed times and after them. It's taken to miss the
// nearer end, since that's the smaller change for the planner. But if the allowed times reach it on
// the next day, its only fault is that it comes too early on this one.
fn Impossible.is_too_early(self) -> Bool {
  promised = @promise.times
  can_be_kept_a_day_late = promised.next_by_clock(@allowed.earliest) <= @allowed.latest
  too_early_by = clock.time_of_day(@allowed.earliest - promised.latest)
  too_late_by = clock.time_of_day(promised.earliest - @allowed.latest)
  can_be_kept_a_day_late or too_early_by < too_late_by
}

// Lists them in route order, with each call's arrival first.
pub fn of(route: [Stage]) -> List<Promise> {
  var all = List<Promise>()
  for stage in route {
    if stage.arrive is some(times) {
      all.push(Promise { event: :arrive, place: stage.place, times })
    }

    if stage.depart is some(times) {
      all.push(Promise { event: :depart, place: stage.place, times })
    }
  }

  all
}
