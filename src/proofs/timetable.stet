// Why a cancellation takes just the right stays off the tracks.
part of timetable

// Whether the calls go train by train, and each train's are in order of time and within a day.
spec fn are_in_time_order(trains: [Train], calls: [TrainCall]) -> Bool {
  opaque

  (every call in calls {
    trains.get(call.train) is some(train) and train.age(call.arrive) <= train.age(call.depart)
  }) and every j in 0..calls.size, i in 0..j { is_earlier(trains, calls[i], calls[j]) }
}

spec fn is_earlier(trains: [Train], one: TrainCall, other: TrainCall) -> Bool {
  one.train < other.train
    or (one.train == other.train
      and trains.get(one.train) is some(train)
      and train.age(one.depart) < train.age(other.arrive))
}

spec fn begin_alike(trains: [Train], others: [Train]) -> Bool {
  trains.size == others.size and every i, train in trains { train.first == others[i].first }
}

// Whether the stay is over by this minute of the train's run, or is another train's.
spec fn is_kept(stay: Stay, train: Int, first: Int, last_minute: Int) -> Bool {
  stay.train != train or (stay.start - first).floor_mod(day) + stay.length <= last_minute
}

spec fn last_minute_of(trains: [Train], cut: Cancellation) -> Int {
  if cut.last_call is some(call) and trains.get(cut.train) is some(train) {
    train.age(call.depart)
  } else {
    -1
  }
}

// How many of the calls are over by this minute of this train's run, or are an earlier train's.
spec fn calls_until(trains: [Train], calls: [TrainCall], train: Int, minute: Int) -> Int {
  calls.find_where(call => is_after(trains, call, train, minute)) else calls.size
}

spec fn is_after(trains: [Train], call: TrainCall, train: Int, minute: Int) -> Bool {
  call.train > train
    or (call.train == train and trains.get(train) is some(own) and own.age(call.depart) > minute)
}

// Whether the cancelled calls are just those from `start` up to `end`.
spec fn is_gap(calls: [TrainCall], cut: Cancellation, start: Int, end: Int) -> Bool {
  0 <= start <= end <= calls.size
    and (every i in 0..calls.size {
      rules.is_cancelled(calls, i, cut.train, cut.from()) == (start <= i < end)
    })
    and (every i in 0..start { calls[i].train <= cut.train })
    and (every i in start..end { calls[i].train == cut.train })
    and (every i in end..calls.size { calls[i].train > cut.train })
    and match cut.last_call {
      some(call) => start > 0 and calls[start - 1] == call and call.train == cut.train
      none => every i in 0..start { calls[i].train < cut.train }
    }
}

proof fn cancelled_calls_are_together(regular: Timetable, cut: Cancellation, start: Int, end: Int) {
  spec calls = regular.calls
  spec trains = regular.trains

  require regular.can_cancel(cut)
  require start == calls_until(trains, calls, cut.train, last_minute_of(trains, cut))
  require end == calls_until(trains, calls, cut.train, day)

  claim is_gap(calls, cut, start, end)
  claim every i, call in calls {
    (start <= i < end)
      == (call.train == cut.train
        and trains[cut.train].age(call.depart) > last_minute_of(trains, cut))
  }

  unfold are_in_time_order(trains, calls)
  minute = last_minute_of(trains, cut)
  prove every i, call in calls { is_after(trains, call, cut.train, minute) == (i >= start) }
  prove every i, call in calls { (call.train > cut.train) == (i >= end) }
  if cut.last_call is some(last) and calls.find(last) is some(at) { prove start == at + 1 }
}

proof fn the_rest_still_runs(calls: [TrainCall], cut: Cancellation, start: Int, end: Int) {
  require is_gap(calls, cut, start, end), rules.are_journeys(calls)

  spec running = calls[..start] + calls[end..]
  claim rules.runs_the_rest(running, calls, cut.train, cut.from())
  claim rules.are_journeys(running)
}

proof fn kept_stays_are_those_still_run(regular: Timetable, cut: Cancellation) {
  spec calls = regular.calls
  spec trains = regular.trains

  require regular.can_cancel(cut)

  spec first = trains[cut.train].first
  spec minute = last_minute_of(trains, cut)
  claim every place: Int, stay: Stay {
    rules.is_kept_visit(calls, cut.train, cut.from(), place, stay)
      == (rules.is_visit(calls, place, stay) and is_kept(stay, cut.train, first, minute))
  }

  claim every section: Int, stay: Stay {
    rules.is_kept_run(calls, cut.train, cut.from(), section, stay)
      == (rules.is_run(calls, section, stay) and is_kept(stay, cut.train, first, minute))
  }

  start = calls_until(trains, calls, cut.train, minute)
  end = calls_until(trains, calls, cut.train, day)
  cancelled_calls_are_together(regular, cut, start, end)
  unfold are_in_time_order(trains, calls)

  prove every i in 1..calls.size, section: Int, stay: Stay {
    if rules.makes_run(calls[i - 1], calls[i], section, stay) {
      is_kept(stay, cut.train, first, minute) != rules.is_cancelled(calls, i, cut.train, cut.from())
    }
  }
}

proof fn the_rest_is_in_order(
  trains: [Train],
  changed: [Train],
  calls: [TrainCall],
  start: Int,
  end: Int,
) {
  require are_in_time_order(trains, calls), begin_alike(trains, changed)
  require 0 <= start <= end <= calls.size
  claim are_in_time_order(changed, calls[..start] + calls[end..])
}

// Every journey begins where one did, and ends where one did, or else where it was cut short.
proof fn ends_are_kept(calls: [TrainCall], cut: Cancellation, start: Int, end: Int) {
  require is_gap(calls, cut, start, end), rules.are_journeys(calls)

  spec running = calls[..start] + calls[end..]
  claim every i, call in running {
    was = if i < start { i } else { i + end - start }
    call == calls[was]
      and (if rules.begins_journey(running, i) { rules.begins_journey(calls, was) })
      and if rules.ends_journey(running, i) {
        if call.train == cut.train { cut.last_call == call } else { rules.ends_journey(calls, was) }
      }
  }
}
