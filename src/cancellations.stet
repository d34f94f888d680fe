// Cancels the train that the planner has named, or says why it can't.
import ./clock { Minutes }
import ./fields { mistake }
import ./railway { Plan }
import ./rules
import ./sidings
import ./timetable { Cancellation, Timetable, Train, TrainCall }
import ./track { TrainNumber }

// With no departure to cancel it from, the whole train is cancelled.
pub data Request { name: Text, from: Minutes? = none }

spec fn is_only_one_called(trains: [Train], number: Int, name: Str) -> Bool {
  0 <= number < trains.size and every i, train in trains { (train.name == name) == (i == number) }
}

// Whether the timetable that's left has just what the request spares of the one that was written.
pub spec fn is_carried_out(asked: Request?, written: Timetable, left: Timetable) -> Bool {
  left.has_the_trains_of(written) and match asked {
    none => left.calls == written.calls
    some(request) => any train in 0..written.trains.size {
      is_only_one_called(written.trains, train, request.name)
        and rules.runs_the_rest(left.calls, written.calls, train, request.from)
    }
  }
}

// Refuses a bad name, then a bad time, and then a place where the train couldn't leave the line.
pub fn carry_out(edit plan: Plan, has_siding: [Bool], request: Request) {
  proved require has_siding == plan.sidings
  claim if succeeds { is_carried_out(request, old plan.timetable, plan.timetable) }

  cut = resolve(plan.timetable, request)
  if cut.last_call is some(call) and not has_siding[call.place] {
    remedy: Str = "cancel it from another departure"
    fail sidings.missing(plan.line, "{request.name} ends", call.place, remedy)
  }

  plan.cancel(cut)
}

fn resolve(regular: Timetable, request: Request) -> Cancellation {
  claim if succeeds { regular.can_cancel(result) and result.from() == request.from }
  claim if succeeds {
    is_only_one_called(regular.trains, result.train, request.name)
  }

  // It's only refused if there's no one such train, or the train has no such departure.
  claim every train in 0..regular.trains.size {
    if fails and is_only_one_called(regular.trains, train, request.name) {
      request.from is some(time)
        and every call in regular.calls { call.train != train or call.depart != time }
    }
  }

  train = find_train(regular, request.name)
  time = request.from else return Cancellation { train, last_call: none }
  found = find_departure(regular, train, time)
  last_call = found else fail mistake("{request.name} has no departure at {clock.text(time)}")
  Cancellation { train, last_call }
}

fn find_train(regular: Timetable, name: Str) -> TrainNumber {
  found = regular.trains.find_where(train => train.name == name)
  number = found else fail mistake("no regular train is called '{name}'")
  if regular.trains[number + 1..].any(train => train.name == name) {
    fail mistake("more than one train is called '{name}'")
  }

  number
}

// A train is out for less than a day, so at most one of its calls ends at this time.
fn find_departure(regular: Timetable, train: TrainNumber, time: Minutes) -> TrainCall? {
  claim match result {
    some(call) => regular.calls.has(call) and call.train == train and call.depart == time
    none => every call in regular.calls { call.train != train or call.depart != time }
  }

  for place, visits in regular.visits {
    invariant every call in regular.calls {
      if call.place < place { call.train != train or call.depart != time }
    }

    proof track.has_its_stays(visits)
    prove every call in regular.calls {
      if call.place == place { visits.has(rules.visit_of(call)) }
    }

    for visit in visits.stays() {
      if visit.train == train and clock.time_of_day(visit.end()) == time {
        return TrainCall { train, place, arrive: visit.start, depart: time }
      }
    }
  }

  prove every call in regular.calls {
    rules.is_visit(regular.calls, call.place, rules.visit_of(call))
  }

  none
}
