// Works out what the planner has asked to have cancelled, in terms of the plan's timetable.
import ./clock { Minutes }
import ./fields { mistake }
import ./timetable { Cancellation, Timetable, TrainCall }
import ./track { TrainNumber }

// With no departure to cancel it from, the whole train is cancelled.
pub data Request { name: Text, from: Minutes? = none }

pub fn resolve(regular: Timetable, request: Request) -> Cancellation {
  train = find_train(regular, request.name)
  time = request.from else return Cancellation { train, last_call: none }
  found = find_departure(regular, train, time)
  last_call = found else fail mistake("{request.name} has no departure at {clock.text(time)}")
  Cancellation { train, last_call }
}

fn find_train(regular: Timetable, name: Str) -> TrainNumber {
  found = regular.trains.find_where(train => train.name == name)
  number = found else fail mistake("no regular train is called '{name}'")
  if regular.trains[number + 1..].any(train => train.name == name) {
    fail mistake("more than one train is called '{name}'")
  }

  number
}

// A train is out for less than a day, so at most one of its calls ends at this time.
fn find_departure(regular: Timetable, train: TrainNumber, time: Minutes) -> TrainCall? {
  for place, visits in regular.visits {
    for visit in visits.stays() {
      if visit.train == train and clock.time_of_day(visit.end()) == time {
        return TrainCall { train, place, arrive: visit.start, depart: time }
      }
    }
  }

  none
}
