// Works out what the planner has asked to have cancelled, in terms of the plan's timetable.
import ./fields { mistake }
import ./timetable { Timetable }
import ./track { TrainNumber }

pub data Request { name: Text }

pub fn find_train(regular: Timetable, name: Str) -> TrainNumber {
  found = regular.trains.find_where(train => train.name == name)
  number = found else fail mistake("no regular train is called '{name}'")
  if regular.trains[number + 1..].any(train => train.name == name) {
    fail mistake("more than one train is called '{name}'")
  }

  number
}
