// The plain version cancels a train as the planner would, by deleting it or its later calls.
import ../cancellations { Request }
import ../clock
import ../fields { mistake }
import ./timetable { Plan }

pub fn apply(edit plan: Plan, sidings: [Bool], request: Request) {
  name = request.name
  namesakes = plan.trains.count(train => train.name == name)
  if namesakes == 0 { fail mistake("no regular train is called '{name}'") }
  if namesakes > 1 { fail mistake("more than one train is called '{name}'") }

  time = request.from.map(minutes => clock.text(minutes)) else {
    plan.trains.retain(train => train.name != name)
    plan.supposition = "{name} is cancelled"
    return
  }

  edit train = plan.trains.first_where(each => each.name == name) else panic("it was counted")
  while train.calls.last() is some(call) and clock.text(call.depart) != time {
    _ = train.calls.pop()
  }

  last = train.calls.last() else fail mistake("{name} has no departure at {time}")
  ending = "{name} ends at {plan.line.places[last.place].name}"
  if not sidings[last.place] {
    remedy = "cancel it from another departure, or add 'siding' to the place"
    fail mistake("{ending}, which has no siding: {remedy}")
  }

  plan.supposition = "{ending} at {time}"
}
