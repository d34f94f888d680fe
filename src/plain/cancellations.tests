// Cancels a train as the planner would by hand, by deleting it from the timetable.
import ../cancellations { Request }
import ../fields { mistake }
import ./timetable { Plan }

pub fn apply(edit plan: Plan, request: Request) {
  name = request.name
  namesakes = plan.trains.count(train => train.name == name)
  if namesakes == 0 { fail mistake("no regular train is called '{name}'") }
  if namesakes > 1 { fail mistake("more than one train is called '{name}'") }

  plan.trains.retain(train => train.name != name)
  plan.supposition = "{name} is cancelled"
}
