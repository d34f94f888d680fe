// Finds the best pattern of waits for every departure.
//
// There are too many patterns to try one by one, but they're made of few distinct intervals: a run
// over a section can start at any minute, and a stand at any minute with any wait. So each of those
// is compared with the bookings once. The route is worked through from its end, keeping the best
// way to go on from each stage at each minute of the day.
import ./bookings { Bookings }
import ../clock { Minutes, day }
import ./timetable { Plan }
import ./spans
import ../timing { Timing }

// `overlap` is the minutes by which the timing runs into bookings. It's 0 if the timing works.
pub data Candidate { timing: Timing, overlap: Int }

// For each minute at which the special could reach one stage, how long it should wait there, and
// the cost from there to the end.
data Choices { waits: List<Minutes>, costs: List<Int> }

// A cost is the minutes of waiting, plus this for each minute of overlap. That's more than all the
// waits together, so that no saving in them makes up for a conflict.
fn overlap_cost(plan: Plan) -> Int { plan.special.route.size * day }

// Returns a candidate for each minute of the window, in order. Each has the least overlap for its
// departure, and then the least waiting. If there's still a choice, it runs on as far as it can
// before it waits.
pub fn best_by_departure(plan: Plan, booked: Bookings) -> List<Candidate> {
  route = plan.special.route
  var stages = List<Choices>(), leaving_costs = List.filled(day, 0)
  for stage in reverse 0..route.size {
    choices = choose_waits(plan, booked, stage, leaving_costs)
    if stage > 0 {
      leaving_costs = costs_of_running_to(plan, booked, stage, choices.costs)
    }

    stages.push(choices)
  }

  stages.reverse()
  window = plan.special.window
  List.filled_by(
    window.latest - window.earliest + 1,
    i => follow(plan, stages, window.earliest + i),
  )
}

// `leaving_costs` has the cost of the rest of the route, for each minute at which it could leave.
fn choose_waits(plan: Plan, booked: Bookings, stage: Size, leaving_costs: [Int]) -> Choices {
  here = plan.special.route[stage]
  weight = overlap_cost(plan)
  var best = Choices {
    waits: List.filled(day, Minutes(0)),
    costs: List.filled(day, Int.max_value()),
  }

  for wait in 0..=timing.longest_wait(plan.special, stage) {
    stand = here.stand() + wait
    held = spans.between(0, stand + bookings.place_margin(plan))
    overlaps = spans.overlaps_by_start(held.length, booked.places[here.place])
    onward = shifted(leaving_costs, stand)
    for arrival in 0..day {
      cost = overlaps[arrival] * weight + wait + onward[arrival]
      if cost < best.costs[arrival] {
        best.costs[arrival] = cost
        best.waits[arrival] = wait
      }
    }
  }

  best
}

// Returns the cost of leaving the stage before this one, at each minute of the day.
fn costs_of_running_to(
  plan: Plan,
  booked: Bookings,
  stage: Size,
  arrival_costs: [Int],
) -> List<Int> {
  to = plan.special.route[stage]
  section = min(plan.special.route[stage - 1].place, to.place)
  held = spans.between(0, to.run + plan.margin)
  overlaps = spans.overlaps_by_start(held.length, booked.sections[section])
  onward = shifted(arrival_costs, to.run)
  weight = overlap_cost(plan)
  List.filled_by(day, departure => overlaps[departure] * weight + onward[departure])
}

// Item t of the result is the cost for the time of day that's `later` minutes after t.
fn shifted(costs: [Int], later: Int) -> List<Int> {
  split = clock.time_of_day(later)
  costs[split..] + costs[..split]
}

// Reads off the chosen waits, for a special that leaves at this time.
fn follow(plan: Plan, stages: [Choices], departure: clock.Time) -> Candidate {
  route = plan.special.route
  var now = departure - route[0].stand(), waits = List<Minutes>()
  overlap = stages[0].costs[clock.time_of_day(now)] / overlap_cost(plan)
  for index, stage in route {
    now += stage.run
    wait = stages[index].waits[clock.time_of_day(now)]
    waits.push(wait)
    now += stage.stand() + wait
  }

  Candidate { timing: Timing { departure, waits }, overlap }
}
