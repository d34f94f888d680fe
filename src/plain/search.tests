// The plain version's search, which finds the best pattern of waits for every departure.
//
// There are too many patterns to try one by one, but they're made of few distinct intervals: a run
// over a section can start at any minute, and a stand at any minute with any wait. So each of those
// is compared with the bookings once. The route is worked through from its end, keeping the best
// way to go on from each stage at each minute.
import ./bookings { Bookings }
import ../clock { Minutes, Period, Time, day }
import ./timetable { Plan }
import ./spans
import ../timing { Timing }

// `overlap` is the minutes by which the timing runs into bookings. It's 0 if the timing works.
pub data Candidate { timing: Timing, overlap: Int }

// For each delay with which the special could reach one stage, how long it should wait there, and
// the cost from there to the end. A delay is the minutes behind the earliest possible run.
data Choices { waits: List<Minutes>, costs: List<Int> }

// A cost is the minutes of waiting, plus this for each minute of overlap. That's more than all the
// waits together, so that no saving in them makes up for a conflict.
fn overlap_cost(plan: Plan) -> Int { plan.special.route.size * day }

// A broken promise costs more than all the overlaps together.
const broken = 1 << 50

// Every promise is over after two days' delay, and from then on each day is like the one before.
fn delays_to_try(plan: Plan) -> Int {
  is_free = plan.special.route.all(stage => stage.arrive is none and stage.depart is none)
  if is_free { day } else { 3 * day }
}

// Returns a candidate for each departure that can keep the promises, in order. Each has the least
// overlap for its departure, and then the least waiting. If there's still a choice, it runs on as
// far as it can before it waits.
pub fn best_by_departure(plan: Plan, booked: Bookings) -> List<Candidate> {
  (route, window) = (plan.special.route, plan.special.window)
  earliest = Timing { departure: window.earliest, waits: List.filled(route.size, Minutes(0)) }
  var stages = List<Choices>(), costs = List.filled(delays_to_try(plan), 0)
  for stage, call in reverse earliest.calls(plan.special) {
    if stage < route.size - 1 {
      add_running_costs(plan, booked, stage, call.depart, edit costs)
    }

    add_promise_costs(route[stage].depart, call.depart, edit costs)
    choices = choose_waits(plan, booked, stage, call.arrive, costs)
    costs = copy choices.costs
    add_promise_costs(route[stage].arrive, call.arrive, edit costs)
    stages.push(choices)
  }

  stages.reverse()
  var found = List<Candidate>()
  for delay in 0..=window.latest - window.earliest {
    if costs[delay] >= broken { continue }
    chosen = Timing { departure: window.earliest + delay, waits: follow(stages, delay) }
    found.push(Candidate { timing: chosen, overlap: costs[delay] / overlap_cost(plan) })
  }

  found
}

fn add_promise_costs(promise: Period?, earliest: Time, edit costs: [Int]) {
  period = promise else return
  for delay, edit cost in costs {
    if not (period.earliest <= earliest + delay <= period.latest) { cost += broken }
  }
}

// `leaving_costs` has the cost of the rest of the route, for each delay with which it could leave.
fn choose_waits(
  plan: Plan,
  booked: Bookings,
  stage: Size,
  earliest: Time,
  leaving_costs: [Int],
) -> Choices {
  here = plan.special.route[stage]
  weight = overlap_cost(plan)
  count = leaving_costs.size
  onward = leaving_costs + leaving_costs.last_items(day)
  var best = Choices {
    waits: List.filled(count, Minutes(0)),
    costs: List.filled(count, Int.max_value()),
  }

  for wait in 0..=timing.longest_wait(plan.special, stage) {
    held = spans.between(0, here.stand() + wait + bookings.place_margin(plan))
    overlaps = shifted(spans.overlaps_by_start(held.length, booked.places[here.place]), earliest)
    for delay in 0..count {
      cost = overlaps[delay % day] * weight + wait + onward[delay + wait]
      if cost < best.costs[delay] {
        best.costs[delay] = cost
        best.waits[delay] = wait
      }
    }
  }

  best
}

// Adds the cost of the section that follows this stage.
fn add_running_costs(plan: Plan, booked: Bookings, stage: Size, earliest: Time, edit costs: [Int]) {
  to = plan.special.route[stage + 1]
  section = min(plan.special.route[stage].place, to.place)
  held = spans.between(0, to.run + plan.margin)
  overlaps = shifted(spans.overlaps_by_start(held.length, booked.sections[section]), earliest)
  for delay, edit cost in costs { cost += overlaps[delay % day] * overlap_cost(plan) }
}

// Item t of the result is the cost for the time of day that's `later` minutes after t.
fn shifted(costs: [Int], later: Int) -> List<Int> {
  split = clock.time_of_day(later)
  costs[split..] + costs[..split]
}

// Reads off the chosen waits, for a special that leaves with this delay.
fn follow(stages: [Choices], first_delay: Int) -> List<Minutes> {
  var delay = first_delay, waits = List<Minutes>()
  for choices in stages {
    wait = choices.waits[delay]
    waits.push(wait)
    delay += wait
    if delay >= choices.waits.size { delay -= day }
  }

  waits
}
