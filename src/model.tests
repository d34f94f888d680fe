// A slow model of the spec. It writes out who holds each piece of track in each minute, and tries
// every timing against that chart. It calls none of the program's code.
import ./plain/timetable { Plan }
import ./railway { Call }

// A timing, with the regular trains that block it, and by how many minutes.
pub data Trial { departure: Int, waiting: Int, calls: List<Call>, blockers: Set<Int>, overlap: Int }

// Track 2p is place p, and the odd tracks are the sections in between.
data Cell { track: Int, minute: Int }

fn cells_held(calls: [Call], margin: Int) -> List<Cell> {
  var cells = List<Cell>()
  for index, call in calls {
    for time in call.arrive..=call.depart + max(margin - 1, 0) {
      cells.push(Cell { track: 2 * call.place, minute: time.floor_mod(24 * 60) })
    }

    next = calls.get(index + 1) else continue
    for time in call.depart..next.arrive + margin {
      cells.push(Cell { track: call.place + next.place, minute: time.floor_mod(24 * 60) })
    }
  }

  cells
}

fn may_pass(plan: Plan, track: Int, train: Int) -> Bool {
  if track % 2 == 1 { return false }
  room = plan.line.places[track / 2].loop_length else return false
  plan.special.length <= room and plan.trains[train].length <= room
}

fn judge(plan: Plan, chart: Map<Cell, List<Int>>, take calls: List<Call>, waiting: Int) -> Trial {
  var blockers = Set<Int>(), overlap = 0
  for cell in cells_held(calls, plan.margin) {
    there = chart.get(cell) else continue
    passable = there.filter(train => may_pass(plan, cell.track, train))
    overlap += there.size - passable.size + Int(Set.of(passable).size >= 2)
    if passable.size < there.size or Set.of(there).size >= 2 { blockers.extend(there) }
  }

  Trial { departure: calls[0].depart, waiting, calls, blockers, overlap }
}

fn keeps_promises(plan: Plan, calls: [Call]) -> Bool {
  for index, stage in plan.special.route {
    call = calls[index]
    if stage.arrive is some(period) and not (period.earliest <= call.arrive <= period.latest) {
      return false
    }

    if stage.depart is some(period) and not (period.earliest <= call.depart <= period.latest) {
      return false
    }
  }

  true
}

// Every departure in the window, with every pattern of waits that keeps the promises.
pub fn all_trials(plan: Plan) -> List<Trial> {
  var chart = Map<Cell, List<Int>>()
  for index, train in plan.trains {
    for cell in cells_held(train.calls, plan.margin) { chart.get_or_insert(cell, []).push(index) }
  }

  special = plan.special
  first = special.route[0]
  var runs = List<(List<Call>, Int)>()
  for depart in special.window.earliest..=special.window.latest {
    runs.push(([Call { place: first.place, arrive: depart - first.stop - first.water, depart }], 0))
  }

  for index in 1..special.route.size {
    stage = special.route[index]
    limit = special.own_limits[stage.place] else special.max_wait
    var longer = List<(List<Call>, Int)>()
    for (calls, waiting) in runs {
      arrive = calls[index - 1].depart + stage.run
      for wait in 0..=if index == special.route.size - 1 { 0 } else { limit } {
        depart = arrive + stage.stop + stage.water + wait
        longer.push((calls + [Call { place: stage.place, arrive, depart }], waiting + wait))
      }
    }

    runs = longer
  }

  runs.retain(((calls, _)) => keeps_promises(plan, calls))
  runs.map(((calls, waiting)) => judge(plan, chart, calls, waiting))
}
