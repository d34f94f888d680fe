import ./conflicts
import ./model
import ./samples { any_plan, three_places }

fn search(plan: Plan) -> List<Candidate> { best_by_departure(plan, bookings.of(plan)) }

test "each departure gets the best of all its patterns" (_seed: u64) {
  (plan, listed) = any_plan()
  trials = model.all_trials(listed)
  candidates = search(plan)
  expect candidates.map(found => found.timing.departure)
    == Set.of(trials.map(trial => trial.departure)).keys()

  for found in candidates {
    rivals = trials.filter(trial => trial.departure == found.timing.departure)
    best = rivals.min_by(trial => (trial.overlap, trial.waiting)) else panic("there's no pattern")
    expect found.overlap == best.overlap and found.timing.waiting() == best.waiting
    expect found.timing.calls(plan.special) == best.calls
  }
}

test "the check blames the same trains as the model, for every timing" (_seed: u64) {
  (plan, listed) = any_plan()
  for trial in model.all_trials(listed) {
    blamed = conflicts.find(plan, trial.calls).map(conflict => Int(conflict.theirs.train))
    expect Set.of(blamed) == trial.blockers
  }
}

test "the special waits in the loop for a train that's coming the other way" {
  plan = three_places("train Up length 80; at C 12:05; at B 12:15; at A 12:25")
  expect search(plan)[60]
    == Candidate { timing: Timing { departure: 720, waits: [0, 8, 0] }, overlap: 0 }
}

test "a stop of more than a day meets every train that calls there" {
  request = "leave 12:00 window 12:00; wait 0; stop A 0; stop B 1439; water B 1439; stop C 0"
  plan = three_places("train Dawn length 80; at B 05:00", middle: "", special: request)
  expect search(plan)[0].overlap == 3
}
