import ./bookings
import ./conflicts
import ./model
import ./plain/bookings as plain_bookings
import ./plain/plan_file as plain_plan_file
import ./plain/search as plain_search
import ./plan_file
import ./railway { Plan }
import ./samples { any_plan, in_lines, three_places }

data Candidate { timing: Timing, overlap: Int }

fn candidates_in(plan: Plan, choices: Choices) -> List<Candidate> {
  List.filled_by(choices.overlaps.size, i => {
    chosen = choices.timing(choices.earliest + i)
    Candidate { timing: chosen, overlap: choices.overlaps[i] }
  })
}

// Searches both on a sheet, where the plan fits one, and in full. They have to agree.
fn search(plan: Plan) -> List<Candidate> {
  booked = bookings.of(plan)
  legs = course.legs(plan, booked)
  found = candidates_in(plan, best_by_departure(plan.special, legs))
  expect found == candidates_in(plan, search_in_full(plan.special, legs))
  found
}

test "each departure gets the best of all its patterns" (_seed: u64) {
  (plan, listed) = any_plan(each(samples.Terms.all))
  trials = model.all_trials(listed)
  candidates = search(plan)
  expect candidates.map(found => found.timing.departure)
    == Set.of(trials.map(trial => trial.departure)).keys()

  for found in candidates {
    rivals = trials.filter(trial => trial.departure == found.timing.departure)
    best = rivals.min_by(trial => (trial.overlap, trial.waiting)) else panic("there's no pattern")
    expect found.overlap == best.overlap and found.timing.waiting() == best.waiting
    expect found.timing.calls(plan.special) == best.calls
  }
}

test "each departure of a busy plan gets the plain version's pattern" (_seed: u64) {
  set_time_limit(120s)
  text = samples.with_any(each(samples.Terms.all), samples.any_busy_plan_text())

  // A timing that's a day past the window's opening may have its times taken for another day's.
  listed = plain_plan_file.read(text) catch refusal {
    expect refusal.message.contains("even with no other trains")
    expect (samples.report_on(plan_file.read(text)) catch e { e.message }) == refusal.message
    return
  }

  expect search(plan_file.read(text)).map(found => (found.timing, found.overlap))
    == plain_search.best_by_departure(listed, plain_bookings.of(listed))
      .map(found => (found.timing, found.overlap))
}

test "the longest wait that fits on a sheet is found, and so are longer ones" {
  wait = each(89, 90, 165, 166, 167)
  request = "leave 12:00 window 12:00-14:40; wait {wait}; stop A 0; stop C 0"
  slow = "train Slow length 50; at B 12:00; at C 12:50"
  later = "train Later length 50; at B 11:00; at C 16:00"
  found = search(three_places("{slow}; {later}", special: request))
  for best in found {
    needed = 953 - best.timing.departure
    if needed <= wait { expect best.timing.waits[1] == needed and best.overlap == 0 }
    if needed > wait { expect best.overlap > 0 }
  }
}

test "overlaps that are too large for a sheet are still exact" {
  count = each(100, 7000)
  trains = "train Stabled length 50; at A 12:00-11:59;".repeat(count)
  request = "leave 12:00 window 12:00; wait 0; stop A 1400; stop B 0"
  expect search(three_places(trains, special: request))[0].overlap == count * 1403
}

test "the check blames the same trains as the model, for every timing" (_seed: u64) {
  (plan, listed) = any_plan()
  for trial in model.all_trials(listed) {
    blamed = conflicts.find(plan, trial.calls).map(conflict => Int(conflict.theirs.train))
    expect Set.of(blamed) == trial.blockers
  }
}

test "the special waits in the loop for a train that's coming the other way" {
  plan = three_places("train Up length 80; at C 12:05; at B 12:15; at A 12:25")
  expect search(plan)[60]
    == Candidate { timing: Timing { departure: 720, waits: [0, 8, 0] }, overlap: 0 }
}

test "a stop of more than a day meets every train that calls there" {
  request = "leave 12:00 window 12:00; wait 0; stop A 0; stop B 1439; water B 1439; stop C 0"
  plan = three_places("train Dawn length 80; at B 05:00", middle: "", special: request)
  expect search(plan)[0].overlap == 3
}

test "a minute is told from the same one a day later, while a promise is still to be kept" {
  set_time_limit(120s)
  window = each("12:00-11:59", "12:01-12:00")
  promise = each("depart 12:00-11:00", "arrive 20:00", "arrive 12:15-12:14; depart 18:00-23:00")
  text = in_lines("""
    margin 3; place A siding; section 10; place B siding; section 10; place C siding
    train Digger length 50; at B 12:05; at C 11:50; train Dawn length 50; at B 05:00-06:00
    special Wedding length 100; leave 12:00 window {window}; wait 1439
    stop A 0; stop B {each(0, 1430)}; stop C 0; {promise}; stop B 0
    """)
  listed = plain_plan_file.read(text)
  expect search(plan_file.read(text)).map(found => (found.timing, found.overlap))
    == plain_search.best_by_departure(listed, plain_bookings.of(listed))
      .map(found => (found.timing, found.overlap))
}
