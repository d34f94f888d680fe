import ./bookings
import ./model
import ./railway { Plan }
import ./samples { any_plan, three_places }

fn timings_for(plan: Plan) -> List<Timing> {
  best_timings(plan.special, course.legs(plan, bookings.of(plan)))
}

test "each timing works, and waits least for its departure" (_seed: u64) {
  (plan, listed) = any_plan(each(samples.Terms.all))
  workable = model.all_trials(listed).filter(trial => trial.blockers.is_empty())
  found = timings_for(plan)
  expect found.is_empty() == workable.is_empty()
  for chosen in found {
    rivals = workable.filter(trial => trial.departure == chosen.departure)
    expect rivals.min_by(trial => trial.waiting)?.calls == chosen.calls(plan.special)
  }
}

test "the special waits overnight if that's the only way through" {
  blocked = "train Digger length 50; at B 12:05; at C 11:50"
  request = "leave 12:00 window 12:00; wait {each(1423, 1439)}; stop A 0; stop C 0"
  expect timings_for(three_places(blocked, margin: 1, special: request))
    == [Timing { departure: 720, waits: [0, 1421, 0] }]
}

test "the search for offers ends if a section or a place is never free" {
  blocked = each("at B 12:05; at C 12:00", "at C 12:05-12:04")
  request = "leave 12:00 window 00:00-23:59; wait 1439; stop A 0; stop C 0"
  expect timings_for(three_places("train Digger length 50; {blocked}", special: request)) == []
}

test "the special waits on an empty line to keep a promise, as far along as it may" {
  request = "leave 12:00 window 12:00; wait 20; stop A 0; stop C 0; depart 12:45; stop A 0"
  expect timings_for(three_places("", special: request))
    == [Timing { departure: 720, waits: [0, 5, 20, 0, 0] }]
}

test "a better timing that breaks a promise doesn't hide another in its gap" {
  request = "leave 12:00 window 11:00-13:00; wait 0; stop A 0; stop C 0; arrive 11:00-12:00"
  plan = three_places("train Goods length 50; at A 12:00; at B 12:10", special: request)
  expect timings_for(plan) == [Timing { departure: 700, waits: [0, 0, 0] }]
}
