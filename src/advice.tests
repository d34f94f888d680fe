import ./model
import ./samples { any_plan, three_places }

fn offers_for(plan: Plan, count: Count = 99) -> List<Offer> {
  if advise(plan, count) is :offers(offers) { offers } else { [] }
}

fn blamed_for(plan: Plan, miss: Miss) -> List<Int> {
  conflicts.find(plan, miss.timing.calls(plan.special)).map(conflict => Int(conflict.theirs.train))
}

fn departures(offers: [Offer]) -> List<Text> {
  offers.map(offer => clock.text(offer.calls[0].depart))
}

test "a timing is offered if any works, and the first is the least disruptive" (_seed: u64) {
  (plan, listed) = any_plan(each(samples.Terms.all))
  trials = model.all_trials(listed)
  workable = trials.filter(trial => trial.blockers.is_empty())
  loss = workable.map(trial => (trial.departure - plan.special.window.wanted).abs() + trial.waiting)
  match advise(plan, 3) {
    :offers(offers) => {
      expect 1 <= offers.size <= 3
      expect offers.all(offer => workable.any(trial => trial.calls == offer.calls))
      expect offers[0].timing.rank(plan.special).disruption == loss.min()
      expect offers.map(offer => offer.timing.rank(plan.special).disruption).is_sorted()
    }
    :misses(nearest) => {
      expect workable.is_empty() and 1 <= nearest.size <= 3
      expect nearest[0].overlap == trials.map(trial => trial.overlap).min()
      for miss in nearest {
        calls = miss.timing.calls(plan.special)
        trial = trials.first_where(each => each.calls == calls) else panic("it isn't a timing")
        expect Set.of(blamed_for(plan, miss)) == trial.blockers
      }
    }
  }
}

// Where a train is along the line, in half minutes: 2p at place p, and odd in a section.
fn position(calls: [Call], half_minute: Int) -> Int? {
  next = try calls.find_where(call => half_minute <= 2 * call.depart)
  if half_minute >= 2 * calls[next].arrive { return 2 * calls[next].place }
  (try calls.get(next - 1)).place + calls[next].place
}

// This knows nothing of margins or bookings. It drives the trains, and watches for a crash.
test "an offered special never touches another train, except beside it in a loop" (_seed: u64) {
  (plan, listed) = any_plan(each(samples.Terms.all))
  for offer in offers_for(plan) {
    for now in 2 * offer.calls[0].arrive..=2 * offer.calls[offer.calls.size - 1].depart {
      here = position(offer.calls, now) else panic("the special has vanished")
      beside = listed.trains.filter(train => [-2880, 0, 2880].any(shift => {
        position(train.calls, now + shift) == here
      }))

      if beside.is_empty() { continue }
      expect here % 2 == 0 and beside.size == 1
      room = plan.line.places[here / 2].loop_length else 0
      expect room >= beside[0].length and room >= plan.special.length
    }
  }
}

test "on an empty line there's one offer, at the wanted time" {
  expect departures(offers_for(three_places(""))) == ["12:00"]
}

test "each gap is offered once, and of two as good the earlier is first" {
  plan = three_places("train Goods length 50; at A 12:00; at B 12:10")
  expect departures(offers_for(plan)) == ["11:47", "12:13"]
  expect departures(offers_for(plan, 1)) == ["11:47"]
}

test "leaving later is preferred to waiting as long" {
  plan = three_places("train Down length 50; at B 12:05; at C 12:15")
  expect offers_for(plan)[0].timing == Timing { departure: 728, waits: [0, 0, 0] }
}

test "each set of blocking trains is named once, nearest first" {
  trains =
    "train One length 50; at A 11:50; at B 12:00; train Two length 50; at A 12:14; at B 12:24"
  plan = three_places(trains, special: "leave 12:00 window 11:58-12:06; wait 0; stop A 0; stop B 0")
  :misses(nearest) = advise(plan, 9) else panic("the gap is two minutes too short")
  expect nearest.map(miss => (miss.timing.departure, miss.overlap))
    == [(721, 2), (722, 2), (723, 2)]
  expect nearest.map(miss => blamed_for(plan, miss)) == [[0], [0, 1], [1]]
}

test "misses are told apart by trains past the 64th" {
  var trains = ""
  for number in 0..130 {
    trains.add("train T{number} length 50; at A {clock.text(4 * number)};")
  }

  request = "leave 04:00 window 00:00-08:36; wait 0; stop A 0; stop B 0"
  plan = three_places(trains, special: request)
  :misses(nearest) = advise(plan, 999) else panic("A is never free")
  expect nearest.size == 259
  expect Set.of(nearest.map(miss => blamed_for(plan, miss))).size == 259
}
