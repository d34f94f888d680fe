// Puts the advice into words.
import unicode
import ./advice { Advice, Offer }
import ./clock { Time }
import ./conflicts { Conflict }
import ./graph
import ./misses { Miss }
import ./railway { Call, Plan }
import ./timing { Timing }
import ./track { Stay }

pub fn text(plan: Plan, given: Advice) -> Text {
  var out = heading(plan)
  match given {
    :offers(offers) => {
      for index, offer in offers { out.add("\n{index + 1}. {describe_offer(plan, offer)}") }
      out.add("\nTrain graph for timing 1\n{graph.draw(plan, offers[0].calls)}")
    }
    :misses(nearest) => {
      out.add("\nNo timing works. These are the nearest misses, and none of them is safe to run.\n")
      for index, miss in nearest { out.add("\n{index + 1}. {describe_miss(plan, miss)}") }
    }
  }

  out
}

fn minutes(count: Int) -> Text { count.with_noun("minute") }

fn place_name(plan: Plan, call: Call) -> Str { plan.line.places[call.place].name }

fn heading(plan: Plan) -> Text {
  window = plan.special.window
  departures = (window.latest - window.earliest + 1).with_noun("departure")
  range = times(window.earliest, window.latest)
  """
    {plan.special.name}, against {plan.trains.size.with_noun("regular train")} with a margin of {minutes(plan.margin)}.
    Tried {departures} ({range}), with waits of up to {minutes(plan.special.max_wait)} at each place.

    """
}

fn times(from: Time, to: Time) -> Text {
  if from == to { return clock.text(from) }
  "{clock.text(from)}-{clock.text(to)}"
}

fn describe_departure(plan: Plan, chosen: Timing) -> Text {
  late = chosen.departure - plan.special.window.wanted
  how = if late == 0 {
    "as wanted"
  } else {
    "{minutes(late.abs())} {if late > 0 { "late" } else { "early" }}"
  }

  "Leave at {clock.text(chosen.departure)}, {how}"
}

fn describe_offer(plan: Plan, offer: Offer) -> Text {
  waiting = offer.timing.waiting()
  waits = if waiting == 0 { "no waiting" } else { "{minutes(waiting)} of waiting" }
  var out = "{describe_departure(plan, offer.timing)}, with {waits}.\n"

  var rows: List<List<Text>> = [["", "arr", "dep"]]
  for stage, call in offer.calls {
    arrive = if call.arrive == call.depart { "pass" } else { clock.text(call.arrive) }
    is_end = stage == 0 or stage == offer.calls.size - 1
    rows.push([
      place_name(plan, call),
      if is_end { clock.text(call.arrive) } else { arrive },
      clock.text(call.depart),
      remarks(plan, offer, stage).join(", "),
    ])
  }

  for line in unicode.format_table(rows, []).lines() { out.add("   {line.trim_end()}\n") }
  out
}

fn remarks(plan: Plan, offer: Offer, stage: Size) -> List<Text> {
  here = plan.special.route[stage]
  var notes = List<Text>()
  if here.stop > 0 { notes.push("stop {here.stop}") }
  if here.water > 0 { notes.push("water {here.water}") }
  if offer.timing.waits[stage] > 0 { notes.push("wait {offer.timing.waits[stage]}") }

  var meetings = List<Stay>()
  conflicts.find_meetings(plan, offer.calls[stage], edit meetings)
  meetings.dedup_by(visit => visit.train)
  for visit in meetings { notes.push("meets {plan.trains[visit.train].name}") }
  notes
}

fn describe_miss(plan: Plan, miss: Miss) -> Text {
  calls = miss.timing.calls(plan.special)
  var out = describe_departure(plan, miss.timing)
  for stage, wait in miss.timing.waits {
    if wait > 0 { out.add(", wait {wait} at {place_name(plan, calls[stage])}") }
  }

  out.add(". It overlaps by {minutes(miss.overlap)}, and is blocked by:\n")
  for conflict in conflicts.find(plan, calls) {
    out.add("   {describe_conflict(plan, calls, conflict)}\n")
  }

  out
}

fn describe_conflict(plan: Plan, ours: [Call], conflict: Conflict) -> Text {
  train = plan.trains[conflict.theirs.train]
  call = ours[conflict.stage]
  theirs = times(conflict.theirs.start, conflict.theirs.end())
  if conflict.kind is :section {
    next = ours[conflict.stage + 1]
    is_same_way = conflict.theirs.is_up == (next.place < call.place)
    (from, to) = if is_same_way { (call, next) } else { (next, call) }
    section = "{place_name(plan, from)} to {place_name(plan, to)}"
    return "{train.name}, {section} {theirs} (special {times(call.depart, next.arrive)})"
  }

  reason = match plan.line.places[call.place].loop_length {
    none => "there's no loop"
    some(_) if conflict.kind is :loop_full => "that makes three trains at the loop"
    some(room) =>
      "a train of {max(train.length, plan.special.length)} m won't fit the {room} m loop"
  }

  needed = times(call.arrive, call.depart)
  "{train.name}, at {place_name(plan, call)} {theirs} (special {needed}): {reason}"
}
