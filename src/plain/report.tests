// Puts the plain version's advice into words.
import unicode
import ./advice { Advice, Miss, Offer }
import ../clock
import ./conflicts { Conflict, Stay, stay_after, stay_at }
import ./graph
import ../railway { Call }
import ./timetable { Plan }
import ../timing { Timing }

pub fn text(plan: Plan, given: Advice) -> Text {
  var out = heading(plan)
  for stage in plan.special.route {
    for (words, promise) in [("arrive at", stage.arrive), ("depart from", stage.depart)] {
      period = promise else continue
      range = times(Stay { from: period.earliest, to: period.latest })
      out.add("Must {words} {plan.line.places[stage.place].name} {range}.\n")
    }
  }

  if plan.supposition is some(words) { out.add("Supposing that {words}.\n") }
  match given {
    :offers(offers) => {
      for index, offer in offers { out.add("\n{index + 1}. {describe_offer(plan, offer)}") }
      out.add("\nTrain graph for timing 1\n{graph.draw(plan, offers[0].calls)}")
    }
    :misses(misses) => {
      out.add("\nNo timing works. These are the nearest misses, and none of them is safe to run.\n")
      for index, miss in misses { out.add("\n{index + 1}. {describe_miss(plan, miss)}") }
    }
  }

  out
}

fn minutes(count: Int) -> Text { count.with_noun("minute") }

fn place_name(plan: Plan, call: Call) -> Str { plan.line.places[call.place].name }

fn heading(plan: Plan) -> Text {
  window = plan.special.window
  departures = (window.latest - window.earliest + 1).with_noun("departure")
  range = times(Stay { from: window.earliest, to: window.latest })
  var limits = List<Text>()
  for index, place in plan.line.places {
    if plan.special.own_limits[index] is some(own) { limits.push("{own} at {place.name}") }
  }

  but = if limits.is_empty() { "" } else { ", but {limits.join(", ")}" }
  """
    {plan.special.name}, against {plan.trains.size.with_noun("regular train")} with a margin of {minutes(plan.margin)}.
    Tried {departures} ({range}), with waits of up to {minutes(plan.special.max_wait)} at each place{but}.

    """
}

fn times(stay: Stay) -> Text {
  if stay.from == stay.to { return clock.text(stay.from) }
  "{clock.text(stay.from)}-{clock.text(stay.to)}"
}

fn describe_departure(plan: Plan, chosen: Timing) -> Text {
  late = chosen.departure - plan.special.window.wanted
  how = if late == 0 {
    "as wanted"
  } else {
    "{minutes(late.abs())} {if late > 0 { "late" } else { "early" }}"
  }

  "Leave at {clock.text(chosen.departure)}, {how}"
}

fn describe_offer(plan: Plan, offer: Offer) -> Text {
  waiting = offer.timing.waiting()
  waits = if waiting == 0 { "no waiting" } else { "{minutes(waiting)} of waiting" }
  var out = "{describe_departure(plan, offer.timing)}, with {waits}.\n"

  var rows: List<List<Text>> = [["", "arr", "dep"]]
  for stage, call in offer.calls {
    arrive = if call.arrive == call.depart { "pass" } else { clock.text(call.arrive) }
    is_end = stage == 0 or stage == offer.calls.size - 1
    rows.push([
      place_name(plan, call),
      if is_end { clock.text(call.arrive) } else { arrive },
      clock.text(call.depart),
      remarks(plan, offer, stage).join(", "),
    ])
  }

  for line in unicode.format_table(rows, []).lines() { out.add("   {line.trim_end()}\n") }
  out
}

fn remarks(plan: Plan, offer: Offer, stage: Size) -> List<Text> {
  here = plan.special.route[stage]
  var notes = List<Text>()
  if here.stop > 0 { notes.push("stop {here.stop}") }
  if here.water > 0 { notes.push("water {here.water}") }
  if offer.timing.waits[stage] > 0 { notes.push("wait {offer.timing.waits[stage]}") }
  for train in plan.trains {
    if train.calls.any(call => conflicts.is_meeting(plan, offer.calls[stage], call)) {
      notes.push("meets {train.name}")
    }
  }

  notes
}

fn describe_miss(plan: Plan, miss: Miss) -> Text {
  var out = describe_departure(plan, miss.timing)
  for stage, wait in miss.timing.waits {
    if wait > 0 {
      out.add(", wait {wait} at {place_name(plan, miss.calls[stage])}")
    }
  }

  out.add(". It overlaps by {minutes(miss.overlap)}, and is blocked by:\n")
  for conflict in miss.conflicts {
    out.add("   {describe_conflict(plan, miss.calls, conflict)}\n")
  }

  out
}

fn describe_conflict(plan: Plan, ours: [Call], conflict: Conflict) -> Text {
  train = plan.trains[conflict.train]
  call = train.calls[conflict.call]
  if conflict.kind is :section {
    section = "{place_name(plan, call)} to {place_name(plan, train.calls[conflict.call + 1])}"
    theirs = times(stay_after(train.calls, conflict.call))
    needed = times(stay_after(ours, conflict.stage))
    return "{train.name}, {section} {theirs} (special {needed})"
  }

  reason = match plan.line.places[call.place].loop_length {
    none => "there's no loop"
    some(_) if conflict.kind is :loop_full => "that makes three trains at the loop"
    some(room) =>
      "a train of {max(train.length, plan.special.length)} m won't fit the {room} m loop"
  }

  needed = times(stay_at(ours[conflict.stage]))
  "{train.name}, at {place_name(plan, call)} {times(stay_at(call))} (special {needed}): {reason}"
}
