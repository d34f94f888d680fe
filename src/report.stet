// Puts the advice into words.
import ./advice { Advice, Offer }
import ./clock { Time }
import ./conflicts { Conflict }
import ./graph
import ./misses { Miss }
import ./page { Page }
import ./promises
import ./railway { Call, Plan }
import ./rules
import ./timing { Timing }
import ./track { Stay }

// Passes the report to `print`, a piece at a time.
pub fn write<E>(plan: Plan, given: Advice, print: fn([u8]) fails E) fails E {
  claim if succeeds and given is :offers(offers) {
    every offer in offers { add_offer(offer: offer) returned _ }
  }

  claim before add_offer(_, _, shown, _) { given is :offers(offers) and offers.has(shown) }
  claim if succeeds and given is :misses(nearest) {
    every miss in nearest { write_miss(miss: miss) returned _ }
  }

  claim never uses add_conflict except [write_miss]

  var out = Page.new()
  add_heading(edit out, plan)
  match given {
    :offers(offers) => {
      name_width =
        page.widest(plan.special.route.map(stage => plan.line.places[stage.place].name[..]))
      for index, offer in offers {
        out.add("\n{index + 1}. ")
        add_offer(edit out, plan, offer, name_width)
        out.print_if_full(print)
      }

      out.add("\nTrain graph for timing 1\n")
      graph.draw(edit out, plan, offers[0].calls, print)
    }
    :misses(nearest) => {
      out.add("\nNo timing works. These are the nearest misses, and none of them is safe to run.\n")
      for index, miss in nearest {
        out.add("\n{index + 1}. ")
        write_miss(edit out, plan, miss, print)
      }
    }
  }

  out.print(print)
}

fn write_miss<E>(edit out: Page, plan: Plan, miss: Miss, print: fn([u8]) fails E) fails E {
  spec ours = miss.timing.calls(plan.special)

  // No train is blamed wrongly, and none is left out.
  claim before add_conflict(_, _, shown, conflict) {
    shown == ours and conflict.is_real(plan, ours)
  }

  claim if succeeds {
    every stage: Int, theirs: Stay {
      if rules.clash(plan, ours, stage, theirs) { has_written(stage, theirs) }
    }
  }

  calls = miss.timing.calls(plan.special)
  add_miss(edit out, plan, miss, calls)
  found = conflicts.find(plan, calls)
  for conflict in found {
    add_conflict(edit out, plan, calls, conflict)
    out.print_if_full(print)
  }
}

spec fn has_written(stage: Int, theirs: Stay) -> Bool {
  any add_conflict(_, _, _, conflict) returned _ {
    conflict.stage == stage and conflict.theirs == theirs
  }
}

fn minutes(count: Int) -> Text { count.with_noun("minute") }

fn place_name(plan: Plan, call: Call) -> Str { plan.line.places[call.place].name }

fn add_heading(edit out: Page, plan: Plan) {
  window = plan.special.window
  running = plan.timetable.trains.count(train => train.service is not :cancelled)
  trains = running.with_noun("regular train")
  out.add("{plan.special.name}, against {trains} with a margin of {minutes(plan.margin)}.\n")
  out.add("Tried {(window.latest - window.earliest + 1).with_noun("departure")} (")
  out.add_times(window.earliest, window.latest)
  out.add("), with waits of up to {minutes(plan.special.max_wait)} at each place")

  var separator: Str = ", but "
  for place, limit in plan.special.own_limits {
    own = limit else continue
    out.add(replace(edit separator, ", "))
    out.add("{own} at {plan.line.places[place].name}")
  }

  out.add(".\n")
  for promise in promises.of(plan.special.route) {
    out.add("Must {promise.describe(plan.line)}.\n")
  }

  for train in plan.timetable.trains {
    match train.service {
      :as_booked => {}
      :cut_short => {
        place = plan.line.places[train.last_place].name
        out.add("Supposing that {train.name} ends at {place} at {clock.text(train.last)}.\n")
      }
      :cancelled => out.add("Supposing that {train.name} is cancelled.\n")
    }
  }
}

fn add_departure(edit out: Page, plan: Plan, chosen: Timing) {
  out.add("Leave at ")
  out.add_time(chosen.departure)
  late = chosen.departure - plan.special.window.wanted
  if late == 0 {
    out.add(", as wanted")
  } else {
    out.add(", {minutes(late.abs())} {if late > 0 { "late" } else { "early" }}")
  }
}

simd fn add_offer(edit out: Page, plan: Plan, offer: Offer, name_width: Size) {
  add_departure(edit out, plan, offer.timing)
  waiting = offer.timing.waiting()
  out.add(
    if waiting == 0 { ", with no waiting.\n" } else { ", with {minutes(waiting)} of waiting.\n" }
  )
  out.add_padded("", 3 + name_width)
  out.add("  arr    dep\n")

  var meetings = List<Stay>()
  for stage, call in offer.calls {
    out.add("   ")
    out.add_padded(place_name(plan, call), name_width + 2)
    is_end = stage == 0 or stage == offer.calls.size - 1
    if is_end or call.arrive < call.depart { out.add_time(call.arrive) } else { out.add("pass ") }
    out.add("  ")
    out.add_time(call.depart)

    conflicts.find_meetings(plan, call, edit meetings)
    meetings.dedup_by(visit => visit.train)
    add_remarks(edit out, plan, stage, offer.timing.waits[stage], meetings)
    out.end_line()
  }
}

fn add_remarks(edit out: Page, plan: Plan, stage: Size, wait: Int, meetings: [Stay]) {
  here = plan.special.route[stage]
  var separator: Str = "  "
  for (word, count) in [("stop ", Int(here.stop)), ("water ", Int(here.water)), ("wait ", wait)] {
    if count == 0 { continue }
    out.add(replace(edit separator, ", "))
    out.add(word)
    out.add_number(count)
  }

  for visit in meetings {
    out.add(replace(edit separator, ", "))
    out.add("meets ")
    out.add(plan.timetable.trains[visit.train].name)
  }
}

fn add_miss(edit out: Page, plan: Plan, miss: Miss, calls: [Call]) {
  add_departure(edit out, plan, miss.timing)
  for stage, wait in miss.timing.waits {
    if wait == 0 { continue }
    out.add(", wait ")
    out.add_number(wait)
    out.add(" at ")
    out.add(place_name(plan, calls[stage]))
  }

  out.add(". It overlaps by {minutes(miss.overlap)}, and is blocked by:\n")
}

fn add_conflict(edit out: Page, plan: Plan, ours: [Call], conflict: Conflict) {
  train = plan.timetable.trains[conflict.theirs.train]
  call = ours[conflict.stage]
  out.add("   ")
  out.add(train.name)
  if conflict.kind is :section {
    next = ours[conflict.stage + 1]
    section = min(call.place, next.place)
    out.add(", ")
    out.add(plan.line.places[section + Int(conflict.theirs.is_up)].name)
    out.add(" to ")
    out.add(plan.line.places[section + 1 - Int(conflict.theirs.is_up)].name)
    add_both_times(edit out, conflict.theirs, call.depart, next.arrive)
    out.add(")\n")
    return
  }

  out.add(", at ")
  out.add(place_name(plan, call))
  add_both_times(edit out, conflict.theirs, call.arrive, call.depart)
  match plan.line.places[call.place].loop_length {
    none => out.add("): there's no loop\n")
    some(_) if conflict.kind is :loop_full => out.add("): that makes three trains at the loop\n")
    some(room) => {
      out.add("): a train of ")
      out.add_number(max(train.length, plan.special.length))
      out.add(" m won't fit the ")
      out.add_number(room)
      out.add(" m loop\n")
    }
  }
}

inline fn add_both_times(edit out: Page, theirs: Stay, from: Time, to: Time) {
  out.add(" ")
  out.add_times(theirs.start, theirs.end())
  out.add(" (special ")
  out.add_times(from, to)
}
