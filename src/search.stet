// Finds the pattern of waits with the least overlap, for every departure.
//
// There are too many patterns to try one by one. So the route is worked through from its end,
// keeping the best way to go on from each stage at each minute of the day.
import ./clock { Minutes, Time, day }
import ./course { Leg }
import ./railway { Special }
import ./sheet
import ./spans { Booked }
import ./timing { Timing }

// Each table has a day's choices for each stage, from the last stage to the first.
type Table = targets(List<u8>) | waits(List<u16>)

// Each departure gets the least overlap, and then the least waiting. If there's still a choice, it
// runs on as far as it can before it waits.
pub type Choices {
  pub readonly overlaps: List<Int>,  // for each minute of the window, and 0 if the timing works
  stages: Size,
  table: Table,
}

pub fn best_by_departure(special: Special, legs: [Leg]) -> Choices {
  if not sheet.can_search(legs) { return search_in_full(special, legs) }
  var targets = List<u8>()
  overlaps = sheet.search(legs, special.window.earliest, special.window.latest, edit targets)
  Choices { overlaps, stages: legs.size, table: :targets(targets) }
}

// How long to wait at a stage, if the shift on arrival is this time of day.
pub inline fn Choices.wait(self, stage: Size, shift: Minutes) -> Minutes {
  first = (@stages - 1 - stage) * day
  match @table {
    :targets(targets) => targets[first + sheet.cell(shift)] - shift % sheet.rows
    :waits(waits) => waits[first + shift]
  }
}

pub fn Choices.timing(self, departure: Time) -> Timing {
  var shift = clock.time_of_day(departure)
  waits = List.filled_by(@stages, stage => {
    wait = @wait(stage, shift)
    shift = clock.later(shift, wait)
    wait
  })

  Timing { departure, waits }
}

// The search for what doesn't fit on a sheet: waits of many hours, and holds of over a day.
fn search_in_full(special: Special, legs: [Leg]) -> Choices {
  // A cost is the minutes of waiting, plus this for each minute of overlap. That's more than all
  // the waits together, so that no saving in them makes up for a conflict.
  weight = legs.size * special.max_wait + 1

  var costs = List.filled(day, 0), waits = List<u16>()
  for leg in reverse legs {
    if leg.section is some(section) {
      booked = running_totals(section, leg.depart)
      for shift in 0..day {
        costs[shift] += (booked[shift + leg.run] - booked[shift]) * weight
      }
    }

    costs = choose_waits(leg, costs, weight, edit waits)
  }

  window = special.window
  overlaps = List.filled_by(
    window.latest - window.earliest + 1,
    i => costs[clock.time_of_day(window.earliest + i)] / weight,
  )

  Choices { overlaps, stages: legs.size, table: :waits(waits) }
}

// Returns the cost of arriving with each shift, given that of leaving, and adds the waits it chose.
simd fn choose_waits(leg: Leg, leaving: [Int], weight: Int, edit waits: List<u16>) -> List<Int> {
  booked = running_totals(leg.place, leg.arrive)
  onward = List.filled_by(day + leg.longest_wait, shift => shift + leaving[shift % day])
  var costs = List.filled(day, Int.max_value()), chosen = List.filled(day, u16(0))

  // With this wait or more, the place is held all day, and so the overlap stops growing.
  all_day = (day - leg.stay).clamp(0, leg.longest_wait + 1)
  if all_day > 0 {
    held = List.filled_by(day + all_day - 1, at => onward[at] + booked[at + leg.stay] * weight)
    for shift, best in least_of_each(held, all_day) {
      costs[shift] = held[best] - booked[shift] * weight - shift
      chosen[shift] = u16(best - shift)
    }
  }

  if all_day <= leg.longest_wait {
    for shift, best in least_of_each(onward[all_day..], leg.longest_wait + 1 - all_day) {
      cost = onward[all_day + best] + booked[day] * weight - shift
      if cost < costs[shift] {
        (costs[shift], chosen[shift]) = (cost, u16(all_day + best - shift))
      }
    }
  }

  waits.extend(chosen)
  costs
}

// Item i is the position of the first of the least values in values[i..i + width].
fn least_of_each(values: [Int], width: Size) -> List<Size> {
  var found = List<Size>(), rising = List<Size>(), oldest: Size = 0
  for at, value in values {
    while rising.size > oldest and values[rising[rising.size - 1]] > value { rising.pop() }
    rising.push(at)
    if rising[oldest] <= at - width { oldest += 1 }
    if at + 1 >= width { found.push(rising[oldest]) }
  }

  found
}

// Item t is the minutes that are booked from `origin` until t minutes later, for up to two days.
fn running_totals(booked: Booked, origin: Time) -> List<Int> {
  var changes = List.filled(2 * day, 0), count = 0
  for span in booked.spans() {
    start = clock.time_of_day(span.start - origin)
    changes[start] += 1
    changes[start + span.length] -= 1
  }

  // What runs on past the end of the day is there at its start too.
  count = changes[..day].sum()
  var totals = List.filled(2 * day + 1, 0)
  for minute in 0..day {
    count += changes[minute] + changes[day + minute]
    totals[minute + 1] = totals[minute] + count
  }

  for minute in 1..=day { totals[day + minute] = totals[day] + totals[minute] }
  totals
}
