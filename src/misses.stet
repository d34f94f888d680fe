// Chooses the nearest misses. Of those that the same trains block, only the nearest is kept.
import ./bookings
import ./clock { Minutes, Time }
import ./conflicts
import ./course { Leg }
import ./railway { Call, Plan }
import ./search { Choices }
import ./spans
import ./timing { Timing }
import ./track { Stay }

// A timing that doesn't work. `overlap` is the minutes by which it runs into bookings.
pub data Miss { timing: Timing, overlap: Int }

// The nearer of two misses has the lower rank: by overlap, disruption, waiting and then departure.
type Rank = (Int, Int, Int, Time)

// It usually takes about this many departures to find one more set of trains.
const departures_per_miss = 8

// Returns up to `count` misses, with the nearest first.
pub fn nearest(plan: Plan, legs: [Leg], count: Size) -> List<Miss> {
  proved require course.keeps_wait_limits(legs, plan.special)

  choices = search.best_by_departure(plan.special, legs)
  window = plan.special.window
  var trail = Trail.new(plan), groups = Groups {}

  // Each round takes the departures with the next smallest overlaps.
  var tried = 0, done_up_to = -1
  while groups.ranks.size < count and tried < choices.overlaps.size {
    lacking = min(count - groups.ranks.size, choices.overlaps.size)
    limit = nth_smallest(choices.overlaps, tried + (lacking + 1) * departures_per_miss)
    for minute, overlap in choices.overlaps {
      if not (done_up_to < overlap <= limit) { continue }
      departure = window.earliest + minute
      trail.follow(plan, legs, choices, departure)
      if trail.blockers().all(word => word == 0) {
        panic("the search saw a conflict where there's none")
      }

      waiting = trail.waiting()
      disruption = (departure - window.wanted).abs() + waiting
      groups.add(trail.blockers(), (overlap, disruption, waiting, departure))
      tried += 1
    }

    done_up_to = limit
  }

  groups.ranks.sorted()
    .first_items(count)
    .map(((overlap, _, _, departure)) => { Miss { timing: choices.timing(departure), overlap } })
}

// Counts from 1, and returns the largest value if there are fewer than `n`.
simd fn nth_smallest(values: [Int], n: Int) -> Int {
  var low = 0, high = 0
  for value in values { high = max(high, value) }
  while low < high {
    middle = low + (high - low) / 2
    if values.count(value => value <= middle) >= n { high = middle } else { low = middle + 1 }
  }

  low
}

// Each set of blocking trains so far, end to end, with the rank of its nearest miss.
type Groups { sets: List<u64> = [], ranks: List<Rank> = [] }

fn Groups.add(edit self, blockers: [u64], rank: Rank) {
  for index in reverse 0..@ranks.size {
    first = index * blockers.size
    if @sets[first] == blockers[0] and @sets[first..first + blockers.size] == blockers {
      if rank < @ranks[index] { @ranks[index] = rank }
      return
    }
  }

  @sets.extend(blockers)
  @ranks.push(rank)
}

// The timing that was followed last. Departures that are close together soon wait for the same
// moment, and from there on they're the same, so only the stages before that are checked again.
type Trail {
  shifts: List<Time>,  // item s is on arrival at stage s, and so item s + 1 is on leaving it
  words: Size,         // in a set of trains, which has a bit for each
  sets: List<u64>,     // set s has the trains that are in the way from stage s on
  meetings: List<Stay> = [],
}

fn Trail.new(plan: Plan) -> Trail {
  words = plan.timetable.trains.size / 64 + 1
  Trail {
    shifts: List.filled(plan.special.route.size + 1, plan.special.window.earliest - 1),
    words,
    sets: List.filled((plan.special.route.size + 1) * words, 0),
  }
}

inline fn Trail.blockers(self) -> [u64] { @sets[..@words] }

inline fn Trail.waiting(self) -> Int { @shifts[@shifts.size - 1] - @shifts[0] }

simd fn Trail.follow(edit self, plan: Plan, legs: [Leg], choices: Choices, departure: Time) {
  var changed = 0, shift = departure, minute = clock.time_of_day(departure)
  while changed <= legs.size and @shifts[changed] != shift {
    @shifts[changed] = shift
    if changed < legs.size {
      wait = choices.wait(changed, minute)
      (shift, minute) = (shift + wait, clock.later(minute, wait))
    }

    changed += 1
  }

  words = @words
  for stage in reverse 0..min(changed, legs.size) {
    leg = legs[stage]
    waited = @shifts[stage + 1] - @shifts[stage]
    ours = Call {
      place: plan.special.route[stage].place,
      arrive: leg.arrive + @shifts[stage],
      depart: leg.depart + @shifts[stage + 1],
    }

    for word in stage * words..(stage + 1) * words { @sets[word] = @sets[word + words] }
    edit blockers = @sets[stage * words..(stage + 1) * words]
    if leg.section is some(section) {
      reach = ours.depart + plan.special.route[stage + 1].run
      conflicts.each_near(section.used, ours.depart, reach, plan.margin, run => {
        include(edit blockers, run.train)
      })
    }

    if not conflicts.loop_holds(plan, ours.place, plan.special.length) {
      gap = bookings.place_margin(plan)
      conflicts.each_near(
        plan.timetable.visits[ours.place],
        ours.arrive,
        ours.depart,
        gap,
        visit => { include(edit blockers, visit.train) },
      )
    } else if spans.room(leg.place, ours.arrive, leg.stay + waited) is :blocked(_) {
      conflicts.find_meetings(plan, ours, edit @meetings)
      for visit in @meetings {
        if conflicts.fault_in_meeting(plan, ours, visit, @meetings) is not none {
          include(edit blockers, visit.train)
        }
      }
    }
  }
}

inline fn include(edit trains: [u64], train: Size) { trains[train / 64] |= u64(1) << (train % 64) }
