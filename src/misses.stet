// Chooses the nearest misses. Of those that the same trains block, only the nearest is kept.
import ./clock { Time }
import ./course { Leg }
import ./railway { Plan }
import ./search { Choices }
import ./timing { Timing }
import ./trails { Trail }

// A timing that doesn't work. `overlap` is the minutes by which it runs into bookings.
pub data Miss { timing: Timing, overlap: Int }

// The nearer of two misses has the lower rank: by overlap, disruption, waiting and then departure.
type Rank = (Int, Int, Int, Time)

// It usually takes about this many departures to find one more set of trains.
const departures_per_miss = 8

// Returns up to `count` misses, with the nearest first.
pub fn nearest(plan: Plan, legs: [Leg], count: Size) -> List<Miss> {
  proved require course.are_legs_of(plan, legs) and course.keeps_wait_limits(legs, plan.special)

  choices = search.best_by_departure(plan.special, legs)
  window = plan.special.window
  var trail = Trail.new(plan), groups = Groups {}

  // Each round takes the departures with the next smallest overlaps.
  var tried = 0, done_up_to = -1
  while groups.ranks.size < count and tried < choices.overlaps.size {
    invariant trail.is_true(plan, legs, choices)

    lacking = min(count - groups.ranks.size, choices.overlaps.size)
    limit = nth_smallest(choices.overlaps, tried + (lacking + 1) * departures_per_miss)
    for minute, overlap in choices.overlaps {
      invariant trail.is_true(plan, legs, choices)

      if not (done_up_to < overlap <= limit) { continue }
      departure = window.earliest + minute
      trail.follow(plan, legs, choices, departure)
      if trail.blockers().all(word => word == 0) {
        panic("the search saw a conflict where there's none")
      }

      waiting = trail.waiting()
      disruption = (departure - window.wanted).abs() + waiting
      groups.add(trail.blockers(), (overlap, disruption, waiting, departure))
      tried += 1
    }

    done_up_to = limit
  }

  groups.ranks.sorted()
    .first_items(count)
    .map(((overlap, _, _, departure)) => { Miss { timing: choices.timing(departure), overlap } })
}

// Counts from 1, and returns the largest value if there are fewer than `n`.
simd fn nth_smallest(values: [Int], n: Int) -> Int {
  var low = 0, high = 0
  for value in values { high = max(high, value) }
  while low < high {
    middle = low + (high - low) / 2
    if values.count(value => value <= middle) >= n { high = middle } else { low = middle + 1 }
  }

  low
}

// Each set of blocking trains so far, end to end, with the rank of its nearest miss.
type Groups { sets: List<u64> = [], ranks: List<Rank> = [] }

fn Groups.add(edit self, blockers: [u64], rank: Rank) {
  for index in reverse 0..@ranks.size {
    first = index * blockers.size
    if @sets[first] == blockers[0] and @sets[first..first + blockers.size] == blockers {
      if rank < @ranks[index] { @ranks[index] = rank }
      return
    }
  }

  @sets.extend(blockers)
  @ranks.push(rank)
}
