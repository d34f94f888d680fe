// Chooses the nearest misses. Of those that the same trains block, only the nearest is kept.
part proofs/misses

import ./bit_sets
import ./course { Leg }
import ./overlaps
import ./railway { Call, Plan }
import ./rules
import ./miss_search { Choices }
import ./timing { Timing }
import ./trails { Trail }

// A timing that doesn't work. `overlap` is the minutes by which it runs into bookings.
pub data Miss { timing: Timing, overlap: Int }

// The nearer of two misses has the lower rank. If they overlap as much, they're ranked like offers.
data Rank { overlap: Int, timing: timing.Rank }

Rank is Ordered

// It usually takes about this many departures to find one more set of trains.
const departures_per_miss = 8

// Whether the miss could be driven, and has the overlap that a plain count gives it.
pub spec fn Miss.is_true(self, plan: Plan, legs: [Leg]) -> Bool {
  @timing.is_allowed(plan.special) and @overlap == overlaps.total(legs, @timing.shifts(), 0)
}

// Whether some train blocks one of these timings and not the other.
pub spec fn are_blocked_differently(plan: Plan, one: Timing, other: Timing) -> Bool {
  every ours: List<Call>, others: List<Call> {
    if one.makes(plan.special, ours) and other.makes(plan.special, others) {
      any train: Int {
        rules.is_blocked_by(plan, ours, train) != rules.is_blocked_by(plan, others, train)
      }
    }
  }
}

spec fn are_blocked_alike(plan: Plan, one: Timing, other: Timing) -> Bool {
  every ours: List<Call>, others: List<Call>, train: Int {
    if one.makes(plan.special, ours) and other.makes(plan.special, others) {
      rules.is_blocked_by(plan, ours, train) == rules.is_blocked_by(plan, others, train)
    }
  }
}

// Whether the same trains block a miss that's as near, or the list is full of misses that are.
spec fn adds_nothing(plan: Plan, legs: [Leg], shown: [Miss], count: Int, other: Timing) -> Bool {
  overlap = overlaps.total(legs, other.shifts(), 0)
  (any miss in shown {
    miss.overlap <= overlap and are_blocked_alike(plan, miss.timing, other)
  }) or (shown.size == count and every miss in shown { miss.overlap <= overlap })
}

// Whether the misses are in order, no timing is nearer than the first, and no departure's best
// pattern of waits deserves a place among them.
pub spec fn are_nearest(plan: Plan, legs: [Leg], shown: [Miss], count: Int) -> Bool {
  opaque

  first = shown.first() else return false
  (every miss in shown { miss.is_true(plan, legs) })
    and (every j in 0..shown.size, i in 0..j { shown[i].overlap <= shown[j].overlap })
    and (every other: Timing {
      if other.is_allowed(plan.special) { first.overlap <= overlaps.total(legs, other.shifts(), 0) }
    })
    and any best: Choices {
      best.are_best(plan.special, legs) and every other: Timing {
        if other.is_allowed(plan.special) and best.leads_to(other) {
          adds_nothing(plan, legs, shown, count, other)
        }
      }
    }
}

// Returns up to `count` misses, with the nearest first.
pub fn nearest(plan: Plan, legs: [Leg], count: Size) -> List<Miss> {
  proved require course.are_legs_of(plan, legs)
  proved require count > 0
  claim 1 <= result.size <= count and every miss in result { miss.is_true(plan, legs) }
  claim are_nearest(plan, legs, result, count)
  claim every j in 0..result.size, i in 0..j {
    are_blocked_differently(plan, result[i].timing, result[j].timing)
  }

  choices = miss_search.best_by_departure(plan.special, legs)
  ranks = nearest_ranks(plan, legs, choices, count)
  found =
    ranks.map(rank => Miss { timing: choices.timing(rank.timing.departure), overlap: rank.overlap })
  proof ranks_make_misses(plan, legs, choices, ranks, found)
  proof none_is_left_out(plan, legs, choices, ranks, found, count)
  found
}

fn nearest_ranks(plan: Plan, legs: [Leg], choices: Choices, count: Size) -> List<Rank> {
  proved require course.are_legs_of(plan, legs)
    and choices.are_best(plan.special, legs)
    and count > 0
  claim 1 <= result.size <= count and are_distinct_misses(plan, legs, choices, result)
  claim every j in 0..result.size, i in 0..j { result[i] <= result[j] }

  // A departure is only left out if the same trains block a nearer one, or the list is full.
  claim every minute in 0..choices.overlaps.size {
    is_covered(plan, legs, choices, result, minute)
      or (result.size == count
        and result[count - 1].parts() <= rank_at(plan, legs, choices, minute))
  }

  var trail = Trail.new(plan), groups = Groups { words: trail.words }

  // Each round takes the departures with the next smallest overlaps.
  var tried = 0, done_up_to = -1
  while groups.ranks.size < count and tried < choices.overlaps.size {
    invariant trail.is_true(plan, legs, choices) and groups.is_true(plan, legs, choices)
    invariant tried == count_up_to(choices.overlaps, done_up_to)
    invariant every rank in groups.ranks { rank.overlap <= done_up_to }

    lacking = min(count - groups.ranks.size, choices.overlaps.size)
    limit = nth_smallest(choices.overlaps, tried + (lacking + 1) * departures_per_miss)
    for minute, overlap in choices.overlaps {
      // Each departure leaves the trail and the groups blaming the right trains.
      invariant trail.is_true(plan, legs, choices) and groups.is_true(plan, legs, choices)
      invariant tried
        == count_up_to(choices.overlaps[..minute], limit)
          + count_up_to(choices.overlaps[minute..], done_up_to)
      invariant every at, other in choices.overlaps {
        if other <= (if at < minute { limit } else { done_up_to }) {
          is_covered(plan, legs, choices, groups.ranks, at)
        }
      }

      if not (done_up_to < overlap <= limit) { continue }
      groups.add_departure(edit trail, plan, legs, choices, minute)
      tried += 1
    }

    done_up_to = limit
  }

  spec unsorted = groups.ranks
  var ranks = groups.ranks.sorted()
  proof first_are_nearest(plan, legs, choices, unsorted, ranks, done_up_to, count)
  ranks.truncate(count)
  ranks
}

spec fn count_up_to(values: [Int], limit: Int) -> Int { values.count(value => value <= limit) }

// Counts from 1, and returns the largest value if there are fewer than `n`.
simd fn nth_smallest(values: [Int], n: Int) -> Int {
  claim count_up_to(values, result) >= min(n, values.size)

  var low = 0, high = 0
  for value in values { high = max(high, value) }
  while low < high {
    middle = low + (high - low) / 2
    if values.count(value => value <= middle) >= n { high = middle } else { low = middle + 1 }
  }

  low
}

// Each set of blocking trains so far, end to end, with the rank of its nearest miss.
type Groups { words: Size, sets: List<u64> = [], ranks: List<Rank> = [] }
  claim @sets.size == @ranks.size * @words

spec fn Groups.set(self, index: Int) -> [u64] { bit_sets.nth(@sets, @words, index) }

// Adds the departure that's so many minutes after the earliest.
inline fn Groups.add_departure(
  edit self,
  edit trail: Trail,
  plan: Plan,
  legs: [Leg],
  choices: Choices,
  minute: Size,
) {
  proved require course.are_legs_of(plan, legs) and choices.are_best(plan.special, legs)
  proved require trail.is_true(plan, legs, choices) and @is_true(plan, legs, choices)
  claim trail.is_true(plan, legs, choices) and @is_true(plan, legs, choices)
  claim every rank in @ranks {
    (old @ranks).has(rank) or rank.overlap == choices.overlaps[minute]
  }

  claim every at in 0..choices.overlaps.size {
    if at == minute or is_covered(plan, legs, choices, old @ranks, at) {
      is_covered(plan, legs, choices, @ranks, at)
    }
  }

  departure = choices.earliest + minute
  trail.follow(plan, legs, choices, departure)
  if trail.blockers().all(word => word == 0) {
    panic("the search saw a conflict where there's none")
  }

  rank = Rank {
    overlap: choices.overlaps[minute],
    timing: timing.Rank.new(plan.special, departure, trail.waiting()),
  }

  index = @add(trail.blockers(), rank)
  proof group_is_kept(plan, legs, choices, old self, self, index, trail.set(0), rank)
}

// Returns the position of the group that has these trains.
fn Groups.add(edit self, blockers: [u64], rank: Rank) -> Size {
  require blockers.size == @words
  claim @has_gained(old self, result, blockers, rank)

  for index in reverse 0..@ranks.size {
    invariant every later in index..@ranks.size { @set(later) != blockers }

    first = index * blockers.size
    if @sets[first] == blockers[0] and @sets[first..first + blockers.size] == blockers {
      if rank < @ranks[index] { @ranks[index] = rank }
      return index
    }
  }

  @sets.extend(blockers)
  @ranks.push(rank)

  @ranks.size - 1
}
