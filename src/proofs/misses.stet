// Why the misses that are shown are the nearest for their trains.
part of misses

spec fn Rank.parts(self) -> (Int, Int, Int, Int) {
  (@overlap, @timing.disruption, @timing.waiting, @timing.departure)
}

// The rank of the timing that's chosen for so many minutes after the earliest departure.
spec fn rank_at(plan: Plan, legs: [Leg], choices: Choices, minute: Int) -> (Int, Int, Int, Int) {
  opaque

  departure = choices.earliest + minute
  waiting = choices.shift_at(departure, legs.size) - departure
  overlap = choices.overlaps.get(minute) else 0
  (overlap, rules.rank(plan.special, departure, waiting).0, waiting, departure)
}

spec fn is_a_miss(plan: Plan, legs: [Leg], choices: Choices, rank: Rank) -> Bool {
  minute = rank.timing.departure - choices.earliest
  0 <= minute < choices.overlaps.size and rank.parts() == rank_at(plan, legs, choices, minute)
}

spec fn have_same_trains(plan: Plan, legs: [Leg], choices: Choices, one: Int, other: Int) -> Bool {
  every train: Int {
    trails.blames(plan, legs, choices, one, train)
      == trails.blames(plan, legs, choices, other, train)
  }
}

spec fn are_distinct_misses(plan: Plan, legs: [Leg], choices: Choices, ranks: [Rank]) -> Bool {
  (every rank in ranks { is_a_miss(plan, legs, choices, rank) })
    and every j in 0..ranks.size, i in 0..j {
      not have_same_trains(
        plan,
        legs,
        choices,
        ranks[i].timing.departure,
        ranks[j].timing.departure,
      )
    }
}

// Whether a miss that's as near as this minute's is blocked by the same trains.
spec fn is_covered(plan: Plan, legs: [Leg], choices: Choices, ranks: [Rank], minute: Int) -> Bool {
  opaque

  any rank in ranks {
    rank.parts() <= rank_at(plan, legs, choices, minute)
      and have_same_trains(plan, legs, choices, rank.timing.departure, choices.earliest + minute)
  }
}

spec fn is_set_for(plan: Plan, legs: [Leg], choices: Choices, set: [u64], departure: Int) -> Bool {
  every train: Int {
    bit_sets.has(set, train) == trails.blames(plan, legs, choices, departure, train)
  }
}

spec fn Groups.is_true(self, plan: Plan, legs: [Leg], choices: Choices) -> Bool {
  opaque

  are_distinct_misses(plan, legs, choices, @ranks) and every index, rank in @ranks {
    is_set_for(plan, legs, choices, @set(index), rank.timing.departure)
  }
}

// Whether the group at `index` has these trains and the better rank, and no other has changed.
spec fn Groups.has_gained(self, before: Groups, index: Size, blockers: [u64], rank: Rank) -> Bool {
  size = before.ranks.size
  @set(index) == blockers
    and (every other in 0..size { @set(other) == before.set(other) })
    and if index < size {
      @ranks == before.ranks.with_item_at(
        index,
        if rank < before.ranks[index] { rank } else { before.ranks[index] },
      )
    } else {
      index == size
        and @ranks == before.ranks + [rank]
        and every other in 0..size { @set(other) != blockers }
    }
}

proof fn group_is_kept(
  plan: Plan,
  legs: [Leg],
  choices: Choices,
  was: Groups,
  now: Groups,
  index: Size,
  blockers: [u64],
  rank: Rank,
) {
  require was.is_true(plan, legs, choices), now.has_gained(was, index, blockers, rank)
  require is_a_miss(plan, legs, choices, rank), blockers.size == was.words
  require is_set_for(plan, legs, choices, blockers, rank.timing.departure)
  claim now.is_true(plan, legs, choices)
  claim is_covered(plan, legs, choices, now.ranks, rank.timing.departure - choices.earliest)
  claim every at in 0..choices.overlaps.size {
    if is_covered(plan, legs, choices, was.ranks, at) {
      is_covered(plan, legs, choices, now.ranks, at)
    }
  }

  prove every other, kept in was.ranks {
    have_same_trains(plan, legs, choices, kept.timing.departure, rank.timing.departure)
      == (was.set(other) == blockers)
  } by {
    bit_sets.members_decide(was.set(other), blockers)
  }

  // Each group keeps its trains, and its miss can only get nearer.
  prove every other, kept in was.ranks {
    now.ranks[other] <= kept
      and have_same_trains(
        plan,
        legs,
        choices,
        now.ranks[other].timing.departure,
        kept.timing.departure,
      )
  }
}

proof fn first_are_nearest(
  plan: Plan,
  legs: [Leg],
  choices: Choices,
  found: [Rank],
  sorted: [Rank],
  limit: Int,
  count: Size,
) {
  require is_permutation(sorted, found),
    every j in 0..sorted.size, i in 0..j { sorted[i] <= sorted[j] }
  require are_distinct_misses(plan, legs, choices, found),
    every rank in found { rank.overlap <= limit }
  require count > 0, choices.overlaps.size > 0
  require every at, overlap in choices.overlaps {
    if overlap <= limit { is_covered(plan, legs, choices, found, at) } else { found.size >= count }
  }

  spec first = sorted[..min(count, sorted.size)]
  claim first.size > 0 and are_distinct_misses(plan, legs, choices, first)
  claim every minute in 0..choices.overlaps.size {
    is_covered(plan, legs, choices, first, minute)
      or (first.size == count and first[count - 1].parts() <= rank_at(plan, legs, choices, minute))
  }
}

spec fn are_misses_for(choices: Choices, ranks: [Rank], found: [Miss]) -> Bool {
  found.size == ranks.size and every i, miss in found {
    miss.overlap == ranks[i].overlap
      and miss.timing.departure == ranks[i].timing.departure
      and choices.leads_to(miss.timing)
  }
}

proof fn ranks_make_misses(
  plan: Plan,
  legs: [Leg],
  choices: Choices,
  ranks: [Rank],
  found: [Miss],
) {
  require course.are_legs_of(plan, legs), choices.are_best(plan.special, legs)
  require are_distinct_misses(plan, legs, choices, ranks), 0 < found.size
  require are_misses_for(choices, ranks, found)
  require every minute in 0..choices.overlaps.size {
    ranks[0].parts() <= rank_at(plan, legs, choices, minute)
  }

  claim every miss in found { miss.is_true(plan, legs) } by {
    miss_search.timing_has_its_overlap(choices, plan.special, legs, miss.timing)
    waits_are_allowed(plan, legs, miss.timing)
  }

  claim every other: Timing {
    if other.is_allowed(plan.special) {
      found[0].overlap <= overlaps.total(legs, other.shifts(), 0)
    }
  } by {
    waits_are_allowed(plan, legs, other)
    overlaps.best_waits_overlap_least(legs, other.shifts(), 0)
    minute = other.departure - choices.earliest
    prove rank_at(plan, legs, choices, minute).0 == choices.overlaps[minute]
  }

  claim every j in 0..found.size, i in 0..j {
    are_blocked_differently(plan, found[i].timing, found[j].timing)
  } by {
    trains_differ(plan, legs, choices, found[i].timing, found[j].timing)
  }
}

proof fn none_is_left_out(
  plan: Plan,
  legs: [Leg],
  choices: Choices,
  ranks: [Rank],
  found: [Miss],
  count: Size,
) {
  require course.are_legs_of(plan, legs), choices.are_best(plan.special, legs)
  require 0 < count, are_misses_for(choices, ranks, found)
  require every j in 0..ranks.size, i in 0..j { ranks[i] <= ranks[j] }
  require every minute in 0..choices.overlaps.size {
    is_covered(plan, legs, choices, ranks, minute)
      or (ranks.size == count and ranks[count - 1].parts() <= rank_at(plan, legs, choices, minute))
  }

  claim every other: Timing {
    if other.is_allowed(plan.special) and choices.leads_to(other) {
      adds_nothing(plan, legs, found, count, other)
    }
  } by {
    waits_are_allowed(plan, legs, other)
    miss_search.timing_has_its_overlap(choices, plan.special, legs, other)
    minute = other.departure - choices.earliest
    prove rank_at(plan, legs, choices, minute).0 == overlaps.total(legs, other.shifts(), 0)
    prove every i, rank in ranks {
      if have_same_trains(plan, legs, choices, rank.timing.departure, other.departure) {
        are_blocked_alike(plan, found[i].timing, other)
      }
    } by {
      trains_agree(plan, legs, choices, found[i].timing, other)
    }
  }
}

proof fn waits_are_allowed(plan: Plan, legs: [Leg], chosen: Timing) {
  require course.are_legs_of(plan, legs)
  require plan.special.window.earliest <= chosen.departure <= plan.special.window.latest
  claim chosen.is_allowed(plan.special) == overlaps.are_allowed(legs, chosen.shifts())
  claim if chosen.is_allowed(plan.special) { legs[0].can_be_on_time(chosen.departure) }

  if chosen.is_allowed(plan.special) or overlaps.are_allowed(legs, chosen.shifts()) {
    course.being_on_time_keeps_promises(plan.special, legs, chosen.shifts())
  }
}

proof fn trains_differ(plan: Plan, legs: [Leg], choices: Choices, one: Timing, other: Timing) {
  require course.are_legs_of(plan, legs), choices.leads_to(one), choices.leads_to(other)
  require not have_same_trains(plan, legs, choices, one.departure, other.departure)
  claim are_blocked_differently(plan, one, other)

  prove every ours: List<Call>, others: List<Call> {
    if one.makes(plan.special, ours) and other.makes(plan.special, others) {
      any train: Int {
        rules.is_blocked_by(plan, ours, train) != rules.is_blocked_by(plan, others, train)
      }
    }
  } by {
    trails.blame_follows_the_rules(plan, legs, choices, one, ours)
    trails.blame_follows_the_rules(plan, legs, choices, other, others)
  }
}

proof fn trains_agree(plan: Plan, legs: [Leg], choices: Choices, one: Timing, other: Timing) {
  require course.are_legs_of(plan, legs), choices.leads_to(one), choices.leads_to(other)
  require have_same_trains(plan, legs, choices, one.departure, other.departure)
  claim are_blocked_alike(plan, one, other)

  prove every ours: List<Call>, others: List<Call>, train: Int {
    if one.makes(plan.special, ours) and other.makes(plan.special, others) {
      rules.is_blocked_by(plan, ours, train) == rules.is_blocked_by(plan, others, train)
    }
  } by {
    trails.blame_follows_the_rules(plan, legs, choices, one, ours)
    trails.blame_follows_the_rules(plan, legs, choices, other, others)
  }
}
