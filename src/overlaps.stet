// What it means for a pattern of waits to have the least overlap. Only claims use this.
import ./clock { day }
import ./course { Leg }

// A hold of more than a day counts each booking once.
pub spec fn at_place(leg: Leg, shift: Int, wait: Int) -> Int {
  leg.place.minutes(leg.arrive + shift, min(leg.stay + wait, day))
}

pub spec fn on_section(leg: Leg, shift: Int) -> Int {
  section = leg.section else return 0
  section.minutes(leg.depart + shift, leg.run)
}

// The minutes by which these shifts overlap the bookings, from this stage on.
pub spec fn total(legs: [Leg], shifts: [Int], stage: Int) -> Int {
  decreases legs.size - stage

  if not (0 <= stage < legs.size < shifts.size) { return 0 }
  at_place(legs[stage], shifts[stage], shifts[stage + 1] - shifts[stage])
    + on_section(legs[stage], shifts[stage + 1])
    + total(legs, shifts, stage + 1)
}

// The shortest and longest waits that leave on time, if any does.
spec fn shortest_wait(leg: Leg, shift: Int) -> Int {
  due = leg.due else return 0
  max(due.earliest - shift, 0)
}

spec fn longest_wait(leg: Leg, shift: Int) -> Int {
  due = leg.due else return leg.longest_wait
  max(min(due.latest - shift, leg.longest_wait), 0)
}

// The least overlap from this stage on, found by trying each of those waits.
pub spec fn least(legs: [Leg], stage: Int, shift: Int) -> Int {
  opaque

  decreases (legs.size - stage, day + 1)
  claim result >= 0

  if not (0 <= stage < legs.size) { return 0 }
  least_up_to(legs, stage, shift, longest_wait(legs[stage], shift))
}

spec fn least_up_to(legs: [Leg], stage: Int, shift: Int, longest: Int) -> Int {
  require 0 <= stage < legs.size, 0 <= longest
  decreases (legs.size - stage, longest + 1)
  claim result >= 0

  last = after_wait(legs, stage, shift, longest)
  if longest <= shortest_wait(legs[stage], shift) { return last }
  min(least_up_to(legs, stage, shift, longest - 1), last)
}

pub spec fn after_wait(legs: [Leg], stage: Int, shift: Int, wait: Int) -> Int {
  require 0 <= stage < legs.size
  decreases (legs.size - stage, 0)
  claim result >= 0

  at_place(legs[stage], shift, wait)
    + on_section(legs[stage], shift + wait)
    + least(legs, stage + 1, shift + wait)
}

pub spec fn is_best_wait(legs: [Leg], stage: Int, shift: Int, wait: Int) -> Bool {
  opaque

  0 <= stage < legs.size
    and 0 <= wait <= legs[stage].longest_wait
    and legs[stage].is_on_time(shift + wait)
    and after_wait(legs, stage, shift, wait) == least(legs, stage, shift)
}

proof fn least_is_least(legs: [Leg], stage: Int, shift: Int, longest: Int) {
  require 0 <= stage < legs.size

  spec shortest = shortest_wait(legs[stage], shift)

  require shortest <= longest

  spec found = least_up_to(legs, stage, shift, longest)
  claim every wait in shortest..longest + 1 { found <= after_wait(legs, stage, shift, wait) }
  claim any wait in shortest..longest + 1 { found == after_wait(legs, stage, shift, wait) }

  if longest > shortest { least_is_least(legs, stage, shift, longest - 1) }
}

pub proof fn unbeaten_wait_is_best(legs: [Leg], stage: Int, shift: Int, wait: Int) {
  require 0 <= stage < legs.size, 0 <= wait <= legs[stage].longest_wait
  require legs[stage].is_on_time(shift + wait)
  require every other in 0..legs[stage].longest_wait + 1 {
    if legs[stage].is_on_time(shift + other) {
      after_wait(legs, stage, shift, wait) <= after_wait(legs, stage, shift, other)
    }
  }

  claim is_best_wait(legs, stage, shift, wait)
  claim after_wait(legs, stage, shift, wait) == least(legs, stage, shift)

  least_is_least(legs, stage, shift, longest_wait(legs[stage], shift))
}

pub spec fn are_allowed(legs: [Leg], shifts: [Int]) -> Bool {
  shifts.size == legs.size + 1 and every s, leg in legs {
    0 <= shifts[s + 1] - shifts[s] <= leg.longest_wait and leg.is_on_time(shifts[s + 1])
  }
}

pub spec fn are_best(legs: [Leg], shifts: [Int]) -> Bool {
  shifts.size == legs.size + 1
    and every s in 0..legs.size { is_best_wait(legs, s, shifts[s], shifts[s + 1] - shifts[s]) }
}

// No pattern has less than the least overlap, and taking the best wait at each stage gets it.
pub proof fn best_waits_overlap_least(legs: [Leg], shifts: [Int], stage: Int) {
  require are_allowed(legs, shifts), 0 <= stage <= legs.size
  decreases legs.size - stage

  spec shift = shifts[stage]
  claim least(legs, stage, shift) <= total(legs, shifts, stage)
  claim if are_best(legs, shifts) { least(legs, stage, shift) == total(legs, shifts, stage) }

  if legs.get(stage) is some(leg) {
    wait = shifts[stage + 1] - shifts[stage]
    later = shifts[stage + 1]
    prove after_wait(legs, stage, shift, wait)
      == at_place(leg, shift, wait) + on_section(leg, later) + least(legs, stage + 1, later)
    least_is_least(legs, stage, shift, longest_wait(leg, shift))
    best_waits_overlap_least(legs, shifts, stage + 1)
  }
}

// With no promise left, only the time of day matters.
pub proof fn each_day_is_alike(legs: [Leg], stage: Int, shift: Int, other: Int) {
  require 0 <= stage, course.has_no_promise_from(legs, stage), (shift - other).floor_mod(day) == 0
  decreases legs.size - stage
  claim least(legs, stage, shift) == least(legs, stage, other)
  claim every wait: Int {
    is_best_wait(legs, stage, shift, wait) == is_best_wait(legs, stage, other, wait)
  }

  if legs.get(stage) is some(leg) {
    prove every wait in 0..leg.longest_wait + 1 {
      after_wait(legs, stage, shift, wait) == after_wait(legs, stage, other, wait)
    } by {
      each_day_is_alike(legs, stage + 1, shift + wait, other + wait)
    }

    prove every longest in 0..leg.longest_wait + 1 {
      least_up_to(legs, stage, shift, longest) == least_up_to(legs, stage, other, longest)
    }
  }
}

pub proof fn bookings_repeat(leg: Leg, shift: Int, other: Int, wait: Int) {
  require (shift - other).floor_mod(day) == 0
  claim at_place(leg, shift, wait) == at_place(leg, other, wait)
  claim on_section(leg, shift + wait) == on_section(leg, other + wait)
}
