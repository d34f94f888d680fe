// What a trail's sets hold.
part of trails

// Whether a train is in the way of a stage that has these shifts.
spec fn blocks(
  plan: Plan,
  legs: [Leg],
  stage: Int,
  arrival: Int,
  departure: Int,
  train: Int,
) -> Bool {
  opaque

  leg = legs.get(stage) else return false
  here = plan.special.route.get(stage) else return false
  (arrive, depart) = (leg.arrive + arrival, leg.depart + departure)
  is_at_place = any ours: Call, theirs: Stay {
    ours.place == here.place
      and ours.arrive == arrive
      and ours.depart == depart
      and theirs.train == train
      and rules.meet_badly(plan, ours, theirs)
  }

  next = plan.special.route.get(stage + 1) else return is_at_place
  is_at_place or any theirs: Stay {
    theirs.train == train
      and rules.is_run(plan.timetable.calls, min(here.place, next.place), theirs)
      and rules.is_near(depart, depart + next.run, theirs, plan.margin)
  }
}

pub spec fn Trail.set(self, stage: Int) -> [u64] { bit_sets.nth(@sets, @words, stage) }

spec fn Trail.has_room(self, plan: Plan) -> Bool {
  stages = plan.special.route.size
  @shifts.size == stages + 1
    and @sets.size == (stages + 1) * @words
    and every train: Int { not bit_sets.has(@set(stages), train) }
}

spec fn Trail.is_new(self, plan: Plan) -> Bool {
  every shift in @shifts { shift < plan.special.window.earliest }
}

spec fn are_chosen(shifts: [Int], choices: Choices) -> Bool {
  every s in 1..shifts.size {
    shifts[s] == shifts[s - 1] + choices.wait_at(s - 1, shifts[s - 1])
  }
}

spec fn Trail.has_stage(self, plan: Plan, legs: [Leg], stage: Int) -> Bool {
  0 <= stage < @shifts.size - 1 and every train: Int {
    bit_sets.has(@set(stage), train)
      == (bit_sets.has(@set(stage + 1), train)
        or blocks(plan, legs, stage, @shifts[stage], @shifts[stage + 1], train))
  }
}

pub spec fn Trail.is_true(self, plan: Plan, legs: [Leg], choices: Choices) -> Bool {
  @has_room(plan)
    and (@is_new(plan)
      or (are_chosen(@shifts, choices) and every s in 0..legs.size { @has_stage(plan, legs, s) }))
}

proof fn sets_add_up(trail: Trail, plan: Plan, legs: [Leg], stage: Size) {
  require trail.has_room(plan), stage <= legs.size, legs.size == plan.special.route.size
  require every s in 0..legs.size { trail.has_stage(plan, legs, s) }
  decreases legs.size - stage
  claim every train: Int {
    bit_sets.has(trail.set(stage), train) == any s in stage..legs.size {
      blocks(plan, legs, s, trail.shifts[s], trail.shifts[s + 1], train)
    }
  }

  if stage < legs.size { sets_add_up(trail, plan, legs, stage + 1) }
}
