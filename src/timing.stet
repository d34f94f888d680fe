// One way to run the special: when it leaves, and where it waits.
import ./clock { Minutes, Time }
import ./railway { Call, Plan, Special, Stage }
import ./rules

// `waits` has the extra minutes at each stage of the route.
pub data Timing { departure: Time, waits: List<Minutes> }

// The special never waits at its first place, since it can leave later, or at its last.
pub fn longest_wait(special: Special, stage: Size) -> Minutes {
  if not (0 < stage < special.route.size - 1) { return 0 }
  place = special.route[stage].place
  if special.own_limits.get(place) is some(some(own)) { own } else { special.max_wait }
}

pub spec fn Timing.is_allowed(self, special: Special) -> Bool {
  special.window.earliest <= @departure <= special.window.latest
    and @waits.size == special.route.size
    and every stage, wait in @waits { wait <= longest_wait(special, stage) }
    and shifts_keep_promises(special.route, @shifts())
}

// The minutes from the departure until the special leaves this stage, if it never waits.
pub spec fn offset(route: [Stage], index: Int) -> Int {
  if not (0 < index < route.size) { return 0 }
  offset(route, index - 1) + route[index].run + route[index].stop + route[index].water
}

// Unlike `rules.keeps_promises`, this says nothing about the window or the waits.
pub spec fn shifts_keep_promises(route: [Stage], shifts: [Int]) -> Bool {
  shifts.size == route.size + 1 and every s, stage in route {
    rules.keeps(stage.arrive, offset(route, s) - stage.stop - stage.water + shifts[s])
      and rules.keeps(stage.depart, offset(route, s) + shifts[s + 1])
  }
}

// Item s is the departure, plus all the waiting before stage s.
pub spec fn Timing.shifts(self) -> [Int] {
  opaque

  claim result.size == @waits.size + 1
  claim result[0] == @departure and result[@waits.size] == @departure + @waits.sum()
  claim every s, wait in @waits { result[s + 1] == result[s] + wait }

  range_list(0, @waits.size + 1).map(s => @departure + @waits[..s].sum())
}

// Whether these are the timing's calls at the first stages of the route.
pub spec fn Timing.begins_with(self, special: Special, calls: [Call]) -> Bool {
  route = special.route
  calls.size <= route.size
    and @waits.size == route.size
    and (calls.is_empty() or calls[0].depart == @departure + @waits[0])
    and (every i in 1..calls.size { calls[i].arrive == calls[i - 1].depart + route[i].run })
    and every i, call in calls {
      call.place == route[i].place
        and call.depart == call.arrive + route[i].stop + route[i].water + @waits[i]
    }
}

pub spec fn Timing.makes(self, special: Special, calls: [Call]) -> Bool {
  calls.size == special.route.size and @begins_with(special, calls)
}

pub fn Timing.calls(self, special: Special) -> List<Call> {
  require @waits.size == special.route.size
  claim @makes(special, result)

  var calls = List<Call>(), now = @departure - special.route[0].stand()
  calls.reserve_exact(special.route.size)
  for index, stage in special.route {
    invariant now
      == if index == 0 { @departure - special.route[0].stand() } else { calls[index - 1].depart }

    arrive = now + stage.run
    now = arrive + stage.stand() + @waits[index]
    calls.push(Call { place: stage.place, arrive, depart: now })
  }

  calls
}

pub proof fn allowed_timings_are_drivable(plan: Plan, chosen: Timing, calls: [Call]) {
  require chosen.is_allowed(plan.special)
  require chosen.makes(plan.special, calls)
  claim rules.is_drivable(plan, calls)
  claim rules.rank_of(plan.special, calls)
    == rules.rank(plan.special, chosen.departure, chosen.waits.sum())

  prove every s in 0..calls.size {
    calls[s].depart == offset(plan.special.route, s) + chosen.shifts()[s + 1]
  }
}

pub fn Timing.waiting(self) -> Int { @waits.sum() }

// The better of two timings has the lower rank. Disruption is what the wedding loses: the minutes
// by which it leaves early or late, and those that it waits. The other fields break a tie.
pub data Rank { disruption: Int, waiting: Int, departure: Time }

Rank is Ordered

pub inline fn Rank.new(special: Special, departure: Time, waiting: Int) -> Rank {
  Rank { disruption: (departure - special.window.wanted).abs() + waiting, waiting, departure }
}

pub spec fn Rank.parts(self) -> (Int, Int, Int) { (@disruption, @waiting, @departure) }

pub fn Timing.rank(self, special: Special) -> Rank {
  claim result.parts() == rules.rank(special, @departure, @waits.sum())

  Rank.new(special, @departure, @waiting())
}

// Compares it with a timing whose shifts go from `first` to `last`.
pub spec fn Timing.is_as_good_as(self, special: Special, first: Int, last: Int) -> Bool {
  rules.rank(special, @departure, @waits.sum()) <= rules.rank(special, first, last - first)
}
