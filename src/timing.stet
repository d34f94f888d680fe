// One way to run the special: when it leaves, and where it waits.
import ./clock { Minutes, Time }
import ./railway { Call, Special }
import ./rules

// `waits` has the extra minutes at each stage of the route.
pub data Timing { departure: Time, waits: List<Minutes> }

// The special never waits at its first place, since it can leave later, or at its last.
pub fn longest_wait(special: Special, stage: Size) -> Minutes {
  if 0 < stage < special.route.size - 1 { special.max_wait } else { 0 }
}

pub spec fn Timing.is_allowed(self, special: Special) -> Bool {
  special.window.earliest <= @departure <= special.window.latest
    and @waits.size == special.route.size
    and @waits[0] == 0
    and every wait in @waits { wait <= special.max_wait }
}

pub fn Timing.calls(self, special: Special) -> List<Call> {
  require @waits.size == special.route.size
  claim if @is_allowed(special) { rules.is_drivable(special, result) }

  var calls = List<Call>(), now = @departure - special.route[0].stand()
  calls.reserve_exact(special.route.size)
  for index, stage in special.route {
    invariant now
      == if index == 0 { @departure - special.route[0].stand() } else { calls[index - 1].depart }

    arrive = now + stage.run
    now = arrive + stage.stand() + @waits[index]
    calls.push(Call { place: stage.place, arrive, depart: now })
  }

  calls
}

pub fn Timing.waiting(self) -> Int { @waits.sum() }

// What the wedding loses: the minutes by which it leaves early or late, and those that it waits.
pub fn Timing.disruption(self, special: Special) -> Int {
  (@departure - special.window.wanted).abs() + @waiting()
}

// The better of two timings has the lower rank.
pub fn Timing.rank(self, special: Special) -> (Int, Int, Time) {
  (@disruption(special), @waiting(), @departure)
}
