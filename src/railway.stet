// What the planner enters: the line, the day's timetable and the special that's been asked for.
import ./clock { Minutes, Period, Time }
import ./rules
import ./timetable { Cancellation, Timetable }

pub type Metres = Int where it > 0
pub type RunningTime = Int where 0 < it < clock.day

// A station, halt or junction. It holds one train, or two if it has a passing loop.
pub data Place { name: Text, loop_length: Metres? }

// The single track between two places, with the special's running times. Down is the order in which
// the places are listed.
pub data Section { down: RunningTime, up: RunningTime }

// Section i joins places i and i + 1.
pub data Line { places: List<Place> = [], sections: List<Section> = [] }

// A train's visit to a place. One that doesn't stop departs as it arrives.
pub data Call { place: Size, arrive: Time, depart: Time } where arrive <= depart

// A place on the special's route, whether it stops there or not.
pub data Stage {
  place: Size,
  run: Minutes,            // the running time from the stage before, or 0 for the first
  stop: Size = 0,          // minutes for the guests
  water: Size = 0,         // minutes for the engine
  arrive: Period? = none,  // when it has promised to
  depart: Period? = none,
}

// The least time that the special can spend here.
pub fn Stage.stand(self) -> Int { @stop + @water }

// When the special may leave its first place.
pub data Window { earliest: Time, wanted: Minutes, latest: Time } where earliest <= wanted <= latest

pub fn Window.period(self) -> Period { Period { earliest: @earliest, latest: @latest } }

pub data Special {
  name: Text,
  length: Metres,
  window: Window,
  max_wait: Minutes,  // the longest that it may be held at one place, on top of its stop there
  own_limits: List<Minutes?>,  // for each place on the line, what replaces `max_wait` there
  route: List<Stage>,
} where route.size >= 2 and route[0].run == 0

pub type Plan {
  pub readonly line: Line,
  pub margin: Minutes,
  pub readonly timetable: Timetable,
  pub readonly special: Special,

  // Whether each place has a siding. Only proofs can read this, so it can't change an answer.
  pub readonly sidings: ProofOnly<List<Bool>>,
}
  claim rules.follows_line(@line, @special.route)
  claim @line.has_tracks_in(@timetable)
  claim rules.has_sidings_at_ends(@sidings, @timetable.calls, @special.route)

pub spec fn Line.has_tracks_in(self, regular: Timetable) -> Bool {
  regular.visits.size == @places.size and regular.runs.size == @sections.size
}

pub inline fn Plan.new(
  take line: Line,
  margin: Minutes,
  take regular: Timetable,
  take special: Special,
  sidings: ProofOnly<List<Bool>>,
) -> Plan {
  proved require rules.follows_line(line, special.route) and line.has_tracks_in(regular)
  proved require rules.has_sidings_at_ends(sidings, regular.calls, special.route)

  Plan { line, margin, timetable: regular, special, sidings }
}

pub fn Plan.cancel(edit self, cut: Cancellation) {
  proved require @timetable.can_cancel(cut)
  proved require if cut.last_call is some(call) { rules.has_siding(@sidings, call.place) }

  @timetable.cancel(cut)
}
