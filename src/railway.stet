// What the planner enters: the line, the day's timetable and the special that's been asked for.
import ./clock { Minutes, Time }
import ./rules
import ./track { Track }

pub type Metres = Int where it > 0
pub type RunningTime = Int where 0 < it < clock.day

// A station, halt or junction. It holds one train, or two if it has a passing loop.
pub data Place { name: Text, loop_length: Metres? }

// The single track between two places, with the special's running times. Down is the order in which
// the places are listed.
pub data Section { down: RunningTime, up: RunningTime }

// Section i joins places i and i + 1.
pub data Line { places: List<Place> = [], sections: List<Section> = [] }

// A train's visit to a place. One that doesn't stop departs as it arrives.
pub data Call { place: Size, arrive: Time, depart: Time } where arrive <= depart

// A regular train, which is on the line from its first time until its last.
pub data Train { name: Text, length: Metres, first: Minutes = 0, last: Time = 0 }

// A place on the special's route, whether it stops there or not.
pub data Stage {
  place: Size,
  run: Minutes,     // the running time from the stage before, or 0 for the first
  stop: Size = 0,   // minutes for the guests
  water: Size = 0,  // minutes for the engine
}

// The least time that the special can spend here.
pub fn Stage.stand(self) -> Int { @stop + @water }

// When the special may leave its first place.
pub data Window { earliest: Time, wanted: Minutes, latest: Time } where earliest <= wanted <= latest

pub data Special {
  name: Text,
  length: Metres,
  window: Window,
  max_wait: Minutes,  // the longest that it may be held at one place, on top of its stop there
  route: List<Stage>,
} where route.size >= 2 and route[0].run == 0

// The timetable is kept by where it happens: `visits` has a track for each place, and `runs` has
// one for each section. Their stays are in the order that they were written.
pub type Plan {
  pub readonly line: Line,
  pub margin: Minutes,
  pub readonly trains: List<Train>,
  pub readonly visits: List<Track>,
  pub readonly runs: List<Track>,
  pub readonly special: Special,
}
  claim rules.follows_line(@line, @special.route)

pub inline fn Plan.new(
  take line: Line,
  margin: Minutes,
  take trains: List<Train>,
  take visits: List<Track>,
  take runs: List<Track>,
  take special: Special,
) -> Plan {
  proved require rules.follows_line(line, special.route)

  Plan { line, margin, trains, visits, runs, special }
}
