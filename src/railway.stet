// What the planner enters: the line, the day's timetable and the special that's been asked for.
import ./clock { Minutes, Time }

pub type Metres = Int where it > 0
pub type RunningTime = Int where 0 < it < clock.day

// A station, halt or junction. It holds one train, or two if it has a passing loop.
pub data Place { name: Text, loop_length: Metres? }

// The single track between two places, with the special's running times. Down is the order in which
// the places are listed.
pub data Section { down: RunningTime, up: RunningTime }

// Section i joins places i and i + 1.
pub data Line { places: List<Place> = [], sections: List<Section> = [] }

// A train's visit to a place. One that doesn't stop departs as it arrives.
pub data Call { place: Size, arrive: Time, depart: Time } where arrive <= depart

// Each call is at a place next to the one before it.
pub data Train { name: Text, length: Metres, calls: List<Call> }

pub data Plan { line: Line, margin: Minutes, trains: List<Train> }
