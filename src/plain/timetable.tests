// A plan as the plain version keeps it. README.md in this folder says what that version is for.
import ../clock { Minutes }
import ../railway { Call, Line, Metres, Special }

// Each call is at a place next to the one before it.
pub data Train { name: Text, length: Metres, calls: List<Call> }

pub data Plan {
  line: Line,
  margin: Minutes,
  trains: List<Train>,
  special: Special,
  supposition: Text? = none,  // what has been cancelled, in the heading's words
}
