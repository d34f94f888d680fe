// This folder is the program as it was before it was tuned. Only tests use it, to check that the
// fast code gives the same answers. To change what the program does, change both.
import ../clock { Minutes }
import ../railway { Call, Line, Metres, Special }

// Each call is at a place next to the one before it.
pub data Train { name: Text, length: Metres, calls: List<Call> }

pub data Plan {
  line: Line,
  margin: Minutes,
  trains: List<Train>,
  special: Special,
  supposition: Text? = none,  // what has been cancelled, in the heading's words
}
