// Nearly every line of a plan is like `at Coombe 13:42-13:45`, so this reads those without
// splitting them into words. It gives up on anything unusual or wrong, which is then read like any
// other line.
import masks
import ./clock { Minutes, day }

const max_indent = 64
const max_spelling = 32

// How many bytes `read` may look at, whatever the length of the line.
pub const lookahead = max_indent + max_spelling + 16

// Which way a train is going, in places.
pub type Step = Int where -1 <= it <= 1

// `size` is that of the whole line, with its line ending.
pub data CallLine { place: Size, arrive: Minutes, depart: Minutes, size: Size }

// How a line for one place begins, up to its times.
data Spelling { bytes: [u8; max_spelling], size: SpellingSize }
type SpellingSize = u8 where it <= max_spelling

// No text begins with this, since it isn't UTF-8.
const unusable = Spelling { bytes: [0xff; max_spelling], size: 1 }

fn Spelling.of(name: Str, quote: Str) -> Spelling {
  var spelling = unusable, size = 0
  for part in ["at ", quote, name, quote, " "] {
    if size + part.size > max_spelling { return unusable }
    spelling.bytes[size..size + part.size].copy_from(part)
    size += part.size
  }

  Spelling { ..spelling, size: u8(size) }
}

inline fn Spelling.begins(self, text: [u8]) -> Bool {
  require text.size == max_spelling

  masks.bitmask_x32(k => text[k] != @bytes[k]).trailing_zeros() >= @size
}

// A name may be written with quotes or without. `usual` has the way that each last was.
pub type Places { usual: List<Spelling>, other: List<Spelling> }

pub fn Places.new() -> Places { Places { usual: [], other: [] } }

pub fn Places.add(edit self, name: Str) {
  needs_quotes = name.has(' ') or name.starts_with("#") or name.starts_with("\"")
  quoted = if name.has('"') { unusable } else { Spelling.of(name, "\"") }
  @usual.push(if needs_quotes { quoted } else { Spelling.of(name, "") })
  @other.push(quoted)
}

// Reads the line that `text` begins with, which has to be UTF-8. It's probably for the place that's
// `step` along from `previous`.
pub inline fn Places.read(edit self, text: [u8], previous: Size, step: Step) -> CallLine? {
  require text.size == lookahead

  var indent = 0
  while text[indent] is ' ' | '\t' {
    if indent == max_indent { return none }
    indent += 1
  }

  rest = text[indent..indent + max_spelling]
  place = if @is_at(previous + step, rest) {
    previous + step
  } else if @is_at(previous - step, rest) {
    previous - step
  } else {
    try @find(rest)
  }

  // A single time is read twice, as both the arrival and the departure.
  first = indent + @usual[place].size
  last = first + 6 * Int(text[first + 5] == '-')
  arrive = try read_time(text.load_le64(first))
  depart = try read_time(text.load_le64(last))
  if text[last + 5] == '\n' { return CallLine { place, arrive, depart, size: last + 6 } }
  if text[last + 5] != '\r' or text[last + 6] != '\n' { return none }
  CallLine { place, arrive, depart, size: last + 7 }
}

inline fn Places.is_at(self, place: Int, text: [u8]) -> Bool {
  require text.size == max_spelling

  @usual.get(place) is some(spelling) and spelling.begins(text)
}

inline fn Places.find(edit self, text: [u8]) -> Size? {
  require text.size == max_spelling

  if text[0] != 'a' { return none }
  if @usual.find_where(spelling => spelling.begins(text)) is some(place) { return place }
  place = try @other.find_where(spelling => spelling.begins(text))
  swap(edit @usual[place], edit @other[place])
  place
}

// Reads HH:MM from the first five bytes.
inline fn read_time(bytes: u64) -> Minutes? {
  digits = (bytes ^ clock.midnight_bytes) & 0xff_ffff_ffff

  // The sum sets a byte's top bit if it's over its limit, which are 2, 9, 0, 5 and 9.
  if ((digits | (digits + 0x76_7a_7f_76_7d)) & 0x80_80_80_80_80) != 0 { return none }
  pairs = digits * 10 + (digits >> 8)
  minutes = Int(pairs & 0xff) * 60 + Int((pairs >> 24) & 0xff)
  if minutes < day { minutes } else { none }
}
