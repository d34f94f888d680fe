// Nearly every line of a plan is like `at Coombe 13:42-13:45`, so this reads those without
// splitting them into words. It gives up on anything unusual or wrong, which is then read like any
// other line.
import masks
import ./clock { Minutes, day }

const max_line = 64
const max_spelling = 32

// How many bytes `read` may look at, whatever the length of the line.
pub const lookahead = 2 * max_line

// `size` is that of the whole line, with its line ending.
pub data CallLine { place: Size, arrive: Minutes, depart: Minutes, size: Size }

// A place's name as it's written, with the space after it. `used` has a bit for each of its bytes,
// and none if the name is too long or can't be written this way.
data Spelling { bytes: [u8; max_spelling] = [0; max_spelling], used: u32 = 0 }

fn Spelling.of(written: Str) -> Spelling {
  var spelling = Spelling {}
  if written.size < max_spelling {
    spelling.bytes[..written.size].copy_from(written)
    spelling.bytes[written.size] = ' '
    spelling.used = u32((u64(2) << written.size) - 1)
  }

  spelling
}

inline fn Spelling.begins(self, text: [u8]) -> Bool {
  require text.size == max_spelling

  differences = masks.bitmask_x32(k => text[k] != @bytes[k])
  (differences & @used) == 0 and @used != 0
}

// Each place's spelling without quotes, and then with them.
pub type Places { spellings: List<[Spelling; 2]> }

pub fn Places.new() -> Places { Places { spellings: [] } }

pub fn Places.add(edit self, name: Str) {
  needs_quotes = name.has(' ') or name.starts_with("#") or name.starts_with("\"")
  @spellings.push([
    if needs_quotes { Spelling {} } else { Spelling.of(name) },
    if name.has('"') { Spelling {} } else { Spelling.of("\"{name}\"") },
  ])
}

// Reads the line that `text` begins with. `likely` is the place to try first.
pub inline fn Places.read(self, text: [u8], likely: Int) -> CallLine? {
  require text.size == lookahead

  end = masks.first_set_bit(masks.bitmask_x64(k => text[k] == '\n'))
  indent = masks.first_set_bit(~masks.bitmask_x64(k => (text[k] == ' ') | (text[k] == '\t')))
  if end == max_line or indent >= end { return none }
  if (text.load_le32(indent) & 0xff_ffff) != at_keyword { return none }

  name = text[indent + 3..indent + 3 + max_spelling]
  style = Int(name[0] == '"')
  place = if @spellings.get(likely) is some(known) and known[style].begins(name) {
    likely
  } else {
    try @spellings.find_where(other => other[style].begins(name))
  }

  // A single time is read twice, as both the arrival and the departure.
  first = indent + 3 + @spellings[place][style].used.count_ones()
  last = first + 6 * Int(text[first + 5] == '-')
  if last + 5 + Int(text[last + 5] == '\r') != end { return none }
  arrive = try read_time(text.load_le64(first))
  depart = try read_time(text.load_le64(last))
  CallLine { place, arrive, depart, size: end + 1 }
}

// Its first byte is in the lowest bits.
const at_keyword: u32 = "at \n".bytes.load_le32(0) & 0xff_ffff

// Reads HH:MM from the first five bytes.
inline fn read_time(bytes: u64) -> Minutes? {
  digits = (bytes ^ clock.midnight_bytes) & 0xff_ffff_ffff

  // The sum sets a byte's top bit if it's over its limit, which are 2, 9, 0, 5 and 9.
  if ((digits | (digits + 0x76_7a_7f_76_7d)) & 0x80_80_80_80_80) != 0 { return none }
  pairs = digits * 10 + (digits >> 8)
  minutes = Int(pairs & 0xff) * 60 + Int((pairs >> 24) & 0xff)
  if minutes < day { minutes } else { none }
}
