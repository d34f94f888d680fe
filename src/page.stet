// Gathers the output in one small buffer, which is printed whenever it fills.
import unicode
import ./clock { Minutes, Time }

// The buffer is as large as the input's was, so that it gets the same memory. It's printed early
// enough that it only has to grow for a very long line.
const buffer_size = 16 * 1024
const full_size = buffer_size - 1024

pub type Page { bytes: List<u8> }

pub fn Page.new() -> Page {
  var bytes = List<u8>()
  bytes.reserve_exact(buffer_size)
  Page { bytes }
}

pub fn Page.print<E>(edit self, print: fn([u8]) fails E) fails E {
  print(@bytes)
  @bytes.clear()
}

pub inline fn Page.print_if_full<E>(edit self, print: fn([u8]) fails E) fails E {
  if @bytes.size >= full_size { @print(print) }
}

pub inline fn Page.add(edit self, text: [u8]) { @bytes.extend(text) }

pub fn Page.add_number(edit self, number: Int) { @bytes.extend_number(number, 10) }

// Adds spaces after the text, until it takes up so many columns of a terminal.
pub fn Page.add_padded(edit self, text: Str, columns: Int) {
  @add(text)
  @bytes.grow_by(max(columns - width(text), 0), ' ')
}

// Ends a line that isn't blank, and drops any spaces at its end.
pub fn Page.end_line(edit self) {
  @bytes.truncate(@bytes.trim_end().size)
  @bytes.push('\n')
}

pub inline fn Page.add_time(edit self, time: Time) { @add(digits(time).le_bytes()[..5]) }

// Adds a range such as 10:00-10:05, or one time if they're the same.
pub inline fn Page.add_times(edit self, from: Time, to: Time) {
  // Which it is can't be predicted, so both are written and the second may be taken off again.
  var range = [u8(0); 16]
  (first, second) = (digits(from), digits(to))
  range.store_le64(0, first | (u64('-') << 40) | ((second & 0xffff) << 48))
  range.store_le64(8, second >> 16)
  start = @bytes.size
  @add(range)
  @bytes.truncate(start + 5 + 6 * Int(from != to))
}

// The bytes of HH:MM, with the first in the lowest bits.
inline fn digits(time: Time) -> u64 {
  minutes = u64(clock.time_of_day(time))
  pairs = (minutes / 60) | ((minutes % 60) << 24)
  tens = ((pairs * 103) >> 10) & 0x0f00_000f
  tens + ((pairs - 10 * tens) << 8) + clock.midnight_bytes
}

// A name has no control characters, so if it's ASCII, Unicode's tables needn't be loaded for it.
fn width(name: Str) -> Size {
  if name.bytes.is_ascii() { name.size } else { unicode.display_width(name) }
}

pub fn widest(names: [Str]) -> Size { names.map(width).max() else 0 }
