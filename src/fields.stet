// Splits one line of a plan into words, and reads them as values.
import ./clock { Minutes }
import ./railway { Metres, RunningTime }

// What's wrong with a line, in words for the planner.
pub data Mistake { message: Text }

pub fn mistake(message: Str) -> Mistake { Mistake { message } }

// Words are separated by spaces, unless they're in double quotes. A word that begins with # starts
// a comment.
pub fn split(line: Str) -> List<Str> {
  claim if succeeds and not result.is_empty() { begins_with(line, result[0]) }

  var words = List<Str>(), rest = line.trim()
  while not rest.is_empty() and not rest.starts_with("#") {
    invariant if words.is_empty() { rest == line.trim() } else { begins_with(line, words[0]) }

    (word, after) = cut_word(rest) else fail mistake("a closing quote is missing")
    words.push(word)
    rest = after.trim_start()
  }

  // An editor may show the rest of such a comment as lines of the plan, so it can't be skipped.
  for char in rest.chars {
    if is_other_line_ending(char) { fail mistake("a line has to end with LF or CR LF") }
  }

  words
}

// Returns the word that the text begins with, and the rest, unless its closing quote is missing.
pub inline fn cut_word(text: Str) -> (Str, Str)? {
  if text.strip_prefix("\"") is some(quoted) {
    (word, after) = quoted.cut('"')
    return (word, try after)
  }

  end = text.bytes.find_where(byte => byte.is_space()) else text.size
  (text[..end], text[end..])
}

spec fn begins_with(line: Str, word: Str) -> Bool {
  cut_word(line.trim()) is some((first, _)) and first == word
}

fn is_other_line_ending(char: Char) -> Bool {
  char is '\r' | '\u{b}' | '\u{c}' | '\u{85}' | '\u{2028}' | '\u{2029}'
}

pub fn name(word: Str) -> Text {
  if word.is_blank() { fail mistake("a name can't be blank") }
  for char in word.chars {
    if char.is_unsafe_to_print() { fail mistake("a name can't hold a control character") }
  }

  word
}

pub fn metres(word: Str) -> Metres {
  if word.to_int() is some(number) and number > 0 { return number }
  fail mistake("expected a length in whole metres, but found '{word}'")
}

pub fn minutes(word: Str) -> Minutes { minutes_from(0, word) }

pub fn running_time(word: Str) -> RunningTime { minutes_from(1, word) }

fn minutes_from(least: Int, word: Str) -> Int {
  if word.to_int() is some(number) and least <= number < clock.day { return number }
  fail mistake("expected minutes from {least} to {clock.day - 1}, but found '{word}'")
}

pub fn time(word: Str) -> Minutes {
  if clock.parse(word) is some(shown) { return shown }
  if clock.parse("0{word}") is not none {
    fail mistake("'{word}' needs two digits for its hour, on the 24-hour clock")
  }

  fail mistake("expected a time from 00:00 to 23:59, but found '{word}'")
}

// Reads "10:00-10:05", or "10:00", which is short for "10:00-10:00".
pub fn time_range(word: Str) -> (Minutes, Minutes) {
  (first, last) = word.cut('-')
  (time(first), time(last else first))
}

expect split(" at\t\"Birch #2 Halt\"  10:00 # by request") == ["at", "Birch #2 Halt", "10:00"]
expect split("place \"Birch") fails Mistake { message: "a closing quote is missing" }
expect name(each("", " ", "a\u{1b}[2J")) fails Mistake { .. }
expect metres(each("0", "-5", "90m", "99999999999999999999")) fails Mistake { .. }
expect minutes(each("-1", "1440", "2.5")) fails Mistake { .. }
expect running_time("0") fails Mistake { .. }
expect time_range("23:58-00:03") == (1438, 3) and time_range("01:00") == (60, 60)
expect time_range(each("10:00-", "-10:00", "10:00-10:01-10:02")) fails Mistake { .. }

test "a time that has more wrong with it than a short hour gets the general message" {
  word = each("2:60", "2:0", "2:000", "2:00pm", ":00", "x:00", "200", "002:00", "24:00", "")
  _ = time(word) catch e {
    expect e.message == "expected a time from 00:00 to 23:59, but found '{word}'"
    return
  }

  panic("it was accepted")
}
