import ./fields

const names: List<Text> = ["Ash", "Birch Halt", "Ash\"", "#1", "Ashwell", "x".repeat(28)]

fn quickly(line: [u8], previous: Size = 0) -> CallLine? {
  var places = Places.new()
  for name in names { places.add(name) }
  places.read(concat([line, "\n", "10:00\n".repeat(lookahead)])[..lookahead], previous, 1)
}

fn by_words(line: [u8]) -> CallLine? {
  words = fields.split(try line.utf8()) catch _ { return none }
  ["at", name, times] = words else return none
  (arrive, depart) = fields.time_range(times) catch _ { return none }
  CallLine {
    place: try names.find_where(each => each == name),
    arrive,
    depart,
    size: line.size + 1,
  }
}

const usual: List<Text> = [
  "at Ash 23:59",
  "  at \"Birch Halt\" 09:05-19:50",
  "\tat Ash\" 00:00-00:01\r",
  "at \"#1\" 20:00\r",
  "at \"Ashwell\" 12:34",
  "at {"x".repeat(28)} 01:00-02:00",
]

test "the usual lines are read, whichever place was expected" {
  line = usual[each(0..usual.size)]
  expect quickly(line, each(0, 1, 3, 5)) is some(call) and call == by_words(line)
}

test "a line with any byte changed is read as its words are, or not at all" {
  line = usual[each(0..usual.size)]
  for at in 0..line.size {
    for byte in 0..=255 {
      var changed = copy line.bytes
      changed[at] = u8(byte)
      if changed.utf8() is none { continue }
      if quickly(changed) is some(call) { expect call == by_words(changed.cut('\n').0) }
    }
  }
}

test "a name isn't read without the quotes that it needs" {
  expect quickly(each("at Birch Halt 10:00", "at #1 10:00", "at \"Ash\"\" 10:00")) is none
}

test "a line that's indented too far is left to be split into words" {
  expect quickly("{" ".repeat(max_indent)}{usual[5]}")?.place == 5
  expect quickly("{" ".repeat(max_indent + 1)}{usual[5]}") is none
}

test "every time is read as the clock reads it" {
  for hour in 0..100 {
    for minute in 0..100 {
      text = "{hour.zero_pad(2)}:{minute.zero_pad(2)}"
      expect read_time("{text}-99".bytes.load_le64(0)) == clock.parse(text)
    }
  }
}
