import unicode

fn Page.text(self) -> Text { @bytes.utf8_lossy() }

test "every time is written as the clock writes it" {
  for time in -clock.day..2 * clock.day {
    var out = Page.new()
    out.add_time(time)
    out.add_times(time, time)
    out.add_times(time, time + 7)
    expect out.text() == "{clock.text(time).repeat(3)}-{clock.text(time + 7)}"
  }
}

test "a name is padded as it would be in a table" (name: Text) {
  if name.is_blank() or name.char_list().any(char => char.is_unsafe_to_print()) { return }
  var out = Page.new()
  out.add_padded(name, widest([name, "four"]) + 2)
  out.add("next")
  expect out.text() == unicode.format_table([["four"], [name, "next"]], []).lines()[1]
}
