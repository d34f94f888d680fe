// The plain version's train graph, with the places down the side and time running to the right.
import unicode
import ../clock { Time, day }
import ../railway { Call, Line }
import ./timetable { Plan, Train }

const minutes_per_column = 2
const columns_per_label = 15
const minutes_per_label = minutes_per_column * columns_per_label
const columns_per_panel = 75  // A longer graph goes on in another panel below.
const max_section_rows = 6

const letters = "ABCDEFGHIJKLMNOPQRSTUVWXYZabcdefghijklmnopqrstuvwxyz"
const special_mark: u8 = '#'
const meeting_mark: u8 = '+'
const blank: u8 = ' '

// One row of the graph, which is a place or else a part of a section.
data Row { label: Text = "", background: u8 = blank, is_loop: Bool = false, marks: List<u8> }

// Column 0 begins at `start`, and `place_rows` has each place's row.
type Canvas {
  start: Time,
  columns: Size,
  rows: List<Row>,
  place_rows: List<Size>,
  trains_at: Map<(Size, Time), Int> = Map(),  // by row and minute
}

// Draws the special that makes these calls, and each regular train that's out at the time.
pub fn draw(plan: Plan, special: [Call]) -> Text {
  var canvas = Canvas.new(plan.line, special[0].arrive, special[special.size - 1].depart)
  var shown = List<(u8, Train)>()
  for train in plan.trains {
    letter = letters[shown.size % letters.size]
    shifts = canvas.runs_in_view(train.calls)
    for shift in shifts { canvas.draw_train(train.calls, shift, letter) }
    if not shifts.is_empty() { shown.push((letter, train)) }
  }

  key = shown.map(((letter, train)) => {
    is_shared = shown.count(other => other.0 == letter) > 1
    "{Char(letter)}  {train.name}{if is_shared { ends(plan.line, train.calls) } else { "" }}\n"
  })

  canvas.draw_train(special, 0, special_mark)
  for (row, time), trains in copy canvas.trains_at {
    if trains >= 2 and canvas.rows[row].is_loop {
      canvas.put(row, canvas.column_at(time), meeting_mark)
    }
  }

  var out = ""
  for first in 0..canvas.columns by columns_per_panel { out.add("{canvas.panel(first)}\n") }
  out.add("{Char(special_mark)}  {plan.special.name}\n{key.join("")}")
  out.add("{Char(meeting_mark)}  two trains at a loop. Places with a loop are ruled with dashes.\n")
  out
}

fn ends(line: Line, calls: [Call]) -> Text {
  (first, last) = (calls[0], calls[calls.size - 1])
  from = "{line.places[first.place].name} {clock.text(first.arrive)}"
  " ({from} to {line.places[last.place].name} {clock.text(last.depart)})"
}

// Covers the time from `from` to `to`, rounded out to the labels on each side.
fn Canvas.new(line: Line, from: Time, to: Time) -> Canvas {
  start = (from - 1).floor_div(minutes_per_label) * minutes_per_label
  columns = ((to - start) / minutes_per_label + 1) * columns_per_label
  var rows = List<Row>(), place_rows = List<Size>()
  for index, place in line.places {
    is_loop = place.loop_length is not none
    place_rows.push(rows.size)
    background: u8 = if is_loop { '-' } else { '.' }
    rows.push(Row { label: place.name, background, is_loop, marks: List.filled(columns, blank) })

    // With a row for each column that the special takes, it's drawn as a diagonal.
    if line.sections.get(index) is some(section) {
      height = (section.down / minutes_per_column - 1).clamp(1, max_section_rows)
      rows.grow_by(height, Row { marks: List.filled(columns, blank) })
    }
  }

  Canvas { start, columns, rows, place_rows }
}

// The timetable repeats, so this gives the shift in time for each day's run that's on the graph.
fn Canvas.runs_in_view(self, calls: [Call]) -> List<Int> {
  last_minute = @start + @columns * minutes_per_column - 1
  first_day = -(calls[calls.size - 1].depart - @start).floor_div(day)
  last_day = (last_minute - calls[0].arrive).floor_div(day)
  List.filled_by(last_day - first_day + 1, i => (first_day + i) * day)
}

fn Canvas.column_at(self, time: Time) -> Int { (time - @start).floor_div(minutes_per_column) }

fn Canvas.draw_train(edit self, calls: [Call], shift: Int, mark: u8) {
  for index, call in calls {
    row = @place_rows[call.place]
    leaves = @column_at(call.depart + shift)
    for column in @column_at(call.arrive + shift)..=leaves { @put(row, column, mark) }
    for time in call.arrive..=call.depart { @trains_at.increment((row, time + shift)) }

    next = calls.get(index + 1) else continue
    down = (next.place - call.place).sign()
    height = (@place_rows[next.place] - row).abs() - 1
    width = @column_at(next.arrive + shift) - leaves

    // There are enough steps to leave no gap in the rows or the columns between the two places.
    steps = max(height, width - 1)
    for step in 0..steps {
      column = leaves + (2 * width * (step + 1) + steps + 1) / (2 * (steps + 1))
      @put(row + down * (1 + height * (2 * step + 1) / (2 * steps)), column, mark)
    }
  }
}

// A train may run off either edge of the graph.
fn Canvas.put(edit self, row: Size, column: Int, mark: u8) {
  if 0 <= column < @columns { @rows[row].marks[column] = mark }
}

fn Canvas.panel(self, first: Size) -> Text {
  end = min(first + columns_per_panel, @columns)
  indent = 2 + (@rows.map(row => unicode.display_width(row.label)).max() else 0)
  var times = " ".repeat(indent)
  for column in first..end by columns_per_label {
    times.add(clock.text(@start + column * minutes_per_column).pad_end(columns_per_label))
  }

  var out = "{times.trim_end()}\n"
  for row in @rows {
    var line = unicode.pad_end(row.label, indent)
    for column in first..end {
      rule = if column % columns_per_label == 0 { '|' } else { row.background }
      line.push_char(Char(if row.marks[column] == blank { rule } else { row.marks[column] }))
    }

    out.add("{line.trim_end()}\n")
  }

  out
}
