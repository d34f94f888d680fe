// Draws a train graph in text, with the places down the side and time running to the right.
import unicode
import ./clock { Minutes, Time, day }
import ./conflicts
import ./railway { Call, Line, Plan }
import ./track { Stay }

const minutes_per_column = 2
const columns_per_label = 15
const minutes_per_label = minutes_per_column * columns_per_label
const columns_per_panel = 75  // A longer graph goes on in another panel below.
const max_section_rows = 6

const letters = "ABCDEFGHIJKLMNOPQRSTUVWXYZabcdefghijklmnopqrstuvwxyz"
const special_mark: u8 = '#'
const meeting_mark: u8 = '+'
const blank: u8 = ' '

// One row of the graph, which is a place or else a part of a section.
data Row { label: Text = "", background: u8 = blank, is_loop: Bool = false, marks: List<u8> }

// Column 0 begins at `start`, and `place_rows` has each place's row.
type Canvas { start: Time, columns: Size, rows: List<Row>, place_rows: List<Size> }

// Draws the special that makes these calls, and each regular train that's out at the time.
pub fn draw(plan: Plan, special: [Call]) -> Text {
  var canvas = Canvas.new(plan.line, special[0].arrive, special[special.size - 1].depart)
  var key = List<Text>(), marks = List<u8>()
  for train in plan.trains {
    letter = letters[key.size % letters.size]
    marks.push(letter)
    if canvas.first_in_view(train.first, train.last - train.first) < canvas.end() {
      key.push("{Char(letter)}  {train.name}\n")
    }
  }

  canvas.draw_timetable(plan, marks)
  canvas.draw_special(special)

  var out = ""
  for first in 0..canvas.columns by columns_per_panel { out.add("{canvas.panel(first)}\n") }
  out.add("{Char(special_mark)}  {plan.special.name}\n{key.join("")}")
  out.add("{Char(meeting_mark)}  two trains at a loop. Places with a loop are ruled with dashes.\n")
  out
}

// Covers the time from `from` to `to`, rounded out to the labels on each side.
fn Canvas.new(line: Line, from: Time, to: Time) -> Canvas {
  start = (from - 1).floor_div(minutes_per_label) * minutes_per_label
  columns = ((to - start) / minutes_per_label + 1) * columns_per_label
  var rows = List<Row>(), place_rows = List<Size>()
  for index, place in line.places {
    is_loop = place.loop_length is not none
    place_rows.push(rows.size)
    background: u8 = if is_loop { '-' } else { '.' }
    rows.push(Row { label: place.name, background, is_loop, marks: List.filled(columns, blank) })

    // With a row for each column that the special takes, it's drawn as a diagonal.
    if line.sections.get(index) is some(section) {
      height = (section.down / minutes_per_column - 1).clamp(1, max_section_rows)
      rows.grow_by(height, Row { marks: List.filled(columns, blank) })
    }
  }

  Canvas { start, columns, rows, place_rows }
}

fn Canvas.end(self) -> Time { @start + @columns * minutes_per_column }

// The timetable repeats, so this gives the start of the first day's run that isn't over too soon.
fn Canvas.first_in_view(self, start: Minutes, length: Int) -> Time {
  clock.next(@start - length, start)
}

fn Canvas.column_at(self, time: Time) -> Int { (time - @start).floor_div(minutes_per_column) }

// `marks` has each train's letter.
fn Canvas.draw_timetable(edit self, plan: Plan, marks: [u8]) {
  var in_view = List<Stay>()
  for place, visits in plan.visits {
    conflicts.find_near(visits, @start, @end() - 1, 1, edit in_view)
    for visit in in_view {
      for from in @first_in_view(visit.start, visit.length)..@end() by day {
        @draw_visit(place, from, from + visit.length, marks[visit.train])
      }
    }
  }

  for section, runs in plan.runs {
    conflicts.find_near(runs, @start, @end() - 1, 1, edit in_view)
    for run in in_view {
      for from in @first_in_view(run.start, run.length)..@end() by day {
        @draw_run(section, run.is_up, from, from + run.length, marks[run.train])
      }
    }
  }
}

fn Canvas.draw_special(edit self, calls: [Call]) {
  for index, call in calls {
    @draw_visit(call.place, call.arrive, call.depart, special_mark)
    next = calls.get(index + 1) else continue
    is_up = next.place < call.place
    @draw_run(min(call.place, next.place), is_up, call.depart, next.arrive, special_mark)
  }
}

fn Canvas.draw_visit(edit self, place: Size, from: Time, to: Time, mark: u8) {
  for column in @column_at(from)..=@column_at(to) { @put(@place_rows[place], column, mark) }
}

fn Canvas.draw_run(edit self, section: Size, is_up: Bool, from: Time, to: Time, mark: u8) {
  top = @place_rows[section] + 1
  height = @place_rows[section + 1] - top
  leaves = @column_at(from)
  width = @column_at(to) - leaves

  // There are enough steps to leave no gap in the rows or the columns between the two places.
  steps = max(height, width - 1)
  for step in 0..steps {
    column = leaves + (2 * width * (step + 1) + steps + 1) / (2 * (steps + 1))
    down = height * (2 * step + 1) / (2 * steps)
    @put(top + if is_up { height - 1 - down } else { down }, column, mark)
  }
}

// A train may run off either edge of the graph.
fn Canvas.put(edit self, row: Size, column: Int, mark: u8) {
  if not (0 <= column < @columns) { return }
  before = @rows[row].marks[column]
  is_meeting = @rows[row].is_loop and before != blank and before != mark
  @rows[row].marks[column] = if is_meeting { meeting_mark } else { mark }
}

fn Canvas.panel(self, first: Size) -> Text {
  end = min(first + columns_per_panel, @columns)
  indent = 2 + (@rows.map(row => unicode.display_width(row.label)).max() else 0)
  var times = " ".repeat(indent)
  for column in first..end by columns_per_label {
    times.add(clock.text(@start + column * minutes_per_column).pad_end(columns_per_label))
  }

  var out = "{times.trim_end()}\n"
  for row in @rows {
    var line = unicode.pad_end(row.label, indent)
    for column in first..end {
      rule = if column % columns_per_label == 0 { '|' } else { row.background }
      line.push_char(Char(if row.marks[column] == blank { rule } else { row.marks[column] }))
    }

    out.add("{line.trim_end()}\n")
  }

  out
}
