// Draws a train graph in text, with the places down the side and time running to the right.
import ./clock { Minutes, Time, day }
import ./conflicts
import ./page { Page }
import ./railway { Call, Plan, Section }
import ./timetable { Train }

const minutes_per_column = 2
const columns_per_label = 15
const minutes_per_label = minutes_per_column * columns_per_label
const columns_per_panel = 75  // A longer graph goes on in another panel below.
const max_section_rows = 6

const letters = "ABCDEFGHIJKLMNOPQRSTUVWXYZabcdefghijklmnopqrstuvwxyz"
const special_mark: u8 = '#'
const meeting_mark: u8 = '+'
const blank: u8 = ' '

// What a row of a panel has where there's no train.
fn ruled(background: u8) -> [u8; columns_per_panel] {
  var row = [background; columns_per_panel]
  for column in 0..columns_per_panel by columns_per_label { row[column] = '|' }
  row
}

const loop_rule = ruled('-')
const halt_rule = ruled('.')
const section_rule = ruled(blank)

// Column 0 begins at `start`. `marks` has the rows end to end, for each place and then its section.
type Canvas {
  start: Time,
  columns: Size,
  marks: List<u8>,
  place_rows: List<Size>,
  has_train: List<Bool>,  // for each minute of each place's row
}

// Draws the special that makes these calls, and each regular train that's out at the time.
pub fn draw<E>(edit out: Page, plan: Plan, special: [Call], print: fn([u8]) fails E) fails E {
  var canvas = Canvas.new(plan, special[0].arrive, special[special.size - 1].depart)
  var marks = List<u8>(), shown = 0
  for train in plan.timetable.trains {
    is_shown = train.service is not :cancelled
      and canvas.first_in_view(train.first, train.last - train.first) < canvas.end()
    marks.push(if is_shown { letters[shown % letters.size] } else { blank })
    shown += Int(is_shown)
  }

  canvas.draw_timetable(plan, marks)
  canvas.draw_special(plan, special)

  indent = 2 + page.widest(plan.line.places.map(place => place.name[..]))
  for first in 0..canvas.columns by columns_per_panel {
    columns = min(columns_per_panel, canvas.columns - first)
    canvas.add_times(edit out, indent, first, columns)
    for place in 0..plan.line.places.size {
      canvas.add_rows(edit out, plan, place, indent, first, columns)
      out.print_if_full(print)
    }

    out.add("\n")
  }

  add_key(edit out, special_mark, plan.special.name)
  repeated = letters.first_bytes(max(shown - letters.size, 0))
  for number, train in plan.timetable.trains {
    mark = marks[number]
    if repeated.bytes.has(mark) {
      add_key(edit out, mark, name_with_ends(plan, train))
    } else if mark != blank {
      add_key(edit out, mark, train.name)
    }

    out.print_if_full(print)
  }

  add_key(edit out, meeting_mark, "two trains at a loop. Places with a loop are ruled with dashes.")
}

fn add_key(edit out: Page, mark: u8, meaning: Str) {
  out.add([mark, blank, blank])
  out.add(meaning)
  out.add("\n")
}

// For example, "Railcar (Birch 12:36 to Coombe 12:40)".
fn name_with_ends(plan: Plan, train: Train) -> Text {
  from = "{plan.line.places[train.first_place].name} {clock.text(train.first)}"
  to = "{plan.line.places[train.last_place].name} {clock.text(train.last)}"
  "{train.name} ({from} to {to})"
}

// With a row for each column that the special takes, it's drawn as a diagonal.
fn height_of(section: Section) -> Int {
  (section.down / minutes_per_column - 1).clamp(1, max_section_rows)
}

// Covers the time from `from` to `to`, rounded out to the labels on each side.
fn Canvas.new(plan: Plan, from: Time, to: Time) -> Canvas {
  start = (from - 1).floor_div(minutes_per_label) * minutes_per_label
  columns = ((to - start) / minutes_per_label + 1) * columns_per_label
  var place_rows: List<Size> = [0], row = 0
  for section in plan.line.sections {
    row += 1 + height_of(section)
    place_rows.push(row)
  }

  // There's a panel to spare, so that the last can be read at its full width.
  marks = List.filled((row + 1) * columns + columns_per_panel, blank)
  has_train = List.filled(place_rows.size * columns * minutes_per_column, false)
  Canvas { start, columns, marks, place_rows, has_train }
}

fn Canvas.end(self) -> Time { @start + @columns * minutes_per_column }

// The timetable repeats, so this gives the start of the first day's run that isn't over too soon.
fn Canvas.first_in_view(self, start: Minutes, length: Int) -> Time {
  clock.next(@start - length, start)
}

fn Canvas.column_at(self, time: Time) -> Int { (time - @start).floor_div(minutes_per_column) }

// `marks` has each train's letter.
simd fn Canvas.draw_timetable(edit self, plan: Plan, marks: [u8]) {
  (start, end) = (@start, @end())
  for place, visits in plan.timetable.visits {
    conflicts.each_near(visits, start, end - 1, 1, visit => {
      for from in @first_in_view(visit.start, visit.length)..end by day {
        @draw_visit(plan, place, from, from + visit.length, marks[visit.train])
      }
    })
  }

  for section, runs in plan.timetable.runs {
    conflicts.each_near(runs, start, end - 1, 1, run => {
      for from in @first_in_view(run.start, run.length)..end by day {
        @draw_run(section, run.is_up, from, from + run.length, marks[run.train])
      }
    })
  }
}

fn Canvas.draw_special(edit self, plan: Plan, calls: [Call]) {
  for index, call in calls {
    @draw_visit(plan, call.place, call.arrive, call.depart, special_mark)
    next = calls.get(index + 1) else continue
    is_up = next.place < call.place
    @draw_run(min(call.place, next.place), is_up, call.depart, next.arrive, special_mark)
  }
}

// A train may run off either edge of the graph. Two that are in one column only meet if they're
// there in the same minute.
inline fn Canvas.draw_visit(edit self, plan: Plan, place: Size, from: Time, to: Time, mark: u8) {
  is_loop = plan.line.places[place].loop_length is not none
  row = @place_rows[place] * @columns
  minutes = @columns * minutes_per_column
  for minute in max(from - @start, 0)..min(to + 1 - @start, minutes) {
    is_shared = replace(edit @has_train[place * minutes + minute], true)
    cell = row + minute / minutes_per_column
    has_meeting = (is_loop & is_shared) | (@marks[cell] == meeting_mark)
    @marks[cell] = if has_meeting { meeting_mark } else { mark }
  }
}

inline fn Canvas.draw_run(edit self, section: Size, is_up: Bool, from: Time, to: Time, mark: u8) {
  top = @place_rows[section] + 1
  height = @place_rows[section + 1] - top
  leaves = @column_at(from)
  width = @column_at(to) - leaves

  // There are enough steps to leave no gap in the rows or the columns between the two places.
  steps = max(height, width - 1)
  for step in 0..steps {
    column = leaves + (2 * width * (step + 1) + steps + 1) / (2 * (steps + 1))
    down = height * (2 * step + 1) / (2 * steps)
    row = top + if is_up { height - 1 - down } else { down }
    if 0 <= column < @columns { @marks[row * @columns + column] = mark }
  }
}

fn Canvas.add_times(self, edit out: Page, indent: Size, first: Size, columns: Size) {
  out.add_padded("", indent)
  for column in first..first + columns by columns_per_label {
    out.add_time(@start + column * minutes_per_column)
    out.add_padded("", columns_per_label - "00:00".size)
  }

  out.end_line()
}

// Adds one panel's row for a place, and those for the section after it.
simd fn Canvas.add_rows(
  self,
  edit out: Page,
  plan: Plan,
  place: Size,
  indent: Size,
  first: Size,
  columns: Size,
) {
  here = plan.line.places[place]
  top = @place_rows[place]
  bottom = @place_rows.get(place + 1) else (top + 1)
  for row in top..bottom {
    rule = if row > top {
      section_rule
    } else if here.loop_length is none {
      halt_rule
    } else {
      loop_rule
    }

    marks = @marks[row * @columns + first..][..columns_per_panel]
    var line = [blank; columns_per_panel]
    for k in 0..columns_per_panel {
      line[k] = if marks[k] == blank { rule[k] } else { marks[k] }
    }

    out.add_padded(if row == top { here.name } else { "" }, indent)
    out.add(line[..columns])
    out.end_line()
  }
}
