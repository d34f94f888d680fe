// Reads the planner's file. README.md describes its format.
import ./clock { Minutes }
import ./fields { mistake }
import ./railway { Call, Line, Metres, Place, Plan, Section, Train }

// There's no line number if the mistake is that something's missing from the file.
pub data PlanError { line_number: Int?, message: Text }

// How each statement is written, to show when one is written some other way.
table Statement | form: Str {
  margin        | "margin MINUTES"
  place         | "place NAME [loop METRES]"
  section       | "section MINUTES [MINUTES_UP]"
  train         | "train NAME length METRES"
  at            | "at PLACE HH:MM[-HH:MM]"
}

// The part of a plan that has been read so far.
type Draft { line: Line = Line {}, margin: Minutes? = none, trains: List<Train> = [] }

pub fn read(text: Str) -> Plan {
  var draft = Draft {}
  for index, line in text.lines() {
    draft.add(fields.split(line)) catch e {
      fail PlanError { line_number: index + 1, message: e.message }
    }
  }

  draft.finish() catch e { fail PlanError { line_number: none, message: e.message } }
}

fn Draft.add(edit self, words: [Str]) {
  match words {
    [] => {}
    ["margin", minutes] => {
      if @margin is not none { fail mistake("the margin has already been given") }
      @margin = fields.minutes(minutes)
    }
    ["place", name] => @add_place(name, none)
    ["place", name, "loop", length] => @add_place(name, fields.metres(length))
    ["section", both] => @add_section(both, both)
    ["section", down, up] => @add_section(down, up)
    ["train", name, "length", length] => @add_train(name, fields.metres(length))
    ["at", place, times] => @add_call(@find_place(place), times)
    [first, ..] => {
      if Statement.from_name(first) is some(known) { fail mistake("expected '{known.form}'") }
      keywords = Statement.all.map(statement => statement.name).join(", ")
      fail mistake("expected one of {keywords}, but found '{first}'")
    }
  }
}

fn Draft.find_place(self, name: Str) -> Size {
  found = @line.places.find_where(place => place.name == name)
  found else fail mistake("no place called '{name}' is listed above")
}

fn Draft.add_place(edit self, name: Str, loop_length: Metres?) {
  if @line.places.size > @line.sections.size { fail mistake("expected a section before {name}") }
  if @line.places.any(place => place.name == name) { fail mistake("{name} is listed twice") }
  @line.places.push(Place { name: fields.name(name), loop_length })
}

fn Draft.add_section(edit self, down: Str, up: Str) {
  if @line.places.size == @line.sections.size { fail mistake("expected a place before a section") }
  @line.sections.push(Section { down: fields.running_time(down), up: fields.running_time(up) })
}

fn Draft.add_train(edit self, name: Str, length: Metres) {
  @trains.push(Train { name: fields.name(name), length, calls: [] })
}

// A time that's earlier than the one before it is on the next day.
fn Draft.add_call(edit self, place: Size, times: Str) {
  if @trains.is_empty() { fail mistake("expected a train before its times") }
  edit train = @trains[@trains.size - 1]
  (arrive_shown, depart_shown) = fields.time_range(times)

  var arrive: Int = arrive_shown
  if train.calls.last() is some(previous) {
    from = @line.places[previous.place].name
    to = @line.places[place].name
    if (place - previous.place).abs() != 1 {
      fail mistake("{to} isn't next to {from}: give a time at every place that the train passes")
    }

    arrive = clock.next(previous.depart, arrive_shown)
    if arrive == previous.depart { fail mistake("{from} to {to} has to take at least a minute") }
  }

  depart = clock.next(arrive, depart_shown)
  if train.calls.first() is some(first) and depart - first.arrive >= clock.day {
    fail mistake("{train.name} would run for a day or more: are its times in order?")
  }

  train.calls.push(Call { place, arrive, depart })
}

fn Draft.finish(take self) -> Plan {
  if @line.sections.is_empty() or @line.places.size == @line.sections.size {
    fail mistake("the line needs at least one section, with a place at each end")
  }

  if @trains.first_where(train => train.calls.is_empty()) is some(train) {
    fail mistake("{train.name} has no times")
  }

  margin = @margin else fail mistake("'{Statement.margin.form}' is missing")
  Plan { line: @line, margin, trains: @trains }
}
