// The plain version's reader, which splits every line into words.
import ../cancellations { Request }
import ./cancellations as plain_cancellations
import ../clock { Minutes, Period }
import ../fields { Mistake, mistake }
import ./promises as plain_promises
import ../railway { Call, Line, Metres, Place, Section, Special, Stage, Window }
import ./timetable { Plan, Train }

// There's no line number if the mistake is that something's missing from the file.
pub data PlanError { line_number: Int?, message: Text }

// How each statement is written, to show when one is written some other way.
table Statement | form: Str {
  margin        | "margin MINUTES"
  place         | "place NAME [loop METRES] [siding]"
  section       | "section MINUTES [MINUTES_UP]"
  train         | "train NAME length METRES"
  at            | "at PLACE HH:MM[-HH:MM]"
  special       | "special NAME length METRES"
  leave         | "leave HH:MM window HH:MM-HH:MM"
  wait          | "wait MINUTES [at PLACE]"
  stop          | "stop PLACE MINUTES"
  water         | "water PLACE MINUTES"
  arrive        | "arrive HH:MM[-HH:MM]"
  depart        | "depart HH:MM[-HH:MM]"
}

// The part of a plan that has been read so far.
type Draft {
  line: Line = Line {},
  sidings: List<Bool> = [],  // whether each place has one
  margin: Minutes? = none,
  trains: List<Train> = [],
  is_in_train: Bool = false,  // whether the last statement was a train or one of its times
  train_above: Text? = none,  // unless the special has come since
  special: (Text, Metres)? = none,
  window: Window? = none,
  max_wait: Minutes? = none,
  own_limits: List<Minutes?> = [],  // for each place
  route: List<Stage> = [],
}

pub fn read(text: Str, cancelled: Request? = none) -> Plan {
  var draft = Draft {}
  for index, line in text.lines() {
    draft.add(line) catch e {
      fail PlanError { line_number: index + 1, message: e.message }
    }
  }

  draft.finish(cancelled) catch e { fail PlanError { line_number: none, message: e.message } }
}

fn Draft.add(edit self, line: Str) {
  for keyword in ["leave", "wait", "stop", "water", "arrive", "depart"] {
    is_first = line.words().first() == keyword or line.trim().starts_with("\"{keyword}\"")
    if is_first and @train_above is some(train) {
      problem = "'{keyword}' is for the special, but is under {train}"
      fail mistake("{problem}: a regular train only takes 'at' lines")
    }
  }

  words = fields.split(line)
  if words is ["train", name, ..] { @train_above = name }
  if words is ["special", ..] { @train_above = none }
  match words {
    [] => {}
    ["margin", minutes] => set_once(edit @margin, :margin, fields.minutes(minutes))
    ["place", name] => @add_place(name, none)
    ["place", name, "siding"] => @add_place(name, none, has_siding: true)
    ["place", name, "loop", length] => @add_place(name, fields.metres(length))
    ["place", name, "loop", length, "siding"] => {
      @add_place(name, fields.metres(length), has_siding: true)
    }
    ["section", both] => @add_section(both, both)
    ["section", down, up] => @add_section(down, up)
    ["train", name, "length", length] => @add_train(name, fields.metres(length))
    ["at", place, times] => @add_call(@find_place(place), times)
    ["special", name, "length", length] => {
      set_once(edit @special, :special, (fields.name(name), fields.metres(length)))
    }
    ["leave", wanted, "window", range] => set_once(edit @window, :leave, read_window(wanted, range))
    ["wait", minutes] => set_once(edit @max_wait, :wait, fields.minutes(minutes))
    ["wait", minutes, "at", name] => @add_own_limit(fields.minutes(minutes), name)
    ["stop", place, minutes] => {
      @extend_route(@find_place(place))
      @route[@route.size - 1].stop += fields.minutes(minutes)
    }
    ["water", place, minutes] => {
      @extend_route(@find_place(place))
      @route[@route.size - 1].water += fields.minutes(minutes)
    }
    ["arrive", times] => {
      edit call = @route.last() else fail mistake("an 'arrive' has to follow a 'stop' or 'water'")
      set_once(edit call.arrive, :arrive, read_promise(times))
    }
    ["depart", times] => {
      edit call = @route.last() else fail mistake("a 'depart' has to follow a 'stop' or 'water'")
      set_once(edit call.depart, :depart, read_promise(times))
    }
    [first, ..] => {
      if Statement.from_name(first) is some(known) { fail mistake("expected '{known.form}'") }
      keywords = Statement.all.map(statement => statement.name).join(", ")
      fail mistake("expected one of {keywords}, but found '{first}'")
    }
  }

  if words is [keyword, ..] { @is_in_train = keyword == "train" or keyword == "at" }
}

fn set_once<T>(edit slot: T?, statement: Statement, take value: T) {
  if slot is not none { fail mistake("'{statement.name}' has already been given") }
  slot = value
}

fn missing(statement: Statement) -> Mistake { mistake("'{statement.form}' is missing") }

fn Draft.find_place(self, name: Str) -> Size {
  found = @line.places.find_where(place => place.name == name)
  found else fail mistake("no place called '{name}' is listed above")
}

fn Draft.add_place(edit self, name: Str, loop_length: Metres?, has_siding: Bool = false) {
  if @line.places.size > @line.sections.size { fail mistake("expected a section before {name}") }
  if @line.places.any(place => place.name == name) { fail mistake("{name} is listed twice") }
  @line.places.push(Place { name: fields.name(name), loop_length })
  @sidings.push(has_siding)
  @own_limits.push(none)
}

fn Draft.add_section(edit self, down: Str, up: Str) {
  if @line.places.size == @line.sections.size { fail mistake("expected a place before a section") }
  @line.sections.push(Section { down: fields.running_time(down), up: fields.running_time(up) })
}

fn Draft.add_train(edit self, name: Str, length: Metres) {
  @trains.push(Train { name: fields.name(name), length, calls: [] })
}

// A time that's earlier than the one before it is on the next day.
fn Draft.add_call(edit self, place: Size, times: Str) {
  if not @is_in_train { fail mistake("an 'at' has to follow its train") }
  edit train = @trains[@trains.size - 1]
  (arrive_shown, depart_shown) = fields.time_range(times)

  var arrive: Int = arrive_shown
  if train.calls.last() is some(previous) {
    from = @line.places[previous.place].name
    to = @line.places[place].name
    if (place - previous.place).abs() != 1 {
      fail mistake("{to} isn't next to {from}: give a time at every place that the train passes")
    }

    arrive = clock.next(previous.depart, arrive_shown)
    if arrive == previous.depart { fail mistake("{from} to {to} has to take at least a minute") }
  }

  depart = clock.next(arrive, depart_shown)
  if train.calls.first() is some(first) and depart - first.arrive >= clock.day {
    fail mistake("{train.name} would run for a day or more: are its times in order?")
  }

  train.calls.push(Call { place, arrive, depart })
}

// The window may reach over midnight on either side of the wanted time.
fn read_window(wanted_word: Str, range: Str) -> Window {
  wanted = fields.time(wanted_word)
  (opens, closes) = fields.time_range(range)
  earliest = wanted - clock.time_of_day(wanted - opens)
  latest = clock.next(earliest, closes)
  if latest < wanted { fail mistake("{wanted_word} is outside the window {range}") }
  Window { earliest, wanted, latest }
}

// Its day can't be chosen until the whole plan has been read.
fn read_promise(times: Str) -> Period {
  (opens, closes) = fields.time_range(times)
  Period { earliest: opens, latest: clock.next(opens, closes) }
}

fn Draft.add_own_limit(edit self, limit: Minutes, name: Str) {
  place = @find_place(name)
  if @own_limits[place] is not none { fail mistake("'wait' has already been given for {name}") }
  @own_limits[place] = limit
}

// Adds a stage for each place on the way to `goal`, unless the route already ends there.
fn Draft.extend_route(edit self, goal: Size) {
  if @route.is_empty() { @route.push(Stage { place: goal, run: 0 }) }
  start = @route[@route.size - 1].place
  for section in start..goal {
    @route.push(Stage { place: section + 1, run: @line.sections[section].down })
  }

  for section in reverse goal..start {
    @route.push(Stage { place: section, run: @line.sections[section].up })
  }
}

fn Draft.check_sidings(self, train: Str, places: [Size]) {
  for (verb, place) in [("begins", places[0]), ("ends", places[places.size - 1])] {
    if @sidings[place] { continue }
    problem = "{train} {verb} at {@line.places[place].name}, which has no siding"
    fail mistake("{problem}: list its whole run, or add 'siding' to the place")
  }
}

fn Draft.finish(take self, cancelled: Request?) -> Plan {
  if @line.sections.is_empty() or @line.places.size == @line.sections.size {
    fail mistake("the line needs at least one section, with a place at each end")
  }

  if @trains.first_where(train => train.calls.is_empty()) is some(train) {
    fail mistake("{train.name} has no times")
  }

  margin = @margin else fail missing(:margin)
  (name, length) = @special else fail missing(:special)
  window = @window else fail missing(:leave)
  max_wait = @max_wait else fail mistake("'wait MINUTES' is missing")
  if @route.size < 2 {
    fail mistake("the special needs stops at two or more places")
  }

  for train in @trains {
    @check_sidings(train.name, train.calls.map(call => call.place))
  }

  @check_sidings(name, @route.map(stage => stage.place))

  written = Special { name, length, window, max_wait, own_limits: @own_limits, route: @route }
  special = plain_promises.on_their_days(@line, written)
  var plan = Plan { line: @line, margin, trains: @trains, special }
  if cancelled is some(request) { plain_cancellations.apply(edit plan, @sidings, request) }
  plan
}
