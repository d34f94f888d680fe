// Reads the planner's file. README.md describes its format.
import ./call_lines
import ./cancellations { Request }
import ./clock { Minutes, Period }
import ./days
import ./fields { Mistake, mistake }
import ./railway { Line, Metres, Place, Plan, Section, Special, Stage, Window }
import ./rules
import ./sidings
import ./timetable { BadCall, Journey, Timetable }

// There's no line number if the mistake is that something's missing from the file.
pub data PlanError { line_number: Int?, message: Text }

// `form` is how each statement is written, to show when one is written some other way.
table Statement | form: Str                           | is_for_special: Bool {
  margin        | "margin MINUTES"                    | false
  place         | "place NAME [loop METRES] [siding]" | false
  section       | "section MINUTES [MINUTES_UP]"      | false
  train         | "train NAME length METRES"          | false
  at            | "at PLACE HH:MM[-HH:MM]"            | false
  special       | "special NAME length METRES"        | false
  leave         | "leave HH:MM window HH:MM-HH:MM"    | true
  wait          | "wait MINUTES [at PLACE]"           | true
  stop          | "stop PLACE MINUTES"                | true
  water         | "water PLACE MINUTES"               | true
  arrive        | "arrive HH:MM[-HH:MM]"              | true
  depart        | "depart HH:MM[-HH:MM]"              | true
}

// Where the reader is, going by the nearest `train` or `special` line above.
type Position =
  | outside_trains  // that line is a `special`, or there's none
  | in_times        // it's a `train`, and only `at` lines have followed it
  | after_times     // it's a `train`, but some other statement has ended its times

table position_after(position: Position, statement: Statement) -> Position {
  _               | :train or :at => :in_times
  _               | :special      => :outside_trains
  :outside_trains | _             => :outside_trains
  _               | _             => :after_times
}

// The part of a plan that has been read so far.
pub type Draft {
  lines_read: Size = 0,
  first_mistake: PlanError? = none,
  spelled: call_lines.Places = call_lines.Places.new(),
  line: Line = Line {},
  sidings: List<Bool> = [],  // whether each place has one
  margin: Minutes? = none,
  timetable: Timetable = Timetable.new(),
  journey: Journey? = none,
  timeless: Size? = none,  // the first train that was left with no times
  position: Position = :outside_trains,
  special: (Text, Metres)? = none,
  window: Window? = none,
  max_wait: Minutes? = none,
  own_limits: List<Minutes?> = [],  // for each place
  route: List<Stage> = [],
}
  claim rules.follows_line(@line, @route)
  claim @line.has_tracks_in(@timetable)
  claim @timetable.has_reached(@journey)

pub fn read(text: Str, cancelled: Request? = none) -> Plan {
  var draft = Draft.new()
  draft.add_lines(text)
  draft.finish(cancelled)
}

pub fn Draft.new() -> Draft { Draft {} }

// Takes the next part of the file, which has to end where a line does. A mistake is kept for
// `finish`.
pub fn Draft.add_lines(edit self, text: Str) {
  if @first_mistake is not none { return }
  lines = if @lines_read == 0 { text.trim_prefix("\u{feff}") } else { text }
  @add_each_line(lines) catch e {
    @first_mistake = PlanError { line_number: @lines_read, message: e.message }
  }
}

// The whole plan is checked as it's written, before anything in it is cancelled.
pub fn Draft.finish(take self, cancelled: Request? = none) -> Plan {
  claim if succeeds {
    cancellations.is_carried_out(cancelled, old @timetable, result.timetable)
  }

  if @first_mistake is some(error) { fail error }
  @into_plan(cancelled) catch e { fail PlanError { line_number: none, message: e.message } }
}

// Each step may refuse the plan, so their order decides which mistake is reported.
fn Draft.into_plan(take self, cancelled: Request?) -> Plan {
  claim if succeeds {
    cancellations.is_carried_out(cancelled, old @timetable, result.timetable)
  }

  @check_line()
  @end_timetable()
  margin = @margin else fail missing(:margin)
  var special = @take_special()
  sidings.check_ends(@line, @sidings, @timetable, special)
  days.date_promises(edit special) catch problem {
    fail mistake("{special.name} {problem.describe(@line)}")
  }

  var plan = Plan.new(@line, margin, @timetable, special, proof_only(@sidings))
  if cancelled is some(request) { cancellations.carry_out(edit plan, @sidings, request) }
  plan
}

fn Draft.check_line(self) {
  if @line.sections.is_empty() or @line.places.size == @line.sections.size {
    fail mistake("the line needs at least one section, with a place at each end")
  }
}

fn Draft.end_timetable(edit self) {
  @end_train()
  if @timeless is some(train) { fail mistake("{@timetable.trains[train].name} has no times") }
}

fn Draft.take_special(edit self) -> Special {
  (name, length) = @special else fail missing(:special)
  window = @window else fail missing(:leave)
  max_wait = @max_wait else fail mistake("'wait MINUTES' is missing")
  if @route.size < 2 {
    fail mistake("the special needs stops at two or more places")
  }

  (own_limits, route) = (replace(edit @own_limits, []), replace(edit @route, []))
  Special { name, length, window, max_wait, own_limits, route }
}

fn missing(statement: Statement) -> Mistake { mistake("'{statement.form}' is missing") }

simd fn Draft.add_each_line(edit self, text: Str) {
  var at: Size = 0
  while at < text.size {
    if @position is :in_times { at = @add_usual_calls(text, at) }
    if at == text.size { break }

    @lines_read += 1
    end = at + text.bytes[at..].find_or_end('\n')
    if end > at { @add(text[at..end]) }
    at = end + 1
  }
}

// Returns where the first line that it couldn't read begins.
inline fn Draft.add_usual_calls(edit self, text: [u8], from: Size) -> Size {
  var at = from, journey = @journey
  while text.slice(at, at + call_lines.lookahead) is some(ahead) {
    call = @spelled.read(ahead, journey?.place else 0, journey?.step else 1) else break
    @lines_read += 1
    journey = @timetable.add_call(journey, call.place, call.arrive, call.depart) catch problem {
      @journey = journey
      fail @explain(problem, call.place)
    }

    at += call.size
  }

  @journey = journey
  at
}

fn Draft.add(edit self, text: Str) {
  // Nothing under a regular train changes the special's window, stops, promises or limits.
  claim if old @position is not :outside_trains {
    @window == old @window
      and @route == old @route
      and @max_wait == old @max_wait
      and (@own_limits == old @own_limits or @own_limits == old @own_limits + [none])
  }

  if @position is not :outside_trains { @refuse_if_for_special(text) }
  words = fields.split(text)
  statement = Statement.named(words.first() else return)
  match words {
    ["margin", minutes] => set_once(edit @margin, :margin, fields.minutes(minutes))
    ["place", name] => @add_place(name, none)
    ["place", name, "siding"] => @add_place(name, none, has_siding: true)
    ["place", name, "loop", length] => @add_place(name, fields.metres(length))
    ["place", name, "loop", length, "siding"] => {
      @add_place(name, fields.metres(length), has_siding: true)
    }
    ["section", both] => @add_section(both, both)
    ["section", down, up] => @add_section(down, up)
    ["train", name, "length", length] => @add_train(name, fields.metres(length))
    ["at", name, times] => {
      place = @find_place(name)
      if @position is not :in_times { fail mistake("an 'at' has to follow its train") }
      (arrive, depart) = fields.time_range(times)
      @journey = @timetable.add_call(@journey, place, arrive, depart) catch problem {
        fail @explain(problem, place)
      }
    }
    ["special", name, "length", length] => {
      set_once(edit @special, :special, (fields.name(name), fields.metres(length)))
    }
    ["leave", wanted, "window", range] => set_once(edit @window, :leave, read_window(wanted, range))
    ["wait", minutes] => set_once(edit @max_wait, :wait, fields.minutes(minutes))
    ["wait", minutes, "at", name] => @add_own_limit(fields.minutes(minutes), name)
    ["stop", place, minutes] => {
      @extend_route(@find_place(place))
      @route[@route.size - 1].stop += fields.minutes(minutes)
    }
    ["water", place, minutes] => {
      @extend_route(@find_place(place))
      @route[@route.size - 1].water += fields.minutes(minutes)
    }
    ["arrive", times] => {
      edit call = @route.last() else fail mistake("an 'arrive' has to follow a 'stop' or 'water'")
      set_once(edit call.arrive, :arrive, read_promise(times))
    }
    ["depart", times] => {
      edit call = @route.last() else fail mistake("a 'depart' has to follow a 'stop' or 'water'")
      set_once(edit call.depart, :depart, read_promise(times))
    }
    else => fail mistake("expected '{statement.form}'")
  }

  @position = position_after(@position, statement)
}

fn Statement.named(keyword: Str) -> Statement {
  if Statement.from_name(keyword) is some(known) { return known }
  keywords = Statement.all.map(statement => statement.name).join(", ")
  fail mistake("expected one of {keywords}, but found '{keyword}'")
}

// Only the first word is read, since this comes before whatever else is wrong with the line.
fn Draft.refuse_if_for_special(self, text: Str) {
  (keyword, _) = fields.cut_word(text.trim()) else return
  if Statement.from_name(keyword) is some(statement) and statement.is_for_special {
    problem = "'{keyword}' is for the special, but is under {@latest_train_name()}"
    fail mistake("{problem}: a regular train only takes 'at' lines")
  }
}

fn Draft.latest_train_name(self) -> Str { @timetable.trains[@timetable.trains.size - 1].name }

fn set_once<T>(edit slot: T?, statement: Statement, take value: T) {
  if slot is not none { fail mistake("'{statement.name}' has already been given") }
  slot = value
}

fn Draft.find_place(self, name: Str) -> Size {
  found = @line.places.find_where(place => place.name == name)
  found else fail mistake("no place called '{name}' is listed above")
}

fn Draft.add_place(edit self, name: Str, loop_length: Metres?, has_siding: Bool = false) {
  if @line.places.size > @line.sections.size { fail mistake("expected a section before {name}") }
  if @line.places.any(place => place.name == name) { fail mistake("{name} is listed twice") }
  @line.places.push(Place { name: fields.name(name), loop_length })
  @sidings.push(has_siding)
  @own_limits.push(none)
  @timetable.add_place()
  @spelled.add(name)
}

fn Draft.add_section(edit self, down: Str, up: Str) {
  if @line.places.size == @line.sections.size { fail mistake("expected a place before a section") }
  @line.sections.push(Section { down: fields.running_time(down), up: fields.running_time(up) })
  @timetable.add_section()
}

fn Draft.add_train(edit self, name: Str, length: Metres) {
  @end_train()
  @timetable.add_train(fields.name(name), length)
  @journey = none
}

// Ends the latest train, if there's been one.
fn Draft.end_train(edit self) {
  if @timetable.trains.is_empty() { return }
  if @journey is some(journey) {
    @timetable.end_train(journey)
  } else if @timeless is none {
    @timeless = @timetable.trains.size - 1
  }
}

// Says what's wrong with the latest train's call at this place.
fn Draft.explain(self, problem: BadCall, place: Size) -> Mistake {
  match problem {
    :impossible_run(from) => impossible_run(@line, from, place)
    :runs_for_a_day => {
      mistake("{@latest_train_name()} would run for a day or more: are its times in order?")
    }
  }
}

fn impossible_run(line: Line, from_place: Size, to_place: Size) -> Mistake {
  from = line.places[from_place].name
  to = line.places[to_place].name
  if (to_place - from_place).abs() != 1 {
    return mistake("{to} isn't next to {from}: give a time at every place that the train passes")
  }

  mistake("{from} to {to} has to take at least a minute")
}

// The window may reach over midnight on either side of the wanted time.
fn read_window(wanted_word: Str, range: Str) -> Window {
  wanted = fields.time(wanted_word)
  (opens, closes) = fields.time_range(range)
  earliest = wanted - clock.time_of_day(wanted - opens)
  latest = clock.next(earliest, closes)
  if latest < wanted { fail mistake("{wanted_word} is outside the window {range}") }
  Window { earliest, wanted, latest }
}

// Its day can't be chosen until the whole plan has been read.
fn read_promise(times: Str) -> Period {
  (opens, closes) = fields.time_range(times)
  Period { earliest: opens, latest: clock.next(opens, closes) }
}

fn Draft.add_own_limit(edit self, limit: Minutes, name: Str) {
  place = @find_place(name)
  if @own_limits[place] is not none { fail mistake("'wait' has already been given for {name}") }
  @own_limits[place] = limit
}

// Adds a stage for each place on the way to `goal`, unless the route already ends there.
fn Draft.extend_route(edit self, goal: Size) {
  claim (old @route).is_prefix_of(@route)
  claim @route.last() is some(last) and last.place == goal

  if @route.is_empty() { @route.push(Stage { place: goal, run: 0 }) }
  start = @route[@route.size - 1].place
  for section in start..goal {
    invariant @route.size > 0 and @route[@route.size - 1].place == section

    @route.push(Stage { place: section + 1, run: @line.sections[section].down })
  }

  for section in reverse goal..start {
    invariant @route.size > 0 and @route[@route.size - 1].place == max(section, goal)

    @route.push(Stage { place: section, run: @line.sections[section].up })
  }
}
