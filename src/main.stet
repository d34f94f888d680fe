// special [PLAN] [-n COUNT] [--margin MINUTES] [--cancel TRAIN [--from HH:MM]]
//
// Reads a plan from the named file, or standard input if there's none, and prints the best timings
// for its special.
import cli
import io
import system
import ./advice
import ./cancellations { Request }
import ./clock { Minutes }
import ./input
import ./plan_file
import ./railway { Plan }
import ./report

// Finds the least disruptive timings for a special train between the regular ones.
data Options {
  plan: cli.File?,
  count: advice.Count = 3,  // the most timings to print
  margin: Minutes?,         // the least minutes between trains, in place of the plan's margin
  cancel: Text?,            // answer as if this regular train didn't run
  from: Departure?,         // cancel it only from this departure, at a place with a siding
} where from is none or cancel is not none, "--from needs --cancel"

Options is cli.Cli {
  plan as "PLAN",
  count as "-n --count",
  margin as "--margin MINUTES",
  cancel as "--cancel TRAIN",
  from as "--from HH:MM"
}

data Departure { time: Minutes }

Departure is Shown {
  fn text(self) -> Text { clock.text(@time) }
}

Departure is FromText {
  misfit = "has to be a time from 00:00 to 23:59"
  fn read(text: Str) -> Departure? { Departure { time: try clock.parse(text) } }
}

// The ways that a run can fail. Each one holds the message for the user.
type Failure = bad_input(Text) | write_failed(Text)

fn read_plan(file: cli.File?, cancelled: Request?) -> Plan {
  var draft = plan_file.Draft.new(), is_text = true
  input.each_piece(file?.path(), piece => {
    if piece.utf8() is some(text) { draft.add_lines(text) } else { is_text = false }
  }) catch e {
    fail Failure.bad_input("{e}")
  }

  if not is_text { fail Failure.bad_input("the plan isn't UTF-8 text") }
  draft.finish(cancelled) catch e {
    line = if e.line_number is some(number) { "line {number}: " } else { "" }
    fail Failure.bad_input(line + e.message)
  }
}

// Returns whether any timing works.
fn run(options: Options) -> Bool {
  // What's reported is the advice for that very plan, with the margin that was chosen.
  claim before report.write(shown, told, _) {
    advice.advise(shown, options.count) returned told
      and if options.margin is some(chosen) { shown.margin == chosen }
  }

  cancelled = options.cancel.map(name => Request { name, from: options.from?.time })
  var plan = read_plan(options.plan, cancelled)
  if options.margin is some(margin) { plan.margin = margin }
  given = advice.advise(plan, options.count)
  io.with_stdout(print => report.write(plan, given, print)) catch e {
    fail Failure.write_failed("the output is incomplete: {e.text()}")
  }

  given is :offers(_)
}

// Prints the message on standard error, with any control characters escaped, and returns the code.
fn report_error(exit_code: u8, message: Str) -> u8 {
  io.report(exit_code, "special: {system.unquoted_line(message)}")
}

fn main() -> u8 {
  options = cli.read<Options>("special") catch e { return cli.report(e) }
  has_path = run(options) catch failure {
    return match failure {
      :bad_input(message) => report_error(2, message)
      :write_failed(message) => report_error(3, message)
    }
  }

  if has_path { 0 } else { 1 }
}
