// Goes from a plan's text to its whole answer without running main, and compares that with the
// plain version's. Other subjects' tests share these helpers.
import sim
import tasks
import ./advice
import ./cancellations { Request }
import ./clock
import ./plain/advice as plain_advice
import ./plain/plan_file as plain_plan_file
import ./plain/report as plain_report
import ./plan_file
import ./samples { ceremony, wedding }

// "LINE: MESSAGE", with 0 for a mistake that has no line.
fn error_text(line_number: Int?, message: Str) -> Text { "{line_number else 0}: {message}" }

// What's wrong with a plan.
pub fn complaint(text: Str) -> Text {
  _ = plan_file.read(text) catch e { return error_text(e.line_number, e.message) }
  "nothing"
}

// The report on a plan, or else what's wrong with it.
pub fn answer(text: Str, count: advice.Count, cancelled: Request? = none) -> Text {
  plan = plan_file.read(text, cancelled) catch e { return error_text(e.line_number, e.message) }
  samples.report_on(plan, count)
}

pub fn plain_answer(text: Str, count: advice.Count, cancelled: Request? = none) -> Text {
  plan = plain_plan_file.read(text, cancelled) catch e {
    return error_text(e.line_number, e.message)
  }

  plain_report.text(plan, plain_advice.advise(plan, count))
}

test "the example gets the plain version's answer" {
  example = each(wedding, ceremony)
  text = example.utf8_lossy().replace("margin 3", "margin {each(0, 3, 20)}")
  expect answer(text, 20) == plain_answer(text, 20)
}

test "a small plan gets the plain version's answer" (_seed: u64) {
  text = samples.any_plan_text()
  expect answer(text, 9) == plain_answer(text, 9)
}

test "a busy plan gets the plain version's answer" (_seed: u64) {
  set_time_limit(120s)
  text = samples.any_busy_plan_text()
  count = 1 + Sim.below(20)
  expect answer(text, count) == plain_answer(text, count)
}

test "a gala day gets the plain version's answer" {
  set_time_limit(120s)
  (busy, expected) = each((600, "Train graph"), (1440, "No timing works"))
  text = samples.gala_text(270, busy)
  expect answer(text, 4) == plain_answer(text, 4) and answer(text, 4).contains(expected)
}

test "a damaged plan gets the plain version's answer" (position: u16, new_byte: u8) {
  var bytes = copy samples.any_plan_text().bytes
  bytes[Int(position) % bytes.size] = sim.one_of([new_byte, '0', '9', ' ', '"', '#', '\n'])
  text = bytes.utf8_lossy()
  expect answer(text, 3) == plain_answer(text, 3)
}

// Changes one byte of a valid plan, or truncates the plan there.
test "a damaged plan is refused or answered" (position: u16, new_byte: u8?) {
  var input = copy each(wedding, ceremony)
  index = Int(position) % input.size
  if new_byte is some(byte) { input[index] = byte } else { input.truncate(index) }
  _ = tasks.isolated(limits: tasks.Limits { cpu: :total(10s), memory: 1 << 28 }, () => {
    plan = plan_file.read(input.utf8_lossy()) catch _ { return 0 }
    samples.report_on(plan, 3).size
  })
}

// Puts every time in the text off by so many minutes.
fn moved(text: Str, minutes: Int) -> Text {
  var bytes = copy text.bytes
  for at in 0..bytes.size - 4 {
    time = clock.parse(text.bytes[at..at + 5].utf8_lossy()) else continue
    bytes[at..at + 5].copy_from(clock.text(time + minutes))
  }

  bytes.utf8_lossy()
}

// This covers the reading and the printing, where the proofs stop. The graph is left out, since its
// columns stay on the half hours.
test "moving a plan round the clock only moves the times in its answer" (_seed: u64) {
  text = samples.with_any(each(:bare, :promises), samples.any_plan_text())
  minutes = sim.one_of([Sim.below(60) - 30, 690 + Sim.below(60)])
  expect answer(moved(text, minutes), 9).cut_text("Train graph").0
    == moved(answer(text, 9).cut_text("Train graph").0, minutes)
}
