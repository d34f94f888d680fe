// Turns the timetable into spans that the special mustn't overlap.
//
// Every train, the special included, holds a piece of track until the margin after it has left. So
// two trains keep the margin exactly when their spans have no minute in common.
import ./clock { day }
import ./railway { Plan }
import ./spans { Span }

// The spans that are booked on each section, and at each place.
pub data Bookings { sections: List<List<Span>>, places: List<List<Span>> }

// How long a place is held after a train's departure. It's always held for that minute itself.
pub fn place_margin(plan: Plan) -> Int { max(plan.margin, 1) }

// A train that the special may pass doesn't book a loop, until a second train fills it.
pub fn of(plan: Plan) -> Bookings {
  sections = plan.runs.map(runs => {
    runs.stays().map(run => spans.between(run.start, run.end() + plan.margin))
  })

  Bookings { sections, places: List.filled_by(plan.visits.size, place => at_place(plan, place)) }
}

fn at_place(plan: Plan, place: Size) -> List<Span> {
  room = plan.line.places[place].loop_length else 0
  var booked = List<Span>(), used = LoopUse {}
  for visit in plan.visits[place].stays() {
    held = spans.between(visit.start, visit.end() + place_margin(plan))
    if max(plan.trains[visit.train].length, plan.special.length) <= room {
      used.add(visit.train, held)
    } else {
      booked.push(held)
    }
  }

  booked + used.full_spans()
}

// Who is at a loop in one minute of the day. A train that comes back within the margin of its own
// last visit is still one train.
type Holder = nobody | train(Size) | two_or_more

type LoopUse { minutes: List<Holder> = List.filled(day, Holder.nobody) }

fn LoopUse.add(edit self, train: Size, visit: Span) {
  for minute in visit.start..visit.start + visit.length {
    edit holder = @minutes[minute % day]
    holder = if holder is :nobody or holder == :train(train) { :train(train) } else { :two_or_more }
  }
}

fn LoopUse.full_spans(self) -> List<Span> {
  var full = List<Span>(), start = 0
  for stretch in @minutes.chunks_by(holder => holder is :two_or_more) {
    if stretch[0] is :two_or_more { full.push(spans.between(start, start + stretch.size)) }
    start += stretch.size
  }

  full
}
