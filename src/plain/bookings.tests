// The plain version's bookings, which are the spans that the special mustn't overlap.
//
// Every train, the special included, holds a piece of track until the margin after it has left. So
// two trains keep the margin exactly when their spans have no minute in common.
import ../clock { day }
import ./timetable { Plan }
import ./spans { Span }

// The spans that are booked on each section, and at each place.
pub data Bookings { sections: List<List<Span>>, places: List<List<Span>> }

// How long a place is held after a train's departure. It's always held for that minute itself.
pub fn place_margin(plan: Plan) -> Int { max(plan.margin, 1) }

// A train that the special may pass doesn't book a loop, until a second train fills it.
pub fn of(plan: Plan) -> Bookings {
  var sections = List.filled(plan.line.sections.size, List<Span>())
  var places = List.filled(plan.line.places.size, List<Span>())
  var loops = List.filled(plan.line.places.size, LoopUse {})
  for index, train in plan.trains {
    for at, call in train.calls {
      visit = spans.between(call.arrive, call.depart + place_margin(plan))
      loop_length = plan.line.places[call.place].loop_length
      if loop_length is some(room) and train.length <= room and plan.special.length <= room {
        loops[call.place].add(index, visit)
      } else {
        places[call.place].push(visit)
      }

      if train.calls.get(at + 1) is some(next) {
        run = spans.between(call.depart, next.arrive + plan.margin)
        sections[min(call.place, next.place)].push(run)
      }
    }
  }

  for place, used in loops { places[place].append(used.full_spans()) }
  Bookings { sections, places }
}

// Who is at a loop in one minute of the day. A train that comes back within the margin of its own
// last visit is still one train.
type Holder = nobody | train(Size) | two_or_more

type LoopUse { minutes: List<Holder> = List.filled(day, Holder.nobody) }

fn LoopUse.add(edit self, train: Size, visit: Span) {
  for minute in visit.start..visit.start + visit.length {
    edit holder = @minutes[minute % day]
    holder = if holder is :nobody or holder == :train(train) { :train(train) } else { :two_or_more }
  }
}

fn LoopUse.full_spans(self) -> List<Span> {
  var full = List<Span>(), start = 0
  for stretch in @minutes.chunks_by(holder => holder is :two_or_more) {
    if stretch[0] is :two_or_more { full.push(spans.between(start, start + stretch.size)) }
    start += stretch.size
  }

  full
}
