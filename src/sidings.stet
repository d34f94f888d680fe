// Nothing is booked for a train before its first time or after its last, so it has to be able to
// leave the line at both ends. Here, `sidings` says whether each place has one.
import ./fields { Mistake, mistake }
import ./railway { Line, Special }
import ./rules
import ./timetable { Timetable }

// Refuses the first regular train that lacks a siding, or else the special.
pub fn check_ends(line: Line, sidings: [Bool], regular: Timetable, special: Special) {
  proved require regular.has_ended(regular.trains.size)
  claim if succeeds {
    rules.has_sidings_at_ends(sidings, regular.calls, special.route)
  }

  for train in regular.trains {
    check_train(line, sidings, train.name, train.first_place, train.last_place)
  }

  route = special.route
  check_train(line, sidings, special.name, route[0].place, route[route.size - 1].place)
}

fn check_train(line: Line, sidings: [Bool], name: Str, first_place: Size, last_place: Size) {
  remedy: Str = "list its whole run"
  if not sidings[first_place] { fail missing(line, "{name} begins", first_place, remedy) }
  if not sidings[last_place] { fail missing(line, "{name} ends", last_place, remedy) }
}

pub fn missing(line: Line, event: Str, place: Size, remedy: Str) -> Mistake {
  problem = "{event} at {line.places[place].name}, which has no siding"
  mistake("{problem}: {remedy}, or add 'siding' to the place")
}
