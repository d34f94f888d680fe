import ./track { Stay }

fn track_of(bookings: [Span]) -> Track {
  var used = Track.new()
  for span in bookings {
    used.add(Stay { train: 0, start: span.start, length: span.length })
  }

  used
}

fn overlaps_by_start(length: Length, bookings: [Span]) -> List<Int> {
  used = track_of(bookings)
  List.filled_by(day, start => overlap(Booked { used, margin: 0 }, start, length))
}

// Marks each booking's minutes on a chart of the day, and adds up those under each span.
fn plain_overlaps(length: Length, bookings: [Span]) -> List<Int> {
  var booked = List.filled(day, 0)
  for booking in bookings {
    for minute in 0..booking.length { booked[(booking.start + minute) % day] += 1 }
  }

  two_days = booked + booked
  List.filled_by(day, start => two_days[start..start + length].sum())
}

test "the vector code agrees with a chart of the day" (length: Length, bookings: List<Span>) {
  expect overlaps_by_start(length, bookings) == plain_overlaps(length, bookings)
}

test "a booking over midnight is met from both sides" {
  overlaps = overlaps_by_start(5, [between(day - 2, day + 3)])
  expect overlaps[day - 7..] == [0, 1, 2, 3, 4, 5, 4]
  expect overlaps[..4] == [3, 2, 1, 0]
}

test "totals don't wrap at the end of a block" {
  count = each(track.lanes, track.lanes + 1, 46, 91)
  expect overlaps_by_start(day, List.filled(count, between(7, 3 * day)))
    == List.filled(day, count * day)
}

test "there's room as far as the next booking, or else after those that are in the way" {
  used = track_of([between(day - 5, day + 3), between(20, 22), between(21, 30)])
  booked = Booked { used, margin: 2 }
  midnight = each(-day, 0)
  expect [0, 4, 5, 10, 11, 12, 32].map(from => room(booked, midnight + from, 10))
    == [:blocked(5), :blocked(1), :clear(5), :clear(0), :blocked(13), :blocked(20), :clear(1393)]
}
