// Marks each booking's minutes on a chart of the day, and adds up those under each span.
fn plain_overlaps(length: Length, bookings: [Span]) -> List<Int> {
  var booked = List.filled(day, 0)
  for booking in bookings {
    for minute in 0..booking.length { booked[(booking.start + minute) % day] += 1 }
  }

  two_days = booked + booked
  List.filled_by(day, start => two_days[start..start + length].sum())
}

test "the vector code agrees with a chart of the day" (length: Length, bookings: List<Span>) {
  expect overlaps_by_start(length, bookings) == plain_overlaps(length, bookings)
}

test "a booking over midnight is met from both sides" {
  overlaps = overlaps_by_start(5, [between(day - 2, day + 3)])
  expect overlaps[day - 7..] == [0, 1, 2, 3, 4, 5, 4]
  expect overlaps[..4] == [3, 2, 1, 0]
}

test "totals don't wrap at the end of a batch" {
  count = each(batch_size, batch_size + 1, 2 * batch_size + 1)
  expect overlaps_by_start(day, List.filled(count, between(7, 3 * day)))
    == List.filled(day, count * day)
}
