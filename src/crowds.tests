import ./spans { Span }

test "a crowd is full in the minutes that two of its visits share" (visits: List<Span>) {
  var crowd = Crowd.new(), booked = Track.new(), counts = List.filled(day, 0)
  for visit in visits {
    crowd.add(visit.start, visit.length)
    for minute in 0..visit.length { counts[(visit.start + minute) % day] += 1 }
  }

  crowd.book_full_spans(edit booked)
  var full = List.filled(day, false)
  for stay in booked.stays() { full[stay.start..stay.end()].fill(true) }
  expect full == counts.map(count => count >= 2)
}
