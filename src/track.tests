fn track_of(stays: [Stay]) -> Track {
  var track = Track.new()
  for stay in stays { track.add(stay) }
  track
}

test "a track gives back its stays in order" (stays: List<Stay>) {
  expect track_of(stays).stays() == stays
}

test "a block ends when it's full, or at the end of a group of trains" {
  (step, sizes) = each((1, [32, 32, 6]), (9, [29, 28, 13]))
  stays = List.filled_by(70, i => Stay { train: i * step, start: i, length: 5, is_up: i % 3 == 1 })
  expect track_of(stays).stays() == stays
  expect track_of(stays).blocks.map(block => Int(block.size)) == sizes
}
