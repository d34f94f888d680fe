import ./samples { three_places }

test "the special boards before it leaves, and a wait comes on top of its stops" {
  request = "leave 00:00 window 23:00-01:00; wait 9; stop A 5; water B 4; stop B 2; stop C 3"
  special = three_places("", special: request).special
  timing = Timing { departure: -2, waits: [0, 7, 0] }
  expect timing.calls(special) == [
    Call { place: 0, arrive: -7, depart: -2 },
    Call { place: 1, arrive: 8, depart: 21 },
    Call { place: 2, arrive: 31, depart: 34 },
  ]
  expect timing.rank(special).disruption == 9
}

test "a place's own limit holds at every visit but the first call and the last" {
  limits = "wait 9; wait 30 at A; wait 2 at B"
  request = "leave 12:00 window 12:00; {limits}; stop A 0; stop C 0; stop A 0; stop B 0"
  special = three_places("", special: request).special
  expect List.filled_by(6, stage => Int(longest_wait(special, stage))) == [0, 2, 9, 2, 30, 0]
}
