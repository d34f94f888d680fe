test "the nth smallest is the one that sorting puts there" (values: List<u16>, n: u8) {
  sorted = values.sorted().map(value => Int(value))
  expected = sorted.get(n) else sorted.last() else 0
  expect nth_smallest(values.map(value => Int(value)), Int(n) + 1) == expected
}
