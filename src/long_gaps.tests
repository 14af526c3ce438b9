import ./helpers { numbers, numbers_in, set_of }

// The recorder holds blocks 1,500 to 2,499, and those below 1,600 are at risk.
fn left_of(missing: [Int], defer_over: Int?) -> List<Int> {
  recorder = Recorder { slots: 1000, next_block: 2500, incoming: 100 }
  numbers_in(left(set_of(missing), recorder, defer_over))
}

test "a gap is left only if there's a limit, and it's longer than that" {
  gap = numbers(1700, 1750)
  expect left_of(gap, 49) == gap
  expect left_of(gap, 50).is_empty()
  expect left_of(gap, none).is_empty()
  expect left_of([1700], 0) == [1700]
}

test "one good block ends a gap, and the recorder's end doesn't" {
  expect left_of(numbers(1700, 1730) + numbers(1731, 1760), 50).is_empty()
  expect left_of(numbers(1970, 2030), 50) == numbers(1970, 2030)
}

test "overwritten blocks don't count toward a gap's length" {
  expect left_of(numbers(1400, 1620), 120).is_empty()
}

test "blocks at risk count toward a gap's length, but aren't left" {
  expect left_of(numbers(1500, 1600), 50).is_empty()
  expect left_of(numbers(1550, 1601), 50) == [1600]
}
