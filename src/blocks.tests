import ./helpers { numbers, numbers_in, set_of }

type Small = Int where 0 <= it < 24  // With so few blocks, generated sets often overlap.

fn span(first: Int, end: Int) -> Span { Span { first, end } }

test "spans that overlap, touch or repeat are joined" {
  set = BlockSet.of([span(20, 21), span(3, 9), span(9, 10), span(4, 6), span(20, 21), span(0, 2)])
  expect set.spans == [span(0, 2), span(3, 10), span(20, 21)]
  expect set.size() == 10
}

test "the first and the last block can be kept or removed" {
  top = Int.max_value()
  ends = set_of([0, top - 1])
  expect BlockSet.between(0, top).without(ends).spans == [span(1, top - 1)]
  expect ends.without(BlockSet.between(5, 5)) == ends
}

test "the span before a block is the nearest one, if there is any" {
  set = BlockSet.of([span(3, 5), span(9, 12)])
  expect [2, 5, 8, 20].map(block => set.end_before(block)) == [0, 5, 5, 12]
}

test "sets agree with plain lists" (left: List<Small>, right: List<Small>) {
  a = set_of(left.map(block => Int(block)))
  b = set_of(right.map(block => Int(block)))
  in_left = numbers(0, 24).filter(block => left.has(block))
  expect numbers_in(a) == in_left and a.size() == in_left.size
  expect numbers(-1, 25).filter(block => a.contains(block)) == in_left
  expect numbers_in(a.intersection(b)) == in_left.filter(block => right.has(block))
  expect numbers_in(a.without(b)) == in_left.filter(block => not right.has(block))
}
