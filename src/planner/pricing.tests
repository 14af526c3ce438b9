// A hundred gaps of `size` blocks, with two good blocks after each.
fn burst(first: Int, size: Int) -> List<Span> {
  List.filled_by(100, at => Span {
    first: first + at * (size + 2),
    end: first + at * (size + 2) + size,
  })
}

fn price(gaps: [Span], required: Size, capacity: Size) -> Text {
  good_block_price(gaps, required, Limits { message_bytes: 16, capacity, bridge: 2 }).to_fixed(1)
}

test "good blocks are free if there's capacity for them all" {
  expect price(burst(0, 100), required: 0, capacity: 10_198) == "0.0"
  expect price([], required: 0, capacity: 0) == "0.0"
}

test "otherwise they cost what they gain in the burst that only partly fits" {
  gaps = burst(0, 100) + burst(50_000, 101)
  expect price(gaps, required: 0, capacity: 15_000) == "50.0"
  expect price(gaps, required: 0, capacity: 5000) == "50.5"
  expect price(gaps, required: 100, capacity: 15_000) == "50.5"
}
