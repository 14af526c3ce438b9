// Plans for gaps given as (first, end), on a recorder that holds blocks 1,000 to 1,999. Those below
// 1,100 are at risk.
fn planned(gaps: [(Int, Int)], limits: Limits) -> List<(Kind, Int, Int)> {
  missing = BlockSet.of(gaps.map(((first, end)) => Span { first, end }))
  plan(missing, Recorder { slots: 1000, next_block: 2000, incoming: 100 }, limits)
    .map(entry => (entry.kind, Int(entry.span.first), Int(entry.span.end)))
}

test "with room for everything, each gap that's still held gets a range" {
  expect planned([(5, 9), (990, 1005), (1500, 1600)], Limits { message_bytes: 255, capacity: 500 })
    == [(:range, 1000, 1005), (:range, 1500, 1600)]
}

test "with no gaps, no space or no capacity, nothing is requested" {
  expect planned([], Limits { message_bytes: 255, capacity: 500 }).is_empty()
  expect planned([(1500, 1600)], Limits { message_bytes: 8, capacity: 500 }).is_empty()
  expect planned([(1500, 1600)], Limits { message_bytes: 255, capacity: 0 }).is_empty()
}

test "one block at risk comes before many that can wait" {
  expect planned([(1099, 1100), (1200, 1700)], Limits { message_bytes: 9, capacity: 600 })
    == [(:range, 1099, 1100)]
}

test "when space is short, a small old gap doesn't crowd out a large one that's also at risk" {
  expect planned([(1000, 1001), (1050, 1090)], Limits { message_bytes: 9, capacity: 600 })
    == [(:range, 1050, 1090)]
}

test "when only capacity is short, the oldest blocks go first" {
  gaps = [(1200, 1202), (1400, 1600), (1700, 1900)]
  expect planned(gaps, Limits { message_bytes: 255, capacity: 50 })
    == [(:range, 1200, 1202), (:range, 1400, 1448)]
}
