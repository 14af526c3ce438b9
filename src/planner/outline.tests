// A hundred gaps of four blocks, two apart, and then a dropout of a hundred.
fn steady_task(capacity: F64, bits: F64, has_bitmaps: Bool) -> Task {
  steady = List.filled_by(100, at => GapSizes { size: 4.0, hole: 2.0, can_bridge: at > 0 })
  gaps = steady + [GapSizes { size: 100.0, hole: 500.0, can_bridge: false }]
  Task { gaps, capacity, bits, messages: 0, message_bits: 0.0, has_bitmaps }
}

// The kind of each entry, and how many gaps it has.
fn entries_of(outline: Outline) -> List<(Kind, Int)> {
  var entries = List<(Kind, Int)>()
  for choice in outline.filter_map(choice => choice) {
    if not choice.is_stretch { entries.push((choice.kind, 0)) }
    entries[entries.size - 1].1 += 1
  }

  entries
}

test "a range over gaps that are alike leaves the capacity for a later dropout" {
  count = each(2, 37, 100)
  task = steady_task(capacity: F64(6 * count - 2 + 100), bits: 112.0, has_bitmaps: false)
  expect entries_of(task.outline()) == [(:range, count), (:range, 1)]
}

test "a bitmap over gaps that are alike leaves the space for it" {
  task = steady_task(capacity: 260.0, bits: 112.0 + 240.0, has_bitmaps: true)
  expect entries_of(task.outline()) == [(:bitmap, 40), (:range, 1)]
}

test "with no space, every gap is deferred" {
  task = steady_task(capacity: 500.0, bits: 48.0, has_bitmaps: each(false, true))
  expect entries_of(task.outline()).is_empty()
}
