import ./helpers { numbers, numbers_in }

type Few = Int where 1 <= it <= 8
type Small = Int where 0 <= it <= 30

test "a recorder that has wrapped holds its newest blocks" {
  recorder = Recorder { slots: 10, next_block: 23, incoming: 2 }
  expect numbers_in(recorder.held()) == numbers(13, 23)
  expect numbers_in(recorder.at_risk()) == [13, 14]
  expect numbers_in(recorder.blocks_in(Run { slot: 1, count: 4 })) == [13, 14, 21, 22]
}

test "block numbers can reach the largest Int" {
  top = Int.max_value()
  recorder = Recorder { slots: 1000, next_block: top, incoming: 5000 }
  expect recorder.at_risk() == recorder.held()
  expect recorder.blocks_in(Run { slot: 0, count: 1000 }) == BlockSet.between(top - 1000, top)
}

// Records blocks one at a time, and returns what each slot then holds.
fn ring_after(blocks: Int, slots: Int) -> List<Int?> {
  var ring: List<Int?> = List.filled(slots, none), head = 0
  for block in 0..blocks {
    ring[head] = block
    head = if head + 1 == slots { 0 } else { head + 1 }
  }

  ring
}

test "it agrees with a ring that's written block by block" (
  slots: Few,
  next_block: Small,
  incoming: Small,
) {
  recorder = Recorder { slots, next_block, incoming }
  ring = ring_after(next_block, slots)
  later = ring_after(next_block + incoming, slots)
  held = ring.filter_map(block => block).sorted()
  expect numbers_in(recorder.held()) == held
  expect numbers_in(recorder.at_risk()) == held.filter(block => not later.has(block))
  for slot in 0..slots {
    for end in slot + 1..=slots {
      expect numbers_in(recorder.blocks_in(Run { slot, count: end - slot }))
        == ring[slot..end].filter_map(block => block).sorted()
    }
  }
}
