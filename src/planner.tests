import ./helpers { numbers, set_of }

// Plans for gaps given as (first, end), on a recorder that holds blocks 1,000 to 1,999. Those below
// 1,100 are at risk.
fn planned(gaps: [(Int, Int)], limits: Limits) -> List<(Kind, Int, Int)> {
  missing = BlockSet.of(gaps.map(((first, end)) => Span { first, end }))
  plan(missing, Recorder { slots: 1000, next_block: 2000, incoming: 100 }, limits)
    .map(entry => (entry.kind, Int(entry.span.first), Int(entry.span.end)))
}

test "with room for everything, each gap that's still held gets a range" {
  expect planned([(5, 9), (990, 1005), (1500, 1600)], Limits { message_bytes: 255, capacity: 500 })
    == [(:range, 1000, 1005), (:range, 1500, 1600)]
}

test "with no gaps, no space or no capacity, nothing is requested" {
  expect planned([], Limits { message_bytes: 255, capacity: 500 }).is_empty()
  expect planned([(1500, 1600)], Limits { message_bytes: 8, capacity: 500 }).is_empty()
  expect planned([(1500, 1600)], Limits { message_bytes: 255, capacity: 0 }).is_empty()
}

test "one block at risk comes before many that can wait" {
  expect planned([(1099, 1100), (1200, 1700)], Limits { message_bytes: 9, capacity: 600 })
    == [(:range, 1099, 1100)]
}

test "when space is short, a small old gap doesn't crowd out a large one that's also at risk" {
  expect planned([(1000, 1001), (1050, 1090)], Limits { message_bytes: 9, capacity: 600 })
    == [(:range, 1050, 1090)]
}

test "when only capacity is short, the oldest blocks go first" {
  gaps = [(1200, 1202), (1400, 1600), (1700, 1900)]
  expect planned(gaps, Limits { message_bytes: 255, capacity: 50 })
    == [(:range, 1200, 1202), (:range, 1400, 1448)]
}

test "scattered blocks share a bitmap, and a long gap gets a range" {
  gaps = [(1200, 1201), (1203, 1204), (1207, 1209), (1215, 1216), (1500, 1600)]
  expect planned(gaps, Limits { message_bytes: 18, capacity: 500 })
    == [(:bitmap, 1200, 1216), (:range, 1500, 1600)]
}

test "a bitmap stops where the message ends" {
  gaps = [(1200, 1203), (1205, 1210)]
  expect planned(gaps, Limits { message_bytes: 10, capacity: 500 }) == [(:bitmap, 1200, 1208)]
}

const two_long_gaps = [(1200, 1300), (1303, 1400)]

test "a few good blocks are resent when that makes room for more missing ones" {
  expect planned(two_long_gaps, Limits { message_bytes: 9, capacity: 500, bridge: 3 })
    == [(:range, 1200, 1400)]
}

test "good blocks aren't resent if there are too many, or if nothing is gained" {
  expect planned(two_long_gaps, Limits { message_bytes: 9, capacity: 500, bridge: 2 })
    == [(:range, 1200, 1300)]
  expect planned(two_long_gaps, Limits { message_bytes: 9, capacity: 103, bridge: 3 })
    == [(:range, 1200, 1300)]
  expect planned(two_long_gaps, Limits { message_bytes: 16, capacity: 500, bridge: 3 })
    == [(:range, 1200, 1300), (:range, 1303, 1400)]
}

test "with capacity for only one hole, the one that pays more is bridged" {
  gaps = [(1200, 1300), (1310, 1400), (1402, 1500), (1800, 1820)]
  expect planned(gaps, Limits { message_bytes: 16, capacity: 295, bridge: 10 })
    == [(:range, 1200, 1300), (:range, 1310, 1500)]
}

// The rest of this file compares the search with trying every plan.

type Length = Int where 1 <= it <= 12
type Distance = Int where 1 <= it <= 40
type Layout = List<(Distance, Length)> where it.size <= 5
type ShortMessage = Int where 2 <= it <= 30
type Capacity = Int where 0 <= it <= 70
type Incoming = Int where 0 <= it <= 150

fn gaps_of(layout: Layout) -> List<Span> {
  var gaps = List<Span>(), end = 0
  for (distance, length) in layout {
    gaps.push(Span { first: end + distance, end: end + distance + length })
    end += distance + length
  }

  gaps
}

// Returns each way to leave gaps out, start entries at them and join them to the entry before.
fn whole_plans(gaps: [Span]) -> List<List<Entry>> {
  var plans: List<List<Entry>> = [[]]
  for at, gap in gaps {
    for entries in copy plans {
      for kind in Kind.all { plans.push(entries + [Entry { kind, span: gap }]) }
      if entries.last() is some(last) and last.span.end == gaps[at - 1].end {
        joined = Entry { ..last, span: Span { first: last.span.first, end: gap.end } }
        plans.push(entries[..entries.size - 1] + [joined])
      }
    }
  }

  plans
}

// Adds the plans that stop partway through their last gap.
fn every_plan(gaps: [Span]) -> List<List<Entry>> {
  whole_plans(gaps).flat_map(entries => {
    last = entries.last() else return [entries]
    gap = gaps.first_where(each => each.end == last.span.end) else panic("an entry ends with a gap")
    numbers(gap.first + 1, gap.end + 1).map(end => {
      entries[..entries.size - 1] + [Entry { ..last, span: Span { first: last.span.first, end } }]
    })
  })
}

// Counts what a plan requests, block by block, or returns none if it breaks a limit.
fn model_score(
  entries: [Entry],
  missing: Set<Int>,
  incoming: Int,
  limits: Limits,
) -> (Int, Int, Int)? {
  var bytes = 2, at_risk = 0, requested = 0, resent = 0, good_in_a_row = 0
  for entry in entries {
    bytes += if entry.kind is :range { 7 } else { 7 + (entry.span.end - entry.span.first + 7) / 8 }
    for block in entry.span.first..entry.span.end {
      if missing.has(block) {
        requested += 1
        good_in_a_row = 0
        if block < incoming { at_risk += 1 }
      } else if entry.kind is :range {
        resent += 1
        good_in_a_row += 1
        if good_in_a_row > limits.bridge { return none }
      }
    }
  }

  if bytes > limits.message_bytes or requested + resent > limits.capacity { return none }
  (at_risk, requested, -resent)
}

data Case {
  layout: Layout,
  message_bytes: ShortMessage,
  capacity: Capacity,
  bridge: Distance,
  incoming: Incoming,
}

// Returns the score of the plan that's found, and the best of any plan that bridges up to `bridge`.
fn Case.found_and_best(self, effort: Size, bridge: Size) -> ((Int, Int, Int), (Int, Int, Int)) {
  gaps = gaps_of(@layout)
  missing = Set.of(gaps.flat_map(gap => numbers(gap.first, gap.end)))
  recorder = Recorder { slots: 300, next_block: 300, incoming: @incoming }
  limits = Limits { message_bytes: @message_bytes, capacity: @capacity, bridge: @bridge }
  found =
    model_score(plan(set_of(missing.keys()), recorder, limits, effort), missing, @incoming, limits)
  scores = every_plan(gaps).filter_map(entries => {
    model_score(entries, missing, @incoming, Limits { ..limits, bridge })
  })

  (found else panic("the plan breaks a limit"), scores.max() else panic("the empty plan fits"))
}

test "on a small pass, no plan does better than the one that's found" (case: Case) {
  (found, best) = case.found_and_best(effort: default_effort, bridge: case.bridge)
  expect found == best
}

test "however few the bands, no plan that resends nothing does better" (case: Case) {
  (found, best) = case.found_and_best(effort: each(0, 1000), bridge: 0)
  expect found >= best
}
