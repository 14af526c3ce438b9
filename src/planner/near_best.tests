// How close a pass that's too large for an exact search comes to the best plan, or to a simple one.
import random
import ../blocks { BlockSet, Span }
import ../helpers { Pass, numbers }
import ../limits { Limits }
import ../message { Entry }
import ./bands { least_effort }
import ./model { Model, most_by_ranges }
import ./trial { Saved, Trial, all_blocks, large_recorder, saved_of }

fn evenly_spaced(count: Size, first: Int, hole: Int) -> List<Span> {
  List.filled_by(count, at => {
    Span { first: first + at * (10 + hole), end: first + at * (10 + hole) + 10 }
  })
}

test "a burst that's too costly to bridge doesn't hide a cheap one" {
  outage = Span { first: 200_000, end: 1_200_000 }
  gaps = evenly_spaced(2000, first: 0, hole: 16)
    + evenly_spaced(1000, first: 100_000, hole: 1)
    + [outage]
  limits = Limits { message_bytes: 255, capacity: 1_011_000, bridge: 16 }

  // Two ranges would do this well: one over the second burst, and one for the outage.
  expect saved_of(gaps, incoming: each(all_blocks, 0), limits).missing >= 1_010_000
}

fn thousand_gaps(edit rng: random.Rng) -> List<Span> {
  var gaps = List<Span>(), end = 0
  longest_gap = 10 + rng.below(100)
  longest_hole = 2 + rng.below(17)
  for _ in 0..1000 {
    first = end + 1 + rng.below(longest_hole)
    end = first + 1 + rng.below(longest_gap)
    gaps.push(Span { first, end })
  }

  gaps
}

// No bound holds for every pass, so the seeds are fixed.
test "a pass of 1,000 gaps gets within 2% of the best ranges, not counting an outage" {
  set_time_limit(120s)
  var rng = random.new(u64(each(0..24)))
  var gaps = thousand_gaps(edit rng)
  end = gaps[gaps.size - 1].end
  outage = [1, 50_000, 1_000_000][rng.below(3)]
  gaps.push(Span { first: end + 100, end: end + 100 + outage })
  limits = Limits {
    message_bytes: 64 + rng.below(192),
    capacity: outage + end * (10 + rng.below(80)) / 100,
    bridge: 16,
  }

  requested = saved_of(gaps, incoming: [0, all_blocks][rng.below(2)], limits).missing
  expect 100 * (requested - outage) >= 98 * (most_by_ranges(gaps, limits) - outage)
}

// With so few ranges the price is a rougher guide, as it is for one short message.
test "eight short messages, whose odd bytes no range can use, get within 5% of the best ranges" {
  set_time_limit(120s)
  var rng = random.new(u64(each(0..8)))
  gaps = thousand_gaps(edit rng)
  end = gaps[gaps.size - 1].end
  outage = Span { first: end + 100, end: end + 1_000_100 }
  limits = Limits {
    messages: 8,
    message_bytes: each(15, 22),
    capacity: outage.size() + end * (10 + rng.below(40)) / 100,
    bridge: 16,
  }

  requested = saved_of(gaps + [outage], incoming: all_blocks, limits).missing
  best = most_by_ranges(gaps + [outage], limits)
  expect 100 * (requested - outage.size()) >= 95 * (best - outage.size())
}

// These are about lists whose gaps are alike, so that many holes are equally worth bridging.

data Interference { bursts: List<List<Span>>, dropouts: List<Span>, limits: Limits }

// One or two bursts of evenly spaced gaps, with dropouts before, between or after them. There's a
// range for each burst and each dropout, and capacity for the dropouts and some of the rest.
fn steady_interference(edit rng: random.Rng) -> Interference {
  messages = 1 + rng.below(3)
  message_bytes = 23 + rng.below(30)
  burst_count = 1 + rng.below(2)
  dropout_count = 1 + rng.below(messages * ((message_bytes - 2) / 7) - burst_count)
  size = 1 + rng.below(20)
  hole = 1 + rng.below(4)
  burst_span = 150 * (size + hole)
  dropout_size = burst_span * (2 + rng.below(10)) / 10 / dropout_count + size
  uneven = [0, 0, 2][rng.below(3)]  // how many gaps in a hundred are a block longer
  dropouts_at = rng.below(burst_count + 1)

  var bursts = List<List<Span>>(), dropouts = List<Span>(), end = 0
  for part in 0..=burst_count {
    var gaps = List<Span>()
    end += 100
    for _ in 0..if part == dropouts_at { dropout_count } else { 150 } {
      first = end + if part == dropouts_at { 100 } else { hole }
      end = first
        + if part == dropouts_at { dropout_size } else { size + Int(rng.below(100) < uneven) }
      gaps.push(Span { first, end })
    }

    if part == dropouts_at { dropouts = gaps } else { bursts.push(gaps) }
  }

  capacity = dropout_count * dropout_size + burst_count * burst_span * (10 + rng.below(90)) / 100
  Interference {
    bursts,
    dropouts,
    limits: Limits { messages, message_bytes, capacity, bridge: hole },
  }
}

fn Interference.missing(self) -> BlockSet {
  BlockSet.of(@bursts.flat_map(gaps => gaps) + @dropouts)
}

// A range for each dropout, and ranges over as much of the bursts as the capacity allows.
fn Interference.simple_plan(self) -> List<Span> {
  var spans = copy @dropouts, spare = @limits.capacity - @dropouts.sum(gap => gap.size())
  for gaps in @bursts {
    size = min(gaps[gaps.size - 1].end - gaps[0].first, spare)
    if size > 0 {
      spans.push(Span { first: gaps[0].first, end: gaps[0].first + size })
    }

    spare -= size
  }

  spans
}

// With the least effort, a few hundred gaps are searched as roughly as a real pass.
fn Interference.saved(self, incoming: Size) -> Saved {
  saved_of(@missing().spans, incoming, @limits, least_effort)
}

test "steady interference gets within 2% of the best ranges, at risk or not" {
  set_time_limit(120s)
  var rng = random.new(u64(each(0..40)))
  pass = steady_interference(edit rng)
  best = most_by_ranges(pass.missing().spans, pass.limits)
  expect 100 * pass.saved(incoming: 0).missing >= 98 * best
  expect 100 * pass.saved(incoming: all_blocks).at_risk >= 98 * best
}

fn check_against_simple_plan(seed: u64) {
  var rng = random.new(seed)
  pass = steady_interference(edit rng)
  incoming = (rng.choice(pass.missing().spans) else never).end - rng.below(2)
  found = pass.saved(incoming)
  simple = Saved.by(pass.simple_plan(), pass.missing(), incoming)
  expect 100 * found.at_risk >= 98 * simple.at_risk
  expect found.at_risk > simple.at_risk or 100 * found.missing >= 98 * simple.missing
}

test "steady interference that's partly at risk gets within 2% of the simple plan" (seed: u64) {
  check_against_simple_plan(seed)
}

test "a stretch of slightly longer gaps doesn't take the range that a dropout needs" {
  check_against_simple_plan(202_805)
}

// These are about lists whose older gaps are at risk, and are too many to request without
// resending. How they're requested decides how much space and capacity is left for the outages that
// follow.

// Bitmaps fill each message but the last, from the oldest block. The last has a range over the
// other blocks at risk.
fn simple_start(blocks: [Int], incoming: Size, limits: Limits) -> List<Entry> {
  var entries = List<Entry>(), next = 0
  for _ in 1..limits.messages {
    first = blocks.get(next) else break
    next = blocks.partition_point(block => block < first + 8 * (limits.message_bytes - 9))
    entries.push(Entry { kind: :bitmap, span: Span { first, end: blocks[next - 1] + 1 } })
  }

  rest = blocks[next..].filter(block => block < incoming)
  if rest.last() is some(last) {
    entries.push(Entry { kind: :range, span: Span { first: rest[0], end: last + 1 } })
  }

  entries
}

fn short_gaps(edit rng: random.Rng, count: Size) -> List<Int> {
  longest_gap = 1 + rng.below(6)
  longest_hole = 1 + rng.below(16)
  shortest_hole = [1, 1 + rng.below(longest_hole)][rng.below(2)]
  var blocks = List<Int>(), end = 0
  for _ in 0..count {
    first = end + shortest_hole + rng.below(longest_hole - shortest_hole + 1)
    end = first + 1 + rng.below(longest_gap)
    blocks.extend(numbers(first, end))
  }

  blocks
}

// The simple plan goes on with a range for each outage, of which there may be as many as its last
// message has space for. The capacity is anything from just enough for its start to plenty.
fn check_outages_after_blocks_at_risk(seed: u64, gap_count: Size, longest_message: Size) {
  var rng = random.new(seed)
  var missing = short_gaps(edit rng, gap_count)
  incoming = (rng.choice(missing) else never) + 1
  recorder = large_recorder(incoming)
  var limits = Limits {
    messages: 1 + rng.below(8),
    message_bytes: 16 + rng.below(longest_message - 15),
    capacity: recorder.slots,
    bridge: 16,
  }

  var simple = simple_start(missing, incoming, limits)
  start =
    Model.of(Pass { missing, recorder, limits }).rank(simple) else panic("the start breaks a limit")
  var spare = [0, rng.below(50), rng.below(1000), rng.below(incoming)][rng.below(4)]
  limits.capacity = start.load() + spare

  outage_count = [1, 1 + rng.below((limits.message_bytes - 9) / 7)][rng.below(2)]
  for _ in 0..outage_count {
    first = missing[missing.size - 1] + 2 + rng.below(1000)
    size = 20 + rng.below(1000 / outage_count)
    missing.extend(numbers(first, first + size))
    count = min(size, spare)
    if count > 0 {
      simple.push(Entry { kind: :range, span: Span { first, end: first + count } })
    }

    spare -= count
  }

  Trial { model, entries, rank: found } = Trial.of(Pass { missing, recorder, limits })
  would_fit = model.rank(simple) else panic("the simple plan breaks a limit")
  expect found.at_risk == model.at_risk.size
  expect 100 * found.missing >= 98 * would_fit.missing
  expect not model.has_room_for(model.recoverable, entries)
}

test "older gaps at risk are all saved, and with outages get within 2% of the simple plan" (
  seed: u64,
) {
  check_outages_after_blocks_at_risk(seed, gap_count: 200, longest_message: 40)
}

// Their drafts are thinned out the most.
test "with long messages, older gaps at risk are all saved, within 2% of the simple plan" {
  set_time_limit(120s)
  check_outages_after_blocks_at_risk(u64(each(0..12)), gap_count: 2000, longest_message: 255)
}
