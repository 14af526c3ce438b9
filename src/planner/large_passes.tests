// The rules that hold even when a pass is too large for the search to be exact.
import random
import ../blocks { BlockSet, Span }
import ../helpers { Pass, numbers }
import ../limits { Limits }
import ../planner { plan }
import ../recorder { Recorder }
import ./bands { Effort, default_effort, least_effort }
import ./model { Model }
import ./trial { Trial, all_blocks, large_recorder, saved_of }

// Its gaps come in bursts, on a recorder that has wrapped, and its capacity is often short.
fn bursty_pass(seed: u64, gap_count: Size) -> Pass {
  var rng = random.new(seed), missing = List<Int>(), end = 4_999_980
  longest_gap = 2 + rng.below(30)
  longest_hole = 2 + rng.below(18)
  for _ in 0..gap_count {
    first = end + 1 + rng.below(if rng.below(25) == 0 { 1000 } else { longest_hole })
    end = first + 1 + rng.below(longest_gap)
    missing.extend(numbers(first, end))
  }

  at_risk = missing.size * (5 + rng.below(65)) / 100
  incoming = max(missing[at_risk] - 5_000_000, 0)
  Pass {
    missing,
    recorder: Recorder { slots: 4_000_000, next_block: 9_000_000, incoming },
    limits: Limits {
      message_bytes: 64 + rng.below(192),
      capacity: at_risk * (20 + rng.below(130)) / 100,
      bridge: 16,
    },
  }
}

// Keeps the missing blocks that are at risk, and those that `keep` chooses of the rest.
fn Pass.keeping(self, keep: fn(Int) -> Bool) -> Pass {
  at_risk = Model.of(self).at_risk
  Pass { ..self, missing: @missing.filter(block => at_risk.has(block) or keep(block)) }
}

fn check_waiting_blocks_cost_nothing(pass: Pass, effort: Effort = least_effort) {
  expect Trial.of(pass, effort).rank.at_risk
    == Trial.of(pass.keeping(_ => false), effort).rank.at_risk
}

test "blocks that can wait don't change how many at risk are requested" (seed: u64) {
  pass = bursty_pass(seed, gap_count: 150)
  effort = 100_000  // This gives about as many bands as a pass of thousands of gaps would get.
  check_waiting_blocks_cost_nothing(pass, effort)
  check_waiting_blocks_cost_nothing(pass.keeping(block => block % 50 < 20), effort)
}

test "in a pass of 3,000 gaps at the real effort, blocks that can wait cost none at risk" {
  set_time_limit(120s)
  check_waiting_blocks_cost_nothing(bursty_pass(u64(each(0..2)), gap_count: 3000), default_effort)
}

// An entry for blocks that can wait could be a range for a gap at risk instead.
fn Trial.wastes_an_entry(self) -> Bool {
  @entries.any(entry => not @model.at_risk.has(entry.span.first))
    and @rank.at_risk != @model.at_risk.size
}

test "no entry is spent on blocks that can wait while one at risk is deferred" (seed: u64) {
  trial = Trial.of(bursty_pass(seed, gap_count: 150), effort: each(least_effort, 300_000))
  expect not trial.wastes_an_entry()
}

test "a search that leaves room and defers blocks at risk is run again, to use that room" {
  pass = bursty_pass(13_002_239_615_533_089_942, gap_count: 150)
  trial = Trial.of(pass)
  expect not trial.wastes_an_entry()
  expect trial.rank.at_risk > 699  // That's what the first search finds.
  check_waiting_blocks_cost_nothing(pass)
}

// Adds a long gap after the rest, and the capacity for it, which makes the bands much wider.
fn Pass.with_outage(self, blocks: Size) -> Pass {
  first = (@missing.last() else never) + 100
  Pass {
    ..self,
    missing: @missing + numbers(first, first + blocks),
    limits: Limits { ..@limits, capacity: @limits.capacity + blocks },
  }
}

test "nothing is deferred while there's space and capacity for another range" (seed: u64) {
  var pass = bursty_pass(seed, gap_count: 150).with_outage(3000)
  pass.recorder.incoming = each(0, pass.recorder.incoming, pass.recorder.slots)
  Trial { model, rank, .. } = Trial.of(pass)
  expect rank.missing == model.recoverable.size
    or rank.load() == pass.limits.capacity
    or rank.bytes + 7 > pass.limits.message_bytes
}

// The old encoder can do no better than a range for each of the largest gaps at risk.
test "wide bands do as well as resending nothing, which does as well as plain ranges" (seed: u64) {
  pass = bursty_pass(seed, gap_count: 150)
  unbridged = Trial.of(pass.without_bridging(), default_effort).rank
  expect Trial.of(pass).rank.order() >= unbridged.order()

  sizes = Model.of(pass.keeping(_ => false)).gaps().map(gap => gap.size()).sorted()
  Limits { message_bytes, capacity, .. } = pass.limits
  expect unbridged.at_risk >= min(sizes.last_items((message_bytes - 2) / 7).sum(), capacity)
}

// These are about large passes with several messages.

fn pass_with_messages(seed: u64) -> Pass {
  var rng = random.new(seed)
  pass = bursty_pass(seed, gap_count: 80).with_outage([1, 500][rng.below(2)])
  incoming = [0, pass.recorder.incoming, pass.recorder.slots][rng.below(3)]
  Pass {
    ..pass,
    recorder: Recorder { ..pass.recorder, incoming },
    limits: Limits { ..pass.limits, messages: 2 + rng.below(7), message_bytes: 9 + rng.below(40) },
  }
}

fn check_matches_one_message(pass: Pass) {
  single = Pass { ..pass, limits: Limits { ..pass.limits, messages: 1 } }
  expect Trial.of(pass).rank.saved() >= Trial.of(single).rank.saved()
}

test "several messages never save less than one" (seed: u64) {
  check_matches_one_message(pass_with_messages(seed))
}

fn check_room_is_used(pass: Pass) {
  Trial { model, entries, .. } = Trial.of(pass)
  expect not model.has_room_for(model.recoverable, entries)

  for_at_risk = entries.filter(entry => model.at_risk.has(entry.span.first))
  expect not model.has_room_for(model.at_risk, for_at_risk)
}

test "room is only left empty, or given to blocks that can wait, to keep the order" (seed: u64) {
  check_room_is_used(pass_with_messages(seed))
}

test "a search that does worse than one message takes over its plan, and fills the other messages" {
  pass = pass_with_messages(68_450_910_727)
  check_matches_one_message(pass)
  check_room_is_used(pass)
}

test "with several messages, blocks that can wait still cost none at risk" (seed: u64) {
  check_waiting_blocks_cost_nothing(pass_with_messages(seed))
}

test "with several messages, wide bands still do as well as resending nothing" (seed: u64) {
  pass = pass_with_messages(seed)
  expect Trial.of(pass).rank.saved() >= Trial.of(pass.without_bridging()).rank.saved()
}

test "a large pass is planned as if what's left weren't missing, unless that would replay it" (
  seed: u64,
) {
  pass = pass_with_messages(seed)
  limits = Limits { ..pass.limits, defer_over: 16 + Int(seed % 16) }
  Trial { model, entries, rank } = Trial.of(Pass { ..pass, limits })
  expect rank.at_risk == Trial.of(pass).rank.at_risk

  gaps = model.gaps()
  could_bridge = numbers(1, max(gaps.size, 1)).any(at => {
    model.left.has(gaps[at - 1].end) and gaps[at].first - gaps[at - 1].end <= limits.bridge
  })

  without_left = Pass { ..pass, missing: model.recoverable.keys() }
  expect could_bridge or entries == Trial.of(without_left).entries
}

// These are about capacity that's too little to bridge a hole, after an outage has taken the rest.

// An outage from block 0, and then a gap of each size, after a hole of each size.
fn after_an_outage(outage: Size, holes: [Int], sizes: [Int]) -> BlockSet {
  var gaps: List<Span> = [Span { first: 0, end: outage }]
  for at, hole in holes {
    first = gaps[at].end + hole
    gaps.push(Span { first, end: first + sizes[at] })
  }

  BlockSet.of(gaps)
}

test "capacity that's too little to bridge the next hole still goes to another range" {
  holes = [102, 1, 3, 4, 9, 11, 10, 8, 6, 4, 9, 1, 10, 8, 10, 11, 8, 6, 8, 8, 2]
  sizes = [12, 9, 6, 4, 1, 4, 2, 4, 5, 11, 7, 12, 9, 9, 9, 6, 2, 12, 8, 6, 10]
  missing = after_an_outage(1_000_000, holes, sizes)
  recorder = large_recorder(incoming: 0)
  limits = Limits { messages: 2, message_bytes: 28, capacity: 1_000_223, bridge: 16 }
  replayed = plan(missing, recorder, limits).sum(entry => {
    blocks = BlockSet.of([entry.span])
    if entry.kind is :range { blocks.size() } else { blocks.intersection(missing).size() }
  })

  expect replayed == limits.capacity

  // If they're at risk, it finds the plan that has them all.
  expect saved_of(missing.spans, incoming: all_blocks, limits).missing == missing.size()
}

test "with one message, a range follows the hole that there's too little capacity to bridge" {
  holes = [519, 5, 16, 12, 10, 14, 15, 7, 8, 14, 4, 11, 13, 13, 12, 16, 13, 13, 11, 2, 16, 3, 6, 12]
  sizes = [2, 1, 2, 4, 10, 1, 3, 7, 2, 4, 7, 3, 4, 8, 3, 3, 10, 2, 1, 10, 6, 1, 2, 3]
  recorder = large_recorder(incoming: each(all_blocks, 0))
  limits = Limits { message_bytes: 40, capacity: 8_000_270, bridge: 16 }
  entries = plan(after_an_outage(8_000_000, holes, sizes), recorder, limits)
  expect entries.map(entry => (entry.kind, Int(entry.span.first), Int(entry.span.end))) == [
    (:range, 0, 8_000_000),
    (:bitmap, 8_000_519, 8_000_596),
    (:range, 8_000_611, 8_000_849),
    (:range, 8_000_861, 8_000_864),  // The repeated search stops before this one.
  ]
}
