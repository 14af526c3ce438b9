import random
import ./blocks { Span }
import ./helpers { Pass, numbers, set_of }
import ./limits { MessageCount }
import ./message { Kind }
import ./planner/bands { least_effort }

// Plans for gaps given as (first, end), on a recorder that holds blocks 1,000 to 1,999. Those below
// 1,100 are at risk.
fn planned(gaps: [(Int, Int)], limits: Limits) -> List<(Kind, Int, Int)> {
  missing = BlockSet.of(gaps.map(((first, end)) => Span { first, end }))
  plan(missing, Recorder { slots: 1000, next_block: 2000, incoming: 100 }, limits)
    .map(entry => (entry.kind, Int(entry.span.first), Int(entry.span.end)))
}

test "with room for everything, each gap that's still held gets a range" {
  expect planned([(5, 9), (990, 1005), (1500, 1600)], Limits { message_bytes: 255, capacity: 500 })
    == [(:range, 1000, 1005), (:range, 1500, 1600)]
}

test "with no gaps, no space or no capacity, nothing is requested" {
  expect planned([], Limits { message_bytes: 255, capacity: 500 }).is_empty()
  expect planned([(1500, 1600)], Limits { message_bytes: 8, capacity: 500 }).is_empty()
  expect planned([(1500, 1600)], Limits { message_bytes: 255, capacity: 0 }).is_empty()
}

test "one block at risk comes before many that can wait" {
  expect planned([(1099, 1100), (1200, 1700)], Limits { message_bytes: 9, capacity: 600 })
    == [(:range, 1099, 1100)]
}

test "when space is short, a small old gap doesn't crowd out a large one that's also at risk" {
  expect planned([(1000, 1001), (1050, 1090)], Limits { message_bytes: 9, capacity: 600 })
    == [(:range, 1050, 1090)]
}

test "when only capacity is short, the oldest blocks go first" {
  gaps = [(1200, 1202), (1400, 1600), (1700, 1900)]
  expect planned(gaps, Limits { message_bytes: 255, capacity: 50 })
    == [(:range, 1200, 1202), (:range, 1400, 1448)]
}

test "of plans that tie, the one that ends on the oldest block is chosen" {
  gaps = [(1200, 1205), (1300, 1320), (1500, 1520), (1700, 1720)]
  expect planned(gaps, Limits { message_bytes: 9, capacity: 500 }) == [(:range, 1300, 1320)]
}

test "scattered blocks share a bitmap, and a long gap gets a range" {
  gaps = [(1200, 1201), (1203, 1204), (1207, 1209), (1215, 1216), (1500, 1600)]
  expect planned(gaps, Limits { message_bytes: 18, capacity: 500 })
    == [(:bitmap, 1200, 1216), (:range, 1500, 1600)]
}

test "a bitmap stops where the message ends" {
  gaps = [(1200, 1203), (1205, 1210)]
  expect planned(gaps, Limits { message_bytes: 10, capacity: 500 }) == [(:bitmap, 1200, 1208)]
}

test "a bitmap takes what it can of a gap, even if another entry follows" {
  gaps = [(1000, 1003), (1004, 1005), (1006, 1010), (1050, 1090)]
  expect planned(gaps, Limits { message_bytes: 17, capacity: 500 })
    == [(:bitmap, 1000, 1008), (:range, 1050, 1090)]
}

const two_long_gaps = [(1200, 1300), (1303, 1400)]

test "a few good blocks are resent when that makes room for more missing ones" {
  expect planned(two_long_gaps, Limits { message_bytes: 9, capacity: 500, bridge: 3 })
    == [(:range, 1200, 1400)]
}

test "good blocks aren't resent if there are too many, or if nothing is gained" {
  expect planned(two_long_gaps, Limits { message_bytes: 9, capacity: 500, bridge: 2 })
    == [(:range, 1200, 1300)]
  expect planned(two_long_gaps, Limits { message_bytes: 9, capacity: 103, bridge: 3 })
    == [(:range, 1200, 1300)]
  expect planned(two_long_gaps, Limits { message_bytes: 16, capacity: 500, bridge: 3 })
    == [(:range, 1200, 1300), (:range, 1303, 1400)]
}

test "with capacity for only one hole, the one that pays more is bridged" {
  gaps = [(1200, 1300), (1310, 1400), (1402, 1500), (1800, 1820)]
  expect planned(gaps, Limits { message_bytes: 16, capacity: 295, bridge: 10 })
    == [(:range, 1200, 1300), (:range, 1310, 1500)]
}

test "a second message is used in place of resending good blocks" {
  limits = Limits { messages: 2, message_bytes: 9, capacity: 500, bridge: 3 }
  expect planned(two_long_gaps, limits) == [(:range, 1200, 1300), (:range, 1303, 1400)]
}

test "a gap is shared between the bitmaps of two messages" {
  gaps = [(1194, 1195), (1196, 1197), (1200, 1204), (1207, 1208), (1209, 1210)]
  expect planned(gaps, Limits { messages: 2, message_bytes: 10, capacity: 500 })
    == [(:bitmap, 1194, 1202), (:bitmap, 1202, 1210)]
}

test "fewer messages outrank ending on an older block" {
  gaps = [(1200, 1205), (1300, 1305), (1500, 1510)]
  expect planned(gaps, Limits { messages: 2, message_bytes: 9, capacity: 10 })
    == [(:range, 1500, 1510)]
}

test "a bitmap starts a new message if splitting it would take more bytes" {
  gaps = [(1200, 1270), (1400, 1401), (1420, 1421), (1440, 1441), (1463, 1464)]
  expect planned(gaps, Limits { messages: 2, message_bytes: 17, capacity: 500 })
    == [(:range, 1200, 1270), (:bitmap, 1400, 1464)]
}

test "room that a block at risk can't use in order goes to as many newer blocks as it can" {
  // Each burst fills a message, which leaves out block 1,150. Those from 1,700 on can wait.
  bursts = [1000, 1200, 1400].flat_map(first => numbers(0, 38).map(at => first + 3 * at))
  missing = set_of(bursts + [1150, 1800, 1950] + numbers(1550, 1620) + numbers(1621, 1700))
  recorder = Recorder { slots: 1000, next_block: 2000, incoming: 700 }
  limits = Limits { messages: 4, message_bytes: 23, capacity: 500, bridge: 1 }
  expect plan(missing, recorder, limits).map(entry => Int(entry.span.first))
    == [1000, 1200, 1400, 1550, 1800, 1950]
}

test "a long gap's blocks at risk still come first, and the rest of it is left" {
  limits = Limits { message_bytes: 16, capacity: 85, defer_over: 50 }
  expect planned([(1020, each(1100, 1101, 1400)), (1500, 1510)], limits)
    == [(:range, 1020, 1100), (:range, 1500, 1505)]
}

test "a range doesn't bridge the short end of a long gap, though a bitmap may span it" {
  gaps = [(1080, 1103), (1104, 1110)]
  limits = Limits { message_bytes: 9, capacity: 500, bridge: 16, defer_over: 16 }
  expect planned(gaps, limits) == [(:range, 1080, 1100)]
  expect planned(gaps, Limits { ..limits, message_bytes: 13, capacity: 26 })
    == [(:bitmap, 1080, 1110)]
}

// These compare the search with trying every plan.

type Length = Int where 1 <= it <= 12
type Distance = Int where 1 <= it <= 40
type Layout = List<(Distance, Length)> where it.size <= 10
type ShortMessage = Int where 2 <= it <= 30
type Capacity = Int where 0 <= it <= 70
type Bridge = Int where 0 <= it <= 40
type Few = Int where 0 <= it <= 150
type Oldest = Int where -50 <= it <= 150

data Case {
  layout: Layout,
  start: Few,      // the block that the layout begins at
  oldest: Oldest,  // the oldest block that's held, or below 0 if the recorder isn't full yet
  incoming: Few,
  messages: MessageCount,
  message_bytes: ShortMessage,
  capacity: Capacity,
  bridge: Bridge,
}

// A case spelled out block by block, which shares no code with the planner or the recorder.
// Blocks that are left for a later pass aren't recoverable in this one.
data Model { recoverable: Set<Int>, at_risk: Set<Int>, left: Set<Int> = Set(), limits: Limits }

// What a plan requests, and what it takes. The defaults are those of a plan with no entries.
data Rank {
  at_risk: Int = 0,
  missing: Int = 0,
  resent: Int = 0,
  messages: Int = 1,
  end: Int = 0,
  bytes: Int = 2,
}

// The order in NOTES.md, in which more is better.
fn Rank.order(self) -> (Int, Int, Int, Int, Int, Int) {
  (@at_risk, @missing, -@resent, -@messages, -@end, -@bytes)
}

fn Rank.saved(self) -> (Int, Int) { (@at_risk, @missing) }

fn Rank.load(self) -> Int { @missing + @resent }

fn Case.missing(self) -> List<Int> {
  var missing = List<Int>(), end = Int(@start)
  for (distance, length) in @layout {
    missing.extend(numbers(end + distance, end + distance + length))
    end += distance + length
  }

  missing
}

fn Case.recorder(self) -> Recorder {
  next_block = (@missing().last() else 0) + 1
  Recorder { slots: max(next_block - @oldest, 1), next_block, incoming: @incoming }
}

fn Model.of(pass: Pass) -> Model {
  limits = pass.limits
  Recorder { slots, next_block, incoming } = pass.recorder
  recoverable = pass.missing.filter(block => block + slots >= next_block)
  at_risk = recoverable.filter(block => block + slots < next_block + incoming)
  whole = Model { recoverable: Set.of(recoverable), at_risk: Set.of(at_risk), limits }
  longest = limits.defer_over else return whole
  too_long = whole.gaps().filter(gap => gap.end - gap.first > longest)
  left = Set.of(too_long.flat_map(gap => numbers(gap.first, gap.end))).difference(whole.at_risk)
  Model { ..whole, recoverable: whole.recoverable.difference(left), left }
}

fn Model.gaps(self) -> List<Span> {
  blocks = @recoverable.keys()
  firsts = blocks.filter(block => not @recoverable.has(block - 1))
  lasts = blocks.filter(block => not @recoverable.has(block + 1))
  List.filled_by(firsts.size, at => Span { first: firsts[at], end: lasts[at] + 1 })
}

fn bytes_for(entry: Entry) -> Int {
  if entry.kind is :range { 7 } else { 7 + (entry.span.end - entry.span.first + 7) / 8 }
}

// Counts what a plan requests, block by block, or returns none if it breaks a limit.
fn Model.rank(self, entries: [Entry]) -> Rank? {
  var sizes: List<Int> = [2]
  var at_risk = 0, requested = 0, resent = 0, good_in_a_row = 0, end = 0
  for entry in entries {
    if entry.span.first < end { return none }
    end = entry.span.end
    if sizes[sizes.size - 1] + bytes_for(entry) > @limits.message_bytes { sizes.push(2) }
    sizes[sizes.size - 1] += bytes_for(entry)
    for block in entry.span.first..end {
      if @recoverable.has(block) {
        requested += 1
        good_in_a_row = 0
        if @at_risk.has(block) { at_risk += 1 }
      } else if entry.kind is :range {
        resent += 1
        good_in_a_row += 1
        if good_in_a_row > @limits.bridge or @left.has(block) { return none }
      }
    }
  }

  if sizes.size > @limits.messages or sizes.any(size => size > @limits.message_bytes) {
    return none
  }

  if requested + resent > @limits.capacity { return none }
  Rank { at_risk, missing: requested, resent, messages: sizes.size, end, bytes: sizes.sum() }
}

// A count of messages, of the last one's bytes, and of blocks replayed.
data Used { messages: Int, bytes: Int, load: Int }
type Plans = Map<Used, Rank>

fn keep_better(edit plans: Plans, used: Used, rank: Rank) {
  edit kept = plans.get_or_insert(used, rank)
  if rank.order() > kept.order() { kept = rank }
}

// Tries an entry of each kind from every missing block to every later one, after each plan for the
// blocks before it, both in that plan's last message and in a new one. It knows nothing of gaps, so
// any entry may start or stop partway through one.
fn Model.best_rank(self) -> Rank {
  blocks = @recoverable.keys()
  var ending_at = List.filled(blocks.size, Plans())
  var best = Rank {}
  var plans = Map.of_pairs([(Used { messages: 1, bytes: 2, load: 0 }, best)])
  for at, first in blocks {
    var starts = Plans()
    for used, had in plans {
      if used.bytes + 7 <= @limits.message_bytes { keep_better(edit starts, used, had) }

      if used.bytes > 2 and used.messages < @limits.messages {
        with_header = Rank { ..had, messages: had.messages + 1, bytes: had.bytes + 2 }
        keep_better(
          edit starts,
          Used { ..used, messages: used.messages + 1, bytes: 2 },
          with_header,
        )
      }
    }

    for kind in Kind.all {
      for last in at..blocks.size {
        entry = Entry { kind, span: Span { first, end: blocks[last] + 1 } }
        gain = @rank([entry]) else break
        size = bytes_for(entry)
        for before, had in starts {
          used = Used { ..before, bytes: before.bytes + size, load: before.load + gain.load() }
          if used.bytes > @limits.message_bytes or used.load > @limits.capacity { continue }
          rank = Rank {
            at_risk: had.at_risk + gain.at_risk,
            missing: had.missing + gain.missing,
            resent: had.resent + gain.resent,
            messages: had.messages,
            end: gain.end,
            bytes: had.bytes + size,
          }

          if rank.order() > best.order() { best = rank }

          // Where a plan ends stops mattering once another entry follows it.
          keep_better(edit ending_at[last], used, Rank { ..rank, end: 0 })
        }
      }
    }

    for used, rank in ending_at[at] { keep_better(edit plans, used, rank) }
  }

  best
}

// The planner's entries for a pass, and what the model makes of them.
data Trial { model: Model, entries: List<Entry>, rank: Rank }

// With the least effort, a few hundred gaps are searched as roughly as a real pass.
fn Trial.of(pass: Pass, effort: Effort = least_effort) -> Trial {
  model = Model.of(pass)
  entries = plan(set_of(pass.missing), pass.recorder, pass.limits, effort)
  rank = model.rank(entries) else panic("the plan breaks a limit")
  Trial { model, entries, rank }
}

fn Pass.without_bridging(self) -> Pass { Pass { ..self, limits: Limits { ..@limits, bridge: 0 } } }

fn Case.pass(self, defer_over: Int? = none) -> Pass {
  limits = Limits {
    messages: @messages,
    message_bytes: @message_bytes,
    capacity: @capacity,
    bridge: @bridge,
    defer_over,
  }

  Pass { missing: @missing(), recorder: @recorder(), limits }
}

fn check_is_best(pass: Pass) {
  trial = Trial.of(pass, default_effort)
  expect trial.rank == trial.model.best_rank()
}

fn check_matches_resending_nothing(pass: Pass, effort: Effort = least_effort) {
  expect Trial.of(pass, effort).rank.order()
    >= Model.of(pass.without_bridging()).best_rank().order()
}

// A generated Case tends to have few gaps. This one has ten, which are often alike, so plans tie.
fn crowded_case(edit rng: random.Rng) -> Case {
  longest_hole = 1 + rng.below(40)
  longest_gap = 1 + rng.below(12)
  Case {
    layout: List.filled_by(10, _ => (1 + rng.below(longest_hole), 1 + rng.below(longest_gap))),
    start: 100,
    oldest: if rng.below(4) == 0 { -rng.below(20) } else { 90 + rng.below(40) },
    incoming: rng.below(151),
    messages: 1,
    message_bytes: 9 + rng.below(22),
    capacity: rng.below(71),
    bridge: rng.below(41),
  }
}

test "on a small pass, no plan does better than the one that's found" (case: Case) {
  check_is_best(case.pass())
}

test "however few the bands, no plan that resends nothing does better" (case: Case) {
  check_matches_resending_nothing(case.pass(), effort: each(least_effort, 1000))
}

fn crowded_passes(seed: u64) -> List<Pass> {
  var rng = random.new(seed)
  List.filled_by(5, _ => crowded_case(edit rng).pass())
}

test "with ten gaps close together, no plan does better than the one that's found" (seed: u64) {
  for pass in crowded_passes(seed) { check_is_best(pass) }
}

test "with ten gaps close together, wide bands do as well as resending nothing" (seed: u64) {
  for pass in crowded_passes(seed) { check_matches_resending_nothing(pass) }
}

fn pass_with_short_messages(seed: u64) -> Pass {
  var rng = random.new(seed)
  case = Case {
    ..crowded_case(edit rng),
    messages: 2 + rng.below(3),
    message_bytes: 9 + rng.below(12),
  }

  case.pass()
}

test "with several short messages, no plan does better than the one that's found" (seed: u64) {
  check_is_best(pass_with_short_messages(seed))
}

test "with several short messages, wide bands do as well as resending nothing" (seed: u64) {
  check_matches_resending_nothing(pass_with_short_messages(seed))
}

// One of its long gaps is often partly at risk.
fn pass_with_long_gaps(seed: u64) -> Pass {
  var rng = random.new(seed)
  var case = Case { ..crowded_case(edit rng), messages: 1 + rng.below(2), bridge: rng.below(9) }
  case.layout = case.layout.map(((distance, length)) => (1 + distance % 6, length))
  case.message_bytes = 9 + rng.below(10)
  first_safe = rng.choice(case.missing()) else never
  case.incoming = (first_safe - case.oldest).clamp(0, 150)
  case.pass(defer_over: case.bridge + rng.below(2))
}

test "when long gaps are left, no plan does better than the one that's found" (seed: u64) {
  check_is_best(pass_with_long_gaps(seed))
}

test "when long gaps are left, wide bands do as well as resending nothing" (seed: u64) {
  check_matches_resending_nothing(pass_with_long_gaps(seed))
}

// These are about passes that are too large for the search to be exact.

// Its gaps come in bursts, on a recorder that has wrapped, and its capacity is often short.
fn bursty_pass(seed: u64, gap_count: Size) -> Pass {
  var rng = random.new(seed), missing = List<Int>(), end = 4_999_980
  longest_gap = 2 + rng.below(30)
  longest_hole = 2 + rng.below(18)
  for _ in 0..gap_count {
    first = end + 1 + rng.below(if rng.below(25) == 0 { 1000 } else { longest_hole })
    end = first + 1 + rng.below(longest_gap)
    missing.extend(numbers(first, end))
  }

  at_risk = missing.size * (5 + rng.below(65)) / 100
  incoming = max(missing[at_risk] - 5_000_000, 0)
  Pass {
    missing,
    recorder: Recorder { slots: 4_000_000, next_block: 9_000_000, incoming },
    limits: Limits {
      message_bytes: 64 + rng.below(192),
      capacity: at_risk * (20 + rng.below(130)) / 100,
      bridge: 16,
    },
  }
}

// Keeps the missing blocks that are at risk, and those that `keep` chooses of the rest.
fn Pass.keeping(self, keep: fn(Int) -> Bool) -> Pass {
  at_risk = Model.of(self).at_risk
  Pass { ..self, missing: @missing.filter(block => at_risk.has(block) or keep(block)) }
}

fn check_waiting_blocks_cost_nothing(pass: Pass, effort: Effort = least_effort) {
  expect Trial.of(pass, effort).rank.at_risk
    == Trial.of(pass.keeping(_ => false), effort).rank.at_risk
}

test "blocks that can wait don't change how many at risk are requested" (seed: u64) {
  pass = bursty_pass(seed, gap_count: 150)
  effort = 100_000  // This gives about as many bands as a pass of thousands of gaps would get.
  check_waiting_blocks_cost_nothing(pass, effort)
  check_waiting_blocks_cost_nothing(pass.keeping(block => block % 50 < 20), effort)
}

test "in a pass of 3,000 gaps at the real effort, blocks that can wait cost none at risk" {
  set_time_limit(120s)
  check_waiting_blocks_cost_nothing(bursty_pass(u64(each(0..2)), gap_count: 3000), default_effort)
}

// An entry for blocks that can wait could be a range for a gap at risk instead.
fn Trial.wastes_an_entry(self) -> Bool {
  @entries.any(entry => not @model.at_risk.has(entry.span.first))
    and @rank.at_risk != @model.at_risk.size
}

test "no entry is spent on blocks that can wait while one at risk is deferred" (seed: u64) {
  trial = Trial.of(bursty_pass(seed, gap_count: 150), effort: each(least_effort, 300_000))
  expect not trial.wastes_an_entry()
}

test "a search that leaves room and defers blocks at risk is run again, to use that room" {
  pass = bursty_pass(13_002_239_615_533_089_942, gap_count: 150)
  trial = Trial.of(pass)
  expect not trial.wastes_an_entry()
  expect trial.rank.at_risk > 699  // That's what the first search finds.
  check_waiting_blocks_cost_nothing(pass)
}

// Adds a long gap after the rest, and the capacity for it, which makes the bands much wider.
fn Pass.with_outage(self, blocks: Size) -> Pass {
  first = (@missing.last() else never) + 100
  Pass {
    ..self,
    missing: @missing + numbers(first, first + blocks),
    limits: Limits { ..@limits, capacity: @limits.capacity + blocks },
  }
}

test "nothing is deferred while there's space and capacity for another range" (seed: u64) {
  var pass = bursty_pass(seed, gap_count: 150).with_outage(3000)
  pass.recorder.incoming = each(0, pass.recorder.incoming, pass.recorder.slots)
  Trial { model, rank, .. } = Trial.of(pass)
  expect rank.missing == model.recoverable.size
    or rank.load() == pass.limits.capacity
    or rank.bytes + 7 > pass.limits.message_bytes
}

// The old encoder can do no better than a range for each of the largest gaps at risk.
test "wide bands do as well as resending nothing, which does as well as plain ranges" (seed: u64) {
  pass = bursty_pass(seed, gap_count: 150)
  unbridged = Trial.of(pass.without_bridging(), default_effort).rank
  expect Trial.of(pass).rank.order() >= unbridged.order()

  sizes = Model.of(pass.keeping(_ => false)).gaps().map(gap => gap.size()).sorted()
  Limits { message_bytes, capacity, .. } = pass.limits
  expect unbridged.at_risk >= min(sizes.last_items((message_bytes - 2) / 7).sum(), capacity)
}

// These are about large passes with several messages.

fn pass_with_messages(seed: u64) -> Pass {
  var rng = random.new(seed)
  pass = bursty_pass(seed, gap_count: 80).with_outage([1, 500][rng.below(2)])
  incoming = [0, pass.recorder.incoming, pass.recorder.slots][rng.below(3)]
  Pass {
    ..pass,
    recorder: Recorder { ..pass.recorder, incoming },
    limits: Limits { ..pass.limits, messages: 2 + rng.below(7), message_bytes: 9 + rng.below(40) },
  }
}

fn check_matches_one_message(pass: Pass) {
  single = Pass { ..pass, limits: Limits { ..pass.limits, messages: 1 } }
  expect Trial.of(pass).rank.saved() >= Trial.of(single).rank.saved()
}

test "several messages never save less than one" (seed: u64) {
  check_matches_one_message(pass_with_messages(seed))
}

// Whether a range for one of these blocks could join the plan, in its place by age.
fn Model.has_room_for(self, blocks: Set<Int>, entries: [Entry]) -> Bool {
  deferred = blocks.keys().filter(block => not entries.any(entry => entry.span.has(block)))
  set_of(deferred).spans.any(gap => {
    range = Entry { kind: :range, span: Span { first: gap.first, end: gap.first + 1 } }
    @rank((entries + [range]).sorted_by(entry => entry.span.first)) is not none
  })
}

fn check_room_is_used(pass: Pass) {
  Trial { model, entries, .. } = Trial.of(pass)
  expect not model.has_room_for(model.recoverable, entries)

  for_at_risk = entries.filter(entry => model.at_risk.has(entry.span.first))
  expect not model.has_room_for(model.at_risk, for_at_risk)
}

test "room is only left empty, or given to blocks that can wait, to keep the order" (seed: u64) {
  check_room_is_used(pass_with_messages(seed))
}

test "a search that does worse than one message takes over its plan, and fills the other messages" {
  pass = pass_with_messages(68_450_910_727)
  check_matches_one_message(pass)
  check_room_is_used(pass)
}

test "with several messages, blocks that can wait still cost none at risk" (seed: u64) {
  check_waiting_blocks_cost_nothing(pass_with_messages(seed))
}

test "with several messages, wide bands still do as well as resending nothing" (seed: u64) {
  pass = pass_with_messages(seed)
  expect Trial.of(pass).rank.saved() >= Trial.of(pass.without_bridging()).rank.saved()
}

test "a large pass is planned as if what's left weren't missing, unless that would replay it" (
  seed: u64,
) {
  pass = pass_with_messages(seed)
  limits = Limits { ..pass.limits, defer_over: 16 + Int(seed % 16) }
  Trial { model, entries, rank } = Trial.of(Pass { ..pass, limits })
  expect rank.at_risk == Trial.of(pass).rank.at_risk

  gaps = model.gaps()
  could_bridge = numbers(1, max(gaps.size, 1)).any(at => {
    model.left.has(gaps[at - 1].end) and gaps[at].first - gaps[at - 1].end <= limits.bridge
  })

  expect could_bridge
    or entries == Trial.of(pass.keeping(block => not model.left.has(block))).entries
}

// These are about how much a large pass loses by its bands. They count by gaps, to afford millions
// of blocks.

const all_blocks = 9_000_000

// The missing blocks at risk that a plan requests, and the missing blocks in all.
data Saved { at_risk: Int, missing: Int }

fn Saved.by(spans: [Span], missing: BlockSet, incoming: Size) -> Saved {
  requested = missing.intersection(BlockSet.of(spans))
  Saved {
    at_risk: requested.intersection(BlockSet.between(0, incoming)).size(),
    missing: requested.size(),
  }
}

// It holds every block from 0, and the first `incoming` are at risk.
fn large_recorder(incoming: Size) -> Recorder {
  Recorder { slots: all_blocks, next_block: all_blocks, incoming }
}

fn saved_of(
  gaps: [Span],
  incoming: Size,
  limits: Limits,
  effort: Effort = default_effort,
) -> Saved {
  missing = BlockSet.of(gaps)
  entries = plan(missing, large_recorder(incoming), limits, effort)
  Saved.by(entries.map(entry => entry.span), missing, incoming)
}

fn evenly_spaced(count: Size, first: Int, hole: Int) -> List<Span> {
  List.filled_by(count, at => {
    Span { first: first + at * (10 + hole), end: first + at * (10 + hole) + 10 }
  })
}

test "a burst that's too costly to bridge doesn't hide a cheap one" {
  outage = Span { first: 200_000, end: 1_200_000 }
  gaps = evenly_spaced(2000, first: 0, hole: 16)
    + evenly_spaced(1000, first: 100_000, hole: 1)
    + [outage]
  limits = Limits { message_bytes: 255, capacity: 1_011_000, bridge: 16 }

  // Two ranges would do this well: one over the second burst, and one for the outage.
  expect saved_of(gaps, incoming: each(all_blocks, 0), limits).missing >= 1_010_000
}

// An outage from block 0, and then a gap of each size, after a hole of each size.
fn after_an_outage(outage: Size, holes: [Int], sizes: [Int]) -> BlockSet {
  var gaps: List<Span> = [Span { first: 0, end: outage }]
  for at, hole in holes {
    first = gaps[at].end + hole
    gaps.push(Span { first, end: first + sizes[at] })
  }

  BlockSet.of(gaps)
}

test "capacity that's too little to bridge the next hole still goes to another range" {
  holes = [102, 1, 3, 4, 9, 11, 10, 8, 6, 4, 9, 1, 10, 8, 10, 11, 8, 6, 8, 8, 2]
  sizes = [12, 9, 6, 4, 1, 4, 2, 4, 5, 11, 7, 12, 9, 9, 9, 6, 2, 12, 8, 6, 10]
  missing = after_an_outage(1_000_000, holes, sizes)
  recorder = large_recorder(incoming: 0)
  limits = Limits { messages: 2, message_bytes: 28, capacity: 1_000_223, bridge: 16 }
  replayed = plan(missing, recorder, limits).sum(entry => {
    blocks = BlockSet.of([entry.span])
    if entry.kind is :range { blocks.size() } else { blocks.intersection(missing).size() }
  })

  expect replayed == limits.capacity

  // If they're at risk, it finds the plan that has them all.
  expect saved_of(missing.spans, incoming: all_blocks, limits).missing == missing.size()
}

test "with one message, a range follows the hole that there's too little capacity to bridge" {
  holes = [519, 5, 16, 12, 10, 14, 15, 7, 8, 14, 4, 11, 13, 13, 12, 16, 13, 13, 11, 2, 16, 3, 6, 12]
  sizes = [2, 1, 2, 4, 10, 1, 3, 7, 2, 4, 7, 3, 4, 8, 3, 3, 10, 2, 1, 10, 6, 1, 2, 3]
  recorder = large_recorder(incoming: each(all_blocks, 0))
  limits = Limits { message_bytes: 40, capacity: 8_000_270, bridge: 16 }
  entries = plan(after_an_outage(8_000_000, holes, sizes), recorder, limits)
  expect entries.map(entry => (entry.kind, Int(entry.span.first), Int(entry.span.end))) == [
    (:range, 0, 8_000_000),
    (:bitmap, 8_000_519, 8_000_596),
    (:range, 8_000_611, 8_000_849),
    (:range, 8_000_861, 8_000_864),  // The repeated search stops before this one.
  ]
}

// The most missing blocks that ranges alone can request. Its tables have the most for each count of
// ranges and of good blocks, and `open` is for plans whose last range ends on the latest gap.
fn most_by_ranges(gaps: [Span], limits: Limits) -> Int {
  impossible = -1_000_000_000
  most_ranges = limits.messages * ((limits.message_bytes - 2) / 7)
  most_resent = min(gaps.size * limits.bridge, limits.capacity)
  var closed = List.filled(most_ranges + 1, List.filled(most_resent + 1, impossible))
  var open = copy closed
  closed[0][0] = 0
  for at, gap in gaps {
    hole = if at == 0 { 0 } else { gap.first - gaps[at - 1].end }
    for ranges in reverse 1..closed.size {
      for resent in reverse 0..min(at * limits.bridge, most_resent) + 1 {
        stretched = if hole <= min(limits.bridge, resent) {
          open[ranges][resent - hole]
        } else {
          impossible
        }

        open[ranges][resent] = max(stretched, closed[ranges - 1][resent]) + gap.size()
        closed[ranges][resent] = max(closed[ranges][resent], open[ranges][resent])
      }
    }
  }

  var most = 0
  for row in closed {
    for resent, requested in row { most = max(most, min(requested, limits.capacity - resent)) }
  }

  most
}

fn thousand_gaps(edit rng: random.Rng) -> List<Span> {
  var gaps = List<Span>(), end = 0
  longest_gap = 10 + rng.below(100)
  longest_hole = 2 + rng.below(17)
  for _ in 0..1000 {
    first = end + 1 + rng.below(longest_hole)
    end = first + 1 + rng.below(longest_gap)
    gaps.push(Span { first, end })
  }

  gaps
}

// No bound holds for every pass, so the seeds are fixed.
test "a pass of 1,000 gaps gets within 2% of the best ranges, not counting an outage" {
  set_time_limit(120s)
  var rng = random.new(u64(each(0..24)))
  var gaps = thousand_gaps(edit rng)
  end = gaps[gaps.size - 1].end
  outage = [1, 50_000, 1_000_000][rng.below(3)]
  gaps.push(Span { first: end + 100, end: end + 100 + outage })
  limits = Limits {
    message_bytes: 64 + rng.below(192),
    capacity: outage + end * (10 + rng.below(80)) / 100,
    bridge: 16,
  }

  requested = saved_of(gaps, incoming: [0, all_blocks][rng.below(2)], limits).missing
  expect 100 * (requested - outage) >= 98 * (most_by_ranges(gaps, limits) - outage)
}

// With so few ranges the price is a rougher guide, as it is for one short message.
test "eight short messages, whose odd bytes no range can use, get within 5% of the best ranges" {
  var rng = random.new(u64(each(0..8)))
  gaps = thousand_gaps(edit rng)
  end = gaps[gaps.size - 1].end
  outage = Span { first: end + 100, end: end + 1_000_100 }
  limits = Limits {
    messages: 8,
    message_bytes: each(15, 22),
    capacity: outage.size() + end * (10 + rng.below(40)) / 100,
    bridge: 16,
  }

  requested = saved_of(gaps + [outage], incoming: all_blocks, limits).missing
  best = most_by_ranges(gaps + [outage], limits)
  expect 100 * (requested - outage.size()) >= 95 * (best - outage.size())
}

// These are about lists whose gaps are alike, so that many holes are equally worth bridging.

data Interference { bursts: List<List<Span>>, dropouts: List<Span>, limits: Limits }

// One or two bursts of evenly spaced gaps, with dropouts before, between or after them. There's a
// range for each burst and each dropout, and capacity for the dropouts and some of the rest.
fn steady_interference(edit rng: random.Rng) -> Interference {
  messages = 1 + rng.below(3)
  message_bytes = 23 + rng.below(30)
  burst_count = 1 + rng.below(2)
  dropout_count = 1 + rng.below(messages * ((message_bytes - 2) / 7) - burst_count)
  size = 1 + rng.below(20)
  hole = 1 + rng.below(4)
  burst_span = 150 * (size + hole)
  dropout_size = burst_span * (2 + rng.below(10)) / 10 / dropout_count + size
  uneven = [0, 0, 2][rng.below(3)]  // how many gaps in a hundred are a block longer
  dropouts_at = rng.below(burst_count + 1)

  var bursts = List<List<Span>>(), dropouts = List<Span>(), end = 0
  for part in 0..=burst_count {
    var gaps = List<Span>()
    end += 100
    for _ in 0..if part == dropouts_at { dropout_count } else { 150 } {
      first = end + if part == dropouts_at { 100 } else { hole }
      end = first
        + if part == dropouts_at { dropout_size } else { size + Int(rng.below(100) < uneven) }
      gaps.push(Span { first, end })
    }

    if part == dropouts_at { dropouts = gaps } else { bursts.push(gaps) }
  }

  capacity = dropout_count * dropout_size + burst_count * burst_span * (10 + rng.below(90)) / 100
  Interference {
    bursts,
    dropouts,
    limits: Limits { messages, message_bytes, capacity, bridge: hole },
  }
}

fn Interference.missing(self) -> BlockSet {
  BlockSet.of(@bursts.flat_map(gaps => gaps) + @dropouts)
}

// A range for each dropout, and ranges over as much of the bursts as the capacity allows.
fn Interference.simple_plan(self) -> List<Span> {
  var spans = copy @dropouts, spare = @limits.capacity - @dropouts.sum(gap => gap.size())
  for gaps in @bursts {
    size = min(gaps[gaps.size - 1].end - gaps[0].first, spare)
    if size > 0 {
      spans.push(Span { first: gaps[0].first, end: gaps[0].first + size })
    }

    spare -= size
  }

  spans
}

// With the least effort, a few hundred gaps are searched as roughly as a real pass.
fn Interference.saved(self, incoming: Size) -> Saved {
  saved_of(@missing().spans, incoming, @limits, least_effort)
}

test "steady interference gets within 2% of the best ranges, at risk or not" {
  set_time_limit(120s)
  var rng = random.new(u64(each(0..40)))
  pass = steady_interference(edit rng)
  best = most_by_ranges(pass.missing().spans, pass.limits)
  expect 100 * pass.saved(incoming: 0).missing >= 98 * best
  expect 100 * pass.saved(incoming: all_blocks).at_risk >= 98 * best
}

fn check_against_simple_plan(seed: u64) {
  var rng = random.new(seed)
  pass = steady_interference(edit rng)
  incoming = (rng.choice(pass.missing().spans) else never).end - rng.below(2)
  found = pass.saved(incoming)
  simple = Saved.by(pass.simple_plan(), pass.missing(), incoming)
  expect 100 * found.at_risk >= 98 * simple.at_risk
  expect found.at_risk > simple.at_risk or 100 * found.missing >= 98 * simple.missing
}

test "steady interference that's partly at risk gets within 2% of the simple plan" (seed: u64) {
  check_against_simple_plan(seed)
}

test "a stretch of slightly longer gaps doesn't take the range that a dropout needs" {
  check_against_simple_plan(202_805)
}

// These are about lists whose older gaps are at risk, and are too many to request without
// resending. How they're requested decides how much space and capacity is left for the outages that
// follow.

// Bitmaps fill each message but the last, from the oldest block. The last has a range over the
// other blocks at risk.
fn simple_start(blocks: [Int], incoming: Size, limits: Limits) -> List<Entry> {
  var entries = List<Entry>(), next = 0
  for _ in 1..limits.messages {
    first = blocks.get(next) else break
    next = blocks.partition_point(block => block < first + 8 * (limits.message_bytes - 9))
    entries.push(Entry { kind: :bitmap, span: Span { first, end: blocks[next - 1] + 1 } })
  }

  rest = blocks[next..].filter(block => block < incoming)
  if rest.last() is some(last) {
    entries.push(Entry { kind: :range, span: Span { first: rest[0], end: last + 1 } })
  }

  entries
}

fn short_gaps(edit rng: random.Rng, count: Size) -> List<Int> {
  longest_gap = 1 + rng.below(6)
  longest_hole = 1 + rng.below(16)
  shortest_hole = [1, 1 + rng.below(longest_hole)][rng.below(2)]
  var blocks = List<Int>(), end = 0
  for _ in 0..count {
    first = end + shortest_hole + rng.below(longest_hole - shortest_hole + 1)
    end = first + 1 + rng.below(longest_gap)
    blocks.extend(numbers(first, end))
  }

  blocks
}

// The simple plan goes on with a range for each outage, of which there may be as many as its last
// message has space for. The capacity is anything from just enough for its start to plenty.
fn check_outages_after_blocks_at_risk(seed: u64, gap_count: Size, longest_message: Size) {
  var rng = random.new(seed)
  var missing = short_gaps(edit rng, gap_count)
  incoming = (rng.choice(missing) else never) + 1
  recorder = large_recorder(incoming)
  var limits = Limits {
    messages: 1 + rng.below(8),
    message_bytes: 16 + rng.below(longest_message - 15),
    capacity: recorder.slots,
    bridge: 16,
  }

  var simple = simple_start(missing, incoming, limits)
  start =
    Model.of(Pass { missing, recorder, limits }).rank(simple) else panic("the start breaks a limit")
  var spare = [0, rng.below(50), rng.below(1000), rng.below(incoming)][rng.below(4)]
  limits.capacity = start.load() + spare

  outage_count = [1, 1 + rng.below((limits.message_bytes - 9) / 7)][rng.below(2)]
  for _ in 0..outage_count {
    first = missing[missing.size - 1] + 2 + rng.below(1000)
    size = 20 + rng.below(1000 / outage_count)
    missing.extend(numbers(first, first + size))
    count = min(size, spare)
    if count > 0 {
      simple.push(Entry { kind: :range, span: Span { first, end: first + count } })
    }

    spare -= count
  }

  Trial { model, entries, rank: found } = Trial.of(Pass { missing, recorder, limits })
  would_fit = model.rank(simple) else panic("the simple plan breaks a limit")
  expect found.at_risk == model.at_risk.size
  expect 100 * found.missing >= 98 * would_fit.missing
  expect not model.has_room_for(model.recoverable, entries)
}

test "older gaps at risk are all saved, and with outages get within 2% of the simple plan" (
  seed: u64,
) {
  check_outages_after_blocks_at_risk(seed, gap_count: 200, longest_message: 40)
}

// Their drafts are thinned out the most.
test "with long messages, older gaps at risk are all saved, within 2% of the simple plan" {
  set_time_limit(120s)
  check_outages_after_blocks_at_risk(u64(each(0..12)), gap_count: 2000, longest_message: 255)
}
