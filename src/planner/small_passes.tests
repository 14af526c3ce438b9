// Compares the search with trying every plan, on passes of up to ten gaps.
import random
import ../helpers { Pass, numbers }
import ../limits { Limits, MessageCount }
import ../recorder { Recorder }
import ./bands { Effort, default_effort, least_effort }
import ./model { Model }
import ./trial { Trial }

type Length = Int where 1 <= it <= 12
type Distance = Int where 1 <= it <= 40
type Layout = List<(Distance, Length)> where it.size <= 10
type ShortMessage = Int where 2 <= it <= 30
type Capacity = Int where 0 <= it <= 70
type Bridge = Int where 0 <= it <= 40
type Few = Int where 0 <= it <= 150
type Oldest = Int where -50 <= it <= 150

data Case {
  layout: Layout,
  start: Few,      // the block that the layout begins at
  oldest: Oldest,  // the oldest block that's held, or below 0 if the recorder isn't full yet
  incoming: Few,
  messages: MessageCount,
  message_bytes: ShortMessage,
  capacity: Capacity,
  bridge: Bridge,
}

fn Case.missing(self) -> List<Int> {
  var missing = List<Int>(), end = Int(@start)
  for (distance, length) in @layout {
    missing.extend(numbers(end + distance, end + distance + length))
    end += distance + length
  }

  missing
}

fn Case.recorder(self) -> Recorder {
  next_block = (@missing().last() else 0) + 1
  Recorder { slots: max(next_block - @oldest, 1), next_block, incoming: @incoming }
}

fn Case.pass(self, defer_over: Int? = none) -> Pass {
  limits = Limits {
    messages: @messages,
    message_bytes: @message_bytes,
    capacity: @capacity,
    bridge: @bridge,
    defer_over,
  }

  Pass { missing: @missing(), recorder: @recorder(), limits }
}

fn check_is_best(pass: Pass) {
  trial = Trial.of(pass, default_effort)
  expect trial.rank == trial.model.best_rank()
}

fn check_matches_resending_nothing(pass: Pass, effort: Effort = least_effort) {
  expect Trial.of(pass, effort).rank.order()
    >= Model.of(pass.without_bridging()).best_rank().order()
}

// A generated Case tends to have few gaps. This one has ten, which are often alike, so plans tie.
fn crowded_case(edit rng: random.Rng) -> Case {
  longest_hole = 1 + rng.below(40)
  longest_gap = 1 + rng.below(12)
  Case {
    layout: List.filled_by(10, _ => (1 + rng.below(longest_hole), 1 + rng.below(longest_gap))),
    start: 100,
    oldest: if rng.below(4) == 0 { -rng.below(20) } else { 90 + rng.below(40) },
    incoming: rng.below(151),
    messages: 1,
    message_bytes: 9 + rng.below(22),
    capacity: rng.below(71),
    bridge: rng.below(41),
  }
}

test "on a small pass, no plan does better than the one that's found" (case: Case) {
  check_is_best(case.pass())
}

test "however few the bands, no plan that resends nothing does better" (case: Case) {
  check_matches_resending_nothing(case.pass(), effort: each(least_effort, 1000))
}

fn crowded_passes(seed: u64) -> List<Pass> {
  var rng = random.new(seed)
  List.filled_by(5, _ => crowded_case(edit rng).pass())
}

test "with ten gaps close together, no plan does better than the one that's found" (seed: u64) {
  for pass in crowded_passes(seed) { check_is_best(pass) }
}

test "with ten gaps close together, wide bands do as well as resending nothing" (seed: u64) {
  for pass in crowded_passes(seed) { check_matches_resending_nothing(pass) }
}

fn pass_with_short_messages(seed: u64) -> Pass {
  var rng = random.new(seed)
  case = Case {
    ..crowded_case(edit rng),
    messages: 2 + rng.below(3),
    message_bytes: 9 + rng.below(12),
  }

  case.pass()
}

test "with several short messages, no plan does better than the one that's found" (seed: u64) {
  check_is_best(pass_with_short_messages(seed))
}

test "with several short messages, wide bands do as well as resending nothing" (seed: u64) {
  check_matches_resending_nothing(pass_with_short_messages(seed))
}

// One of its long gaps is often partly at risk.
fn pass_with_long_gaps(seed: u64) -> Pass {
  var rng = random.new(seed)
  var case = Case { ..crowded_case(edit rng), messages: 1 + rng.below(2), bridge: rng.below(9) }
  case.layout = case.layout.map(((distance, length)) => (1 + distance % 6, length))
  case.message_bytes = 9 + rng.below(10)
  first_safe = rng.choice(case.missing()) else never
  case.incoming = (first_safe - case.oldest).clamp(0, 150)
  case.pass(defer_over: case.bridge + rng.below(2))
}

test "when long gaps are left, no plan does better than the one that's found" (seed: u64) {
  check_is_best(pass_with_long_gaps(seed))
}

test "when long gaps are left, wide bands do as well as resending nothing" (seed: u64) {
  check_matches_resending_nothing(pass_with_long_gaps(seed))
}
