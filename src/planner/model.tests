// Slow, plain ways to judge a plan, and to find the best one. They share no code with the planner
// or the recorder.
import ../blocks { Span }
import ../helpers { Pass, numbers, set_of }
import ../limits { Limits }
import ../message { Entry, Kind }
import ../recorder { Recorder }

// A pass, block by block. Those that are left for a later pass aren't recoverable in this one.
pub data Model { recoverable: Set<Int>, at_risk: Set<Int>, left: Set<Int> = Set(), limits: Limits }

pub fn Model.of(pass: Pass) -> Model {
  limits = pass.limits
  Recorder { slots, next_block, incoming } = pass.recorder
  recoverable = pass.missing.filter(block => block + slots >= next_block)
  at_risk = recoverable.filter(block => block + slots < next_block + incoming)
  whole = Model { recoverable: Set.of(recoverable), at_risk: Set.of(at_risk), limits }
  longest = limits.defer_over else return whole
  too_long = whole.gaps().filter(gap => gap.end - gap.first > longest)
  left = Set.of(too_long.flat_map(gap => numbers(gap.first, gap.end))).difference(whole.at_risk)
  Model { ..whole, recoverable: whole.recoverable.difference(left), left }
}

pub fn Model.gaps(self) -> List<Span> {
  blocks = @recoverable.keys()
  firsts = blocks.filter(block => not @recoverable.has(block - 1))
  lasts = blocks.filter(block => not @recoverable.has(block + 1))
  List.filled_by(firsts.size, at => Span { first: firsts[at], end: lasts[at] + 1 })
}

// What a plan requests, and what it takes. The defaults are those of a plan with no entries.
pub data Rank {
  at_risk: Int = 0,
  missing: Int = 0,
  resent: Int = 0,
  messages: Int = 1,
  end: Int = 0,
  bytes: Int = 2,
}

// The order in NOTES.md, in which more is better.
pub fn Rank.order(self) -> (Int, Int, Int, Int, Int, Int) {
  (@at_risk, @missing, -@resent, -@messages, -@end, -@bytes)
}

pub fn Rank.saved(self) -> (Int, Int) { (@at_risk, @missing) }

pub fn Rank.load(self) -> Int { @missing + @resent }

fn bytes_for(entry: Entry) -> Int {
  if entry.kind is :range { 7 } else { 7 + (entry.span.end - entry.span.first + 7) / 8 }
}

// Counts what a plan requests, block by block, or returns none if it breaks a limit.
pub fn Model.rank(self, entries: [Entry]) -> Rank? {
  var sizes: List<Int> = [2]
  var at_risk = 0, requested = 0, resent = 0, good_in_a_row = 0, end = 0
  for entry in entries {
    if entry.span.first < end { return none }
    end = entry.span.end
    if sizes[sizes.size - 1] + bytes_for(entry) > @limits.message_bytes { sizes.push(2) }
    sizes[sizes.size - 1] += bytes_for(entry)
    for block in entry.span.first..end {
      if @recoverable.has(block) {
        requested += 1
        good_in_a_row = 0
        if @at_risk.has(block) { at_risk += 1 }
      } else if entry.kind is :range {
        resent += 1
        good_in_a_row += 1
        if good_in_a_row > @limits.bridge or @left.has(block) { return none }
      }
    }
  }

  if sizes.size > @limits.messages or sizes.any(size => size > @limits.message_bytes) {
    return none
  }

  if requested + resent > @limits.capacity { return none }
  Rank { at_risk, missing: requested, resent, messages: sizes.size, end, bytes: sizes.sum() }
}

// Whether a range for one of these blocks could join the plan, in its place by age.
pub fn Model.has_room_for(self, blocks: Set<Int>, entries: [Entry]) -> Bool {
  deferred = blocks.keys().filter(block => not entries.any(entry => entry.span.has(block)))
  set_of(deferred).spans.any(gap => {
    range = Entry { kind: :range, span: Span { first: gap.first, end: gap.first + 1 } }
    @rank((entries + [range]).sorted_by(entry => entry.span.first)) is not none
  })
}

// A count of messages, of the last one's bytes, and of blocks replayed.
data Used { messages: Int, bytes: Int, load: Int }
type Plans = Map<Used, Rank>

fn keep_better(edit plans: Plans, used: Used, rank: Rank) {
  edit kept = plans.get_or_insert(used, rank)
  if rank.order() > kept.order() { kept = rank }
}

// Tries an entry of each kind from every missing block to every later one, after each plan for the
// blocks before it, both in that plan's last message and in a new one. It knows nothing of gaps, so
// any entry may start or stop partway through one.
pub fn Model.best_rank(self) -> Rank {
  blocks = @recoverable.keys()
  var ending_at = List.filled(blocks.size, Plans())
  var best = Rank {}
  var plans = Map.of_pairs([(Used { messages: 1, bytes: 2, load: 0 }, best)])
  for at, first in blocks {
    var starts = Plans()
    for used, had in plans {
      if used.bytes + 7 <= @limits.message_bytes { keep_better(edit starts, used, had) }

      if used.bytes > 2 and used.messages < @limits.messages {
        with_header = Rank { ..had, messages: had.messages + 1, bytes: had.bytes + 2 }
        keep_better(
          edit starts,
          Used { ..used, messages: used.messages + 1, bytes: 2 },
          with_header,
        )
      }
    }

    for kind in Kind.all {
      for last in at..blocks.size {
        entry = Entry { kind, span: Span { first, end: blocks[last] + 1 } }
        gain = @rank([entry]) else break
        size = bytes_for(entry)
        for before, had in starts {
          used = Used { ..before, bytes: before.bytes + size, load: before.load + gain.load() }
          if used.bytes > @limits.message_bytes or used.load > @limits.capacity { continue }
          rank = Rank {
            at_risk: had.at_risk + gain.at_risk,
            missing: had.missing + gain.missing,
            resent: had.resent + gain.resent,
            messages: had.messages,
            end: gain.end,
            bytes: had.bytes + size,
          }

          if rank.order() > best.order() { best = rank }

          // Where a plan ends stops mattering once another entry follows it.
          keep_better(edit ending_at[last], used, Rank { ..rank, end: 0 })
        }
      }
    }

    for used, rank in ending_at[at] { keep_better(edit plans, used, rank) }
  }

  best
}

// The most missing blocks that ranges alone can request. Its tables have the most for each count of
// ranges and of good blocks, and `open` is for plans whose last range ends on the latest gap.
pub fn most_by_ranges(gaps: [Span], limits: Limits) -> Int {
  impossible = -1_000_000_000
  most_ranges = limits.messages * ((limits.message_bytes - 2) / 7)
  most_resent = min(gaps.size * limits.bridge, limits.capacity)
  var closed = List.filled(most_ranges + 1, List.filled(most_resent + 1, impossible))
  var open = copy closed
  closed[0][0] = 0
  for at, gap in gaps {
    hole = if at == 0 { 0 } else { gap.first - gaps[at - 1].end }
    for ranges in reverse 1..closed.size {
      for resent in reverse 0..min(at * limits.bridge, most_resent) + 1 {
        stretched = if hole <= min(limits.bridge, resent) {
          open[ranges][resent - hole]
        } else {
          impossible
        }

        open[ranges][resent] = max(stretched, closed[ranges - 1][resent]) + gap.size()
        closed[ranges][resent] = max(closed[ranges][resent], open[ranges][resent])
      }
    }
  }

  var most = 0
  for row in closed {
    for resent, requested in row { most = max(most, min(requested, limits.capacity - resent)) }
  }

  most
}
