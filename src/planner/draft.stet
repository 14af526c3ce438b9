// A draft is a plan for the gaps so far, with running totals of what it takes and what it saves.
//
// Space is spent one message after another, so a draft in an earlier message takes less than any in
// a later one. A bitmap that fills its message partway through a gap can go on in the next.
part proofs/draft

import ../blocks { BlockSet, Span }
import ../legacy { header_bytes, max_message_bytes }
import ../limits { Limits }
import ../message { Entry, Kind, entry_bytes }
import ../plan_terms { are_in_order, at_risk_in, keeps_to_bridge, missing_in, ranges_avoid }
import ./gaps { Gap, Ground }

type Bits = Int where 0 <= it <= 8 * max_message_bytes

// A count of missing blocks, and of how many of those are at risk.
pub data Tally { at_risk: Size = 0, missing: Size = 0 }

pub fn Tally.beats(self, other: Tally) -> Bool {
  (@at_risk, @missing) > (other.at_risk, other.missing)
}

// Entries from the last to the first. Drafts share the ones that they have in common.
data Chain { entry: Entry, earlier: Frozen<Chain>? }

// The messages before a draft's latest. `has_room` is whether a range would fit in any of them.
pub data Finished { messages: u8 = 0, bytes: u16 = 0, has_room: Bool = false }

pub data Draft {
  last: Entry? = none,
  is_open: Bool = false,  // whether the next gap has to join the last entry
  earlier: Frozen<Chain>? = none,
  finished: Finished = Finished {},
  // the space that it takes in its latest message, in whole bytes unless it's open
  bits: Bits = 8 * header_bytes,
  requested: Tally = Tally {},
  resent: Size = 0,
}

pub fn Draft.entries(self) -> List<Entry> {
  claim result == @planned()

  var entries = List<Entry>(), rest = @chain()
  while rest is some(link) {
    decreases entries_in(rest).size
    invariant entries_in(rest) + entries.reversed() == @planned()

    entries.push(link.entry)
    rest = link.earlier
  }

  entries.reversed()
}

fn Draft.chain(self) -> Frozen<Chain>? { Frozen.of(Chain { entry: try @last, earlier: @earlier }) }

// What it takes, and what it leaves.

pub fn Draft.messages(self) -> Int { Int(@finished.messages) + 1 }

// The size of its latest message.
pub fn Draft.bytes(self) -> Int { @bits.ceil_div(8) }

// How many bits it has got through the pass's messages.
pub fn Draft.position(self, limits: Limits) -> Int {
  8 * limits.message_bytes * Int(@finished.messages) + @bits
}

pub fn Draft.spare_capacity(self, limits: Limits) -> Int {
  limits.capacity - @requested.missing - @resent
}

// Whether another range would fit, in any of the pass's messages.
pub fn Draft.has_room(self, limits: Limits) -> Bool {
  (@finished.has_room or @has_room_in_latest(limits) or @messages() < limits.messages)
    and @spare_capacity(limits) > 0
}

fn Draft.has_room_in_latest(self, limits: Limits) -> Bool {
  @bytes() + entry_bytes <= limits.message_bytes
}

pub fn Draft.ranges_left(self, limits: Limits) -> Int {
  per_message = (limits.message_bytes - header_bytes) / entry_bytes
  (limits.message_bytes - @bytes()) / entry_bytes + (limits.messages - @messages()) * per_message
}

// How good it is.

// More is better, and each part outweighs all that follow it. So one block at risk is worth any
// number that can wait, and a good block is only resent if that gets more missing ones requested.
pub type Score = (Int, Int, Int, Int)

pub fn Draft.score(self) -> Score {
  (@requested.at_risk, @requested.missing, -@resent, -@messages())
}

// A tie goes to the draft that ends on the older block, and then to the shorter one.
fn Draft.rank(self) -> (Score, Int, Int) {
  (@score(), -(@last?.span.end else 0), -(@bytes() + @finished.bytes))
}

// Returns the score that it would reach if the gaps ahead, and the blocks beyond them, took no
// message space.
pub fn Draft.best_case(self, ahead: Tally, beyond: Size, limits: Limits) -> Score {
  spare = @spare_capacity(limits)
  (
    @requested.at_risk + min(ahead.at_risk, spare),
    @requested.missing + min(ahead.missing + beyond, spare),
    -@resent,
    -@messages(),
  )
}

pub fn Draft.improve_from(edit self, drafts: [Draft]) {
  claim self == old self or drafts.has(self)
  claim @saved() >= old @saved() and every draft in drafts { @saved() >= draft.saved() }

  for draft in drafts {
    if draft.score() >= @score() and draft.rank() > @rank() { self = draft }
  }
}

// How it grows.

// Requests as much of the gap as fits, in the open entry or else a new one. Returns none if nothing
// fits, if the open entry is of another kind, or if a range would cross the gap's fence. An entry
// that a limit cuts short can't be stretched again, so a hole never has part of a gap in it.
pub fn Draft.with_gap(self, gap: Gap, kind: Kind, limits: Limits) -> Draft? {
  proved require @fits(limits, gap.span.first)
  claim never panics
  claim if result is some(grown) { grown.is_open and grown.fits(limits, gap.span.end) }
  claim every ground: Ground {
    every from: Int {
      if result is some(grown) and @is_ready(ground, limits, from) and ground.has_next(gap, from) {
        grown.is_ready(ground, limits, gap.span.end)
      }
    }
  }

  open = if @is_open { @last } else { none }
  if open is some(entry) and entry.kind != kind { return none }

  hole = gap.span.first - (open?.span.end else gap.span.first)
  resent = if kind is :range { hole } else { 0 }
  if resent > limits.bridge { return none }

  var bits = @bits + if @is_open { 0 } else { 8 * entry_bytes }
  var count = min(gap.span.size(), @spare_capacity(limits) - resent)
  if kind is :bitmap {
    count = min(count, 8 * limits.message_bytes - bits - hole)
    bits += hole + count
  }

  if count <= 0 or bits > 8 * limits.message_bytes { return none }
  span = Span { first: open?.span.first else gap.span.first, end: gap.span.first + count }
  if kind is :range and span.first < gap.fence { return none }

  proof stretching_counts(span, gap.span.first - hole, gap)
  Draft {
    last: Entry { kind, span },
    is_open: true,
    earlier: if @is_open { @earlier } else { @chain() },
    finished: @finished,
    bits,
    requested: Tally {
      at_risk: @requested.at_risk + if gap.is_at_risk { count } else { 0 },
      missing: @requested.missing + count,
    },
    resent: @resent + resent,
  }
}

// Requests the gap in a new message, or what's left of it once an open bitmap has filled this one.
// A range only moves on if it has to, but a bitmap may do so to have room to grow.
pub fn Draft.with_gap_in_next_message(self, gap: Gap, kind: Kind, limits: Limits) -> Draft? {
  proved require @fits(limits, gap.span.first)
  claim never panics
  claim if result is some(grown) {
    grown.fits(limits, gap.span.end)
      and grown.requested.at_risk <= @requested.at_risk + gap.at_risk()
  }

  claim every ground: Ground {
    every from: Int {
      if result is some(grown) and @is_ready(ground, limits, from) and ground.has_next(gap, from) {
        grown.is_ready(ground, limits, gap.span.end)
      }
    }
  }

  if @messages() == limits.messages { return none }
  if kind is :range and (@is_open or @has_room_in_latest(limits)) { return none }
  if not @is_open { return @in_next_message(limits).with_gap(gap, kind, limits) }

  filled = try @with_gap(gap, kind, limits)
  end = try filled.last?.span.end
  if end == gap.span.end { return none }
  rest = Gap { ..gap, span: Span { first: end, end: gap.span.end } }
  filled.closed().in_next_message(limits).with_gap(rest, kind, limits)
}

// Whether it has an open range that can be stretched to this gap.
pub fn Draft.can_bridge_to(self, gap: Gap, limits: Limits) -> Bool {
  proved require @fits(limits, gap.span.first)

  @is_open and @with_gap(gap, :range, limits) is not none
}

pub fn Draft.closed(self) -> Draft { Draft { ..self, is_open: false, bits: 8 * @bytes() } }

fn Draft.in_next_message(self, limits: Limits) -> Draft {
  finished = Finished {
    messages: @finished.messages + 1,
    bytes: @finished.bytes + u16(@bytes()),
    has_room: @finished.has_room or @has_room_in_latest(limits),
  }

  Draft { ..self, finished, bits: 8 * header_bytes }
}
