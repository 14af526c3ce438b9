part of draft

// What's true of every draft. The search only looks at a draft's running totals, so these tie them
// to its entries.

spec fn entries_in(chain: Frozen<Chain>?) -> [Entry] {
  link = chain else return []
  entries_in(link.earlier) + [link.entry]
}

pub spec fn Draft.planned(self) -> [Entry] {
  last = @last else return []
  entries_in(@earlier) + [last]
}

// Its entries take no more space than it has counted, its totals are within the limits, and it
// stops by `end`.
pub spec fn Draft.fits(self, limits: Limits, end: Int) -> Bool {
  if not (0 <= @requested.at_risk <= @requested.missing <= limits.capacity - @resent)
      or @resent < 0
      or @messages() > limits.messages
      or @finished.bytes > max_message_bytes * Int(@finished.messages)
      or @bits > 8 * limits.message_bytes {
    return false
  }

  last = @last else return not @is_open and @has_space_for([], @bits, limits)
  if last.span.end > end { return false }
  if not @is_open { return @has_space_for(@planned(), @bits, limits) }

  open_bits = 8 * entry_bytes + if last.kind is :bitmap { last.span.size() } else { 0 }
  @has_space_for(entries_in(@earlier), @bits - open_bits, limits)
}

// The entries can be packed into its finished messages and the first `bits` of its latest.
spec fn Draft.has_space_for(self, entries: [Entry], bits: Int, limits: Limits) -> Bool {
  (count, size) = message.space_for(entries, limits.message_bytes)
  message.each_fits(entries, limits.message_bytes)
    and bits % 8 == 0
    and bits >= 8 * header_bytes
    and (count < @messages() or (count == @messages() and 8 * size <= bits))
}

pub spec fn Draft.saved(self) -> (Int, Int) { (@requested.at_risk, @requested.missing) }

pub spec fn all_fit(drafts: [Draft], limits: Limits, end: Int) -> Bool {
  every draft in drafts { draft.fits(limits, end) }
}

pub spec fn have_at_most(drafts: [Draft], at_risk: Int) -> Bool {
  every draft in drafts { draft.requested.at_risk <= at_risk }
}

// Its entries are ones that a plan may have, and its totals count their blocks.
pub spec fn Draft.is_true(self, ground: Ground, limits: Limits) -> Bool {
  entries = @planned()
  message.load_of(entries, ground.wanted) == @requested.missing + @resent
    and at_risk_in(entries, ground.wanted, ground.recorder) == @requested.at_risk
    and missing_in(entries, ground.wanted) == @requested.missing
    and message.lie_within(entries, ground.recorder)
    and are_in_order(entries)
    and ranges_avoid(entries, ground.left)
    and every entry in entries { keeps_to_bridge(entry, ground.wanted, limits.bridge) }
}

// It can go on to the first gap after `from`. An open entry that stops short of there has met a
// limit, so it's never stretched over missing blocks that it hasn't counted.
pub spec fn Draft.is_ready(self, ground: Ground, limits: Limits, from: Int) -> Bool {
  if not @is_true(ground, limits) { return false }
  last = @last else return true
  is_full = @requested.missing + @resent == limits.capacity
    or (last.kind is :bitmap and @bits == 8 * limits.message_bytes)
  last.span.end == from or (last.span.end < from and (is_full or not @is_open))
}

pub spec fn are_ready(drafts: [Draft], ground: Ground, limits: Limits, from: Int) -> Bool {
  every draft in drafts { draft.is_ready(ground, limits, from) }
}

// A bitmap that's stretched over a hole and into a gap gains just the blocks of that gap.
proof fn stretching_counts(span: Span, hole: Int, gap: Gap) {
  require span.first <= hole <= gap.span.first < span.end
  claim every ground: Ground {
    if every block in hole..span.end { ground.wanted.has(block) == (block >= gap.span.first) } {
      gains(ground.wanted, span, hole, gap, span.end)
        and gains(ground.wanted, span, hole, gap, ground.recorder.first_safe())
    }
  } by {
    hole_adds_nothing(ground.wanted, span.first, hole, gap.span.first, span.end)
  }
}

spec fn gains(wanted: BlockSet, span: Span, hole: Int, gap: Gap, below: Int) -> Bool {
  end = min(span.end, below)
  wanted.count_between(span.first, end)
    == wanted.count_between(span.first, min(hole, below)) + max(end - gap.span.first, 0)
}

proof fn hole_adds_nothing(wanted: BlockSet, first: Int, hole: Int, gap: Int, end: Int) {
  claim if first <= hole <= gap <= end
      and every block in hole..end { wanted.has(block) == (block >= gap) } {
    wanted.count_between(first, end) == wanted.count_between(first, hole) + end - gap
  } by {
    prove wanted.count_between(hole, gap) == 0
    prove wanted.count_between(gap, end) == end - gap
  }
}
