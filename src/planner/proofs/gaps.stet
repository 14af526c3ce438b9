part of gaps

// What's true of the gaps, and of the blocks that they were taken from.

pub spec fn end_of(gaps: [Gap], from: Int) -> Int {
  if gaps.last() is some(last) { last.span.end } else { from }
}

// The gaps are in order, and are close enough together for one recorder to hold.
pub spec fn are_after(gaps: [Gap], from: Int) -> Bool {
  every at, gap in gaps {
    end_of(gaps[..at], from) <= gap.span.first and gap.span.end - gaps[0].span.first <= max_slots
  }
}

pub proof fn gaps_fit_the_ring(gaps: [Gap], from: Int) {
  require are_after(gaps, from)
  claim gaps.sum(gap => gap.at_risk()) <= gaps.sum(gap => gap.span.size()) <= max_slots

  prove every count in 1..=gaps.size {
    gaps[..count].sum(gap => gap.span.size()) <= gaps[count - 1].span.end - gaps[0].span.first
  }
}

pub proof fn gaps_end_by_the_last(gaps: [Gap], from: Int) {
  require are_after(gaps, from)
  claim every gap in gaps { gap.span.end <= end_of(gaps, from) }

  if gaps.size > 0 { gaps_end_by_the_last(gaps[..gaps.size - 1], from) }
}

// What the gaps were taken from. The search never sees it, so its claims are about any that suits.
// The wanted blocks are the missing ones that aren't left for a later pass.
pub data Ground { wanted: BlockSet, left: BlockSet, recorder: Recorder }

// Of the blocks that can't wait, it wants just those that are missing, and leaves none.
pub spec fn Ground.has_at_risk_of(self, missing: BlockSet) -> Bool {
  every block: Int {
    if block < @recorder.first_safe() {
      @wanted.has(block) == missing.has(block) and not @left.has(block)
    }
  }
}

// The gap is wanted and held, and is the first such at or after `from`. Nothing is left
// between it and its fence.
pub spec fn Ground.has_next(self, gap: Gap, from: Int) -> Bool {
  Span { first, end } = gap.span
  from <= first
    and @recorder.holds(first)
    and @recorder.holds(end - 1)
    and (if gap.is_at_risk {
      end <= @recorder.first_safe()
    } else {
      @recorder.first_safe() <= first
    })
    and every block in gap.fence..end { not @left.has(block) }
    and every block: Int {
      if from <= block < end and @recorder.holds(block) { @wanted.has(block) == (block >= first) }
    }
}

pub spec fn Ground.has_gaps(self, gaps: [Gap], from: Int) -> Bool {
  every at, gap in gaps { @has_next(gap, end_of(gaps[..at], from)) }
}

pub proof fn waiting_gaps_follow(missing: BlockSet, ground: Ground) {
  require ground.has_at_risk_of(missing)
  require every block: Int { not (ground.wanted.has(block) and ground.left.has(block)) }

  spec waiting = waiting_gaps(ground.wanted, ground.recorder, ground.left)
  spec from = end_of(gaps_at_risk(missing, ground.recorder), from: 0)
  claim ground.has_gaps(waiting, from) and are_after(waiting, from)
}

pub proof fn same_gaps_at_risk(a: BlockSet, b: BlockSet, recorder: Recorder) {
  require every block: Int {
    if recorder.holds(block) and block < recorder.first_safe() { a.has(block) == b.has(block) }
  }

  claim gaps_at_risk(a, recorder) == gaps_at_risk(b, recorder)

  at_risk = recorder.at_risk()
  blocks.same_blocks_are_equal(a.intersection(at_risk), b.intersection(at_risk))
}
