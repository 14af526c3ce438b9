// A wide band keeps the drafts at one of its edges, so if the best plan resends an amount in
// between, the search can miss it by far. Plans that are outlined to use up the capacity compete
// with it too.
//
// A price also lets a draft that defers some blocks at risk push out one that saves them all, and
// only the latter may go on to the gaps that can wait. So those that save them all are found again,
// with no price, and get a rough search of their own.
part of search

// Goes through the gaps again from `start`, by one outline of ranges and one that has bitmaps too.
fn Search.try_outlines(edit self, start: Search, gaps: [Gap], limits: Limits) {
  proved require start.fits(limits) and are_after(gaps, start.reached)
  proved require @fits(limits) and @reached == end_of(gaps, start.reached)
  claim @fits(limits) and @reached == old @reached and @best.saved() >= old @best.saved()
  claim if every gap in gaps { not gap.is_at_risk } {
    @best.requested.at_risk <= max(old @best.requested.at_risk, start.best.requested.at_risk)
  }

  claim every ground: Ground {
    if (old self).is_true(ground, limits)
        and start.is_true(ground, limits)
        and ground.has_gaps(gaps, start.reached) {
      @is_true(ground, limits)
    }
  }

  first = gaps.first() else return
  resent = resent_up_to_each(@best, gaps).first() else return
  for has_bitmaps in [false, true] {
    // Ranges alone start from the draft with the most space left. With bitmaps there's more of a
    // balance to strike, so they start from one that has resent as much as the best had by then.
    base = start.drafts.max_by(
      draft => (
        draft.requested.at_risk,
        if has_bitmaps { -(F64(draft.resent) - F64(resent)).abs() } else { 0.0 },
        draft.ranges_left(limits),
        draft.can_bridge_to(first, limits),
        -draft.resent,
      )
    ) else return

    choices = outline_task(base, gaps, limits, has_bitmaps).outline()
    draft = following(base, choices, gaps, limits, from: start.reached)
    if draft.requested.beats(@best.requested) {
      @consider([draft], limits)
      @drafts.extend([draft, draft.closed()])
    }
  }
}

// How many good blocks a draft resends before each of these gaps, which are the last it has seen.
fn resent_up_to_each(draft: Draft, gaps: [Gap]) -> List<Int> {
  proved require are_after(gaps, from: 0)

  ranges = draft.entries().filter(entry => entry.kind is :range)
  var counts = List<Int>(), later = 0
  for at, gap in reverse gaps {
    invariant 0 <= later <= end_of(gaps, from: 0) - end_of(gaps[..at], from: 0)

    counts.push(draft.resent - later)
    if at > 0 and ranges.any(range => range.span.has(gaps[at - 1].span.end)) {
      later += gap.span.first - gaps[at - 1].span.end
    }
  }

  counts.reversed()
}

// Adds a range for each of the gaps after a draft's last entry, for as long as they fit.
fn with_later_ranges(base: Draft, gaps: [Gap], limits: Limits, from: ProofOnly<Int>) -> Draft {
  spec end = end_of(gaps, from)
  proved require are_after(gaps, from) and base.fits(limits, end)
  claim never panics
  claim if every gap in gaps { not gap.is_at_risk } {
    result.requested.at_risk == base.requested.at_risk
  }

  claim result.fits(limits, end)
  claim every ground: Ground {
    if base.is_true(ground, limits) and ground.has_gaps(gaps, from) {
      result.is_ready(ground, limits, end)
    }
  }

  proof gaps_end_by_the_last(gaps, from)
  var draft = base.closed()
  for gap in gaps {
    invariant not draft.is_open and draft.fits(limits, end)
    invariant every ground: Ground {
      if base.is_true(ground, limits) and ground.has_gaps(gaps, from) {
        draft.is_true(ground, limits)
      }
    }

    if gap.span.first < (draft.last?.span.end else 0) { continue }
    prove every ground: Ground {
      if base.is_true(ground, limits) and ground.has_gaps(gaps, from) {
        draft.is_ready(ground, limits, gap.span.first) and ground.has_next(gap, gap.span.first)
      }
    }

    grown = draft.with_gap(gap, :range, limits)
      else draft.with_gap_in_next_message(gap, :range, limits)
      else break
    draft = grown.closed()
  }

  draft
}

// Finds drafts that request the whole of every gap, and resend the fewest for the space they take.
// They all save as much, so one band is enough.
fn complete_drafts(gaps: [Gap], limits: Limits) -> List<Draft> {
  proved require are_after(gaps, from: 0)
  claim all_fit(result, limits, end_of(gaps, from: 0))
  claim every draft in result { draft.requested.missing == blocks_in(gaps) }
  claim every ground: Ground {
    if ground.has_gaps(gaps, from: 0) { are_ready(result, ground, limits, end_of(gaps, from: 0)) }
  }

  proof gaps_fit_the_ring(gaps, from: 0)
  if blocks_in(gaps) > limits.capacity { return [] }

  one_band = Bands { width: max(limits.capacity, 1), price: 0.0 }
  var drafts: List<Draft> = [Draft {}], missing = 0
  for at, gap in gaps {
    invariant missing == gaps[..at].sum(earlier => earlier.span.size())
    invariant every draft in drafts { draft.requested.missing == missing }
    invariant all_fit(drafts, limits, end_of(gaps[..at], from: 0))
    invariant every ground: Ground {
      if ground.has_gaps(gaps, from: 0) {
        are_ready(drafts, ground, limits, end_of(gaps[..at], from: 0))
      }
    }

    missing += gap.span.size()
    var next = successors(drafts, gap, limits)
    next.retain(draft => draft.requested.missing == missing)
    if next.is_empty() { return [] }
    drafts = pruned(next, limits, one_band, :sparing_last_ranges)
  }

  drafts
}

// Spends the rest of a draft's space on a range for each of the largest gaps. It chooses the draft
// that gets the most that way.
fn with_largest_gaps(drafts: [Draft], gaps: [Gap], limits: Limits, from: ProofOnly<Int>) -> Draft? {
  proved require are_after(gaps, from) and all_fit(drafts, limits, from)
  proved require every gap in gaps { not gap.is_at_risk }
  claim if result is some(grown) {
    grown.fits(limits, end_of(gaps, from))
      and any draft in drafts { grown.requested.at_risk <= draft.requested.at_risk }
  }

  claim every ground: Ground {
    if result is some(grown)
        and are_ready(drafts, ground, limits, from)
        and ground.has_gaps(gaps, from) {
      grown.is_true(ground, limits)
    }
  }

  largest =
    List.filled_by(gaps.size, at => (gaps[at].span.size(), at)).sorted_by(((size, _)) => -size)
  base = try drafts.max_by(draft => {
    blocks = largest.first_items(draft.ranges_left(limits)).sum(((size, _)) => F64(size))
    (min(blocks, F64(draft.spare_capacity(limits))), -draft.resent)
  })

  var choices = List.filled<Choice?>(gaps.size, none)
  for (_, at) in largest.first_items(base.ranges_left(limits)) {
    choices[at] = Choice { kind: :range, is_stretch: false }
  }

  following(base, choices, gaps, limits, from)
}
