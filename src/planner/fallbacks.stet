// What makes up for a search whose bands are wide. steps.stet says when each of these runs.
part of search

// Steps 2 and 4. A price lets a draft that defers some blocks at risk push out one that saves them
// all, and only the latter may go on to the gaps that can wait. So this finds the drafts that
// request the whole of every gap, and resend the fewest for the space they take. They all save as
// much, so one band is enough, and it needs no price.
fn complete_drafts(gaps: [Gap], limits: Limits) -> List<Draft> {
  proved require are_after(gaps, from: 0)
  claim all_fit(result, limits, end_of(gaps, from: 0))
  claim every draft in result { draft.requested.missing == blocks_in(gaps) }
  claim every ground: Ground {
    if ground.has_gaps(gaps, from: 0) { are_ready(result, ground, limits, end_of(gaps, from: 0)) }
  }

  if blocks_in(gaps) > limits.capacity { return [] }

  one_band = Bands { width: max(limits.capacity, 1), price: 0.0 }
  var drafts: List<Draft> = [Draft {}], missing = 0
  for at, gap in gaps {
    // Every draft has requested all of the gaps so far.
    invariant missing == gaps[..at].sum(earlier => earlier.span.size())
    invariant every draft in drafts { draft.requested.missing == missing }
    invariant all_fit(drafts, limits, end_of(gaps[..at], from: 0))
    invariant every ground: Ground {
      if ground.has_gaps(gaps, from: 0) {
        are_ready(drafts, ground, limits, end_of(gaps[..at], from: 0))
      }
    }

    missing += gap.span.size()
    var next = successors(drafts, gap, limits)
    next.retain(draft => draft.requested.missing == missing)
    if next.is_empty() { return [] }
    drafts = pruned(next, limits, one_band, :sparing_last_ranges)
  }

  drafts
}

// Step 4. The rival saves every block at risk, but may have resent so much for them that little is
// left for the gaps that can wait. This goes on from the complete drafts instead, first with a
// range for each of the largest gaps, and then with a rough search.
fn restart_from_complete_drafts(
  at_risk: [Gap],
  waiting: [Gap],
  limits: Limits,
  rival: Draft,
) -> Draft {
  spec from = end_of(at_risk, from: 0)
  proved require are_after(at_risk, from: 0) and are_after(waiting, from)
  proved require rival.fits(limits, end_of(waiting, from))
  proved require rival.requested.at_risk == blocks_in(at_risk)
  proved require every gap in waiting { not gap.is_at_risk }
  claim result.fits(limits, end_of(waiting, from)) and result.saved() >= rival.saved()
  claim result.requested.at_risk == rival.requested.at_risk
  claim every ground: Ground {
    if rival.is_true(ground, limits)
        and ground.has_gaps(at_risk, from: 0)
        and ground.has_gaps(waiting, from) {
      result.is_true(ground, limits)
    }
  }

  // Those that resend nothing have been searched exactly.
  drafts = complete_drafts(at_risk, limits).filter(draft => draft.resent > 0)

  // Any search can bridge short gaps with the capacity that an outage needs, but this plan can't.
  plain = with_largest_gaps(drafts, waiting, limits, from: proof_only(from)) else return rival

  // A rival that does as well as that, and has used up its space, isn't worth another search.
  plain_is_better = plain.requested.beats(rival.requested)
  if not plain_is_better and rival.ranges_left(limits) == 0 { return rival }

  best = if plain_is_better { plain } else { rival }
  var search = Search { drafts, best: Draft {}, beatable: -1, reached: proof_only(from) }
  search.best.improve_from(drafts)
  search.take_in(Stage.waiting(at_risk, waiting, limits, least_effort), limits, rival: best)
  search.best
}

// Spends the rest of a draft's space on a range for each of the largest gaps. It chooses the draft
// that gets the most that way.
fn with_largest_gaps(drafts: [Draft], gaps: [Gap], limits: Limits, from: ProofOnly<Int>) -> Draft? {
  proved require are_after(gaps, from) and all_fit(drafts, limits, from)
  proved require every gap in gaps { not gap.is_at_risk }
  claim if result is some(grown) {
    grown.fits(limits, end_of(gaps, from))
      and any draft in drafts { grown.requested.at_risk <= draft.requested.at_risk }
  }

  claim every ground: Ground {
    if result is some(grown)
        and are_ready(drafts, ground, limits, from)
        and ground.has_gaps(gaps, from) {
      grown.is_true(ground, limits)
    }
  }

  largest =
    List.filled_by(gaps.size, at => (gaps[at].span.size(), at)).sorted_by(((size, _)) => -size)
  base = try drafts.max_by(draft => {
    blocks = largest.first_items(draft.ranges_left(limits)).sum(((size, _)) => F64(size))
    (min(blocks, F64(draft.spare_capacity(limits))), -draft.resent)
  })

  var choices = List.filled<Choice?>(gaps.size, none)
  for (_, at) in largest.first_items(base.ranges_left(limits)) {
    choices[at] = Choice { kind: :range, is_stretch: false }
  }

  following(base, choices, gaps, limits, from)
}

// Step b. A wide band keeps the drafts at one of its edges, so if the best plan resends an amount
// in between, the search can miss it by far. This goes through the gaps again from `start`, by one
// outline of ranges and one that has bitmaps too.
fn Search.try_outlines(edit self, start: Search, gaps: [Gap], limits: Limits) {
  proved require start.fits(limits) and are_after(gaps, start.reached)
  proved require @fits(limits) and @reached == end_of(gaps, start.reached)
  claim @fits(limits) and @reached == old @reached and @best.saved() >= old @best.saved()
  claim if every gap in gaps { not gap.is_at_risk } {
    @best.requested.at_risk <= max(old @best.requested.at_risk, start.best.requested.at_risk)
  }

  claim every ground: Ground {
    if (old self).is_true(ground, limits)
        and start.is_true(ground, limits)
        and ground.has_gaps(gaps, start.reached) {
      @is_true(ground, limits)
    }
  }

  first = gaps.first() else return
  resent = resent_up_to_each(@best, gaps).first() else return
  for has_bitmaps in [false, true] {
    // Ranges alone start from the draft with the most space left. With bitmaps there's more of a
    // balance to strike, so they start from one that has resent as much as the best had by then.
    base = start.drafts.max_by(
      draft => (
        draft.requested.at_risk,
        if has_bitmaps { -(F64(draft.resent) - F64(resent)).abs() } else { 0.0 },
        draft.ranges_left(limits),
        draft.can_bridge_to(first, limits),
        -draft.resent,
      )
    ) else return

    choices = outline_task(base, gaps, limits, has_bitmaps).outline()
    draft = following(base, choices, gaps, limits, from: start.reached)
    if draft.requested.beats(@best.requested) {
      @consider([draft], limits)
      @drafts.extend([draft, draft.closed()])
    }
  }
}

// Step c. Wide bands can lose so much that the best draft defers some gaps and still has room. This
// searches again from `start`, bridging the same holes, which needs no bands and so loses nothing.
// It then adds ranges for later gaps. An exact search mustn't do this, since it only leaves room
// that can't be used in order, and a repeat would lose drafts.
fn Search.use_spare_room(
  edit self,
  take start: Search,
  stage: Stage,
  limits: Limits,
  rival: Draft,
) {
  proved require start.fits(limits) and are_after(stage.gaps, start.reached) and stage.suits(limits)
  proved require @fits(limits) and @reached == end_of(stage.gaps, start.reached)
  proved require rival.fits(limits, @reached)
  claim @fits(limits) and @reached == old @reached and @best.saved() >= old @best.saved()
  claim if every gap in stage.gaps { not gap.is_at_risk } {
    @best.requested.at_risk <= max(old @best.requested.at_risk, old start.best.requested.at_risk)
  }

  claim every ground: Ground {
    if (old self).is_true(ground, limits)
        and (old start).is_true(ground, limits)
        and rival.is_true(ground, limits)
        and ground.has_gaps(stage.gaps, old start.reached) {
      @is_true(ground, limits)
    }
  }

  // A rival that saves as much with room to spare is the one that can be bettered.
  guide = if rival.requested == @best.requested and rival.has_room(limits) { rival } else { @best }

  // The drafts that resend nothing were searched exactly, so there's no more to find among them.
  if guide.resent == 0 { return }
  unbridged = @drafts.filter(draft => draft.resent == 0)

  from = start.reached
  self = start
  @go_through(stage, limits, quotas: resent_up_to_each(guide, stage.gaps))
  @consider([guide], limits)

  // That search stops at a hole that it lacks the capacity to bridge, even with space to spare.
  filled = with_later_ranges(@best, stage.gaps, limits, from)
  @consider([filled], limits)
  @drafts.push(filled)
  @drafts.extend(unbridged)
}

// How many good blocks a draft resends before each of these gaps, which are the last it has seen.
fn resent_up_to_each(draft: Draft, gaps: [Gap]) -> List<Int> {
  proved require are_after(gaps, from: 0)

  ranges = draft.entries().filter(entry => entry.kind is :range)
  var counts = List<Int>(), later = 0
  for at, gap in reverse gaps {
    invariant 0 <= later <= end_of(gaps, from: 0) - end_of(gaps[..at], from: 0)

    counts.push(draft.resent - later)
    if at > 0 and ranges.any(range => range.span.has(gaps[at - 1].span.end)) {
      later += gap.span.first - gaps[at - 1].span.end
    }
  }

  counts.reversed()
}

// Adds a range for each of the gaps after a draft's last entry, for as long as they fit.
fn with_later_ranges(base: Draft, gaps: [Gap], limits: Limits, from: ProofOnly<Int>) -> Draft {
  spec end = end_of(gaps, from)
  proved require are_after(gaps, from) and base.fits(limits, end)
  claim never panics
  claim if every gap in gaps { not gap.is_at_risk } {
    result.requested.at_risk == base.requested.at_risk
  }

  claim result.fits(limits, end)
  claim every ground: Ground {
    if base.is_true(ground, limits) and ground.has_gaps(gaps, from) {
      result.is_ready(ground, limits, end)
    }
  }

  proof gaps_end_by_the_last(gaps, from)
  var draft = base.closed()
  for gap in gaps {
    invariant not draft.is_open and draft.fits(limits, end)
    invariant every ground: Ground {
      if base.is_true(ground, limits) and ground.has_gaps(gaps, from) {
        draft.is_true(ground, limits)
      }
    }

    if gap.span.first < (draft.last?.span.end else 0) { continue }
    prove every ground: Ground {
      if base.is_true(ground, limits) and ground.has_gaps(gaps, from) {
        draft.is_ready(ground, limits, gap.span.first) and ground.has_next(gap, gap.span.first)
      }
    }

    grown = draft.with_gap(gap, :range, limits)
      else draft.with_gap_in_next_message(gap, :range, limits)
      else break
    draft = grown.closed()
  }

  draft
}
