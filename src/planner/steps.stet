// Which searches are run, and when they fall back on other plans.
part of search

// Wide bands could lose more than the other messages gain, so a pass that has several is searched
// with just one as well. The search with several then has that one's drafts to fall back on.
pub data Searches { single: Search, several: Search? }

pub fn Searches.best(self) -> Draft { @several?.best else @single.best }

pub fn Searches.of_gaps_at_risk(gaps: [Gap], limits: Limits, effort: Effort) -> Searches {
  proved require are_after(gaps, from: 0)
  claim identical(result.single, Search.of_gaps_at_risk(gaps, limits.with_one_message(), effort))
  claim (result.several is none) == (limits.messages == 1)
  claim if result.several is some(search) {
    search.fits(limits)
      and search.reached == end_of(gaps, from: 0)
      and search.best.requested.at_risk >= result.single.best.requested.at_risk
      and every ground: Ground {
        if ground.has_gaps(gaps, from: 0) { search.is_true(ground, limits) }
      }
  }

  single = Search.of_gaps_at_risk(gaps, limits.with_one_message(), effort)
  if limits.messages == 1 { return Searches { single, several: none } }

  var several = Search.of_gaps_at_risk(gaps, limits, effort, rival: single.best)
  several.drafts.extend(single.drafts)
  Searches { single, several }
}

// Searches the gaps that have blocks at risk. It isn't told of those that can wait, or even how
// many there are, so they can't cost a block at risk.
pub fn Search.of_gaps_at_risk(
  gaps: [Gap],
  limits: Limits,
  effort: Effort,
  rival: Draft = Draft {},
) -> Search {
  proved require are_after(gaps, from: 0) and rival.fits(limits, end_of(gaps, from: 0))
  claim result.fits(limits) and result.reached == end_of(gaps, from: 0)
  claim result.best.saved() >= rival.saved()
  claim every ground: Ground {
    if ground.has_gaps(gaps, from: 0) and rival.is_true(ground, limits) {
      result.is_true(ground, limits)
    }
  }

  var search = Search { drafts: [Draft {}], best: Draft {}, beatable: -1 }
  stage = Stage.at_risk(gaps, limits, effort)
  search.take_in(stage, limits, rival)
  if not stage.bands.are_exact() and search.best.requested.missing < blocks_in(gaps) {
    complete = complete_drafts(gaps, limits)
    search.consider(complete, limits)
    search.drafts.extend(complete)
  }

  search
}

// Goes on to the gaps that can wait, and returns the best draft of all.
pub fn Search.finish(
  take self,
  at_risk: [Gap],
  waiting: [Gap],
  limits: Limits,
  effort: Effort,
  rival: Draft = Draft {},
) -> Draft {
  proved require are_after(at_risk, from: 0) and @reached == end_of(at_risk, from: 0)
  proved require @fits(limits) and are_after(waiting, @reached)
  proved require rival.fits(limits, end_of(waiting, @reached))
  proved require every gap in waiting { not gap.is_at_risk }
  claim result.fits(limits, end_of(waiting, old @reached)) and result.saved() >= rival.saved()
  claim result.requested.at_risk == max(old @best.requested.at_risk, rival.requested.at_risk)
  claim every ground: Ground {
    if (old self).is_true(ground, limits)
        and rival.is_true(ground, limits)
        and ground.has_gaps(at_risk, from: 0)
        and ground.has_gaps(waiting, old @reached) {
      result.is_true(ground, limits)
    }
  }

  stage = Stage.waiting(at_risk, waiting, limits, effort)
  @take_in(stage, limits, rival)

  saved = @best.requested
  has_the_most =
    saved.missing == limits.capacity or saved.missing - saved.at_risk == blocks_in(waiting)
  if stage.bands.are_exact() or has_the_most or saved.at_risk != blocks_in(at_risk) { return @best }
  best_from_complete_drafts(at_risk, waiting, limits, rival: @best)
}

// Tries to better a rival that saves every block at risk, by leaving more for those that can wait.
fn best_from_complete_drafts(
  at_risk: [Gap],
  waiting: [Gap],
  limits: Limits,
  rival: Draft,
) -> Draft {
  spec from = end_of(at_risk, from: 0)
  proved require are_after(at_risk, from: 0) and are_after(waiting, from)
  proved require rival.fits(limits, end_of(waiting, from))
  proved require rival.requested.at_risk == blocks_in(at_risk)
  proved require every gap in waiting { not gap.is_at_risk }
  claim result.fits(limits, end_of(waiting, from)) and result.saved() >= rival.saved()
  claim result.requested.at_risk == rival.requested.at_risk
  claim every ground: Ground {
    if rival.is_true(ground, limits)
        and ground.has_gaps(at_risk, from: 0)
        and ground.has_gaps(waiting, from) {
      result.is_true(ground, limits)
    }
  }

  // Those that resend nothing have been searched exactly.
  drafts = complete_drafts(at_risk, limits).filter(draft => draft.resent > 0)

  // Any search can bridge short gaps with the capacity that an outage needs, but this plan can't.
  plain = with_largest_gaps(drafts, waiting, limits, from: proof_only(from)) else return rival

  // A rival that does as well as that, and has used up its space, isn't worth another search.
  best = if plain.requested.beats(rival.requested) { plain } else { rival }
  if best.requested == rival.requested and rival.ranges_left(limits) == 0 { return rival }

  var search = Search { drafts, best: Draft {}, beatable: -1, reached: proof_only(from) }
  search.best.improve_from(drafts)
  search.take_in(Stage.waiting(at_risk, waiting, limits, least_effort), limits, rival: best)
  search.best
}

// Extends the search to these gaps, and does at least as well as `rival`. Wide bands can lose so
// much that the best draft defers some of them and still has room. A second search then bridges the
// same holes, which needs no bands, and so can't fail to use that room.
fn Search.take_in(edit self, stage: Stage, limits: Limits, rival: Draft) {
  proved require rival.fits(limits, end_of(stage.gaps, @reached))
  proved require @fits(limits) and are_after(stage.gaps, @reached)
  proved require stage.suits(limits)
  claim Search.go_through.calls.size <= 2
  claim @best.saved() >= rival.saved()
  claim if every gap in stage.gaps { not gap.is_at_risk } {
    @best.requested.at_risk == max(old @best.requested.at_risk, rival.requested.at_risk)
  }

  claim @fits(limits) and @reached == end_of(stage.gaps, old @reached)
  claim every ground: Ground {
    if (old self).is_true(ground, limits)
        and rival.is_true(ground, limits)
        and ground.has_gaps(stage.gaps, old @reached) {
      @is_true(ground, limits)
    }
  }

  start = copy self
  everything = @best.requested.missing + blocks_in(stage.gaps)
  @go_through(stage, limits)
  @consider([rival], limits)

  // An exact search only leaves room that can't be used in order, and a repeat would lose drafts.
  if @best.requested.missing == everything or stage.bands.are_exact() { return }

  if @best.requested.missing < limits.capacity { @try_outlines(start, stage.gaps, limits) }
  if @best.requested.missing == everything or @best.requested.missing > @beatable { return }

  // A rival that saves as much with room to spare is the one that can be bettered.
  guide = if rival.requested == @best.requested and rival.has_room(limits) { rival } else { @best }

  // The drafts that resend nothing were searched exactly, so there's no more to find among them.
  if guide.resent == 0 { return }
  unbridged = @drafts.filter(draft => draft.resent == 0)

  self = start
  @go_through(stage, limits, quotas: resent_up_to_each(guide, stage.gaps))
  @consider([guide], limits)

  // That search stops at a hole that it lacks the capacity to bridge, even with space to spare.
  filled = with_later_ranges(@best, stage.gaps, limits, from: start.reached)
  @consider([filled], limits)
  @drafts.push(filled)
  @drafts.extend(unbridged)
}
