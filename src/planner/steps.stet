// The steps that find a plan, in the order that they run.
//
// 1. Take in the gaps at risk.
// 2. If some are deferred, add the complete drafts, which request them all.
// 3. Take in the gaps that can wait.
// 4. If every block at risk is saved, restart from the complete drafts. They may leave more space
//    and capacity for the gaps that can wait.
//
// Taking in gaps has three steps of its own.
//
// a. Go through them, in bands.
// b. If some are deferred and missing blocks don't fill the capacity, try outlines that do.
// c. If some are still deferred and there's room for a range, use the spare room.
//
// Steps 2, 4, b and c are the fallbacks, which make up for what wide bands lose. An exact search
// skips them, and none can make a plan worse.
part of search

// Wide bands could lose more than the other messages gain, so a pass that has several takes the
// steps with just one as well. That search's best draft is a rival, which the search with several
// has to match, and its other drafts join in after step 2.
pub data Searches { single: Search, several: Search? }

pub fn Searches.best(self) -> Draft { @several?.best else @single.best }

pub fn Searches.of_gaps_at_risk(gaps: [Gap], limits: Limits, effort: Effort) -> Searches {
  proved require are_after(gaps, from: 0)
  claim identical(result.single, Search.of_gaps_at_risk(gaps, limits.with_one_message(), effort))
  claim (result.several is none) == (limits.messages == 1)
  claim if result.several is some(search) {
    search.fits(limits)
      and search.reached == end_of(gaps, from: 0)
      and search.best.requested.at_risk >= result.single.best.requested.at_risk
      and every ground: Ground {
        if ground.has_gaps(gaps, from: 0) { search.is_true(ground, limits) }
      }
  }

  single = Search.of_gaps_at_risk(gaps, limits.with_one_message(), effort)
  if limits.messages == 1 { return Searches { single, several: none } }

  var several = Search.of_gaps_at_risk(gaps, limits, effort, rival: single.best)
  several.drafts.extend(single.drafts)
  Searches { single, several }
}

// Steps 1 and 2. They aren't told of the gaps that can wait, or even how many there are, so those
// can't cost a block at risk.
pub fn Search.of_gaps_at_risk(
  gaps: [Gap],
  limits: Limits,
  effort: Effort,
  rival: Draft = Draft {},
) -> Search {
  proved require are_after(gaps, from: 0) and rival.fits(limits, end_of(gaps, from: 0))
  claim result.fits(limits) and result.reached == end_of(gaps, from: 0)
  claim result.best.saved() >= rival.saved()
  claim every ground: Ground {
    if ground.has_gaps(gaps, from: 0) and rival.is_true(ground, limits) {
      result.is_true(ground, limits)
    }
  }

  var search = Search { drafts: [Draft {}], best: Draft {}, beatable: -1 }
  stage = Stage.at_risk(gaps, limits, effort)
  search.take_in(stage, limits, rival)
  if stage.bands.are_exact() { return search }

  if search.best.requested.missing < blocks_in(gaps) {
    complete = complete_drafts(gaps, limits)
    search.consider(complete, limits)
    search.drafts.extend(complete)
  }

  search
}

// Steps 3 and 4, which return the best draft of all.
pub fn Search.finish(
  take self,
  at_risk: [Gap],
  waiting: [Gap],
  limits: Limits,
  effort: Effort,
  rival: Draft = Draft {},
) -> Draft {
  proved require are_after(at_risk, from: 0) and @reached == end_of(at_risk, from: 0)
  proved require @fits(limits) and are_after(waiting, @reached)
  proved require rival.fits(limits, end_of(waiting, @reached))
  proved require every gap in waiting { not gap.is_at_risk }
  claim result.fits(limits, end_of(waiting, old @reached)) and result.saved() >= rival.saved()
  claim result.requested.at_risk == max(old @best.requested.at_risk, rival.requested.at_risk)
  claim every ground: Ground {
    if (old self).is_true(ground, limits)
        and rival.is_true(ground, limits)
        and ground.has_gaps(at_risk, from: 0)
        and ground.has_gaps(waiting, old @reached) {
      result.is_true(ground, limits)
    }
  }

  stage = Stage.waiting(at_risk, waiting, limits, effort)
  @take_in(stage, limits, rival)
  if stage.bands.are_exact() { return @best }

  saved = @best.requested
  could_save_more =
    saved.missing != limits.capacity and saved.missing - saved.at_risk != blocks_in(waiting)
  if saved.at_risk == blocks_in(at_risk) and could_save_more {
    restart_from_complete_drafts(at_risk, waiting, limits, rival: @best)
  } else {
    @best
  }
}

// Steps a to c, which extend the search to a stage's gaps, and do at least as well as `rival`.
fn Search.take_in(edit self, stage: Stage, limits: Limits, rival: Draft) {
  proved require rival.fits(limits, end_of(stage.gaps, @reached))
  proved require @fits(limits) and are_after(stage.gaps, @reached)
  proved require stage.suits(limits)
  claim Search.go_through.calls.size <= 2
  claim @best.saved() >= rival.saved()
  claim if every gap in stage.gaps { not gap.is_at_risk } {
    @best.requested.at_risk == max(old @best.requested.at_risk, rival.requested.at_risk)
  }

  claim @fits(limits) and @reached == end_of(stage.gaps, old @reached)
  claim every ground: Ground {
    if (old self).is_true(ground, limits)
        and rival.is_true(ground, limits)
        and ground.has_gaps(stage.gaps, old @reached) {
      @is_true(ground, limits)
    }
  }

  start = copy self
  everything = @best.requested.missing + blocks_in(stage.gaps)
  @go_through(stage, limits)
  @consider([rival], limits)
  if stage.bands.are_exact() { return }

  if @best.requested.missing != everything and @best.requested.missing < limits.capacity {
    @try_outlines(start, stage.gaps, limits)
  }

  if @best.requested.missing != everything and @best.requested.missing <= @beatable {
    @use_spare_room(start, stage, limits, rival)
  }
}
