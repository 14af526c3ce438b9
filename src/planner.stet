// Chooses a request's entries. It's a knapsack with two limits, message space and replay capacity.
//
// The search goes through the gaps from the oldest, and keeps a list of drafts. Each draft may
// leave a gap out, request it in a new entry, or stretch its last entry over it. After each gap, a
// draft is dropped if another does as well in no more space, or if it can no longer beat the best.
//
// A wide band keeps the drafts at one of its edges, so if the best plan resends an amount in
// between, the search can miss it by far. Plans that are outlined to use up the capacity compete
// with it too.
//
// A price also lets a draft that defers some blocks at risk push out one that saves them all, and
// only the latter may go on to the gaps that can wait. So those that save them all are found again,
// with no price, and get a rough search of their own.
part proofs/planner

import ./blocks { Block, BlockSet, Span }
import ./limits { Limits }
import ./long_gaps
import ./message { Entry, Kind, entry_bytes }
import ./plan_terms { are_in_order, at_risk_in, keeps_to_bridge, missing_in, ranges_avoid }
import ./planner/bands { Bands, Effort, default_effort, is_affordable }
import ./planner/draft { Draft, Tally, all_fit, are_ready, have_at_most }
import ./planner/following { following, outline_task }
import ./planner/gaps {
  Gap, Ground, are_after, blocks_in, end_of, gaps_at_risk, gaps_end_by_the_last, gaps_fit_the_ring,
  same_gaps_at_risk, waiting_gaps, waiting_gaps_follow,
}
import ./planner/outline { Choice }
import ./planner/pruning { pruned }
import ./planner/successors { successors }
import ./recorder { Recorder }

data Search {
  drafts: List<Draft>,  // those that are still worth extending
  best: Draft,
  beatable: Int,  // the most missing blocks in any draft that had room for more, or -1
  reached: ProofOnly<Int> = proof_only(0),  // the end of the last gap that it went through
}

// Returns the entries of the whole pass, which `message.pack` shares out among its messages.
pub fn plan(
  missing: BlockSet,
  recorder: Recorder,
  limits: Limits,
  effort: Effort = default_effort,
) -> List<Entry> {
  spec later = long_gaps.left(missing, recorder, limits.defer_over)
  spec wanted = missing.without(later)
  claim message.each_fits(result, limits.message_bytes)
  claim message.space_for(result, limits.message_bytes).0 <= limits.messages
  claim message.load_of(result, wanted) <= limits.capacity
  claim ranges_avoid(result, later)
  claim message.lie_within(result, recorder)
  claim are_in_order(result)
  claim every entry in result { keeps_to_bridge(entry, missing, limits.bridge) }

  // How many blocks at risk it requests is settled before it looks at a block that can wait.
  claim at_risk_in(result, missing, recorder)
    == Searches.of_gaps_at_risk(gaps_at_risk(missing, recorder), limits, effort)
      .best().requested.at_risk

  // It saves at least as much as the search with one message.
  claim {
    single = Search.of_gaps_at_risk(
      gaps_at_risk(missing, recorder),
      limits.with_one_message(),
      effort,
    )
      .finish(
        gaps_at_risk(missing, recorder),
        waiting_gaps(wanted, recorder, later),
        limits.with_one_message(),
        effort,
      )
    saved = (at_risk_in(result, missing, recorder), missing_in(result, wanted))
    if limits.messages == 1 { saved == single.saved() } else { saved >= single.saved() }
  }

  left = long_gaps.left(missing, recorder, limits.defer_over)
  at_risk = gaps_at_risk(missing, recorder)
  waiting = waiting_gaps(missing.without(left), recorder, left)
  spec ground = Ground { wanted, left, recorder }
  proof waiting_gaps_follow(missing, ground)

  Searches { single, several } = Searches.of_gaps_at_risk(at_risk, limits, effort)
  var best = single.finish(at_risk, waiting, limits.with_one_message(), effort)
  if several is some(search) {
    best = search.finish(at_risk, waiting, limits, effort, rival: best)
  }

  prove best.is_true(ground, limits)
  proof same_at_risk_in(best.planned(), missing, ground)
  best.entries()
}

// Blocks that can wait never change how many at risk are requested. Here two passes miss the same
// blocks of those that won't last until the next pass.
pub proof fn waiting_blocks_cost_nothing(
  a: BlockSet,
  b: BlockSet,
  recorder: Recorder,
  limits: Limits,
) {
  require every block: Int {
    if recorder.holds(block) and block + recorder.slots < recorder.next_block + recorder.incoming {
      a.has(block) == b.has(block)
    }
  }

  claim if plan(a, recorder, limits) returns ours and plan(b, recorder, limits) returns theirs {
    at_risk_in(ours, a, recorder) == at_risk_in(theirs, b, recorder)
  }

  same_gaps_at_risk(a, b, recorder)
}

// Nor does leaving long gaps change how many blocks at risk are requested.
pub proof fn leaving_gaps_costs_nothing(missing: BlockSet, recorder: Recorder, limits: Limits) {
  claim if plan(missing, recorder, limits) returns ours
      and plan(missing, recorder, Limits { ..limits, defer_over: none }) returns theirs {
    at_risk_in(ours, missing, recorder) == at_risk_in(theirs, missing, recorder)
  }
}

// Counting blocks at risk first, a plan never saves less than it would with one message.
pub proof fn more_messages_cost_nothing(missing: BlockSet, recorder: Recorder, limits: Limits) {
  spec wanted = long_gaps.wanted(missing, recorder, limits.defer_over)
  claim if plan(missing, recorder, limits) returns ours
      and plan(missing, recorder, Limits { ..limits, messages: 1 }) returns theirs {
    (at_risk_in(ours, missing, recorder), missing_in(ours, wanted))
      >= (at_risk_in(theirs, missing, recorder), missing_in(theirs, wanted))
  }
}

// Wide bands could lose more than the other messages gain, so a pass that has several is searched
// with just one as well. The search with several then has that one's drafts to fall back on.
data Searches { single: Search, several: Search? }

fn Searches.best(self) -> Draft { @several?.best else @single.best }

fn Searches.of_gaps_at_risk(gaps: [Gap], limits: Limits, effort: Effort) -> Searches {
  proved require are_after(gaps, from: 0)
  claim identical(result.single, Search.of_gaps_at_risk(gaps, limits.with_one_message(), effort))
  claim (result.several is none) == (limits.messages == 1)
  claim if result.several is some(search) {
    search.fits(limits)
      and search.reached == end_of(gaps, from: 0)
      and search.best.requested.at_risk >= result.single.best.requested.at_risk
      and every ground: Ground {
        if ground.has_gaps(gaps, from: 0) { search.is_true(ground, limits) }
      }
  }

  single = Search.of_gaps_at_risk(gaps, limits.with_one_message(), effort)
  if limits.messages == 1 { return Searches { single, several: none } }

  var several = Search.of_gaps_at_risk(gaps, limits, effort, rival: single.best)
  several.drafts.extend(single.drafts)
  Searches { single, several }
}

// Searches the gaps that have blocks at risk. It isn't told of those that can wait, or even how
// many there are, so they can't cost a block at risk. It supposes that they could fill the pass.
fn Search.of_gaps_at_risk(
  gaps: [Gap],
  limits: Limits,
  effort: Effort,
  rival: Draft = Draft {},
) -> Search {
  proved require are_after(gaps, from: 0) and rival.fits(limits, end_of(gaps, from: 0))
  claim result.fits(limits) and result.reached == end_of(gaps, from: 0)
  claim result.best.saved() >= rival.saved()
  claim every ground: Ground {
    if ground.has_gaps(gaps, from: 0) and rival.is_true(ground, limits) {
      result.is_true(ground, limits)
    }
  }

  var search = Search { drafts: [Draft {}], best: Draft {}, beatable: -1 }
  bands = Bands.of(gaps, required: 0, limits, effort)
  search.take_in(gaps, limits, bands, beyond: limits.capacity, rival)
  if bands.width > 1 and search.best.requested.missing < blocks_in(gaps) {
    complete = complete_drafts(gaps, limits)
    search.consider(complete, limits)
    search.drafts.extend(complete)
  }

  search
}

// Finds drafts that request the whole of every gap, and resend the fewest for the space they take.
// They all save as much, so one band is enough.
fn complete_drafts(gaps: [Gap], limits: Limits) -> List<Draft> {
  proved require are_after(gaps, from: 0)
  claim all_fit(result, limits, end_of(gaps, from: 0))
  claim every draft in result { draft.requested.missing == blocks_in(gaps) }
  claim every ground: Ground {
    if ground.has_gaps(gaps, from: 0) { are_ready(result, ground, limits, end_of(gaps, from: 0)) }
  }

  proof gaps_fit_the_ring(gaps, from: 0)
  if blocks_in(gaps) > limits.capacity { return [] }

  one_band = Bands { width: max(limits.capacity, 1), price: 0.0, effort: 0 }
  var drafts: List<Draft> = [Draft {}], missing = 0
  for at, gap in gaps {
    invariant missing == gaps[..at].sum(earlier => earlier.span.size())
    invariant every draft in drafts { draft.requested.missing == missing }
    invariant all_fit(drafts, limits, end_of(gaps[..at], from: 0))
    invariant every ground: Ground {
      if ground.has_gaps(gaps, from: 0) {
        are_ready(drafts, ground, limits, end_of(gaps[..at], from: 0))
      }
    }

    missing += gap.span.size()
    var next = successors(drafts, gap, limits)
    next.retain(draft => draft.requested.missing == missing)
    if next.is_empty() { return [] }
    drafts = pruned(next, limits, one_band, :sparing_last_ranges)
  }

  drafts
}

// Goes on to the gaps that can wait, and returns the best draft of all.
fn Search.finish(
  take self,
  at_risk: [Gap],
  waiting: [Gap],
  limits: Limits,
  effort: Effort,
  rival: Draft = Draft {},
) -> Draft {
  proved require are_after(at_risk, from: 0) and @reached == end_of(at_risk, from: 0)
  proved require @fits(limits) and are_after(waiting, @reached)
  proved require rival.fits(limits, end_of(waiting, @reached))
  proved require every gap in waiting { not gap.is_at_risk }
  claim result.fits(limits, end_of(waiting, old @reached)) and result.saved() >= rival.saved()
  claim result.requested.at_risk == max(old @best.requested.at_risk, rival.requested.at_risk)
  claim every ground: Ground {
    if (old self).is_true(ground, limits)
        and rival.is_true(ground, limits)
        and ground.has_gaps(at_risk, from: 0)
        and ground.has_gaps(waiting, old @reached) {
      result.is_true(ground, limits)
    }
  }

  bands = Bands.of(at_risk + waiting, required: at_risk.size, limits, effort)
  @take_in(waiting, limits, bands, beyond: 0, rival)

  saved = @best.requested
  has_the_most =
    saved.missing == limits.capacity or saved.missing - saved.at_risk == blocks_in(waiting)
  if bands.width == 1 or has_the_most or saved.at_risk != blocks_in(at_risk) { return @best }
  best_from_complete_drafts(at_risk, waiting, limits, rival: @best)
}

// Tries to better a rival that saves every block at risk, by leaving more for those that can wait.
fn best_from_complete_drafts(
  at_risk: [Gap],
  waiting: [Gap],
  limits: Limits,
  rival: Draft,
) -> Draft {
  spec from = end_of(at_risk, from: 0)
  proved require are_after(at_risk, from: 0) and are_after(waiting, from)
  proved require rival.fits(limits, end_of(waiting, from))
  proved require rival.requested.at_risk == blocks_in(at_risk)
  proved require every gap in waiting { not gap.is_at_risk }
  claim result.fits(limits, end_of(waiting, from)) and result.saved() >= rival.saved()
  claim result.requested.at_risk == rival.requested.at_risk
  claim every ground: Ground {
    if rival.is_true(ground, limits)
        and ground.has_gaps(at_risk, from: 0)
        and ground.has_gaps(waiting, from) {
      result.is_true(ground, limits)
    }
  }

  // Those that resend nothing have been searched exactly.
  drafts = complete_drafts(at_risk, limits).filter(draft => draft.resent > 0)

  // Any search can bridge short gaps with the capacity that an outage needs, but this plan can't.
  plain = with_largest_gaps(drafts, waiting, limits, from: proof_only(from)) else return rival

  // A rival that does as well as that, and has used up its space, isn't worth another search.
  best = if plain.requested.beats(rival.requested) { plain } else { rival }
  if best.requested == rival.requested and rival.ranges_left(limits) == 0 { return rival }

  var search = Search { drafts, best: Draft {}, beatable: -1, reached: proof_only(from) }
  search.best.improve_from(drafts)
  fewest_bands = Bands.of(at_risk + waiting, required: at_risk.size, limits, effort: 0)
  search.take_in(waiting, limits, fewest_bands, beyond: 0, rival: best)
  search.best
}

// Spends the rest of a draft's space on a range for each of the largest gaps. It chooses the draft
// that gets the most that way.
fn with_largest_gaps(drafts: [Draft], gaps: [Gap], limits: Limits, from: ProofOnly<Int>) -> Draft? {
  proved require are_after(gaps, from) and all_fit(drafts, limits, from)
  proved require every gap in gaps { not gap.is_at_risk }
  claim if result is some(grown) {
    grown.fits(limits, end_of(gaps, from))
      and any draft in drafts { grown.requested.at_risk <= draft.requested.at_risk }
  }

  claim every ground: Ground {
    if result is some(grown)
        and are_ready(drafts, ground, limits, from)
        and ground.has_gaps(gaps, from) {
      grown.is_true(ground, limits)
    }
  }

  largest =
    List.filled_by(gaps.size, at => (gaps[at].span.size(), at)).sorted_by(((size, _)) => -size)
  base = try drafts.max_by(draft => {
    blocks = largest.first_items(draft.ranges_left(limits)).sum(((size, _)) => F64(size))
    (min(blocks, F64(draft.spare_capacity(limits))), -draft.resent)
  })

  var choices = List.filled<Choice?>(gaps.size, none)
  for (_, at) in largest.first_items(base.ranges_left(limits)) {
    choices[at] = Choice { kind: :range, is_stretch: false }
  }

  following(base, choices, gaps, limits, from)
}

// Extends the search to these gaps, and does at least as well as `rival`. Wide bands can lose so
// much that the best draft defers some of them and still has room. A second search then bridges the
// same holes, which needs no bands, and so can't fail to use that room.
fn Search.take_in(
  edit self,
  gaps: [Gap],
  limits: Limits,
  bands: Bands,
  beyond: Size,
  rival: Draft,
) {
  proved require rival.fits(limits, end_of(gaps, @reached))
  proved require @fits(limits) and are_after(gaps, @reached)
  proved require limits.capacity <= bands.width * default_effort
  proved require is_affordable(bands.width, gaps.size, limits)
  claim Search.go_through.calls.size <= 2
  claim @best.saved() >= rival.saved()
  claim if every gap in gaps { not gap.is_at_risk } {
    @best.requested.at_risk == max(old @best.requested.at_risk, rival.requested.at_risk)
  }

  claim @fits(limits) and @reached == end_of(gaps, old @reached)
  claim every ground: Ground {
    if (old self).is_true(ground, limits)
        and rival.is_true(ground, limits)
        and ground.has_gaps(gaps, old @reached) {
      @is_true(ground, limits)
    }
  }

  start = copy self
  everything = @best.requested.missing + blocks_in(gaps)
  @go_through(gaps, limits, bands, beyond)
  @consider([rival], limits)

  // An exact search only leaves room that can't be used in order, and a repeat would lose drafts.
  if @best.requested.missing == everything or bands.width == 1 { return }

  if @best.requested.missing < limits.capacity { @try_outlines(start, gaps, limits) }
  if @best.requested.missing == everything or @best.requested.missing > @beatable { return }

  // A rival that saves as much with room to spare is the one that can be bettered.
  guide = if rival.requested == @best.requested and rival.has_room(limits) { rival } else { @best }

  // The drafts that resend nothing were searched exactly, so there's no more to find among them.
  if guide.resent == 0 { return }
  unbridged = @drafts.filter(draft => draft.resent == 0)

  self = start
  @go_through(gaps, limits, bands, beyond, quotas: resent_up_to_each(guide, gaps))
  @consider([guide], limits)

  // That search stops at a hole that it lacks the capacity to bridge, even with space to spare.
  filled = with_later_ranges(@best, gaps, limits, from: start.reached)
  @consider([filled], limits)
  @drafts.push(filled)
  @drafts.extend(unbridged)
}

// Goes through the gaps again from `start`, by one outline of ranges and one that has bitmaps too.
fn Search.try_outlines(edit self, start: Search, gaps: [Gap], limits: Limits) {
  proved require start.fits(limits) and are_after(gaps, start.reached)
  proved require @fits(limits) and @reached == end_of(gaps, start.reached)
  claim @fits(limits) and @reached == old @reached and @best.saved() >= old @best.saved()
  claim if every gap in gaps { not gap.is_at_risk } {
    @best.requested.at_risk <= max(old @best.requested.at_risk, start.best.requested.at_risk)
  }

  claim every ground: Ground {
    if (old self).is_true(ground, limits)
        and start.is_true(ground, limits)
        and ground.has_gaps(gaps, start.reached) {
      @is_true(ground, limits)
    }
  }

  first = gaps.first() else return
  resent = resent_up_to_each(@best, gaps).first() else return
  for has_bitmaps in [false, true] {
    // Ranges alone start from the draft with the most space left. With bitmaps there's more of a
    // balance to strike, so they start from one that has resent as much as the best had by then.
    base = start.drafts.max_by(
      draft => (
        draft.requested.at_risk,
        if has_bitmaps { -(F64(draft.resent) - F64(resent)).abs() } else { 0.0 },
        draft.ranges_left(limits),
        draft.can_bridge_to(first, limits),
        -draft.resent,
      )
    ) else return

    choices = outline_task(base, gaps, limits, has_bitmaps).outline()
    draft = following(base, choices, gaps, limits, from: start.reached)
    if draft.requested.beats(@best.requested) {
      @consider([draft], limits)
      @drafts.extend([draft, draft.closed()])
    }
  }
}

fn Search.consider(edit self, drafts: [Draft], limits: Limits) {
  claim @best == old @best or drafts.has(@best)
  claim @best.saved() >= old @best.saved()
  claim every draft in drafts { @best.saved() >= draft.saved() }

  @best.improve_from(drafts)
  for draft in drafts {
    if draft.has_room(limits) { @beatable = max(@beatable, draft.requested.missing) }
  }
}

// Up to `beyond` more blocks may follow these gaps, none of them at risk. If there's a quota for
// each gap, a draft has to have resent exactly that many blocks by then.
fn Search.go_through(
  edit self,
  gaps: [Gap],
  limits: Limits,
  bands: Bands,
  beyond: Size,
  quotas: [Int] = [],
) {
  proved require @fits(limits) and are_after(gaps, @reached)
  proved require limits.capacity <= bands.width * default_effort
  proved require is_affordable(bands.width, gaps.size, limits)
  claim never panics
  claim if every gap in gaps { not gap.is_at_risk } {
    @best.requested.at_risk == old @best.requested.at_risk
  }

  claim @fits(limits) and @reached == end_of(gaps, old @reached)
  claim every ground: Ground {
    if (old self).is_true(ground, limits) and ground.has_gaps(gaps, old @reached) {
      @is_true(ground, limits)
    }
  }

  proof gaps_fit_the_ring(gaps, @reached)
  var ahead = Tally {
    at_risk: gaps.sum(gap => gap.at_risk()),
    missing: gaps.sum(gap => gap.span.size()),
  }

  for at, gap in gaps {
    invariant ahead.at_risk == gaps[at..].sum(later => later.at_risk())
    invariant ahead.missing == gaps[at..].sum(later => later.span.size())
    invariant if every other in gaps { not other.is_at_risk } {
      @best.requested.at_risk == old @best.requested.at_risk
    }

    invariant @fits(limits) and @reached == end_of(gaps[..at], old @reached)
    invariant every ground: Ground {
      if (old self).is_true(ground, limits) and ground.has_gaps(gaps, old @reached) {
        @is_true(ground, limits)
      }
    }

    ahead = Tally {
      at_risk: ahead.at_risk - gap.at_risk(),
      missing: ahead.missing - gap.span.size(),
    }

    var drafts = successors(@drafts, gap, limits)
    if quotas.get(at) is some(quota) { drafts.retain(draft => draft.resent == quota) }

    @consider(drafts, limits)
    drafts.retain(draft => draft.best_case(ahead, beyond, limits) > @best.score())

    // A search with quotas has just one band, and has to be exact to use all the room.
    may_thin = quotas.is_empty() and bands.are_crowded(@drafts.size, gaps.size)
    @drafts = pruned(drafts, limits, bands, if may_thin { :even } else { :off })
    @reached = proof_only(gap.span.end)
  }
}

// How many good blocks a draft resends before each of these gaps, which are the last it has seen.
fn resent_up_to_each(draft: Draft, gaps: [Gap]) -> List<Int> {
  proved require are_after(gaps, from: 0)

  ranges = draft.entries().filter(entry => entry.kind is :range)
  var counts = List<Int>(), later = 0
  for at, gap in reverse gaps {
    invariant 0 <= later <= end_of(gaps, from: 0) - end_of(gaps[..at], from: 0)

    counts.push(draft.resent - later)
    if at > 0 and ranges.any(range => range.span.has(gaps[at - 1].span.end)) {
      later += gap.span.first - gaps[at - 1].span.end
    }
  }

  counts.reversed()
}

// Adds a range for each of the gaps after a draft's last entry, for as long as they fit.
fn with_later_ranges(base: Draft, gaps: [Gap], limits: Limits, from: ProofOnly<Int>) -> Draft {
  spec end = end_of(gaps, from)
  proved require are_after(gaps, from) and base.fits(limits, end)
  claim never panics
  claim if every gap in gaps { not gap.is_at_risk } {
    result.requested.at_risk == base.requested.at_risk
  }

  claim result.fits(limits, end)
  claim every ground: Ground {
    if base.is_true(ground, limits) and ground.has_gaps(gaps, from) {
      result.is_ready(ground, limits, end)
    }
  }

  proof gaps_end_by_the_last(gaps, from)
  var draft = base.closed()
  for gap in gaps {
    invariant not draft.is_open and draft.fits(limits, end)
    invariant every ground: Ground {
      if base.is_true(ground, limits) and ground.has_gaps(gaps, from) {
        draft.is_true(ground, limits)
      }
    }

    if gap.span.first < (draft.last?.span.end else 0) { continue }
    prove every ground: Ground {
      if base.is_true(ground, limits) and ground.has_gaps(gaps, from) {
        draft.is_ready(ground, limits, gap.span.first) and ground.has_next(gap, gap.span.first)
      }
    }

    grown = draft.with_gap(gap, :range, limits)
      else draft.with_gap_in_next_message(gap, :range, limits)
      else break
    draft = grown.closed()
  }

  draft
}
