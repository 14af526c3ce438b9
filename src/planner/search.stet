// The search goes through the gaps from the oldest, and keeps a list of drafts. Each draft may
// leave a gap out, request it in a new entry, or stretch its last entry over it. After each gap, a
// draft is dropped if another does as well in no more space, or if it can no longer beat the best.
//
// steps.stet says which searches are run, and fallbacks.stet has what makes up for an inexact one.
part steps, fallbacks

import ../limits { Limits }
import ./bands { Bands, Effort, least_effort }
import ./draft { Draft, Tally, all_fit, are_ready, have_at_most }
import ./following { following, outline_task }
import ./gaps { Gap, Ground, are_after, blocks_in, end_of, gaps_end_by_the_last, gaps_fit_the_ring }
import ./outline { Choice }
import ./pruning { pruned }
import ./stage { Stage }
import ./successors { successors }

pub data Search {
  drafts: List<Draft>,  // those that are still worth extending
  best: Draft,
  beatable: Int,  // the most missing blocks in any draft that had room for more, or -1
  reached: ProofOnly<Int> = proof_only(0),  // the end of the last gap that it went through
}

pub spec fn Search.fits(self, limits: Limits) -> Bool {
  @best.fits(limits, @reached)
    and all_fit(@drafts, limits, @reached)
    and have_at_most(@drafts, @best.requested.at_risk)
}

pub spec fn Search.is_true(self, ground: Ground, limits: Limits) -> Bool {
  @best.is_true(ground, limits) and are_ready(@drafts, ground, limits, @reached)
}

// If there's a quota for each gap, a draft has to have resent exactly that many blocks by then.
fn Search.go_through(edit self, stage: Stage, limits: Limits, quotas: [Int] = []) {
  proved require @fits(limits) and are_after(stage.gaps, @reached)
  proved require stage.suits(limits)
  claim never panics
  claim if every gap in stage.gaps { not gap.is_at_risk } {
    @best.requested.at_risk == old @best.requested.at_risk
  }

  claim @fits(limits) and @reached == end_of(stage.gaps, old @reached)
  claim every ground: Ground {
    if (old self).is_true(ground, limits) and ground.has_gaps(stage.gaps, old @reached) {
      @is_true(ground, limits)
    }
  }

  proof gaps_fit_the_ring(stage.gaps, @reached)
  var ahead = Tally {
    at_risk: stage.gaps.sum(gap => gap.at_risk()),
    missing: stage.gaps.sum(gap => gap.span.size()),
  }

  for at, gap in stage.gaps {
    invariant ahead.at_risk == stage.gaps[at..].sum(later => later.at_risk())
    invariant ahead.missing == stage.gaps[at..].sum(later => later.span.size())
    invariant if every other in stage.gaps { not other.is_at_risk } {
      @best.requested.at_risk == old @best.requested.at_risk
    }

    invariant @fits(limits) and @reached == end_of(stage.gaps[..at], old @reached)
    invariant every ground: Ground {
      if (old self).is_true(ground, limits) and ground.has_gaps(stage.gaps, old @reached) {
        @is_true(ground, limits)
      }
    }

    ahead = Tally {
      at_risk: ahead.at_risk - gap.at_risk(),
      missing: ahead.missing - gap.span.size(),
    }

    var drafts = successors(@drafts, gap, limits)
    if quotas.get(at) is some(quota) { drafts.retain(draft => draft.resent == quota) }

    @consider(drafts, limits)
    drafts.retain(draft => draft.best_case(ahead, stage.beyond, limits) > @best.score())

    // A search with quotas has just one band, and has to be exact to use all the room.
    may_thin = quotas.is_empty() and stage.is_crowded(@drafts.size)
    @drafts = pruned(drafts, limits, stage.bands, if may_thin { :even } else { :off })
    @reached = proof_only(gap.span.end)
  }
}

fn Search.consider(edit self, drafts: [Draft], limits: Limits) {
  claim @best == old @best or drafts.has(@best)
  claim @best.saved() >= old @best.saved()
  claim every draft in drafts { @best.saved() >= draft.saved() }

  @best.improve_from(drafts)
  for draft in drafts {
    if draft.has_room(limits) { @beatable = max(@beatable, draft.requested.missing) }
  }
}
