// Chooses a request's entries. It's a knapsack with two limits, message space and replay capacity.
//
// This file has `plan` and its promises. To see how a plan is found, start with planner/steps.stet.
import ./blocks { BlockSet }
import ./limits { Limits }
import ./long_gaps
import ./message { Entry }
import ./plan_terms { are_in_order, at_risk_in, keeps_to_bridge, missing_in, ranges_avoid }
import ./planner/bands { Effort, default_effort }
import ./planner/gaps { Ground, gaps_at_risk, same_gaps_at_risk, waiting_gaps, waiting_gaps_follow }
import ./planner/search { Search, Searches }
import ./recorder { Recorder }

// Returns the entries of the whole pass, which `message.pack` shares out among its messages.
pub fn plan(
  missing: BlockSet,
  recorder: Recorder,
  limits: Limits,
  effort: Effort = default_effort,
) -> List<Entry> {
  spec later = long_gaps.left(missing, recorder, limits.defer_over)
  spec wanted = missing.without(later)
  claim message.each_fits(result, limits.message_bytes)
  claim message.space_for(result, limits.message_bytes).0 <= limits.messages
  claim message.load_of(result, wanted) <= limits.capacity
  claim ranges_avoid(result, later)
  claim message.lie_within(result, recorder)
  claim are_in_order(result)
  claim every entry in result { keeps_to_bridge(entry, missing, limits.bridge) }

  // How many blocks at risk it requests is settled before it looks at a block that can wait.
  claim at_risk_in(result, missing, recorder)
    == Searches.of_gaps_at_risk(gaps_at_risk(missing, recorder), limits, effort)
      .best().requested.at_risk

  // It saves at least as much as the search with one message.
  claim {
    single = Search.of_gaps_at_risk(
      gaps_at_risk(missing, recorder),
      limits.with_one_message(),
      effort,
    )
      .finish(
        gaps_at_risk(missing, recorder),
        waiting_gaps(wanted, recorder, later),
        limits.with_one_message(),
        effort,
      )
    saved = (at_risk_in(result, missing, recorder), missing_in(result, wanted))
    if limits.messages == 1 { saved == single.saved() } else { saved >= single.saved() }
  }

  left = long_gaps.left(missing, recorder, limits.defer_over)
  at_risk = gaps_at_risk(missing, recorder)
  waiting = waiting_gaps(missing.without(left), recorder, left)
  spec ground = Ground { wanted, left, recorder }
  proof waiting_gaps_follow(missing, ground)

  Searches { single, several } = Searches.of_gaps_at_risk(at_risk, limits, effort)
  var best = single.finish(at_risk, waiting, limits.with_one_message(), effort)
  if several is some(search) {
    best = search.finish(at_risk, waiting, limits, effort, rival: best)
  }

  prove best.is_true(ground, limits)
  proof same_at_risk_in(best.planned(), missing, ground)
  best.entries()
}

// Blocks that can wait never change how many at risk are requested. Here two passes miss the same
// blocks of those that won't last until the next pass.
pub proof fn waiting_blocks_cost_nothing(
  a: BlockSet,
  b: BlockSet,
  recorder: Recorder,
  limits: Limits,
) {
  require every block: Int {
    if recorder.holds(block) and block + recorder.slots < recorder.next_block + recorder.incoming {
      a.has(block) == b.has(block)
    }
  }

  claim if plan(a, recorder, limits) returns ours and plan(b, recorder, limits) returns theirs {
    at_risk_in(ours, a, recorder) == at_risk_in(theirs, b, recorder)
  }

  same_gaps_at_risk(a, b, recorder)
}

// Nor does leaving long gaps change how many blocks at risk are requested.
pub proof fn leaving_gaps_costs_nothing(missing: BlockSet, recorder: Recorder, limits: Limits) {
  claim if plan(missing, recorder, limits) returns ours
      and plan(missing, recorder, Limits { ..limits, defer_over: none }) returns theirs {
    at_risk_in(ours, missing, recorder) == at_risk_in(theirs, missing, recorder)
  }
}

// Counting blocks at risk first, a plan never saves less than it would with one message.
pub proof fn more_messages_cost_nothing(missing: BlockSet, recorder: Recorder, limits: Limits) {
  spec wanted = long_gaps.wanted(missing, recorder, limits.defer_over)
  claim if plan(missing, recorder, limits) returns ours
      and plan(missing, recorder, Limits { ..limits, messages: 1 }) returns theirs {
    (at_risk_in(ours, missing, recorder), missing_in(ours, wanted))
      >= (at_risk_in(theirs, missing, recorder), missing_in(theirs, wanted))
  }
}

proof fn same_at_risk_in(entries: [Entry], missing: BlockSet, ground: Ground) {
  require ground.has_at_risk_of(missing)
  claim at_risk_in(entries, missing, ground.recorder)
    == at_risk_in(entries, ground.wanted, ground.recorder)
}
