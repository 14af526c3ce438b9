// How tests run the planner, and count what its plan requests.
import ../blocks { BlockSet, Span }
import ../helpers { Pass, set_of }
import ../limits { Limits }
import ../message { Entry }
import ../planner { plan }
import ../recorder { Recorder }
import ./bands { Effort, default_effort, least_effort }
import ./model { Model, Rank }

// The planner's entries for a pass, and what the model makes of them.
pub data Trial { model: Model, entries: List<Entry>, rank: Rank }

// With the least effort, a few hundred gaps are searched as roughly as a real pass.
pub fn Trial.of(pass: Pass, effort: Effort = least_effort) -> Trial {
  model = Model.of(pass)
  entries = plan(set_of(pass.missing), pass.recorder, pass.limits, effort)
  rank = model.rank(entries) else panic("the plan breaks a limit")
  Trial { model, entries, rank }
}

// The rest count by gaps, to afford millions of blocks.

pub const all_blocks = 9_000_000

// It holds every block from 0, and the first `incoming` are at risk.
pub fn large_recorder(incoming: Size) -> Recorder {
  Recorder { slots: all_blocks, next_block: all_blocks, incoming }
}

// The missing blocks at risk that a plan requests, and the missing blocks in all.
pub data Saved { at_risk: Int, missing: Int }

pub fn Saved.by(spans: [Span], missing: BlockSet, incoming: Size) -> Saved {
  requested = missing.intersection(BlockSet.of(spans))
  Saved {
    at_risk: requested.intersection(BlockSet.between(0, incoming)).size(),
    missing: requested.size(),
  }
}

pub fn saved_of(
  gaps: [Span],
  incoming: Size,
  limits: Limits,
  effort: Effort = default_effort,
) -> Saved {
  missing = BlockSet.of(gaps)
  entries = plan(missing, large_recorder(incoming), limits, effort)
  Saved.by(entries.map(entry => entry.span), missing, incoming)
}
