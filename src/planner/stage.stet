// A stage is a run of gaps for the search to go through, and how closely it looks at them. The gaps
// at risk get bands and a price of their own, however many others follow.
import ../limits { Limits }
import ./bands { Bands, Effort, default_effort, is_affordable }
import ./gaps { Gap }

const real_pass_gaps = 5000  // A larger pass may take longer.

pub data Stage {
  gaps: [Gap],
  bands: Bands,
  effort: Effort,
  beyond: Size,  // how many more blocks may follow these gaps, none of them at risk
}

// Its bands are wide enough for this capacity and this many gaps.
pub spec fn Stage.suits(self, limits: Limits) -> Bool {
  limits.capacity <= @bands.width * default_effort
    and is_affordable(@bands.width, @gaps.size, limits)
}

// It isn't told of the gaps that can wait, so it supposes that they could fill the pass.
pub fn Stage.at_risk(gaps: [Gap], limits: Limits, effort: Effort) -> Stage {
  claim result.gaps == gaps and result.suits(limits)

  bands = Bands.of(gaps, required: 0, limits, effort)
  Stage { gaps, bands, effort, beyond: limits.capacity }
}

// Its drafts have been through the gaps at risk, so those count toward its bands and its price.
pub fn Stage.waiting(at_risk: [Gap], waiting: [Gap], limits: Limits, effort: Effort) -> Stage {
  claim result.gaps == waiting and result.suits(limits)

  bands = Bands.of(at_risk + waiting, required: at_risk.size, limits, effort)
  Stage { gaps: waiting, bands, effort, beyond: 0 }
}

// Whether keeping this many drafts through every gap would pass the effort. Bands alone don't rule
// that out, since there are always a few, and each has three groups. An exact search keeps them
// all.
pub fn Stage.is_crowded(self, draft_count: Size) -> Bool {
  not @bands.are_exact() and draft_count > @effort / @gaps.size.clamp(1, real_pass_gaps)
}
