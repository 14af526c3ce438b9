// The gaps that the planner works on: first those at risk, and then those that can wait.
part proofs/gaps

import ../blocks { BlockSet, Span }
import ../legacy { max_slots }
import ../recorder { Recorder }

// A run of missing blocks that's only partly at risk counts as two gaps, with no hole between them.
pub data Gap {
  span: Span,
  is_at_risk: Bool,
  fence: Int = 0,  // a range from before here would cross blocks that are left for a later pass
}

pub fn Gap.at_risk(self) -> Int {
  if @is_at_risk { @span.size() } else { 0 }
}

pub fn Gap.first_blocks(self, count: Int) -> Gap {
  Gap { ..self, span: Span { first: @span.first, end: @span.first + count } }
}

pub fn gaps_at_risk(missing: BlockSet, recorder: Recorder) -> List<Gap> {
  claim every ground: Ground {
    if ground.recorder == recorder and ground.has_at_risk_of(missing) {
      ground.has_gaps(result, from: 0)
    }
  }

  claim are_after(result, from: 0) and end_of(result, from: 0) <= recorder.first_safe()
  claim every block in end_of(result, from: 0)..recorder.first_safe() {
    not (missing.has(block) and recorder.holds(block))
  }

  at_risk = missing.intersection(recorder.at_risk())
  prove every span in at_risk.spans { at_risk.has(span.first) and at_risk.has(span.end - 1) }
  at_risk.spans.map(span => Gap { span, is_at_risk: true })
}

pub fn waiting_gaps(wanted: BlockSet, recorder: Recorder, left: BlockSet) -> List<Gap> {
  proved require every block: Int { not (wanted.has(block) and left.has(block)) }
  claim Ground { wanted, left, recorder }.has_gaps(result, from: recorder.first_safe())
  claim every gap in result { not gap.is_at_risk }

  waiting = wanted.intersection(recorder.safe())
  prove every span in waiting.spans { waiting.has(span.first) and waiting.has(span.end - 1) }
  waiting.spans.map(span => Gap { span, is_at_risk: false, fence: left.end_before(span.first) })
}

pub fn blocks_in(gaps: [Gap]) -> Int {
  proved require are_after(gaps, from: 0)
  claim never panics

  proof gaps_fit_the_ring(gaps, from: 0)
  gaps.sum(gap => gap.span.size())
}
