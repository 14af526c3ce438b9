// Asks for an outline of how a draft should go on, and grows the draft by it.
import ../blocks { Block }
import ../legacy { header_bytes }
import ../limits { Limits }
import ./draft { Draft }
import ./gaps { Gap, Ground, are_after, end_of }
import ./outline { Choice, GapSizes, Task }

// The task of outlining how a draft goes on through these gaps.
pub fn outline_task(draft: Draft, gaps: [Gap], limits: Limits, has_bitmaps: Bool) -> Task {
  proved require gaps.size > 0 and draft.fits(limits, gaps[0].span.first)
  claim result.gaps.size == gaps.size

  var measured = List<GapSizes>(), end: Block = draft.last?.span.end else 0
  for at, gap in gaps {
    hole = gap.span.first - end
    can_bridge = if at == 0 { draft.can_bridge_to(gap, limits) } else { hole <= limits.bridge }
    measured.push(GapSizes { size: F64(gap.span.size()), hole: F64(hole), can_bridge })
    end = gap.span.end
  }

  Task {
    gaps: measured,
    capacity: F64(draft.spare_capacity(limits)),
    bits: F64(8 * (limits.message_bytes - draft.bytes())),
    messages: limits.messages - draft.messages(),
    message_bits: F64(8 * (limits.message_bytes - header_bytes)),
    has_bitmaps,
  }
}

// Requests each gap as the outline has it, so far as the limits allow.
pub fn following(
  base: Draft,
  choices: [Choice?],
  gaps: [Gap],
  limits: Limits,
  from: ProofOnly<Int>,
) -> Draft {
  proved require are_after(gaps, from) and base.fits(limits, from) and choices.size == gaps.size
  claim never panics
  claim if every gap in gaps { not gap.is_at_risk } {
    result.requested.at_risk <= base.requested.at_risk
  }

  claim result.fits(limits, end_of(gaps, from))
  claim every ground: Ground {
    if base.is_ready(ground, limits, from) and ground.has_gaps(gaps, from) {
      result.is_ready(ground, limits, end_of(gaps, from))
    }
  }

  var draft = base
  for at, gap in gaps {
    invariant draft.fits(limits, end_of(gaps[..at], from))

    draft = with_choice(draft, gap, choices[at], limits) else draft.closed()
  }

  draft
}

// A gap that its entry has no space for starts another, in the next message.
fn with_choice(draft: Draft, gap: Gap, choice: Choice?, limits: Limits) -> Draft? {
  proved require draft.fits(limits, gap.span.first)
  claim never panics
  claim if result is some(grown) {
    grown.fits(limits, gap.span.end)
      and grown.requested.at_risk <= draft.requested.at_risk + gap.at_risk()
  }

  claim every ground: Ground {
    every from: Int {
      if result is some(grown)
          and draft.is_ready(ground, limits, from)
          and ground.has_next(gap, from) {
        grown.is_ready(ground, limits, gap.span.end)
      }
    }
  }

  Choice { kind, is_stretch } = try choice
  closed = draft.closed()
  chosen = if is_stretch {
    draft.with_gap(gap, kind, limits)
  } else {
    closed.with_gap(gap, kind, limits)
  }

  if chosen is some(grown)
      and (grown.last?.span.end == gap.span.end or grown.spare_capacity(limits) == 0) {
    return grown
  }

  closed.with_gap_in_next_message(gap, kind, limits) else closed.with_gap(gap, kind, limits)
}
