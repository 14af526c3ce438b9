// The ways for drafts to go on at a gap. Each may leave the gap out, request it in a new entry, or
// stretch its last entry over it.
import ../limits { Limits }
import ../message { Kind, entry_bytes }
import ./closings { Closings }
import ./draft { Draft, all_fit, are_ready, have_at_most }
import ./gaps { Gap, Ground }

// The drafts that leave the gap out come first, so that older blocks win a tie when they're pruned.
pub fn successors(drafts: [Draft], gap: Gap, limits: Limits) -> List<Draft> {
  proved require all_fit(drafts, limits, gap.span.first)
  claim all_fit(result, limits, gap.span.end)
  claim every most: Int {
    if have_at_most(drafts, at_risk: most) { have_at_most(result, at_risk: most + gap.at_risk()) }
  }

  claim every ground: Ground {
    every from: Int {
      if are_ready(drafts, ground, limits, from) and ground.has_next(gap, from) {
        are_ready(result, ground, limits, gap.span.end)
      }
    }
  }

  var next = drafts.filter(draft => not draft.is_open)
  var closings = Closings.of(next, limits)
  next.reserve(2 * drafts.size)
  for draft in drafts {
    for kind in Kind.all {
      if draft.is_open and draft.last?.kind != kind { continue }

      // A bitmap for just one gap would be longer than a range.
      may_end = draft.is_open or kind is :range
      if draft.with_gap(gap, kind, limits) is some(grown) {
        if may_end and closings.admit(grown) { next.push(grown.closed()) }
        next.push(grown)
        if draft.is_open and kind is :bitmap {
          next.append(bitmaps_into(draft, gap, limits, edit closings))
        }

        if draft.is_open and grown.last?.span.end == gap.span.end { continue }
      }

      if draft.with_gap_in_next_message(gap, kind, limits) is some(grown) {
        if kind is :range { next.push(grown.closed()) }
        next.push(grown)
      }
    }
  }

  next
}

// Ends a draft's open bitmap at each byte inside the gap, which leaves space for later entries. It
// stops where a range for the whole gap would be no longer.
fn bitmaps_into(draft: Draft, gap: Gap, limits: Limits, edit closings: Closings) -> List<Draft> {
  proved require draft.fits(limits, gap.span.first)
  claim never panics
  claim all_fit(result, limits, gap.span.end)
  claim have_at_most(result, at_risk: draft.requested.at_risk + gap.at_risk())
  claim every ground: Ground {
    every from: Int {
      if draft.is_ready(ground, limits, from) and ground.has_next(gap, from) {
        are_ready(result, ground, limits, gap.span.end)
      }
    }
  }

  hole = gap.span.first - (draft.last?.span.end else gap.span.first)
  if hole >= 8 * limits.message_bytes { return [] }

  var cut = List<Draft>()
  for count in 8 - (draft.bits + hole % 8) % 8..min(gap.span.size(), 8 * entry_bytes + 1) by 8 {
    if closings.outdo(draft, more_bits: hole + count, more_missing: count) { continue }
    grown = draft.with_gap(gap.first_blocks(count), :bitmap, limits) else break
    if closings.admit(grown) { cut.push(grown.closed()) }
  }

  cut
}
