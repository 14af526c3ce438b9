// Saves the search time. Dozens of open bitmaps can end on the same byte, and if each were closed,
// most would only be dropped again.
import ../legacy { MessageSize }
import ../limits { Limits }
import ./draft { Draft }

// For one count of good blocks, the standing of the best closed draft that ends on each byte.
pub type Closings { resent: Int, message_bytes: MessageSize, best: List<(Int, Int)> }

// The first drafts resend the fewest. They're never thinned out, so they're the most numerous.
pub fn Closings.of(closed: [Draft], limits: Limits) -> Closings {
  var closings = Closings {
    resent: closed.first()?.resent else 0,
    message_bytes: limits.message_bytes,
    best: List.filled(limits.messages * limits.message_bytes + 1, (-1, 0)),
  }

  for draft in closed { _ = closings.admit(draft) }
  closings
}

// Whether one of them does as well as this draft would, if it grew by this much and then closed.
pub inline fn Closings.outdo(
  self,
  draft: Draft,
  more_bits: Int = 0,
  more_missing: Int = 0,
) -> Bool {
  draft.resent == @resent
    and @best.get(@byte_of(draft, more_bits)) is some(best)
    and best >= (draft.requested.missing + more_missing, -Int(draft.finished.bytes))
}

// Returns whether the draft is worth closing, and counts it if so.
pub inline fn Closings.admit(edit self, draft: Draft) -> Bool {
  if @outdo(draft) { return false }
  byte = @byte_of(draft, more_bits: 0)
  if draft.resent == @resent and edit @best.get(byte) is some(best) {
    best = (draft.requested.missing, -Int(draft.finished.bytes))
  }

  true
}

fn Closings.byte_of(self, draft: Draft, more_bits: Int) -> Int {
  @message_bytes * Int(draft.finished.messages) + (draft.bits + more_bits + 7) / 8
}
