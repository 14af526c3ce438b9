// Drops drafts that add little to their neighbors, when there are too many to keep. Unlike dropping
// those that are dominated, this can lose the best plan of a band.
import ../limits { Limits }
import ./draft { Draft }

const thinning_steps = 32  // Thinning keeps a draft for about each such step of a pass's space.

pub type Thinning = off | even | sparing_last_ranges

// Drops the last drafts of a group for as long as they add little, given that `next` will follow.
// The group begins at `first`. Drafts that resend nothing are never dropped.
pub inline fn Thinning.drop_before(
  self,
  next: Draft,
  edit kept: List<Draft>,
  first: Size,
  limits: Limits,
  price: F64,
) {
  claim every draft in kept { (old kept).has(draft) }

  while self is not :off and next.resent > 0 and kept.size >= first + 2 {
    middle = kept[kept.size - 1]
    if not adds_little(middle, kept[kept.size - 2], next, limits, price) { break }
    if self is :sparing_last_ranges and saves_a_last_range(middle, next, limits) { break }
    _ = kept.pop()
  }
}

// Whether a draft is worth no more than the straight line between two others close by. Whatever
// space turns out to be worth, one of those two is then as good, except in how it fits the end of
// a message.
fn adds_little(draft: Draft, before: Draft, after: Draft, limits: Limits, price: F64) -> Bool {
  whole = after.position(limits) - before.position(limits)
  if whole * thinning_steps > 8 * limits.messages * limits.message_bytes { return false }

  part = draft.position(limits) - before.position(limits)
  missing = F64(draft.requested.missing - before.requested.missing) * F64(whole)
    - F64(after.requested.missing - before.requested.missing) * F64(part)
  resent =
    F64(draft.resent - before.resent) * F64(whole) - F64(after.resent - before.resent) * F64(part)
  (missing - price * resent, -resent) <= (0.0, 0.0)
}

// Whether a draft leaves space for more ranges than another that's in the pass's last message. Each
// of those few could be worth an outage.
fn saves_a_last_range(draft: Draft, after: Draft, limits: Limits) -> Bool {
  after.messages() == limits.messages and draft.ranges_left(limits) > after.ranges_left(limits)
}
