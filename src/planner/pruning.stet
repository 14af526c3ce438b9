// Chooses which drafts are worth keeping after a gap.
import ../limits { Limits }
import ../message { Kind }
import ./bands { BandWidth, Bands, default_effort }
import ./draft { Draft }
import ./thinning { Thinning }

// Drafts come roughly in order of space, so a list of leaders that grew to just the size it needed
// would grow again for nearly every draft. This number only affects speed.
const spare_places = 64

// Drops the drafts that another in their group dominates, and thins out the rest. Those that are
// kept come in order of group and then of space.
pub fn pruned(drafts: [Draft], limits: Limits, bands: Bands, thinning: Thinning) -> List<Draft> {
  proved require every draft in drafts { draft.resent <= bands.width * default_effort }
  claim never panics
  claim every draft in result { drafts.has(draft) }

  var kept = List<Draft>()
  for group in leaders(drafts, limits, bands) {
    group_start = kept.size
    var previous = -1
    for at in group {
      draft = drafts.get(at) else continue
      if drafts.get(previous) is some(rival) and dominates(rival, draft, bands.price) { continue }
      thinning.drop_before(draft, edit kept, group_start, limits, bands.price)
      kept.push(draft)
      previous = at
    }
  }

  kept
}

// For each group, and each amount of space, the position of the best draft that takes it, or -1.
fn leaders(drafts: [Draft], limits: Limits, bands: Bands) -> List<List<Int>> {
  proved require every draft in drafts { draft.resent <= bands.width * default_effort }
  claim never panics

  var groups = List<List<Int>>()
  for at, draft in drafts {
    group = group_of(draft, bands.width)
    space = space_of(draft, limits)
    groups.grow_to(group + 1, [])
    if space >= groups[group].size { groups[group].grow_to(space + spare_places, -1) }
    edit leader = groups[group][space]
    if drafts.get(leader) is some(rival) and dominates(rival, draft, bands.price) { continue }
    leader = at
  }

  groups
}

// Drafts only compete with others in the same band, and with the same kind of open entry, if any.
// Those that resend nothing have a band to themselves, so the best plan of that sort is never lost.
// That's why the result can't be worse than the old encoder's.
fn group_of(draft: Draft, band_width: BandWidth) -> Int {
  claim if draft.resent <= band_width * default_effort { 0 <= result <= 3 * default_effort + 2 }

  ending = if draft.is_open and draft.last is some(entry) { Int(entry.kind) } else { Kind.all.size }
  draft.resent.ceil_div(band_width) * (Kind.all.size + 1) + ending
}

// Orders a group's drafts by position. Only an open bitmap can be partway through a byte.
fn space_of(draft: Draft, limits: Limits) -> Int {
  if draft.is_open and draft.last?.kind == :bitmap {
    draft.position(limits)
  } else {
    draft.position(limits) / 8
  }
}

// Whether a draft will do as well as another of its group that takes at least as much space. One
// that's worth the same could still end with fewer bytes, by leaving more of a message empty.
fn dominates(draft: Draft, other: Draft, price: F64) -> Bool {
  if worth(draft, price) != worth(other, price) { return worth(draft, price) > worth(other, price) }
  draft.messages() == other.messages()
    and 8 * Int(draft.finished.bytes) + draft.bits <= 8 * Int(other.finished.bytes) + other.bits
}

// A draft's missing blocks, less the price of its good ones. Drafts that compete need no count of
// blocks at risk, since either all of their blocks are, or they've saved the same number.
fn worth(draft: Draft, price: F64) -> (F64, Int) {
  (F64(draft.requested.missing) - price * F64(draft.resent), -draft.resent)
}
