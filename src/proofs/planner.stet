part of planner

// What's true of every draft. The search only looks at a draft's running totals, so these tie them
// to its entries.

spec fn entries_in(chain: Frozen<Chain>?) -> [Entry] {
  link = chain else return []
  entries_in(link.earlier) + [link.entry]
}

spec fn Draft.planned(self) -> [Entry] {
  last = @last else return []
  entries_in(@earlier) + [last]
}

// Its `bits` are what its entries take, and they fit the message.
spec fn Draft.fits(self, limits: Limits) -> Bool {
  last = @last else return not @is_open and @bits == 8 * header_bytes
  open_bits = 8 * entry_bytes + if last.kind is :bitmap { last.span.size() } else { 0 }
  last_bits = if @is_open { open_bits } else { 8 * last.bytes() }
  @bits == 8 * message.size_of(entries_in(@earlier)) + last_bits
    and @bits <= 8 * limits.message_bytes
}

spec fn Search.fits(self, limits: Limits) -> Bool {
  @best.fits(limits) and every draft in @drafts { draft.fits(limits) }
}
