// What becomes of each missing block after a replay.
import ./blocks { BlockSet }
import ./recorder { Recorder }

pub type Ledger {
  pub readonly missing: BlockSet,
  pub readonly requested: BlockSet,
  pub readonly deferred: BlockSet,
  pub readonly overwritten: BlockSet,
}
  // Every missing block is in exactly one of the three, and no other block is in any.
  claim every block: Int {
    [@requested, @deferred, @overwritten].count(set => set.has(block))
      == if @missing.has(block) { 1 } else { 0 }
  }

pub fn Ledger.of(missing: BlockSet, recorder: Recorder, replayed: BlockSet) -> Ledger {
  claim result.missing == missing

  // A block is given up for lost exactly when a newer one has taken its slot.
  claim every block: Int {
    result.overwritten.has(block)
      == (missing.has(block) and block + recorder.slots < recorder.next_block)
  }

  // Of the rest, those that are replayed count as requested.
  claim every block: Int {
    result.requested.has(block)
      == (missing.has(block) and replayed.has(block) and not result.overwritten.has(block))
  }

  overwritten = missing.intersection(BlockSet.between(0, recorder.oldest()))
  recoverable = missing.without(overwritten)
  requested = recoverable.intersection(replayed)
  Ledger { missing, requested, deferred: recoverable.without(replayed), overwritten }
}
