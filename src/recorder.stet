// The satellite's circular recorder: which blocks it holds, and in which slots.
import ./blocks { Block, BlockSet, Span }
import ./legacy { Run, Slot, SlotCount }

pub data Recorder {
  slots: SlotCount,
  next_block: Block,  // the first block that isn't recorded yet
  incoming: Size,     // how many more will be recorded before the next pass
}

// A block stays until the one that's a whole ring after it is recorded.
pub spec fn Recorder.holds(self, block: Int) -> Bool { 0 <= block < @next_block <= block + @slots }

pub fn Recorder.oldest(self) -> Block { max(@next_block - @slots, 0) }

pub fn Recorder.held(self) -> BlockSet {
  claim every block: Int { result.has(block) == @holds(block) }

  BlockSet.between(@oldest(), @next_block)
}

// Returns the blocks that are held now, and will be overwritten by the next pass.
pub fn Recorder.at_risk(self) -> BlockSet {
  claim every block: Int {
    result.has(block) == (@holds(block) and block + @slots < @next_block + @incoming)
  }

  BlockSet.between(@oldest(), @first_safe())
}

// Returns the blocks that are held now, and still will be at the next pass.
pub fn Recorder.safe(self) -> BlockSet {
  claim every block: Int {
    result.has(block) == (@holds(block) and block + @slots >= @next_block + @incoming)
  }

  BlockSet.between(@first_safe(), @next_block)
}

// The held blocks from this one on can wait for the next pass.
pub fn Recorder.first_safe(self) -> Block { max(@next_block - max(@slots - @incoming, 0), 0) }

pub fn Recorder.slot_of(self, block: Block) -> Slot { block % @slots }

// Returns the blocks that a run of slots holds. There are two spans if the run passes from the
// newest block to the oldest, and slots that were never written add nothing.
pub fn Recorder.blocks_in(self, run: Run) -> BlockSet {
  require run.slot + run.count <= @slots
  claim every block: Int {
    result.has(block) == (@holds(block) and run.slot <= block % @slots < run.slot + run.count)
  }

  offset = run.slot - @slot_of(@oldest())
  this_lap = @held_from(offset, run.count)
  next_lap = @held_from(offset + @slots, run.count)
  BlockSet.of(this_lap.spans + next_lap.spans)
}

// Returns those of `count` blocks that are held, starting `offset` blocks after the oldest.
fn Recorder.held_from(self, offset: Int, count: SlotCount) -> BlockSet {
  claim every block: Int {
    result.has(block) == (@holds(block) and offset <= block - @oldest() < offset + count)
  }

  oldest = @oldest()
  held = @next_block - oldest
  BlockSet.between(oldest + offset.clamp(0, held), oldest + (offset + count).clamp(0, held))
}
