// Which missing blocks are left for a later pass, because their gap is too long.
import ./blocks { BlockSet, Span }
import ./recorder { Recorder }

// The block is one of more than `defer_over` in a row that are missing and held, and it will still
// be held at the next pass.
pub spec fn is_left(missing: BlockSet, recorder: Recorder, defer_over: Int?, block: Int) -> Bool {
  longest = defer_over else return false
  block + recorder.slots >= recorder.next_block + recorder.incoming and any run: Span {
    run.has(block) and run.size() > longest and is_recoverable(run, missing, recorder)
  }
}

spec fn is_recoverable(run: Span, missing: BlockSet, recorder: Recorder) -> Bool {
  every block in run.first..run.end { missing.has(block) and recorder.holds(block) }
}

pub fn left(missing: BlockSet, recorder: Recorder, defer_over: Int?) -> BlockSet {
  claim every block: Int {
    result.has(block) == is_left(missing, recorder, defer_over, block)
  }

  longest = defer_over else return BlockSet.of([])
  gaps = missing.intersection(recorder.held())
  proof gaps_are_whole_runs(gaps, missing, recorder)
  too_long = gaps.spans.filter(gap => gap.size() > longest)

  // A block at risk counts toward its gap's length, but has no later pass to be left for.
  BlockSet.of(too_long).intersection(recorder.safe())
}

// Returns the missing blocks that aren't left.
pub fn wanted(missing: BlockSet, recorder: Recorder, defer_over: Int?) -> BlockSet {
  claim every block: Int {
    result.has(block) == (missing.has(block) and not is_left(missing, recorder, defer_over, block))
  }

  missing.without(left(missing, recorder, defer_over))
}

proof fn gaps_are_whole_runs(gaps: BlockSet, missing: BlockSet, recorder: Recorder) {
  require every block: Int {
    gaps.has(block) == (missing.has(block) and recorder.holds(block))
  }

  claim every gap in gaps.spans { is_recoverable(gap, missing, recorder) }
  claim every run: Span {
    if is_recoverable(run, missing, recorder) {
      any gap in gaps.spans { gap.first <= run.first and run.end <= gap.end }
    }
  } by {
    prove every gap in gaps.spans { not gaps.has(gap.end) }
  }
}
