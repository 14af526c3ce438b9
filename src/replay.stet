// What the satellite would send for a message, according to the old decoder.
import ./blocks { BlockSet, Span, covers }
import ./legacy { Legacy, Run }
import ./recorder { Recorder }

pub type Replay {
  pub readonly blocks: BlockSet,
  pub readonly count: Int,  // the capacity that it takes, even for a slot that's empty or repeated
}

// The old decoder refused a message, or read something in it that wasn't meant.
pub data Misread {}

pub fn Replay.of(message: [u8], recorder: Recorder) -> Replay {
  claim if succeeds {
    any Legacy.decode(decoded, slots) returned runs {
      decoded == message and slots == recorder.slots and result.follows(runs, recorder)
    }
  }

  runs = Legacy.decode(message, recorder.slots) catch _ { fail Misread {} }
  var spans = List<Span>()
  for at, run in runs {
    invariant every block: Int { covers(spans, block) == sends(runs[..at], recorder, block) }

    if run.slot + run.count > recorder.slots { fail Misread {} }
    spans.extend(recorder.blocks_in(run).spans)
  }

  Replay { blocks: BlockSet.of(spans), count: runs.sum(run => Int(run.count)) }
}

spec fn Replay.follows(self, runs: [Run], recorder: Recorder) -> Bool {
  @count == runs.sum(run => Int(run.count))
    and every block: Int { @blocks.has(block) == sends(runs, recorder, block) }
}

spec fn sends(runs: [Run], recorder: Recorder, block: Int) -> Bool {
  recorder.holds(block)
    and any run in runs { run.slot <= block % recorder.slots < run.slot + run.count }
}
