// A request that's fit to send. The planner is proved to keep to the limits. Nothing is proved
// about the old decoder, so its answer is checked here, and no Request can skip that check.
part proofs/request

import ./blocks { BlockSet, Span, covers }
import ./ledger { Ledger }
import ./message { Entry }
import ./planner { Limits }
import ./recorder { Recorder }
import ./replay { Misread, Replay }

pub type Request {
  pub readonly limits: Limits,
  pub readonly entries: List<Entry>,
  pub readonly message: List<u8>,
  pub readonly replay: Replay,
  pub readonly ledger: Ledger,
}
  claim @message.size <= @limits.message_bytes
  claim @replay.count <= @limits.capacity
  claim every entry in @entries {
    planner.keeps_to_bridge(entry, @ledger.missing, @limits.bridge)
  }

  // The old decoder finds exactly the blocks that the entries were meant to replay.
  claim every block: Int {
    @replay.blocks.has(block) == any entry in @entries { entry.replays(@ledger.missing, block) }
  }

  // No block is called requested unless it will come, and none that will come is put off.
  claim every block: Int {
    @ledger.requested.has(block) == (@ledger.missing.has(block) and @replay.blocks.has(block))
  }

// What Ledger.of and message.encode promise is true of this request and this recorder.
pub spec fn Request.suits(self, recorder: Recorder) -> Bool {
  is_faithful(@replay, @message, recorder)
    and @message[0] == 'R'
    and @message[1] == @message.size
    and every block: Int {
      @ledger.overwritten.has(block)
        == (@ledger.missing.has(block) and block + recorder.slots < recorder.next_block)
    }
}

// The old decoder read what the format's description says, and each block just once.
spec fn is_faithful(replay: Replay, bytes: [u8], recorder: Recorder) -> Bool {
  bytes.size >= 2 and replay.count == replay.blocks.size() and every block: Int {
    replay.blocks.has(block)
      == (recorder.holds(block)
        and message.asks_for(bytes[2..], recorder.slots, block % recorder.slots))
  }
}

pub fn Request.write(missing: BlockSet, recorder: Recorder, limits: Limits) -> Request {
  // It fails only if the old decoder refuses the message, or misreads it.
  claim if fails {
    Replay.of failed _
      or any Replay.of(decoded, ring) returned replay { not is_faithful(replay, decoded, ring) }
  }

  claim if succeeds { result.limits == limits and result.ledger.missing == missing }
  claim if succeeds {
    any Replay.of(decoded, ring) returned replay {
      decoded == result.message and ring == recorder and replay == result.replay
    }
  }

  claim if succeeds { result.suits(recorder) }

  Proposal { entries, bytes, intended } = Proposal.of(missing, recorder, limits)
  replay = Replay.of(bytes, recorder)
  proof blocks.same_blocks_are_equal(replay.blocks, intended)
  if replay.blocks != intended or replay.count != intended.size() { fail Misread {} }

  ledger = Ledger.of(missing, recorder, replay.blocks)
  Request { limits, entries, message: bytes, replay, ledger }
}

// A request that the old decoder has yet to read.
data Proposal { entries: List<Entry>, bytes: List<u8>, intended: BlockSet }

fn Proposal.of(missing: BlockSet, recorder: Recorder, limits: Limits) -> Proposal {
  // Every pass gets one. The only recursion is over its entries, and 255 bytes hold at most 36.
  claim never panics except ["deep recursion"]
  claim terminates
  claim result.bytes.size <= limits.message_bytes and result.intended.size() <= limits.capacity

  entries = planner.plan(missing, recorder, limits)
  bytes = message.encode(entries, missing, recorder) else never
  proof load_bounds_blocks(entries, missing, Int.max_value())
  Proposal { entries, bytes, intended: intended_blocks(entries, missing) }
}

fn intended_blocks(entries: [Entry], missing: BlockSet) -> BlockSet {
  claim every block: Int {
    result.has(block) == any entry in entries { entry.replays(missing, block) }
  }

  var spans = List<Span>()
  for at, entry in entries {
    invariant every block: Int {
      covers(spans, block) == any done in entries[..at] { done.replays(missing, block) }
    }

    match entry.kind {
      :range => spans.push(entry.span)
      :bitmap => spans.extend(missing.intersection(BlockSet.of([entry.span])).spans)
    }
  }

  BlockSet.of(spans)
}
