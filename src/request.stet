// A request that's fit to send. The planner is proved to keep to the limits. Nothing is proved
// about the old decoder, so its answer is checked here, and no Request can skip that check.
part proofs/request

import ./blocks { BlockSet, Span, covers }
import ./ledger { Ledger }
import ./message { Entry }
import ./planner { Limits }
import ./recorder { Recorder }
import ./replay { Misread, Replay }

pub type Request {
  pub readonly limits: Limits,
  pub readonly entries: List<Entry>,
  pub readonly message: List<u8>,
  pub readonly replay: Replay,
  pub readonly ledger: Ledger,
}
  claim @message.size <= @limits.message_bytes
  claim @replay.count <= @limits.capacity

  // The old decoder finds exactly the blocks that the entries were meant to replay.
  claim every block: Int {
    @replay.blocks.has(block) == any entry in @entries { entry.replays(@ledger.missing, block) }
  }

  // No block is called requested unless it will come, and none that will come is put off.
  claim every block: Int {
    @ledger.requested.has(block) == (@ledger.missing.has(block) and @replay.blocks.has(block))
  }

pub fn Request.write(missing: BlockSet, recorder: Recorder, limits: Limits) -> Request {
  claim if succeeds { result.limits == limits and result.ledger.missing == missing }
  claim if succeeds {
    any Replay.of(decoded, ring) returned replay {
      decoded == result.message and ring == recorder and replay == result.replay
    }
  }

  // What Ledger.of and message.encode promise is true of this request and this recorder.
  claim if succeeds {
    every block: Int {
      result.ledger.overwritten.has(block)
        == (missing.has(block) and block + recorder.slots < recorder.next_block)
    }
  }

  claim if succeeds {
    every block: Int {
      if recorder.holds(block) {
        message.asks_for(result.message[2..], recorder.slots, block % recorder.slots)
          == result.replay.blocks.has(block)
      }
    }
  }

  entries = planner.plan(missing, recorder, limits)
  bytes = message.encode(entries, missing, recorder) else panic("the plan overflows the format")

  intended = intended_blocks(entries, missing)
  prove intended.size() <= limits.capacity by {
    load_bounds_blocks(entries, missing, Int.max_value())
  }

  replay = Replay.of(bytes, recorder)
  if replay.blocks != intended or replay.count != intended.size() { fail Misread {} }

  ledger = Ledger.of(missing, recorder, replay.blocks)
  Request { limits, entries, message: bytes, replay, ledger }
}

fn intended_blocks(entries: [Entry], missing: BlockSet) -> BlockSet {
  claim every block: Int {
    result.has(block) == any entry in entries { entry.replays(missing, block) }
  }

  var spans = List<Span>()
  for at, entry in entries {
    invariant every block: Int {
      covers(spans, block) == any done in entries[..at] { done.replays(missing, block) }
    }

    match entry.kind {
      :range => spans.push(entry.span)
      :bitmap => spans.extend(missing.intersection(BlockSet.of([entry.span])).spans)
    }
  }

  BlockSet.of(spans)
}
