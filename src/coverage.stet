// How much of the missing data a request recovers. Both encoders are measured in the same way, by
// what the old decoder reads in their bytes.
import ./blocks { BlockSet }
import ./ledger { Ledger }
import ./legacy { Legacy, Run, header_bytes }
import ./limits { Limits }
import ./long_gaps
import ./recorder { Recorder }
import ./replay { Misread, Replay }

// Apart from `bytes`, these count blocks.
pub data Coverage {
  bytes: Int,
  resent: Int,
  requested: Int,
  deferred: Int,
  at_risk_requested: Int,
  at_risk_deferred: Int,
}

pub fn Coverage.of(messages: [List<u8>], missing: BlockSet, recorder: Recorder) -> Coverage {
  replays = messages.map(message => Replay.of(message, recorder))
  ledger =
    Ledger.of(missing, recorder, BlockSet.of(replays.flat_map(replay => replay.blocks.spans)))
  sizes = messages.map(message => message.size).filter(size => size > header_bytes)
  Coverage {
    bytes: if sizes.is_empty() { header_bytes } else { sizes.sum() },
    resent: replays.sum(replay => replay.count) - ledger.requested.size(),
    requested: ledger.requested.size(),
    deferred: ledger.deferred.size(),
    at_risk_requested: ledger.requested.intersection(recorder.at_risk()).size(),
    at_risk_deferred: ledger.deferred.intersection(recorder.at_risk()).size(),
  }
}

// The old encoder knows only slots, so it isn't told of blocks that are already overwritten, or
// left for a later pass. It writes one message at a time, from the gaps and capacity that remain.
pub fn Coverage.of_old_encoder(missing: BlockSet, recorder: Recorder, limits: Limits) -> Coverage {
  var messages = List<List<u8>>()
  var wanted = long_gaps.wanted(missing, recorder, limits.defer_over).intersection(recorder.held())
  var capacity = limits.capacity
  for _ in 0..limits.messages {
    gaps = wanted.spans.map(gap => Run { slot: recorder.slot_of(gap.first), count: gap.size() })
    message = Legacy.encode(gaps, limits.message_bytes, capacity)
    replay = Replay.of(message, recorder)
    wanted = wanted.without(replay.blocks)
    capacity = Size.of(capacity - replay.count) else fail Misread {}
    messages.push(message)
  }

  Coverage.of(messages, missing, recorder)
}
