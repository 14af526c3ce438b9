// How much of the missing data a message recovers. Both encoders are measured in the same way, by
// what the old decoder reads in their bytes.
import ./blocks { BlockSet }
import ./ledger { Ledger }
import ./legacy { Legacy, Run }
import ./planner { Limits }
import ./recorder { Recorder }
import ./replay { Replay }

// Apart from `bytes`, these count blocks.
pub data Coverage {
  bytes: Int,
  resent: Int,
  requested: Int,
  deferred: Int,
  at_risk_requested: Int,
  at_risk_deferred: Int,
}

pub fn Coverage.of(message: [u8], missing: BlockSet, recorder: Recorder) -> Coverage {
  replay = Replay.of(message, recorder)
  ledger = Ledger.of(missing, recorder, replay.blocks)
  Coverage {
    bytes: message.size,
    resent: replay.count - ledger.requested.size(),
    requested: ledger.requested.size(),
    deferred: ledger.deferred.size(),
    at_risk_requested: ledger.requested.intersection(recorder.at_risk()).size(),
    at_risk_deferred: ledger.deferred.intersection(recorder.at_risk()).size(),
  }
}

// The old encoder knows only slots, so it isn't told of blocks that are already overwritten.
pub fn Coverage.of_old_encoder(missing: BlockSet, recorder: Recorder, limits: Limits) -> Coverage {
  gaps = missing.intersection(recorder.held()).spans
    .map(gap => { Run { slot: recorder.slot_of(gap.first), count: gap.size() } })

  Coverage.of(Legacy.encode(gaps, limits.message_bytes, limits.capacity), missing, recorder)
}
