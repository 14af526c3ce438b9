// A request that's fit to send. The planner is proved to keep to the limits. Nothing is proved
// about the old decoder, so its answer is checked here, and no Request can skip that check.
part proofs/request

import ./blocks { BlockSet, Span, covers }
import ./ledger { Ledger }
import ./limits { Limits }
import ./long_gaps
import ./message { Entry }
import ./plan_terms { are_in_order, keeps_to_bridge }
import ./planner
import ./recorder { Recorder }
import ./replay { Misread, Replay }

pub type Message {
  pub readonly entries: List<Entry>,
  pub readonly bytes: List<u8>,
  pub readonly replay: Replay,  // what the old decoder reads in this message alone
}

pub type Request {
  pub readonly limits: Limits,
  pub readonly messages: List<Message>,
  pub readonly wanted: BlockSet,  // the missing blocks that aren't left for a later pass
  pub readonly replayed: BlockSet,
  pub readonly ledger: Ledger,
}
  claim 1 <= @messages.size <= @limits.messages
  claim every sent in @messages { sent.bytes.size <= @limits.message_bytes }
  claim @messages.sum(sent => sent.replay.count) <= @limits.capacity
  claim @replayed.size() <= @limits.capacity
  claim every sent in @messages {
    every entry in sent.entries { keeps_to_bridge(entry, @ledger.missing, @limits.bridge) }
  }

  // The old decoder finds exactly the blocks that each message's entries were meant to replay.
  claim every sent in @messages {
    every block: Int {
      sent.replay.blocks.has(block) == is_replayed(sent.entries, @wanted, block)
    }
  }

  claim every block: Int {
    @replayed.has(block) == any sent in @messages { sent.replay.blocks.has(block) }
  }

  // The messages go oldest first, so no block is in two of them.
  claim every i in 0..@messages.size {
    every j in i + 1..@messages.size { are_before(@messages[i].entries, @messages[j].entries) }
  }

  // No block is called requested unless it will come, and none that will come is put off.
  claim every block: Int {
    @ledger.requested.has(block) == (@ledger.missing.has(block) and @replayed.has(block))
  }

pub spec fn is_replayed(entries: [Entry], wanted: BlockSet, block: Int) -> Bool {
  any entry in entries { entry.replays(wanted, block) }
}

pub spec fn are_before(earlier: [Entry], later: [Entry]) -> Bool {
  every ours in earlier {
    every theirs in later { ours.span.end <= theirs.span.first }
  }
}

// What Ledger.of and message.encode promise is true of this request and this recorder, and nothing
// that's left for a later pass is replayed.
pub spec fn Request.suits(self, recorder: Recorder) -> Bool {
  every sent in @messages {
    is_faithful(sent.replay, sent.bytes, recorder)
      and sent.bytes[0] == 'R'
      and sent.bytes[1] == sent.bytes.size
      and (sent.bytes.size > 2 or @messages.size == 1)
  }
    and every block: Int {
      @ledger.overwritten.has(block)
        == (@ledger.missing.has(block) and block + recorder.slots < recorder.next_block)
    }
    and spares_long_gaps(@replayed, @ledger.missing, recorder, @limits)
}

spec fn spares_long_gaps(
  replayed: BlockSet,
  missing: BlockSet,
  recorder: Recorder,
  limits: Limits,
) -> Bool {
  every block: Int {
    if replayed.has(block) {
      not long_gaps.is_left(missing, recorder, limits.defer_over, block)
    }
  }
}

// The old decoder read what the format's description says, and each block just once.
spec fn is_faithful(replay: Replay, bytes: [u8], recorder: Recorder) -> Bool {
  bytes.size >= 2 and replay.count == replay.blocks.size() and every block: Int {
    replay.blocks.has(block)
      == (recorder.holds(block)
        and message.asks_for(bytes[2..], recorder.slots, block % recorder.slots))
  }
}

pub fn Request.write(missing: BlockSet, recorder: Recorder, limits: Limits) -> Request {
  // It fails only if the old decoder refuses a message, or misreads it.
  claim if fails {
    Replay.of failed _
      or any Replay.of(decoded, ring) returned replay { not is_faithful(replay, decoded, ring) }
  }

  claim if succeeds { result.limits == limits and result.ledger.missing == missing }
  claim if succeeds {
    result.wanted == long_gaps.wanted(missing, recorder, limits.defer_over)
  }

  claim if succeeds {
    every sent in result.messages {
      any Replay.of(decoded, ring) returned replay {
        decoded == sent.bytes and ring == recorder and replay == sent.replay
      }
    }
  }

  claim if succeeds { result.suits(recorder) }

  proposals = propose(missing, recorder, limits)
  var messages = List<Message>(), spans = List<Span>()
  for at, proposal in proposals {
    invariant messages.size == at and every i in 0..at { messages[i].is_from(proposals[i]) }
    invariant every block: Int {
      covers(spans, block) == any sent in messages { sent.replay.blocks.has(block) }
    }

    sent = proposal.checked(recorder)
    spans.extend(sent.replay.blocks.spans)
    messages.push(sent)
  }

  replayed = BlockSet.of(spans)
  prove messages.sum(sent => sent.replay.count) == proposals.sum(proposal => proposal.load())
  proof counts_bound_blocks(messages)
  wanted = long_gaps.wanted(missing, recorder, limits.defer_over)
  Request { limits, messages, wanted, replayed, ledger: Ledger.of(missing, recorder, replayed) }
}

// A message that the old decoder has yet to read.
data Proposal { entries: List<Entry>, bytes: List<u8>, intended: BlockSet }

fn propose(missing: BlockSet, recorder: Recorder, limits: Limits) -> List<Proposal> {
  // Every pass gets its messages. The only recursion is over a message's entries, and 255 bytes
  // hold at most 36.
  claim never panics except ["deep recursion"]
  claim terminates
  claim 1 <= result.size <= limits.messages
  claim result.sum(proposal => proposal.load()) <= limits.capacity
  claim every proposal in result {
    proposal.is_true(long_gaps.wanted(missing, recorder, limits.defer_over), recorder)
      and spares_long_gaps(proposal.intended, missing, recorder, limits)
      and proposal.bytes.size <= limits.message_bytes
      and (proposal.bytes.size > 2 or result.size == 1)
      and every entry in proposal.entries { keeps_to_bridge(entry, missing, limits.bridge) }
  }

  claim every i in 0..result.size {
    every j in i + 1..result.size { are_before(result[i].entries, result[j].entries) }
  }

  planned = planner.plan(missing, recorder, limits)
  wanted = long_gaps.wanted(missing, recorder, limits.defer_over)
  batches = message.pack(planned, limits.message_bytes)
  proof batches_follow_plan(batches, planned, wanted)
  var proposals = List<Proposal>()
  for at, entries in batches {
    invariant proposals.size == at and every i in 0..at {
      proposals[i].entries == batches[i] and proposals[i].is_true(wanted, recorder)
    }

    invariant proposals.sum(proposal => proposal.load())
      <= batches[..at].sum(batch => message.load_of(batch, wanted))

    proposals.push(Proposal.of(entries, wanted, recorder))
  }

  proposals
}

fn Proposal.of(entries: [Entry], wanted: BlockSet, recorder: Recorder) -> Proposal {
  proved require message.lie_within(entries, recorder) and message.size_of(entries) <= 255
  claim result.entries == entries and result.is_true(wanted, recorder)
  claim result.load() <= message.load_of(entries, wanted)

  bytes = message.encode(entries, wanted, recorder) else never
  proof load_bounds_blocks(entries, wanted, Int.max_value())
  Proposal { entries, bytes, intended: intended_blocks(entries, wanted) }
}

fn Proposal.checked(self, recorder: Recorder) -> Message {
  replay = Replay.of(@bytes, recorder)
  proof blocks.same_blocks_are_equal(replay.blocks, @intended)
  if replay.blocks != @intended or replay.count != @intended.size() { fail Misread {} }
  Message { entries: @entries, bytes: @bytes, replay }
}

fn intended_blocks(entries: [Entry], wanted: BlockSet) -> BlockSet {
  claim every block: Int {
    result.has(block) == any entry in entries { entry.replays(wanted, block) }
  }

  var spans = List<Span>()
  for at, entry in entries {
    invariant every block: Int {
      covers(spans, block) == any done in entries[..at] { done.replays(wanted, block) }
    }

    match entry.kind {
      :range => spans.push(entry.span)
      :bitmap => spans.extend(wanted.intersection(BlockSet.of([entry.span])).spans)
    }
  }

  BlockSet.of(spans)
}
