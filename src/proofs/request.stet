part of request

// Entries replay no more blocks than the planner has counted for them.
proof fn load_bounds_blocks(entries: [Entry], wanted: BlockSet, end: Int) {
  require every entry in entries { entry.span.end <= end }
  claim range_list(0, end).count(block => is_replayed(entries, wanted, block))
    <= message.load_of(entries, wanted)

  if entries.last() is some(last) {
    earlier = entries[..entries.size - 1]
    load_bounds_blocks(earlier, wanted, end)
    load_counts_blocks(last, wanted, end)
  }
}

proof fn load_counts_blocks(entry: Entry, wanted: BlockSet, end: Int) {
  require entry.span.end <= end
  claim range_list(0, end).count(block => entry.replays(wanted, block)) == entry.load(wanted)

  prove range_list(0, entry.span.first).count(block => entry.replays(wanted, block)) == 0
  prove range_list(entry.span.first, entry.span.end).count(block => entry.replays(wanted, block))
    == entry.load(wanted)
  prove range_list(entry.span.end, end).count(block => entry.replays(wanted, block)) == 0
}

spec fn Proposal.load(self) -> Int { @intended.count_between(0, Int.max_value()) }

// Its bytes are a whole message, which asks for just the blocks that its entries replay.
spec fn Proposal.is_true(self, wanted: BlockSet, recorder: Recorder) -> Bool {
  @bytes.size == message.size_of(@entries)
    and @bytes.size >= 2 + @entries.size
    and @bytes[0] == 'R'
    and @bytes[1] == @bytes.size
    and every block: Int {
      @intended.has(block) == is_replayed(@entries, wanted, block)
        and @intended.has(block)
          == (recorder.holds(block)
            and message.asks_for(@bytes[2..], recorder.slots, block % recorder.slots))
    }
}

spec fn Message.is_from(self, proposal: Proposal) -> Bool {
  @entries == proposal.entries
    and @bytes == proposal.bytes
    and @replay.blocks == proposal.intended
    and @replay.count == proposal.load()
}

// What's true of a plan's entries stays true when they're shared out among messages.
proof fn batches_follow_plan(batches: [List<Entry>], planned: [Entry], wanted: BlockSet) {
  require batches.flat_map(batch => batch) == planned, are_in_order(planned)
  claim batches.sum(batch => message.load_of(batch, wanted)) == message.load_of(planned, wanted)
  claim every batch in batches {
    every entry in batch { planned.has(entry) }
  }

  claim every i in 0..batches.size {
    every j in i + 1..batches.size { are_before(batches[i], batches[j]) }
  }

  if batches.last() is some(last) {
    earlier = batches[..batches.size - 1]
    batches_follow_plan(earlier, earlier.flat_map(batch => batch), wanted)
  }
}

// Together, messages replay no more blocks than the sum of their counts.
proof fn counts_bound_blocks(messages: [Message]) {
  require every sent in messages {
    sent.replay.count == sent.replay.blocks.count_between(0, Int.max_value())
  }

  claim range_list(0, Int.max_value()).count(block => is_in_any(messages, block))
    <= messages.sum(sent => sent.replay.count)

  if messages.size > 0 { counts_bound_blocks(messages[..messages.size - 1]) }
}

spec fn is_in_any(messages: [Message], block: Int) -> Bool {
  any sent in messages { sent.replay.blocks.has(block) }
}
