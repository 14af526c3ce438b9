part of request

// Entries replay no more blocks than the planner has counted for them.
proof fn load_bounds_blocks(entries: [Entry], missing: BlockSet, end: Int) {
  require every entry in entries { entry.span.end <= end }
  claim range_list(0, end).count(block => is_replayed(entries, missing, block))
    <= message.load_of(entries, missing)

  if entries.last() is some(last) {
    earlier = entries[..entries.size - 1]
    load_bounds_blocks(earlier, missing, end)
    load_counts_blocks(last, missing, end)
  }
}

proof fn load_counts_blocks(entry: Entry, missing: BlockSet, end: Int) {
  require entry.span.end <= end
  claim range_list(0, end).count(block => entry.replays(missing, block)) == entry.load(missing)

  prove range_list(0, entry.span.first).count(block => entry.replays(missing, block)) == 0
  prove range_list(entry.span.first, entry.span.end).count(block => entry.replays(missing, block))
    == entry.load(missing)
  prove range_list(entry.span.end, end).count(block => entry.replays(missing, block)) == 0
}
