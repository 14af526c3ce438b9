// The terms in which claims describe a plan's entries. They're only for claims, and share nothing
// with the code that plans.
import ./blocks { BlockSet }
import ./message { Entry }
import ./recorder { Recorder }

// No two overlap, so no block is replayed twice.
pub spec fn are_in_order(entries: [Entry]) -> Bool {
  every i in 0..entries.size {
    every j in i + 1..entries.size { entries[i].span.end <= entries[j].span.first }
  }
}

// From any block of a range, at most `bridge` good blocks lead up to a missing one in that range.
pub spec fn keeps_to_bridge(entry: Entry, missing: BlockSet, bridge: Int) -> Bool {
  entry.kind is :bitmap or every block in entry.span.first..entry.span.end {
    any next in block..entry.span.end { missing.has(next) and next - block <= bridge }
  }
}

// No range has a block that's left for a later pass. A bitmap may, with its bit clear.
pub spec fn ranges_avoid(entries: [Entry], left: BlockSet) -> Bool {
  every entry in entries {
    entry.kind is :bitmap or every block in entry.span.first..entry.span.end { not left.has(block) }
  }
}

// How many missing blocks at risk these entries request.
pub spec fn at_risk_in(entries: [Entry], missing: BlockSet, recorder: Recorder) -> Int {
  entries.sum(
    entry => missing.count_between(entry.span.first, min(entry.span.end, recorder.first_safe()))
  )
}

// How many missing blocks they request in all.
pub spec fn missing_in(entries: [Entry], missing: BlockSet) -> Int {
  entries.sum(entry => missing.count_between(entry.span.first, entry.span.end))
}
