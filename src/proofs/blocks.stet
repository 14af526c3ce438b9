part of blocks

// The sizes of spans that are apart add up to the number of blocks that they cover.
proof fn sizes_count_blocks(spans: [Span], end: Int) {
  require are_apart(spans), every span in spans { span.end <= end }
  claim spans.sum(span => span.size()) == range_list(0, end).count(block => covers(spans, block))

  if spans.last() is some(last) {
    earlier = spans[..spans.size - 1]
    sizes_count_blocks(earlier, last.first)
    prove range_list(0, last.first).count(block => covers(spans, block))
      == range_list(0, last.first).count(block => covers(earlier, block))
    prove range_list(last.first, last.end).count(block => covers(spans, block)) == last.size()
    prove range_list(last.end, end).count(block => covers(spans, block)) == 0
  }
}

// A set has only one spelling, so `==` compares blocks.
pub proof fn same_blocks_are_equal(a: BlockSet, b: BlockSet) {
  claim if every block: Int { a.has(block) == b.has(block) } { a == b } by {
    same_cover(a.spans, b.spans)
  }
}

proof fn same_cover(a: [Span], b: [Span]) {
  require are_apart(a), are_apart(b)
  require every block: Int { covers(a, block) == covers(b, block) }
  claim a == b

  if a.first() is some(ours) { prove covers(a, ours.first) and not covers(a, ours.end) }
  if b.first() is some(theirs) { prove covers(b, theirs.first) and not covers(b, theirs.end) }
  if a.size > 0 and b.size > 0 {
    prove a[0] == b[0]
    prove every block: Int {
      covers(a[1..], block) == (covers(a, block) and block > a[0].end)
    }

    prove every block: Int {
      covers(b[1..], block) == (covers(b, block) and block > b[0].end)
    }

    same_cover(a[1..], b[1..])
  }
}
