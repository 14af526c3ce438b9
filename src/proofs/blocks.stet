part of blocks

// The sizes of spans that are apart add up to the number of blocks that they cover.
proof fn sizes_count_blocks(spans: [Span], end: Int) {
  require are_apart(spans), every span in spans { span.end <= end }
  claim spans.sum(span => span.size()) == range_list(0, end).count(block => covers(spans, block))

  if spans.last() is some(last) {
    earlier = spans[..spans.size - 1]
    sizes_count_blocks(earlier, last.first)
    prove range_list(0, last.first).count(block => covers(spans, block))
      == range_list(0, last.first).count(block => covers(earlier, block))
    prove range_list(last.first, last.end).count(block => covers(spans, block)) == last.size()
    prove range_list(last.end, end).count(block => covers(spans, block)) == 0
  }
}

// A set has only one spelling, so `==` compares blocks.
pub proof fn same_blocks_are_equal(a: BlockSet, b: BlockSet) {
  claim if every block: Int { a.has(block) == b.has(block) } { a == b } by {
    same_early_spans(a.spans, b.spans, Int.max_value())
    same_early_spans(b.spans, a.spans, Int.max_value())
  }
}

// Sets that agree up to a block that's in neither have the same spans before it.
proof fn same_early_spans(a: [Span], b: [Span], divide: Int) {
  require are_apart(a), are_apart(b), not covers(a, divide)
  require every block: Int {
    if block <= divide { covers(a, block) == covers(b, block) }
  }

  claim every at, span in a {
    if span.first <= divide { at < b.size and b[at] == span }
  }

  if a.first() is some(ours) and ours.first <= divide {
    prove covers(a, ours.first) and not covers(a, ours.end)
    prove b.size > 0 and covers(b, b[0].first) and not covers(b, b[0].end)

    same_early_spans(a[1..], b[1..], divide)
  }
}
