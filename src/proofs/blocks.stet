part of blocks

// The sizes of spans that are apart add up to the number of blocks that they cover.
proof fn sizes_count_blocks(spans: [Span], end: Int) {
  require are_apart(spans), every span in spans { span.end <= end }
  claim spans.sum(span => span.size()) == range_list(0, end).count(block => covers(spans, block))

  if spans.last() is some(last) {
    earlier = spans[..spans.size - 1]
    sizes_count_blocks(earlier, last.first)
    prove range_list(0, last.first).count(block => covers(spans, block))
      == range_list(0, last.first).count(block => covers(earlier, block))
    prove range_list(last.first, last.end).count(block => covers(spans, block)) == last.size()
    prove range_list(last.end, end).count(block => covers(spans, block)) == 0
  }
}
