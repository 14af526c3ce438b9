test "a line has one block, a range or nothing" {
  expect parse_line("7", 100) == Span { first: 7, end: 8 }
  expect parse_line(" 0 - 99\t# a fade", 100) == Span { first: 0, end: 100 }
  expect parse_line(each("", "  ", "# 5-9"), 100) is none
}

test "a bad line says what's wrong" {
  expect parse_line(each("x", "-5", "5-", "1-2-3", "1 2", "+4", "1.5"), 100) fails :not_a_gap
  expect parse_line("9-8", 100) fails :backwards
  expect parse_line(each("100", "5-100", "9223372036854775808"), 100) fails :not_recorded
  expect parse_line("9223372036854775807", Int.max_value()) fails :not_recorded
}

test "a gap reads back as it was written" (gap: Span) {
  expect parse_line(format(gap), gap.end) == gap
}

test "any bytes are read or refused, without a panic" (line: List<u8>, next_block: Block) {
  _ = parse_line(line, next_block) catch _ { none }
}

test "whatever comes before a CR, the gap after it is read or refused" (
  before: List<u8>,
  gap: Span,
) {
  line = concat([each("", "#", "0 #"), before, "\r{format(gap)}"])
  found = parse_line(line, Int.max_value()) catch _ { return }
  expect found is some(span) and span.first <= gap.first and gap.end <= span.end
}
