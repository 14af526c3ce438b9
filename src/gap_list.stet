// Reads and writes gaps, as "1200" or "1200-1260", which includes both ends.
import ./blocks { Block, Span }

pub table Problem | message: LogLine {
  not_a_gap       | "expected a block number, or two with a dash between them"
  backwards       | "the gap ends before it starts"
  not_recorded    | "the gap reaches --next-block, so it hasn't all been recorded"
  bare_return     | "lines have to end in LF or CR LF"
  cut_short       | "the line doesn't end in a newline, so the list may have been cut short"
}

// Returns none for a line that's blank, or only has a comment.
pub fn parse_line(line: [u8], next_block: Block) -> Span? {
  claim if succeeds and result is some(gap) { gap.end <= next_block }

  // Otherwise a comment would hide the gaps on the lines after it.
  if line.trim().has('\r') { fail Problem.bare_return }

  text = line.cut('#').0.trim()
  if text.is_empty() { return none }

  (before, after) = text.cut('-')
  first = parse_block(before, next_block)
  last = parse_block(after else before, next_block)
  if last < first { fail Problem.backwards }
  Span { first, end: last + 1 }
}

fn parse_block(text: [u8], next_block: Block) -> Block {
  number = text.trim().to_u64() else fail Problem.not_a_gap
  block = Block.of(number) else fail Problem.not_recorded
  if block >= next_block { fail Problem.not_recorded }
  block
}

pub fn format(gap: Span) -> Text {
  if gap.size() == 1 { "{gap.first}" } else { "{gap.first}-{gap.end - 1}" }
}
