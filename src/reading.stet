// What an operator or a script takes the output to say. It's only for claims, and shares nothing
// with the code that prints.
import codec
import ./blocks { BlockSet }
import ./message
import ./planner { Limits }
import ./recorder { Recorder }

// In "deferred 5-9 # at risk", the value is "5-9", and the comment is " # at risk".
pub spec data Line { word: List<u8>, value: List<u8>, comment: List<u8> }

// Reads as far as the blank line that comes before the comparison.
pub spec fn lines_in(text: [u8]) -> [Line] {
  (line, some(rest)) = text.cut('\n') else return []
  (word, some(after)) = line.cut(' ') else return []
  value = after.cut(' ').0
  [Line { word, value, comment: after[value.size..] }] + lines_in(rest)
}

// Whether a gap such as "7" or "5-9" has this block in it.
pub spec fn names(gap: [u8], block: Int) -> Bool {
  (first, last) = gap.cut('-')
  value_of_digits(first, 10) <= block <= value_of_digits(last else first, 10)
}

// The word and the comment of each line that says what becomes of a block.
pub spec fn fates(lines: [Line], block: Int) -> [[u8]] {
  lines
    .filter(line => is_fate(line.word) and names(line.value, block))
    .map(line => line.word + line.comment)
}

pub spec fn is_fate(word: [u8]) -> Bool {
  word != "message" and word != "range" and word != "bitmap"
}

// Whether the satellite replays a block when it's sent this message.
pub spec fn is_sent(bytes: [u8], recorder: Recorder, block: Int) -> Bool {
  bytes.size >= 2
    and recorder.holds(block)
    and message.asks_for(bytes[2..], recorder.slots, block % recorder.slots)
}

// A missing block has exactly one line, and a good one has a line only if it's resent.
pub spec fn true_fates(bytes: [u8], missing: BlockSet, recorder: Recorder, block: Int) -> [[u8]] {
  sent = is_sent(bytes, recorder, block)
  if not missing.has(block) {
    return if sent { ["resent"] } else { [] }
  }

  if sent { return ["requested"] }
  if block + recorder.slots < recorder.next_block { return ["overwritten"] }
  if block + recorder.slots < recorder.next_block + recorder.incoming {
    return ["deferred # at risk"]
  }

  ["deferred"]
}

// The output begins with its one message, which keeps to both limits, and the lines after it tell
// the truth about every block.
pub spec fn is_right(output: [u8], missing: BlockSet, recorder: Recorder, limits: Limits) -> Bool {
  lines = lines_in(output)
  first = lines.first() else return false
  bytes = codec.hex_decoded(first.value) else return false
  first.word == "message"
    and every line in lines[1..] { line.word != "message" }
    and 2 <= bytes.size <= limits.message_bytes
    and bytes[0] == 'R'
    and bytes[1] == bytes.size
    and range_list(0, Int.max_value()).count(block => is_sent(bytes, recorder, block))
      <= limits.capacity
    and every block: Int {
      fates(lines, block) == true_fates(bytes, missing, recorder, block)
    }
}
