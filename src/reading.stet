// What an operator or a script takes the output to say. It's only for claims, and shares nothing
// with the code that prints.
import codec
import ./blocks { BlockSet }
import ./limits { Limits }
import ./long_gaps
import ./message
import ./recorder { Recorder }

// In "deferred 5-9 # at risk", the value is "5-9", and the comment is " # at risk".
pub spec data Line { word: List<u8>, value: List<u8>, comment: List<u8> }

// Reads as far as the blank line that comes before the comparison.
pub spec fn lines_in(text: [u8]) -> [Line] {
  (line, some(rest)) = text.cut('\n') else return []
  (word, some(after)) = line.cut(' ') else return []
  value = after.cut(' ').0
  [Line { word, value, comment: after[value.size..] }] + lines_in(rest)
}

// Whether a gap such as "7" or "5-9" has this block in it.
pub spec fn names(gap: [u8], block: Int) -> Bool {
  (first, last) = gap.cut('-')
  value_of_digits(first, 10) <= block <= value_of_digits(last else first, 10)
}

// The word and the comment of each line that says what becomes of a block.
pub spec fn fates(lines: [Line], block: Int) -> [[u8]] {
  lines
    .filter(line => is_fate(line.word) and names(line.value, block))
    .map(line => line.word + line.comment)
}

pub spec fn is_fate(word: [u8]) -> Bool {
  word != "message" and word != "range" and word != "bitmap"
}

// A line that isn't in hex gives no bytes, which is too few for a message.
pub spec fn messages_in(lines: [Line]) -> [[u8]] {
  lines.filter(line => line.word == "message").map(line => codec.hex_decoded(line.value) else [])
}

// Whether the satellite replays a block when it's sent this message.
pub spec fn is_sent(bytes: [u8], recorder: Recorder, block: Int) -> Bool {
  bytes.size >= 2
    and recorder.holds(block)
    and message.asks_for(bytes[2..], recorder.slots, block % recorder.slots)
}

pub spec fn is_sent_by_any(messages: [[u8]], recorder: Recorder, block: Int) -> Bool {
  any bytes in messages { is_sent(bytes, recorder, block) }
}

// A missing block has exactly one line, and a good one has a line only if it's resent.
pub spec fn true_fates(
  messages: [[u8]],
  missing: BlockSet,
  recorder: Recorder,
  block: Int,
) -> [[u8]] {
  sent = is_sent_by_any(messages, recorder, block)
  if not missing.has(block) {
    return if sent { ["resent"] } else { [] }
  }

  if sent { return ["requested"] }
  if block + recorder.slots < recorder.next_block { return ["overwritten"] }
  if block + recorder.slots < recorder.next_block + recorder.incoming {
    return ["deferred # at risk"]
  }

  ["deferred"]
}

// Every block of a message is older than every block of a later one.
pub spec fn go_oldest_first(messages: [[u8]], recorder: Recorder) -> Bool {
  every i in 0..messages.size {
    every j in i + 1..messages.size {
      every ours: Int {
        every theirs: Int {
          if is_sent(messages[i], recorder, ours) and is_sent(messages[j], recorder, theirs) {
            ours < theirs
          }
        }
      }
    }
  }
}

// Each message is whole and fits, and only one that's alone may be a bare header.
pub spec fn are_fit_to_send(messages: [[u8]], limits: Limits) -> Bool {
  messages.size <= limits.messages and every bytes in messages {
    2 <= bytes.size <= limits.message_bytes
      and bytes[0] == 'R'
      and bytes[1] == bytes.size
      and (bytes.size > 2 or messages.size == 1)
  }
}

// The output begins with a message. Its messages keep to the limits, go oldest first and ask for
// nothing that's left for a later pass, and its other lines tell the truth about every block.
pub spec fn is_right(output: [u8], missing: BlockSet, recorder: Recorder, limits: Limits) -> Bool {
  lines = lines_in(output)
  messages = messages_in(lines)
  first = lines.first() else return false
  first.word == "message"
    and are_fit_to_send(messages, limits)
    and go_oldest_first(messages, recorder)
    and range_list(0, Int.max_value()).count(block => is_sent_by_any(messages, recorder, block))
      <= limits.capacity
    and every block: Int {
      if long_gaps.is_left(missing, recorder, limits.defer_over, block) {
        not is_sent_by_any(messages, recorder, block)
      }
    }
    and every block: Int {
      fates(lines, block) == true_fates(messages, missing, recorder, block)
    }
}
