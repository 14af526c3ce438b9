// Works out the command's whole output from its input and the messages that it printed, block by
// block. It uses none of the program's code, in Stet or in C.
import codec
import random
import ./helpers { numbers }

// The options and the gaps that the command is given.
pub data Invocation {
  slots: Int,
  next_block: Int,
  incoming: Int,
  messages: Int,
  message_bytes: Int,
  capacity: Int,
  bridge: Int,
  defer_over: Int? = none,
  gaps: List<(Int, Int)>,  // the first and last block of each, in any order
}

// The recorder may be new, or may have wrapped a few times, or as often as an Int allows.
pub fn random_invocation(seed: u64) -> Invocation {
  var rng = random.new(seed)
  slots = 1 + rng.below(if rng.below(4) == 0 { 12 } else { 600 })
  next_block = if rng.below(8) == 0 { Int.max_value() } else { 1 + rng.below(4 * slots) }
  longest_gap = 1 + rng.below(30)
  Invocation {
    slots,
    next_block,
    incoming: rng.below(slots + 5),
    messages: 1,
    message_bytes: 2 + rng.below(if rng.below(8) == 0 { 254 } else { 40 }),
    capacity: rng.below(slots + 1),
    bridge: rng.below(20),
    gaps: List.filled_by(rng.below(40), _ => {
      last = next_block - 1 - rng.below(min(slots + 40, next_block))
      (max(last - rng.below(longest_gap), 0), last)
    }),
  }
}

pub fn Invocation.options(self) -> Text {
  defer_over = if @defer_over is some(longest) { " --defer-over {longest}" } else { "" }
  "--slots {@slots} --next-block {@next_block} --incoming {@incoming} --messages {@messages} "
    + "--message-bytes {@message_bytes} --capacity {@capacity} --bridge {@bridge}{defer_over}"
}

pub fn Invocation.input(self) -> Text {
  @gaps.map(((first, last)) => "{spelled(first, last)}\n").join("")
}

fn Invocation.missing(self) -> List<Int> {
  Set.of(@gaps.flat_map(((first, last)) => numbers(first, last + 1))).keys().sorted()
}

fn Invocation.holds(self, block: Int) -> Bool { @next_block - block <= @slots }

fn Invocation.is_at_risk(self, block: Int) -> Bool { @next_block - block + @incoming > @slots }

fn Invocation.left_for_later(self) -> List<Int> {
  longest = @defer_over else return []
  runs_of(@missing().filter(block => @holds(block)))
    .filter(run => run.size > longest)
    .flat_map(run => run.filter(block => not @is_at_risk(block)))
}

fn Invocation.block_in(self, slot: Int) -> Int {
  @next_block - 1 - (@next_block - 1 - slot).floor_mod(@slots)
}

pub fn spelled(first: Int, last: Int) -> Text {
  if first == last { "{first}" } else { "{first}-{last}" }
}

fn runs_of(blocks: [Int]) -> List<List<Int>> {
  var runs = List<List<Int>>()
  for at, block in blocks {
    if at == 0 or blocks[at - 1] != block - 1 { runs.push([]) }
    runs[runs.size - 1].push(block)
  }

  runs
}

fn lines_of(word: Str, blocks: [Int], comment: Str = "") -> Text {
  runs_of(blocks).map(run => "{word} {spelled(run[0], run[run.size - 1])}{comment}\n").join("")
}

// Returns a line for each entry of a message, and the blocks that the satellite would send for it.
fn Invocation.read_message(self, message: [u8]) -> (Text, List<Int>) {
  expect message[0] == 'R' and message[1] == message.size
  var lines = "", sent = List<Int>(), rest = message[2..]
  while not rest.is_empty() {
    slot = Int(rest[1]) * 65_536 + Int(rest[2]) * 256 + rest[3]
    count = Int(rest[4]) * 65_536 + Int(rest[5]) * 256 + rest[6]
    kind = ["range", "bitmap"][rest[0] - 1]
    for at in 0..count {
      if kind == "range" or (rest[7 + at / 8] & (0x80 >> (at % 8))) != 0 {
        sent.push(@block_in((slot + at) % @slots))
      }
    }

    last = (slot + count - 1) % @slots
    place = if count == 1 { "slot {slot}" } else { "slots {slot} to {last}" }
    lines.add("{kind} {spelled(@block_in(slot), @block_in(last))} # {place}\n")
    rest = rest[if kind == "range" { 7 } else { 7 + count.ceil_div(8) }..]
  }

  (lines, sent)
}

// Returns the size of the old encoder's messages, and the blocks that they ask for.
fn Invocation.old_request(self) -> (Int, List<Int>) {
  per_message = (@message_bytes - 2) / 7
  left = @left_for_later()
  wanted = @missing().filter(block => @holds(block) and not left.has(block))
  var ranges = 0, sent = List<Int>()
  for run in runs_of(wanted).sorted_by(run => run[0] % @slots) {
    if ranges == @messages * per_message or sent.size == @capacity { break }
    ranges += 1
    sent.extend(run.first_items(@capacity - sent.size))
  }

  headers = if ranges == 0 { 1 } else { ranges.ceil_div(per_message) }
  (2 * headers + 7 * ranges, sent)
}

fn Invocation.row(self, encoder: Str, bytes: Int, sent: [Int]) -> Text {
  held = @missing().filter(block => @holds(block))
  at_risk = held.filter(block => @is_at_risk(block))
  resent = sent.count(block => not held.has(block))
  "{encoder} {bytes} {resent} {share_of(held, sent)} {share_of(at_risk, sent)}"
}

fn share_of(blocks: [Int], sent: [Int]) -> Text {
  if blocks.is_empty() { return "0/0 -" }
  count = blocks.count(block => sent.has(block))
  "{count}/{blocks.size} {100 * count / blocks.size}.{1000 * count / blocks.size % 10}%"
}

pub fn check_output(given: Invocation, output: Str) {
  in_hex = output.lines().filter_map(line => line.strip_prefix("message "))
  var listing = "", sent = List<Int>(), bytes = 0
  for hex in in_hex {
    message = codec.from_hex(hex) else panic("the message isn't in hex")
    (entries, blocks) = given.read_message(message)
    expect message.size <= given.message_bytes and (blocks.size > 0 or in_hex.size == 1)
    listing.add("message {hex}\n{entries}")
    sent.extend(blocks)
    bytes += message.size
  }

  expect 1 <= in_hex.size <= given.messages and sent.size <= given.capacity
  expect sent.is_sorted() and Set.of(sent).size == sent.size
  expect not given.left_for_later().any(block => sent.has(block))

  missing = given.missing()
  resent = sent.filter(block => not missing.has(block))
  deferred = missing.filter(block => given.holds(block) and not sent.has(block))
  expect runs_of(resent).all(run => run.size <= given.bridge)

  (account, comparison) = output.cut_text("\n\n")
  expect "{account}\n"
    == listing
      + lines_of("requested", sent.filter(block => missing.has(block)))
      + lines_of("resent", resent)
      + lines_of("deferred", deferred.filter(block => given.is_at_risk(block)), " # at risk")
      + lines_of("deferred", deferred.filter(block => not given.is_at_risk(block)))
      + lines_of("overwritten", missing.filter(block => not given.holds(block)))

  (old_bytes, old_sent) = given.old_request()
  expect (comparison else "").lines()[1..].map(row => row.words().list().join(" "))
    == [given.row("new", bytes, sent), given.row("old", old_bytes, old_sent)]
}
