// Writes a replay request in the format that legacy/replay.h describes.
import ./blocks { BlockSet, Span }
import ./legacy { MessageSize, header_bytes, max_message_bytes }
import ./recorder { Recorder }

const opcode: u8 = 'R'
pub const entry_bytes = 7  // A bitmap's bits come after these.

pub table Kind | tag: u8 {
  range        | 1
  bitmap       | 2
}

// A range replays all of its span, and a bitmap only the blocks in it that are wanted, which are
// the missing ones that aren't left for a later pass.
pub data Entry { kind: Kind, span: Span }

pub spec fn Entry.replays(self, wanted: BlockSet, block: Int) -> Bool {
  @span.has(block) and (@kind is :range or wanted.has(block))
}

pub spec fn Entry.bytes(self) -> Int {
  if @kind is :bitmap { 7 + (@span.size() + 7) / 8 } else { 7 }
}

// The size of the message that has these entries.
pub spec fn size_of(entries: [Entry]) -> Int { 2 + entries.sum(entry => entry.bytes()) }

// The capacity that it takes, which is one for each block that it replays.
pub spec fn Entry.load(self, wanted: BlockSet) -> Int {
  if @kind is :range { @span.size() } else { wanted.count_between(@span.first, @span.end) }
}

pub spec fn load_of(entries: [Entry], wanted: BlockSet) -> Int {
  entries.sum(entry => entry.load(wanted))
}

// Whether the satellite replays a slot when it's sent these entries. This is read off the format's
// description, and shares nothing with the code that writes them.
pub spec fn asks_for(entries: [u8], slots: Int, slot: Int) -> Bool {
  if entries.size < 7 or slots < 1 { return false }
  first = big_endian(entries[1..4])
  count = big_endian(entries[4..7])
  size = if entries[0] == 2 { 7 + (count + 7) / 8 } else { 7 }
  if entries.size < size { return false }

  offset = if slot >= first { slot - first } else { slots - first + slot }
  is_chosen = entries[0] == 1 or (entries[0] == 2 and is_set(entries[7..size], offset))
  (offset < count and is_chosen) or asks_for(entries[size..], slots, slot)
}

spec fn is_set(bits: [u8], index: Int) -> Bool {
  0 <= index < 8 * bits.size and ((bits[index / 8] >> (7 - index % 8)) & 1) == 1
}

pub spec fn lie_within(entries: [Entry], recorder: Recorder) -> Bool {
  every entry in entries {
    recorder.holds(entry.span.first) and recorder.holds(entry.span.end - 1)
  }
}

// How many messages these entries take if each is filled before the next, and the size of the last.
pub spec fn space_for(entries: [Entry], max_bytes: Int) -> (Int, Int) {
  claim result.0 >= 1

  last = entries.last() else return (1, 2)
  (count, size) = space_for(entries[..entries.size - 1], max_bytes)
  if size + last.bytes() <= max_bytes {
    (count, size + last.bytes())
  } else {
    (count + 1, 2 + last.bytes())
  }
}

pub spec fn each_fits(entries: [Entry], max_bytes: Int) -> Bool {
  every entry in entries { 2 + entry.bytes() <= max_bytes }
}

// Returns the entries of each message, using the fewest messages that keep them in order.
pub fn pack(entries: [Entry], max_bytes: MessageSize) -> List<List<Entry>> {
  proved require each_fits(entries, max_bytes)
  claim result.flat_map(batch => batch) == entries
  claim result.size == space_for(entries, max_bytes).0
  claim every batch in result {
    size_of(batch) <= max_bytes and (batch.size > 0 or result.size == 1)
  }

  var full = List<List<Entry>>(), latest = List<Entry>(), size = header_bytes
  for at, entry in entries {
    invariant full.flat_map(batch => batch) + latest == entries[..at]
    invariant (full.size + 1, size) == space_for(entries[..at], max_bytes)
    invariant size == size_of(latest) and size <= max_bytes and (latest.size > 0 or at == 0)
    invariant every batch in full { size_of(batch) <= max_bytes and batch.size > 0 }

    bytes = entry_bytes + if entry.kind is :bitmap { entry.span.size().ceil_div(8) } else { 0 }
    if size + bytes > max_bytes {
      full.push(replace(edit latest, []))
      size = header_bytes
    }

    latest.push(entry)
    size += bytes
  }

  full + [latest]
}

// Returns none if the entries don't fit in the largest message.
pub fn encode(entries: [Entry], wanted: BlockSet, recorder: Recorder) -> List<u8>? {
  proved require lie_within(entries, recorder)
  claim (result is none) == (size_of(entries) > 255)
  claim if result is some(message) { message.size == size_of(entries) }
  claim if result is some(message) {
    message.size >= 2 and message[0] == 'R' and message[1] == message.size
  }

  // Exactly the intended blocks are asked for, wherever the recorder's end falls.
  claim if result is some(message) {
    every block: Int {
      if recorder.holds(block) {
        asks_for(message[2..], recorder.slots, block % recorder.slots)
          == any entry in entries { entry.replays(wanted, block) }
      }
    }
  }

  body = encode_entries(entries, wanted, recorder)
  size = header_bytes + body.size
  if size > max_message_bytes { return none }
  concat([[opcode, u8(size)], body])
}

fn encode_entries(entries: [Entry], wanted: BlockSet, recorder: Recorder) -> List<u8> {
  proved require lie_within(entries, recorder)
  claim result.size == entries.sum(entry => entry.bytes())
  claim every block: Int {
    if recorder.holds(block) {
      asks_for(result, recorder.slots, block % recorder.slots)
        == any entry in entries { entry.replays(wanted, block) }
    }
  }

  entry = entries.first() else return []
  rest = encode_entries(entries[1..], wanted, recorder)
  slot = be24(recorder.slot_of(entry.span.first))
  count = be24(entry.span.size())
  bits = if entry.kind is :bitmap { bitmap_of(entry.span, wanted) } else { [] }
  concat([[entry.kind.tag], slot, count, bits, rest])
}

fn be24(number: Int) -> [u8; 3] {
  require 0 <= number < 1 << 24
  claim big_endian(result) == number

  [u8(number / 65_536), u8(number / 256 % 256), u8(number % 256)]
}

fn bitmap_of(span: Span, wanted: BlockSet) -> List<u8> {
  claim result.size == (span.size() + 7) / 8
  claim every index in 0..span.size() { is_set(result, index) == wanted.has(span.first + index) }

  var bits = List.filled(span.size().ceil_div(8), u8(0))
  for index in 0..span.size() {
    invariant every other in 0..8 * bits.size {
      is_set(bits, other) == (other < index and wanted.has(span.first + other))
    }

    if wanted.contains(span.first + index) { bits[index / 8] |= 0x80 >> (index % 8) }
  }

  bits
}
