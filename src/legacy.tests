// These tests call the real C code, in its sandbox.
import codec

fn from_hex(text: Str) -> List<u8> {
  codec.from_hex(text.replace(" ", "")) else panic("a test's message is written in hex")
}

// Returns the slot and the count of each run, for a recorder of 1,000 slots.
fn decode(hex: Str) -> List<(Int, Int)> {
  Legacy.decode(from_hex(hex), 1000).map(run => (Int(run.slot), Int(run.count)))
}

test "a header alone replays nothing" { expect decode("5202").is_empty() }

test "ranges and bitmaps are replayed in the message's order" {
  expect decode("5212 02 000064 00000a b1c0 01 000005 000003")
    == [(100, 1), (102, 2), (107, 3), (5, 3)]
}

test "an entry that passes the recorder's end carries on at slot 0" {
  expect decode("5209 01 0003e6 000002") == [(998, 2)]
  expect decode("5209 01 0003e6 000005") == [(998, 2), (0, 3)]
  expect decode("5209 01 0003e7 0003e8") == [(999, 1), (0, 999)]
  expect decode("520a 02 0003e5 000008 b9") == [(997, 1), (999, 1), (0, 2), (4, 1)]
}

test "the largest recorder uses all three bytes of a number" {
  expect Legacy.decode(from_hex("5209 01 fffffe ffffff"), max_slots)
    == [Run { slot: max_slots - 1, count: 1 }, Run { slot: 0, count: max_slots - 1 }]
}

test "a bad header is refused" {
  expect decode(each("", "52", "5302", "5203", "5202 00")) fails Malformed { offset: 0 }
}

test "a bad entry is refused, with its place" {
  entry = each(
    "01 000005 0000",       // cut short
    "03 000005 000001",     // an unknown kind
    "01 0003e8 000001",     // a slot that doesn't exist
    "01 000005 000000",     // no slots
    "01 000005 0003e9",     // more than the whole ring
    "02 000005 000009 ff",  // too few bits
    "02 000005 000007 01",  // a padding bit that's set
  )
  size = 9 + from_hex(entry).size
  expect decode("52{size.hex(2)} 01 000000 000001 {entry}") fails Malformed { offset: 9 }
}

test "a damaged message is refused, or stays inside the recorder" (position: u8, byte: u8) {
  var message = from_hex("5212 02 0003e5 00000a b1c0 01 0003e6 000003")
  message[Int(position) % message.size] = byte
  runs = Legacy.decode(message, 1000) catch _ { return }
  expect runs.all(run => run.slot + run.count <= 1000)
}

const three_gaps = [
  Run { slot: 998, count: 5 },
  Run { slot: 300, count: 1 },
  Run { slot: 20, count: 10 },
]

test "the encoder writes a range for each gap, lowest slot first" {
  expect Legacy.encode(three_gaps, 23, 16)
    == from_hex("5217 01 000014 00000a 01 00012c 000001 01 0003e6 000005")
  expect Legacy.encode([], 255, 100) == from_hex("5202")
}

test "the encoder stops when the message is full" {
  expect Legacy.encode(three_gaps, 15, 100) == from_hex("5209 01 000014 00000a")
  expect Legacy.encode(three_gaps, 2, 100) == from_hex("5202")
}

test "the encoder cuts its last range to the capacity" {
  expect Legacy.encode(three_gaps, 255, 4) == from_hex("5209 01 000014 000004")
  expect Legacy.encode(three_gaps, 255, 0) == from_hex("5202")
}

test "what the encoder writes can be decoded, and keeps to both limits" (
  gaps: List<Run>,
  max_bytes: MessageSize,
  capacity: Size,
) {
  message = Legacy.encode(gaps, max_bytes, capacity)
  expect message.size <= max_bytes
  expect Legacy.decode(message, max_slots).sum(run => Int(run.count)) <= capacity
}
