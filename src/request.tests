import codec
import ./helpers { numbers, numbers_in, set_of }
import ./legacy { Legacy, Malformed, Run, SlotCount }

fn across_the_end() -> Request {
  Request.write(
    BlockSet.between(1998, 2003),
    Recorder { slots: 1000, next_block: 2500, incoming: 0 },
    Limits { message_bytes: 64, capacity: 100 },
  )
}

test "a gap across the recorder's end is requested by one range" {
  request = across_the_end()
  expect request.messages.map(sent => codec.hex(sent.bytes)) == ["5209010003e6000005"]
  expect numbers_in(request.ledger.requested) == numbers(1998, 2003)
}

test "a request that the decoder misreads is refused" {
  before_end = Run { slot: 998, count: 2 }
  after_end = Run { slot: 0, count: 3 }
  readings: List<List<Run>> = [
    [before_end],                             // stops at the end
    [Run { slot: 998, count: 5 }],            // runs off the end
    [before_end, Run { slot: 1, count: 3 }],  // skips slot 0
    [before_end, after_end, after_end],       // sends some twice
  ]

  Legacy.decode.answer_next(readings[each(0..4)])
  expect across_the_end() fails Misread {}
}

test "each message is checked alone, even if together they're read as the right blocks" {
  older = Run { slot: 600, count: 5 }
  newer = Run { slot: 700, count: 5 }
  readings: List<(List<Run>, List<Run>)> = [
    ([older], []),
    ([older], [older, newer]),
    ([newer], [older]),
    ([older, newer], []),
  ]

  (first, second) = readings[each(0..4)]
  Legacy.decode.answer_next(first)
  if first == [older] { Legacy.decode.answer_next(second) }
  expect Request.write(
    set_of(numbers(1600, 1605) + numbers(1700, 1705)),
    Recorder { slots: 1000, next_block: 2500, incoming: 0 },
    Limits { messages: 2, message_bytes: 9, capacity: 100 },
  ) fails Misread {}
}

type RefusingDecoder {}

RefusingDecoder is Legacy {
  forward encode

  fn decode(self, _message: [u8], _slots: SlotCount) -> List<Run> { fail Malformed { offset: 2 } }
}

test "a request that the decoder can't read is refused" with Legacy = RefusingDecoder {} {
  expect across_the_end() fails Misread {}
}
