import codec
import ./helpers { numbers, numbers_in, set_of }
import ./legacy { Legacy }

const thousand_slots = Recorder { slots: 1000, next_block: 2500, incoming: 0 }

fn entry(kind: Kind, first: Int, end: Int) -> Entry { Entry { kind, span: Span { first, end } } }

fn hex_of(entries: [Entry], missing: [Int]) -> Text? {
  encode(entries, set_of(missing), thousand_slots).map(message => codec.hex(message))
}

test "a range across the recorder's end is one entry" {
  expect hex_of([entry(:range, 1998, 2003)], []) == "5209010003e6000005"
}

test "a bitmap has a bit for each missing block in its span" {
  expect hex_of([entry(:bitmap, 2100, 2110)], [2099, 2100, 2102, 2103, 2107, 2108, 2109, 2110])
    == "520b0200006400000ab1c0"
}

test "a message can't pass 255 bytes" {
  recorder = Recorder { slots: 5000, next_block: 5000, incoming: 0 }
  expect encode([entry(:bitmap, 0, 246 * 8)], set_of([]), recorder)?.size == 255
  expect encode([entry(:bitmap, 0, 246 * 8 + 1)], set_of([]), recorder) is none
}

test "each message takes as many entries as fit, and they stay in order" {
  first = entry(:range, 0, 100)
  second = entry(:bitmap, 200, 209)
  third = entry(:range, 300, 400)
  expect pack([first, second, third], 25) == [[first, second, third]]
  expect pack([first, second, third], 18) == [[first, second], [third]]
  expect pack([first, second, third], 17) == [[first], [second], [third]]
}

test "with no entries, there's one empty message" {
  expect pack([], 2).map(batch => batch.size) == [0]
}

test "every entry on a small ring reads back through the old decoder" {
  recorder = Recorder { slots: 11, next_block: each(11..23), incoming: 0 }
  missing = numbers(0, 23).filter(block => block % 3 != 0)
  for kind in Kind.all {
    for first in recorder.oldest()..recorder.next_block {
      for end in first + 1..=recorder.next_block {
        message = encode([entry(kind, first, end)], set_of(missing), recorder) else panic("it fits")
        replayed = Legacy.decode(message, 11).flat_map(run => numbers_in(recorder.blocks_in(run)))
        expect replayed == numbers(first, end).filter(block => kind is :range or missing.has(block))
      }
    }
  }
}
