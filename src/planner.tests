// Examples of what's planned. The tests in planner/ try the same rules on drawn passes.
import ./blocks { Span }
import ./helpers { numbers, set_of }
import ./message { Kind }

// Plans for gaps given as (first, end), on a recorder that holds blocks 1,000 to 1,999. Those below
// 1,100 are at risk.
fn planned(gaps: [(Int, Int)], limits: Limits) -> List<(Kind, Int, Int)> {
  missing = BlockSet.of(gaps.map(((first, end)) => Span { first, end }))
  plan(missing, Recorder { slots: 1000, next_block: 2000, incoming: 100 }, limits)
    .map(entry => (entry.kind, Int(entry.span.first), Int(entry.span.end)))
}

test "with room for everything, each gap that's still held gets a range" {
  expect planned([(5, 9), (990, 1005), (1500, 1600)], Limits { message_bytes: 255, capacity: 500 })
    == [(:range, 1000, 1005), (:range, 1500, 1600)]
}

test "with no gaps, no space or no capacity, nothing is requested" {
  expect planned([], Limits { message_bytes: 255, capacity: 500 }).is_empty()
  expect planned([(1500, 1600)], Limits { message_bytes: 8, capacity: 500 }).is_empty()
  expect planned([(1500, 1600)], Limits { message_bytes: 255, capacity: 0 }).is_empty()
}

test "one block at risk comes before many that can wait" {
  expect planned([(1099, 1100), (1200, 1700)], Limits { message_bytes: 9, capacity: 600 })
    == [(:range, 1099, 1100)]
}

test "when space is short, a small old gap doesn't crowd out a large one that's also at risk" {
  expect planned([(1000, 1001), (1050, 1090)], Limits { message_bytes: 9, capacity: 600 })
    == [(:range, 1050, 1090)]
}

test "when only capacity is short, the oldest blocks go first" {
  gaps = [(1200, 1202), (1400, 1600), (1700, 1900)]
  expect planned(gaps, Limits { message_bytes: 255, capacity: 50 })
    == [(:range, 1200, 1202), (:range, 1400, 1448)]
}

test "of plans that tie, the one that ends on the oldest block is chosen" {
  gaps = [(1200, 1205), (1300, 1320), (1500, 1520), (1700, 1720)]
  expect planned(gaps, Limits { message_bytes: 9, capacity: 500 }) == [(:range, 1300, 1320)]
}

test "scattered blocks share a bitmap, and a long gap gets a range" {
  gaps = [(1200, 1201), (1203, 1204), (1207, 1209), (1215, 1216), (1500, 1600)]
  expect planned(gaps, Limits { message_bytes: 18, capacity: 500 })
    == [(:bitmap, 1200, 1216), (:range, 1500, 1600)]
}

test "a bitmap stops where the message ends" {
  gaps = [(1200, 1203), (1205, 1210)]
  expect planned(gaps, Limits { message_bytes: 10, capacity: 500 }) == [(:bitmap, 1200, 1208)]
}

test "a bitmap takes what it can of a gap, even if another entry follows" {
  gaps = [(1000, 1003), (1004, 1005), (1006, 1010), (1050, 1090)]
  expect planned(gaps, Limits { message_bytes: 17, capacity: 500 })
    == [(:bitmap, 1000, 1008), (:range, 1050, 1090)]
}

const two_long_gaps = [(1200, 1300), (1303, 1400)]

test "a few good blocks are resent when that makes room for more missing ones" {
  expect planned(two_long_gaps, Limits { message_bytes: 9, capacity: 500, bridge: 3 })
    == [(:range, 1200, 1400)]
}

test "good blocks aren't resent if there are too many, or if nothing is gained" {
  expect planned(two_long_gaps, Limits { message_bytes: 9, capacity: 500, bridge: 2 })
    == [(:range, 1200, 1300)]
  expect planned(two_long_gaps, Limits { message_bytes: 9, capacity: 103, bridge: 3 })
    == [(:range, 1200, 1300)]
  expect planned(two_long_gaps, Limits { message_bytes: 16, capacity: 500, bridge: 3 })
    == [(:range, 1200, 1300), (:range, 1303, 1400)]
}

test "with capacity for only one hole, the one that pays more is bridged" {
  gaps = [(1200, 1300), (1310, 1400), (1402, 1500), (1800, 1820)]
  expect planned(gaps, Limits { message_bytes: 16, capacity: 295, bridge: 10 })
    == [(:range, 1200, 1300), (:range, 1310, 1500)]
}

test "a second message is used in place of resending good blocks" {
  limits = Limits { messages: 2, message_bytes: 9, capacity: 500, bridge: 3 }
  expect planned(two_long_gaps, limits) == [(:range, 1200, 1300), (:range, 1303, 1400)]
}

test "a gap is shared between the bitmaps of two messages" {
  gaps = [(1194, 1195), (1196, 1197), (1200, 1204), (1207, 1208), (1209, 1210)]
  expect planned(gaps, Limits { messages: 2, message_bytes: 10, capacity: 500 })
    == [(:bitmap, 1194, 1202), (:bitmap, 1202, 1210)]
}

test "fewer messages outrank ending on an older block" {
  gaps = [(1200, 1205), (1300, 1305), (1500, 1510)]
  expect planned(gaps, Limits { messages: 2, message_bytes: 9, capacity: 10 })
    == [(:range, 1500, 1510)]
}

test "a bitmap starts a new message if splitting it would take more bytes" {
  gaps = [(1200, 1270), (1400, 1401), (1420, 1421), (1440, 1441), (1463, 1464)]
  expect planned(gaps, Limits { messages: 2, message_bytes: 17, capacity: 500 })
    == [(:range, 1200, 1270), (:bitmap, 1400, 1464)]
}

test "room that a block at risk can't use in order goes to as many newer blocks as it can" {
  // Each burst fills a message, which leaves out block 1,150. Those from 1,700 on can wait.
  bursts = [1000, 1200, 1400].flat_map(first => numbers(0, 38).map(at => first + 3 * at))
  missing = set_of(bursts + [1150, 1800, 1950] + numbers(1550, 1620) + numbers(1621, 1700))
  recorder = Recorder { slots: 1000, next_block: 2000, incoming: 700 }
  limits = Limits { messages: 4, message_bytes: 23, capacity: 500, bridge: 1 }
  expect plan(missing, recorder, limits).map(entry => Int(entry.span.first))
    == [1000, 1200, 1400, 1550, 1800, 1950]
}

test "a long gap's blocks at risk still come first, and the rest of it is left" {
  limits = Limits { message_bytes: 16, capacity: 85, defer_over: 50 }
  expect planned([(1020, each(1100, 1101, 1400)), (1500, 1510)], limits)
    == [(:range, 1020, 1100), (:range, 1500, 1505)]
}

test "a range doesn't bridge the short end of a long gap, though a bitmap may span it" {
  gaps = [(1080, 1103), (1104, 1110)]
  limits = Limits { message_bytes: 9, capacity: 500, bridge: 16, defer_over: 16 }
  expect planned(gaps, limits) == [(:range, 1080, 1100)]
  expect planned(gaps, Limits { ..limits, message_bytes: 13, capacity: 26 })
    == [(:bitmap, 1080, 1110)]
}
