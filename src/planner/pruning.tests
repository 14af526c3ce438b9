import ../helpers { numbers }
import ./draft { Tally }

// Twenty closed drafts, a byte apart, with the missing blocks that `missing` gives for each.
fn thinned(resent: Size, thinning: Thinning, missing: fn(Int) -> Int) -> List<Int> {
  drafts = List.filled_by(20, at => {
    Draft { bits: 8 * (10 + at), requested: Tally { missing: missing(at) }, resent }
  })

  limits = Limits { messages: 1, message_bytes: 255, capacity: 1000 }
  pruned(drafts, limits, Bands { width: 100, price: 0.5 }, thinning)
    .map(draft => draft.bytes() - 10)
}

test "thinning keeps a draft every few bytes, each that stands out, and all that resend nothing" {
  expect thinned(resent: 5, :even, at => 10 * at) == [0, 7, 14, 19]
  expect thinned(resent: 5, :even, at => 10 * at + if at == 3 { 5 } else { 0 })
    == [0, 3, 10, 17, 19]
  expect thinned(resent: 0, :even, at => 10 * at) == numbers(0, 20)
}

test "thinning can spare the last draft with room for each number of ranges" {
  // A draft of 10, 17 or 24 bytes leaves a whole number of them.
  expect thinned(resent: 5, :sparing_last_ranges, at => 10 * at + if at == 3 { 5 } else { 0 })
    == [0, 3, 7, 14, 19]
}
