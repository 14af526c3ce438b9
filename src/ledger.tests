import ./helpers { numbers_in, set_of }

test "a gap is split where the recorder's data begins, and where the replay stops" {
  recorder = Recorder { slots: 10, next_block: 23, incoming: 0 }
  ledger = Ledger.of(set_of([11, 12, 13, 14, 16, 17, 22]), recorder, BlockSet.between(13, 17))
  expect numbers_in(ledger.overwritten) == [11, 12]
  expect numbers_in(ledger.requested) == [13, 14, 16]
  expect numbers_in(ledger.deferred) == [17, 22]
}
