import random
import ./helpers { Pass, numbers, numbers_in, set_of }
import ./request { Request }

test "the old encoder spends its one range on the lowest slot, and loses the blocks at risk" {
  missing = set_of(numbers(1490, 1503) + numbers(2010, 2030))
  recorder = Recorder { slots: 1000, next_block: 2500, incoming: 100 }
  expect Coverage.of_old_encoder(missing, recorder, Limits { message_bytes: 9, capacity: 50 })
    == Coverage {
      bytes: 9,
      resent: 0,
      requested: 20,
      deferred: 3,
      at_risk_requested: 0,
      at_risk_deferred: 3,
    }
}

test "the old encoder's later messages get what's left, and those that are empty aren't counted" {
  missing = set_of(numbers(1490, 1503) + numbers(2010, 2030))
  recorder = Recorder { slots: 1000, next_block: 2500, incoming: 100 }
  limits = Limits { messages: 4, message_bytes: 9, capacity: 22 }
  expect Coverage.of_old_encoder(missing, recorder, limits) == Coverage {
    bytes: 18,
    resent: 0,
    requested: 22,
    deferred: 1,
    at_risk_requested: 2,
    at_risk_deferred: 1,
  }

  expect Coverage.of_old_encoder(missing, recorder, Limits { ..limits, capacity: 0 }).bytes == 2
}

test "the old encoder leaves the same blocks of a long gap, and they count against its coverage" {
  missing = set_of(numbers(1590, 1650) + numbers(1700, 1705) + numbers(2010, 2070))
  recorder = Recorder { slots: 1000, next_block: 2500, incoming: 100 }
  limits = Limits { message_bytes: 255, capacity: 500, defer_over: 50 }
  expect Coverage.of_old_encoder(missing, recorder, limits) == Coverage {
    bytes: 16,
    resent: 0,
    requested: 15,
    deferred: 110,
    at_risk_requested: 10,
    at_risk_deferred: 0,
  }
}

// A pass with up to a few hundred gaps, on a recorder that may be new or may have wrapped.
fn random_pass(seed: u64) -> Pass {
  var rng = random.new(seed)
  slots = 1 + rng.below(1500)
  recorder = Recorder { slots, next_block: rng.below(3 * slots), incoming: rng.below(slots + 5) }
  limits = Limits {
    messages: if rng.below(2) == 0 { 1 } else { 2 + rng.below(7) },
    message_bytes: 2 + rng.below(80),
    capacity: rng.below(slots),
    bridge: rng.below(30),
  }

  longest_gap = 1 + rng.below(40)
  longest_hole = 1 + rng.below(60)
  var missing = List<Int>(), block = rng.below(longest_hole)
  while block < recorder.next_block {
    end = min(block + 1 + rng.below(longest_gap), recorder.next_block)
    missing.extend(numbers(block, end))
    block = end + 1 + rng.below(longest_hole)
  }

  Pass { recorder, limits, missing }
}

fn Pass.leaving_long_gaps(self) -> Pass {
  Pass { ..self, limits: Limits { ..@limits, defer_over: @limits.bridge } }
}

test "the new encoder never does worse than the old" (seed: u64) {
  pass = random_pass(seed)
  Pass { recorder, limits, missing } = each(pass, pass.leaving_long_gaps())
  set = set_of(missing)
  messages = Request.write(set, recorder, limits).messages.map(message => message.bytes)
  ours = Coverage.of(messages, set, recorder)
  theirs = Coverage.of_old_encoder(set, recorder, limits)
  expect (ours.at_risk_requested, ours.requested) >= (theirs.at_risk_requested, theirs.requested)
}

test "a request's account matches what a satellite would send, block by block" (seed: u64) {
  pass = random_pass(seed)
  Pass { recorder, limits, missing } = each(pass, pass.leaving_long_gaps())
  request = Request.write(set_of(missing), recorder, limits)

  var in_slot = Map<Int, Int>()
  for block in 0..recorder.next_block { in_slot[block % recorder.slots] = block }
  held = Set.of(in_slot.values())
  sent = request.messages
    .flat_map(message => Legacy.decode(message.bytes, recorder.slots))
    .flat_map(run => numbers(run.slot, run.slot + run.count))
    .map(slot => in_slot.get(slot) else panic("an empty slot is replayed"))
  arrived = Set.of(sent)

  expect request.messages.all(message => message.bytes.size <= limits.message_bytes)
  expect request.messages.size <= limits.messages and sent.size <= limits.capacity
  expect arrived.size == sent.size and sent.is_sorted()
  expect numbers_in(request.ledger.requested) == missing.filter(block => arrived.has(block))
  expect numbers_in(request.ledger.overwritten) == missing.filter(block => not held.has(block))
  expect numbers_in(request.ledger.deferred)
    == missing.filter(block => held.has(block) and not arrived.has(block))
}
