// Estimates what resending a good block costs in missing blocks, when capacity is short.
//
// If a plan paid for its good blocks and its bits, and had no limits, the best one could be found
// in one sweep of the gaps. So this raises both prices until that plan keeps to the limits. The
// answer only guides the planner's search, and a poor one can't make a request wrong.
import ../blocks { Span }
import ../legacy { header_bytes, max_slots }
import ../limits { Limits }
import ../message { entry_bytes }

const halvings = 20  // These find a price to within 0.01%.

data Prices { good_block: F64, bit: F64 }

// The highest price that was too low, and the lowest that was enough.
pub data Bracket { low: F64, high: F64 }

// A plan's totals. `worth` is the missing blocks that it requests, less what it pays.
data Sketch { worth: F64 = 0.0, bits: F64 = 0.0, load: F64 = 0.0 }

// The first `required` gaps have to be requested, whatever they cost.
pub fn good_block_price(gaps: [Span], required: Size, limits: Limits) -> F64 {
  // An entry can't use the odd bytes of two messages, so only those of one are counted.
  body_bytes = limits.message_bytes - header_bytes
  odd_bytes = body_bytes % entry_bytes
  room = F64(8 * (limits.messages * (body_bytes - odd_bytes) + odd_bytes))
  bracket = Bracket.around(halvings, good_block => {
    bit_price = Bracket.around(halvings, bit => {
      best_sketch(gaps, required, limits.bridge, Prices { good_block, bit }).bits <= room
    })

    prices = Prices { good_block, bit: bit_price.high }
    best_sketch(gaps, required, limits.bridge, prices).load <= F64(limits.capacity)
  })

  // A plan that's too large can be cut short, but one that's too small wastes the pass.
  bracket.low
}

pub fn Bracket.around(steps: Size, is_enough: fn(F64) -> Bool) -> Bracket {
  if is_enough(0.0) { return Bracket { low: 0.0, high: 0.0 } }

  var low = 1.0 / F64(max_slots), high = F64(max_slots)
  for _ in 0..steps {
    middle = (low * high).sqrt()
    if is_enough(middle) { high = middle } else { low = middle }
  }

  Bracket { low, high }
}

// Keeps the best plan so far, and the best that ends on the latest gap in each kind of entry.
//
// outline's `Task.sweep` finds the same plan, but records a choice for each gap. A price takes
// hundreds of sweeps and needs only their totals, so using that one would take twice as long. It
// also rounds differently, and so would change a few prices.
fn best_sketch(gaps: [Span], required: Size, bridge: Size, prices: Prices) -> Sketch {
  var best = Sketch {}, range = Sketch {}, bitmap = Sketch {}
  for at, gap in gaps {
    new_entry = best.plus(prices, bits: 8 * entry_bytes)
    if at == 0 {
      range = new_entry
      bitmap = new_entry
    } else {
      hole = gap.first - gaps[at - 1].end
      range = if hole <= bridge {
        better(new_entry, range.plus(prices, good: hole))
      } else {
        new_entry
      }

      bitmap = better(new_entry, bitmap.plus(prices, bits: hole))
    }

    range = range.plus(prices, missing: gap.size())
    bitmap = bitmap.plus(prices, missing: gap.size(), bits: gap.size())
    with_gap = better(range, bitmap)
    best = if at < required { with_gap } else { better(best, with_gap) }
  }

  best
}

fn Sketch.plus(self, prices: Prices, missing: Int = 0, good: Int = 0, bits: Int = 0) -> Sketch {
  Sketch {
    worth: @worth + (F64(missing) - F64(good) * prices.good_block - F64(bits) * prices.bit),
    bits: @bits + F64(bits),
    load: @load + F64(missing) + F64(good),
  }
}

fn better(a: Sketch, b: Sketch) -> Sketch {
  if b.worth > a.worth { b } else { a }
}
