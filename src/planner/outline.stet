// Outlines a plan that uses up both the message space and the capacity.
//
// At any prices for good blocks and for bits, one sweep of the gaps finds the best plan. But where
// gaps are alike, thousands of them become worth requesting at the same price, so one price leaves
// much of a limit unused, and the next overshoots it. An outline takes after the larger of those
// two plans for as many gaps as the limit allows, and after the smaller from there on. The planner
// keeps to the limits as it follows an outline, so a poor one can't make a request wrong.
import ../message { Kind, entry_bytes }
import ./pricing { Bracket }

const halvings = 12  // These find a price to within 1%.
const entry_bits = F64(8 * entry_bytes)

// The size of a gap, and of the hole before it. A range can only bridge the first gap's hole by
// stretching one that's already planned.
pub data GapSizes { size: F64, hole: F64, can_bridge: Bool }

// The gaps to plan for, and what's left of the pass.
pub data Task {
  gaps: List<GapSizes>,
  capacity: F64,
  bits: F64,          // those that are left in the latest message
  messages: Int,      // how many more may follow it
  message_bits: F64,  // what each of those holds
  has_bitmaps: Bool,  // whether the outline may use them
}

// How a gap is requested: in a new entry, or by stretching the one for the gap before.
pub data Choice { kind: Kind, is_stretch: Bool }

// A choice for each gap, or none if it's deferred.
pub type Outline = List<Choice?>

const bridging = Choice { kind: :range, is_stretch: true }

// The outline may pass the capacity a little, and is then meant to be cut short.
pub fn Task.outline(self) -> Outline {
  claim result.size == @gaps.size

  price = Bracket.around(halvings, price => @fits_capacity(@at_price(price)))
  larger = @at_price(price.low)
  if price.high == 0.0 { return larger }

  blended = @filling_capacity(larger, smaller: @at_price(price.high))
  if @has_bitmaps { return blended }

  // The smaller plan's ranges can add to the larger one's, and crowd out a gap that needs its own.
  shortened = @filling_capacity(larger, smaller: List.filled(@gaps.size, none))
  if @saved(shortened) > @saved(blended) { shortened } else { blended }
}

// Bridges the holes of the larger outline as far as they fit, and then those of the smaller.
fn Task.filling_capacity(self, larger: Outline, smaller: Outline) -> Outline {
  proved require larger.size == @gaps.size and smaller.size == @gaps.size
  claim result.size == @gaps.size

  split = last_split(@gaps.size, at => @fits_capacity(@with_holes_of(spliced(larger, smaller, at))))
  within = @with_holes_of(spliced(larger, smaller, split))
  over = @with_holes_of(spliced(larger, smaller, split + 1))

  // A near tie goes to the one that leaves no capacity, which the planner would search again to
  // use.
  if @saved(within) > 1.002 * @saved(over) { within } else { over }
}

// Fills the space, at this price for a good block.
fn Task.at_price(self, price: F64) -> Outline {
  @filling_space(@gaps.map(gap => if gap.can_bridge { price * gap.hole } else { F64.infinity() }))
}

// Fills the space, with the holes that another outline bridges for free, and no others at all.
fn Task.with_holes_of(self, other: Outline) -> Outline {
  proved require other.size == @gaps.size

  @filling_space(other.map(choice => if choice == bridging { 0.0 } else { F64.infinity() }))
}

// A gap's toll is what it costs to bridge its hole.
fn Task.filling_space(self, tolls: [F64]) -> Outline {
  proved require tolls.size == @gaps.size
  claim result.size == @gaps.size

  price = Bracket.around(halvings, price => @fits_space(@sweep(tolls, price)))
  larger = @sweep(tolls, price.low)
  smaller = @sweep(tolls, price.high)
  spliced(larger, smaller, last_split(@gaps.size, at => @fits_space(spliced(larger, smaller, at))))
}

// Finds a split that fits, where the next one doesn't.
fn last_split(size: Size, fits: fn(Int) -> Bool) -> Size {
  var low: Size = 0, high = size + 1
  while high - low > 1 {
    middle = low + (high - low) / 2
    if fits(middle) { low = middle } else { high = middle }
  }

  low
}

// Takes the choices before the split from one outline, and the rest from another.
fn spliced(before: Outline, after: Outline, split: Int) -> Outline {
  proved require before.size == after.size
  claim result.size == before.size

  if split <= 0 { return after }
  if split >= before.size { return before }

  var outline = before[..split] + after[split..]
  if after[split] is some(choice) and before[split - 1]?.kind != choice.kind {
    outline[split] = Choice { ..choice, is_stretch: false }
  }

  outline
}

// What a sweep found at one gap: the kind of entry that the best plan so far has for it, and
// whether the best that has each kind stretches it from the gap before.
data Finding { best: Kind?, stretches_range: Bool, stretches_bitmap: Bool }

// Finds the best plan that pays the tolls and a price for each bit, and has no limits. It's kept
// apart from pricing's `best_sketch`, which says why. Only this one has a toll for each hole, can
// do without bitmaps, and returns its choices.
fn Task.sweep(self, tolls: [F64], bit_price: F64) -> Outline {
  proved require tolls.size == @gaps.size
  claim result.size == @gaps.size

  // These are the worths of the best plans that end on the latest gap, less that of the best of
  // all.
  var range = 0.0, bitmap = -F64.infinity()
  new_entry = -bit_price * entry_bits
  var findings = List<Finding>()
  for at, gap in @gaps {
    range -= tolls[at]
    bitmap -= bit_price * gap.hole
    (stretches_range, stretches_bitmap) = (range > new_entry, bitmap > new_entry)
    range = max(range, new_entry) + gap.size
    if @has_bitmaps {
      bitmap = max(bitmap, new_entry) + gap.size - bit_price * gap.size
    }

    gain = max(max(range, bitmap), 0.0)
    best: Kind? = if gain == 0.0 { none } else if gain == range { :range } else { :bitmap }
    findings.push(Finding { best, stretches_range, stretches_bitmap })
    range -= gain
    bitmap -= gain
  }

  var outline = List.filled<Choice?>(findings.size, none), stretched: Kind? = none
  for at, finding in reverse findings {
    kind = stretched else finding.best else continue
    is_stretch = if kind is :range { finding.stretches_range } else { finding.stretches_bitmap }
    outline[at] = Choice { kind, is_stretch }
    stretched = if is_stretch { kind } else { none }
  }

  outline
}

// A gap that doesn't fit in one message starts an entry in the next.
fn Task.fits_space(self, outline: Outline) -> Bool {
  proved require outline.size == @gaps.size

  var bits = @bits, messages = @messages
  for at, gap in @gaps {
    choice = outline[at] else continue
    own_bits = if choice.kind is :bitmap { gap.size } else { 0.0 }
    if not choice.is_stretch {
      bits = 8.0 * (bits / 8.0).floor() - entry_bits - own_bits
    } else if choice.kind is :bitmap {
      bits -= gap.hole + own_bits
    }

    if bits < 0.0 {
      bits = @message_bits - entry_bits - own_bits
      if messages <= 0 or bits < 0.0 { return false }
      messages -= 1
    }
  }

  true
}

fn Task.fits_capacity(self, outline: Outline) -> Bool {
  proved require outline.size == @gaps.size

  (missing, good) = @replayed(outline)
  missing + good <= @capacity
}

// The missing blocks that it requests, at least, once it's cut short at the capacity.
fn Task.saved(self, outline: Outline) -> F64 {
  proved require outline.size == @gaps.size

  (missing, good) = @replayed(outline)
  min(missing, @capacity - good)
}

// The missing blocks that it requests, and the good ones that it resends.
fn Task.replayed(self, outline: Outline) -> (F64, F64) {
  proved require outline.size == @gaps.size

  var missing = 0.0, good = 0.0
  for at, gap in @gaps {
    if outline[at] is not none { missing += gap.size }
    if outline[at] == bridging { good += gap.hole }
  }

  (missing, good)
}
