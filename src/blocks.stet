// Sets of blocks. A block's number counts all that were recorded before it, so unlike a slot it
// never wraps around.

part proofs/blocks

pub type Block = Int where it >= 0

// The blocks from `first` up to `end`, which isn't included.
pub data Span { first: Block, end: Block } where first < end

pub fn Span.size(self) -> Int { @end - @first }

pub fn Span.has(self, block: Int) -> Bool { @first <= block < @end }

pub type BlockSet { pub readonly spans: List<Span> }
  claim are_apart(@spans)

// The spans are in order, and no two overlap or touch.
pub spec fn are_apart(spans: [Span]) -> Bool {
  every i in 0..spans.size {
    every j in i + 1..spans.size { spans[i].end < spans[j].first }
  }
}

pub spec fn covers(spans: [Span], block: Int) -> Bool {
  any span in spans { span.has(block) }
}

pub spec fn BlockSet.has(self, block: Int) -> Bool { covers(@spans, block) }

pub spec fn BlockSet.is_below(self, end: Int) -> Bool {
  every block: Int {
    if @has(block) { block < end }
  }
}

pub spec fn BlockSet.count_between(self, first: Int, end: Int) -> Int {
  range_list(first, end).count(block => @has(block))
}

// The spans may be in any order, and may overlap.
pub fn BlockSet.of(spans: [Span]) -> BlockSet {
  claim every block: Int { result.has(block) == covers(spans, block) }

  sorted = spans.sorted_by(span => span.first)
  var set = BlockSet { spans: [] }
  for at, span in sorted {
    invariant every block: Int { set.has(block) == covers(sorted[..at], block) }

    set.add_last(span)
  }

  set
}

// Returns the blocks from `first` up to `end`, of which there may be none.
pub fn BlockSet.between(first: Block, end: Block) -> BlockSet {
  claim every block: Int { result.has(block) == (first <= block < end) }

  BlockSet { spans: if first < end { [Span { first, end }] } else { [] } }
}

fn BlockSet.add_last(edit self, span: Span) {
  proved require every kept in @spans { kept.first <= span.first }
  claim every block: Int { @has(block) == ((old self).has(block) or span.has(block)) }
  claim every kept in @spans { kept.first <= span.first }

  if @spans.last() is some(last) and span.first <= last.end {
    @spans[@spans.size - 1] = Span { first: last.first, end: max(last.end, span.end) }
  } else {
    @spans.push(span)
  }
}

pub fn BlockSet.size(self) -> Int {
  claim result == @count_between(0, Int.max_value())

  proof sizes_count_blocks(@spans, Int.max_value())
  @spans.sum(span => span.size())
}

pub fn BlockSet.contains(self, block: Int) -> Bool {
  claim result == @has(block)

  at = @spans.partition_point(span => span.end <= block)
  at < @spans.size and @spans[at].first <= block
}

// Returns the end of the last span that starts before a block, or 0 if none does.
pub fn BlockSet.end_before(self, block: Int) -> Block {
  claim result >= 0 and every other in result..block { not @has(other) }

  count = @spans.partition_point(span => span.first < block)
  if count == 0 { 0 } else { @spans[count - 1].end }
}

pub fn BlockSet.intersection(self, other: BlockSet) -> BlockSet {
  claim every block: Int { result.has(block) == (@has(block) and other.has(block)) }

  var shared = List<Span>(), i = 0, j = 0
  while i < @spans.size and j < other.spans.size {
    invariant every block: Int {
      (@has(block) and other.has(block))
        == (covers(shared, block)
          or (covers(@spans[i..], block) and covers(other.spans[j..], block)))
    }

    ours = @spans[i]
    theirs = other.spans[j]
    first = max(ours.first, theirs.first)
    end = min(ours.end, theirs.end)
    if first < end { shared.push(Span { first, end }) }
    if ours.end <= theirs.end { i += 1 } else { j += 1 }
  }

  BlockSet.of(shared)
}

pub fn BlockSet.without(self, other: BlockSet) -> BlockSet {
  claim every block: Int { result.has(block) == (@has(block) and not other.has(block)) }

  @intersection(other.complement())
}

fn BlockSet.complement(self) -> BlockSet {
  claim every block: Int {
    result.has(block) == (0 <= block < Int.max_value() and not @has(block))
  }

  var holes = List<Span>(), first: Block = 0
  for at, span in @spans {
    invariant first == if at == 0 { 0 } else { @spans[at - 1].end }
    invariant every block: Int {
      covers(holes, block) == (0 <= block < first and not @has(block))
    }

    if first < span.first { holes.push(Span { first, end: span.first }) }
    first = span.end
  }

  if first < Int.max_value() { holes.push(Span { first, end: Int.max_value() }) }
  BlockSet.of(holes)
}
