// Ways for tests to move between a BlockSet and a plain list of block numbers.
import ./blocks { BlockSet, Span }

pub fn set_of(blocks: [Int]) -> BlockSet {
  BlockSet.of(blocks.map(block => Span { first: block, end: block + 1 }))
}

pub fn numbers_in(set: BlockSet) -> List<Int> {
  set.spans.flat_map(span => numbers(span.first, span.end))
}

pub fn numbers(first: Int, end: Int) -> List<Int> { List.filled_by(end - first, at => first + at) }
