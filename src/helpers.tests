// What several modules' tests share. They spell out blocks as plain lists of numbers.
import ./blocks { BlockSet, Span }
import ./limits { Limits }
import ./recorder { Recorder }

pub data Pass { missing: List<Int>, recorder: Recorder, limits: Limits }

pub fn Pass.without_bridging(self) -> Pass {
  Pass { ..self, limits: Limits { ..@limits, bridge: 0 } }
}

pub fn set_of(blocks: [Int]) -> BlockSet {
  BlockSet.of(blocks.map(block => Span { first: block, end: block + 1 }))
}

pub fn numbers_in(set: BlockSet) -> List<Int> {
  set.spans.flat_map(span => numbers(span.first, span.end))
}

pub fn numbers(first: Int, end: Int) -> List<Int> { List.filled_by(end - first, at => first + at) }
