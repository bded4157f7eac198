// Sums up who called whom in a trace, and counts how often each shape has been seen lately.

import xxh
import ./span { Span }
import ./tree { Tree }

// A hash of a tree's services and operations. It ignores ids, hosts, times and the order of calls.
pub type Shape = u64

pub fn shape_of(spans: [Span], tree: Tree) -> Shape {
  var shapes = List.filled(spans.size, Shape(0)), below = List<Shape>()
  for at in reverse tree.top_down {
    below.clear()
    for child in tree.children[at] { below.push(shapes[child]) }
    shapes[at] = combine(label(spans[at]), edit below)
  }

  var pieces = tree.roots.map(root => shapes[root])
  combine(0, edit pieces)
}

// The label says if there should be a parent, so that a piece differs from a whole request.
fn label(span: Span) -> Shape {
  has_parent: u64 = if span.parent_id is none { 0 } else { 1 }
  xxh.xxh64(span.operation, xxh.xxh64(span.service, has_parent))
}

fn combine(own: Shape, edit below: [Shape]) -> Shape {
  below.sort()
  var shape = own, first = 0
  for at, child in below {
    if below.get(at + 1) == child { continue }
    shape = extended(extended(shape, child), magnitude(at + 1 - first))
    first = at + 1
  }

  shape
}

// An xor or a sum of the two wouldn't tell a caller from its callee.
fn extended(shape: Shape, part: u64) -> Shape { xxh.xxh64(part.le_bytes(), shape) }

// Repeats are counted roughly, so a retry or a query in a loop stands out, and a longer page
// doesn't.
table magnitude(repeats: Int) -> u64 {
  1         => 1
  2..=9     => 2
  10..=99   => 3
  100..=999 => 4
  else      => 5
}

// The shapes of the last few traces.
pub type History {
  pub readonly capacity: Size,
  recent: Deque<Shape> = Deque(),
  counts: Map<Shape, Int> = Map(),
  // Every shape that was ever recorded.
  pub readonly all: ProofOnly<List<Shape>> = proof_only([]),
}
  claim @recent.items() == @all[max(0, @all.size - @capacity)..]
  claim every shape: Shape {
    (@counts.get(shape) else 0) == @recent.items().count_of(shape)
  }

pub fn History.new(capacity: Size) -> History { History { capacity } }

// Adds a shape, and returns how many of the traces before it had the same one.
pub fn History.record(edit self, shape: Shape) -> Int {
  claim @all == old @all + [shape] and @capacity == old @capacity
  claim result == sightings_in(old @all, @capacity, shape)

  earlier = @counts.get(shape) else 0
  @counts.increment(shape)
  @recent.push_back(shape)

  if @recent.size > @capacity and @recent.pop_front() is some(oldest) {
    @counts[oldest] -= 1
    if @counts[oldest] == 0 { @counts.swap_remove(oldest) }
  }

  @all = proof_only(@all + [shape])
  earlier
}

pub spec fn sightings_in(earlier: [Shape], window: Size, shape: Shape) -> Int {
  earlier[max(0, earlier.size - window)..].count_of(shape)
}

// Only claims call this. To them, the result is none if the call wouldn't return.
pub fn shape_of_spans(spans: [Span]) -> Shape? { shape_of(spans, Tree.of(spans)) }
