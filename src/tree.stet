// Links a trace's spans to their parents. A span is named by its position in the trace's list.

import ./span { Span, SpanId }

// Every span is a root, or is a child of exactly one span.
pub data Tree {
  // The request's own span comes first. The others are pieces whose parents never arrived.
  roots: List<Size>,
  children: List<List<Size>>,
  // Every span, each one after its parent, beginning with the first root.
  top_down: List<Size>,
}

pub fn Tree.of(spans: [Span]) -> Tree {
  var parents = find_parents(spans)
  break_cycles(edit parents)

  var roots = List<Size>(), children = List.filled(spans.size, List<Size>())
  for at, parent in parents {
    if parent is some(above) { children[above].push(at) } else { roots.push(at) }
  }

  // If the request's own span is missing, the longest piece is the best stand-in.
  roots.sort_by(at => (spans[at].parent_id is not none, -spans[at].duration()))

  var top_down = copy roots, next = 0
  while next < top_down.size {
    top_down.extend(children[top_down[next]])
    next += 1
  }

  Tree { roots, children, top_down }
}

// If several spans share an id, the first of them gets the children.
fn find_parents(spans: [Span]) -> List<Size?> {
  var positions = Map<SpanId, Size>()
  positions.reserve(spans.size)
  for at, span in reverse spans { positions[span.id] = at }

  spans.map(span => positions.get(try span.parent_id))
}

// Climbs from each span in turn. A climb that meets its own trail has found a cycle, and cuts it.
fn break_cycles(edit parents: [Size?]) {
  var climbed_from: List<Size?> = List.filled(parents.size, none)
  for first in 0..parents.size {
    var at = first
    while climbed_from[at] is none {
      climbed_from[at] = first
      above = parents[at] else break
      if climbed_from[above] == first { parents[above] = none }
      at = above
    }
  }
}
