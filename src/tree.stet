// Links a trace's spans to their parents. A span is named by its position in the trace's list.

part proofs/tree

import ./span { Span, SpanId }

// Every span is a root, or is a child of exactly one span.
pub data Tree {
  // The request's own span comes first. The others are pieces whose parents never arrived.
  roots: List<Size>,
  children: List<List<Size>>,
  // Every span, each one after its parent, beginning with the first root.
  top_down: List<Size>,
}

pub fn Tree.of(spans: [Span]) -> Tree {
  claim is_tree_of(spans, result.roots, result.children)

  // The first root is the longest span that names no parent, or else the longest root.
  claim every span in spans {
    if span.parent_id is none { ranks_as_high(spans[result.roots[0]], span) }
  }

  claim every root in result.roots { ranks_as_high(spans[result.roots[0]], spans[root]) }

  var parents = find_parents(spans)
  break_cycles(edit parents)

  var roots = List<Size>(), children = List.filled(spans.size, List<Size>())
  for at, parent in parents {
    invariant every above in 0..spans.size { lists_below(children[above], above, parents, at) }

    if parent is some(above) { children[above].push(at) } else { roots.push(at) }
  }

  // If the request's own span is missing, the longest piece is the best stand-in.
  roots.sort_by(at => (spans[at].parent_id is not none, -spans[at].duration()))
  prove lists_below(roots, none, parents, parents.size)
  proof links_make_a_tree(spans, parents, roots, children)

  top_down = walk_down(roots, children)
  Tree { roots, children, top_down }
}

// Returns these roots and all the spans below them, level by level.
pub fn walk_down(roots: [Size], children: [List<Size>]) -> List<Size> {
  var found = copy roots, next = 0
  while next < found.size {
    found.extend(children[found[next]])
    next += 1
  }

  found
}

// If several spans share an id, the first of them gets the children.
fn find_parents(spans: [Span]) -> List<Size?> {
  claim are_named(result, spans)

  var positions = Map<SpanId, Size>()
  positions.reserve(spans.size)
  for at, span in reverse spans { positions[span.id] = at }

  spans.map(span => positions.get(try span.parent_id))
}

// Climbs from each span in turn. A climb that meets its own trail has found a cycle, and cuts it.
fn break_cycles(edit parents: [Size?]) {
  claim every at, parent in parents { parent is none or parent == (old parents)[at] }
  claim has_no_cycle(parents)

  var climbed_from: List<Size?> = List.filled(parents.size, none)

  // How many spans were left when each was reached, which falls along a climb.
  spec var unclimbed = range_list(0, parents.size)
  for first in 0..parents.size {
    // Every finished climb leads to a root.
    invariant every i in 0..parents.size {
      if climbed_from[i] is some(climb) {
        climb < first and leads_up(i, parents, climbed_from, unclimbed)
      }
    }

    var at = first
    while climbed_from[at] is none {
      invariant climbed_from.size == parents.size
        and unclimbed.size == parents.size
        and 0 <= at < parents.size
      invariant every i in 0..first { climbed_from[i] is not none }
      invariant at == first or climbed_from[first] is not none
      invariant every i in 0..parents.size {
        if climbed_from[i] is some(climb) {
          climb <= first
            and (leads_up(i, parents, climbed_from, unclimbed)
              or (climb == first
                and parents[i] == at
                and climbed_from[at] is none
                and unclimbed[i] > climbed_from.count(it => it is none)))
        }
      }

      spec unclimbed = unclimbed.with_item_at(at, climbed_from.count(it => it is none))
      climbed_from[at] = first
      above = parents[at] else break
      if climbed_from[above] == first { parents[above] = none }
      at = above
    }
  }

  proof climbs_end_at_roots(parents, climbed_from, unclimbed)
}

// Only claims call this. To them, the result is none if the call wouldn't return.
pub fn first_root_of(spans: [Span]) -> Size? { Tree.of(spans).roots.first() }

spec fn ranks_as_high(first: Span, other: Span) -> Bool {
  if (first.parent_id is none) != (other.parent_id is none) { return first.parent_id is none }
  first.end - first.start >= other.end - other.start
}

// A walk down from the roots finds every span exactly once, and finds a child only below a span
// that it names.
pub spec fn is_tree_of(spans: [Span], roots: [Size], children: [List<Size>]) -> Bool {
  opaque

  children.size == spans.size
    and (every root in roots { root < spans.size })
    and (every above, below in children {
      every child in below {
        child < spans.size and spans[child].parent_id == spans[above].id
      }
    })
    and lists_none_twice(roots, children)
    and every visited: List<Size> {
      if is_full_walk(visited, roots, children) {
        every at in 0..spans.size { visited.has(at) }
      }
    }
}

spec fn lists_none_twice(roots: [Size], children: [List<Size>]) -> Bool {
  roots.all_distinct(root => root)
    and (every below in children {
      below.all_distinct(child => child) and every child in below { not roots.has(child) }
    })
    and every i in 0..children.size {
      every j in 0..i {
        every child in children[i] { not children[j].has(child) }
      }
    }
}

// The walk visited the roots, and the children of each span that it visited.
spec fn is_full_walk(visited: [Size], roots: [Size], children: [List<Size>]) -> Bool {
  (every root in roots { visited.has(root) }) and every above, below in children {
    if visited.has(above) {
      every child in below { visited.has(child) }
    }
  }
}
