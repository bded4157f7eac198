// Why cutting each cycle leaves every span below a root.

part of tree

// Each span's parent, if it has one, is a span whose id it names.
spec fn are_named(parents: [Size?], spans: [Span]) -> Bool {
  parents.size == spans.size and every at, parent in parents {
    if parent is some(above) {
      above < spans.size and spans[at].parent_id == spans[above].id
    }
  }
}

// Of the first `count` spans, the list has those with this parent, once each.
spec fn lists_below(list: [Size], parent: Size?, parents: [Size?], count: Int) -> Bool {
  count <= parents.size
    and list.all_distinct(at => at)
    and (every at in list { at < count and parents[at] == parent })
    and every at in 0..count {
      if parents[at] == parent { list.has(at) }
    }
}

spec fn has_no_cycle(parents: [Size?]) -> Bool {
  every visited: List<Size> {
    if follows_links(visited, parents) {
      every at in 0..parents.size { visited.has(at) }
    }
  }
}

// A span was visited if it has no parent, or if its parent was.
spec fn follows_links(visited: [Size], parents: [Size?]) -> Bool {
  every at, parent in parents {
    visited.has(at) or (parent is some(above) and not visited.has(above))
  }
}

// The span's parent is a root, or was reached by an earlier climb, or later in the same one.
// `unclimbed` has how many spans were left when each was reached.
spec fn leads_up(at: Int, parents: [Size?], climbed_from: [Size?], unclimbed: [Int]) -> Bool {
  require 0 <= at < parents.size, climbed_from.size == parents.size, unclimbed.size == parents.size

  climb = climbed_from[at] else return false
  above = parents[at] else return true
  above < parents.size
    and climbed_from[above] is some(other)
    and unclimbed[at] >= 0
    and (parents[above] is none
      or other < climb
      or (other == climb and unclimbed[above] < unclimbed[at]))
}

proof fn climbs_end_at_roots(parents: [Size?], climbed_from: [Size?], unclimbed: [Int]) {
  require climbed_from.size == parents.size, unclimbed.size == parents.size
  require every i in 0..parents.size { leads_up(i, parents, climbed_from, unclimbed) }

  claim has_no_cycle(parents)

  prove every visited: List<Size> {
    if follows_links(visited, parents) {
      every at in 0..parents.size { visited.has(at) }
    }
  } by {
    prove every at in 0..parents.size { visited.has(at) } by {
      is_visited(at, visited, parents, climbed_from, unclimbed)
    }
  }
}

proof fn is_visited(
  at: Int,
  visited: [Size],
  parents: [Size?],
  climbed_from: [Size?],
  unclimbed: [Int],
) {
  require 0 <= at < parents.size, climbed_from.size == parents.size, unclimbed.size == parents.size
  require every i in 0..parents.size { leads_up(i, parents, climbed_from, unclimbed) }
  require follows_links(visited, parents)
  decreases (climbed_from[at] else 0, max(unclimbed[at], 0))

  claim visited.has(at)

  if parents[at] is some(above) and parents[above] is not none {
    is_visited(above, visited, parents, climbed_from, unclimbed)
  }
}

proof fn links_make_a_tree(spans: [Span], parents: [Size?], roots: [Size], children: [List<Size>]) {
  require are_named(parents, spans), has_no_cycle(parents), children.size == spans.size
  require lists_below(roots, none, parents, parents.size)
  require every above in 0..spans.size {
    lists_below(children[above], above, parents, parents.size)
  }

  claim is_tree_of(spans, roots, children)
}

// A tree is still one after each span's children are sorted.
pub proof fn order_is_ignored(spans: [Span], roots: [Size], a: [List<Size>], b: [List<Size>]) {
  require is_tree_of(spans, roots, a), a.size == b.size
  require every i in 0..a.size { is_permutation(b[i], a[i]) }

  claim is_tree_of(spans, roots, b)

  prove lists_none_twice(roots, a)
  prove every i in 0..a.size { b[i].all_distinct(child => child) }
}
