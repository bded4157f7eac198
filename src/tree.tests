import ./samples { Tangle, call, tangled }

test "children find a parent that comes after them" {
  tree = Tree.of([call(3, 2), call(2, 1), call(4, 1), call(1, 0)])
  expect tree.roots == [3]
  expect tree.children == [[], [0], [], [1, 2]]
  expect tree.top_down == [3, 1, 2, 0]
}

test "the request's own span is the first root, and then the longest piece" {
  expect Tree.of([call(2, 9, 0, 50), call(3, 8, 0, 70), call(1, 0, 0, 10)]).roots == [2, 1, 0]
}

test "a cycle is cut once, and keeps what hangs from it" {
  tree = Tree.of([call(3, 1), call(1, 2), call(2, 1)])
  expect tree.roots == [1]
  expect tree.children == [[], [0, 2], []]
}

test "a span that names itself is a root" { expect Tree.of([call(1, 1)]).roots == [0] }

test "the first of two spans with one id gets the children" {
  expect Tree.of([call(1, 0), call(2, 1), call(2, 1), call(3, 2)]).children == [[1, 2], [3], [], []]
}

test "every span is in the tree once, below the parent that it names" (tangles: List<Tangle>) {
  spans = tangled(tangles)
  tree = Tree.of(spans)
  everyone = List.filled_by(spans.size, at => at)
  expect tree.top_down.sorted() == everyone
  expect (tree.roots + tree.children.flat_map(below => below)).sorted() == everyone

  for above, children in tree.children {
    for below in children {
      expect spans[below].parent_id == spans[above].id
      expect (tree.top_down.find(above) else -1) < (tree.top_down.find(below) else -1)
    }
  }
}

// A tree with every span as a root would satisfy the claims.
test "a span whose parent came is a root only if that parent is below it" (tangles: List<Tangle>) {
  spans = tangled(tangles)
  tree = Tree.of(spans)

  var root_of = List.filled_by(spans.size, at => at)
  for above in tree.top_down {
    for below in tree.children[above] { root_of[below] = root_of[above] }
  }

  for root in tree.roots {
    parent = spans.find_where(span => spans[root].parent_id == span.id) else continue
    expect root_of[parent] == root
  }
}
