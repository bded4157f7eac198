import ./clocks { Shifts }
import ./samples { Tangle, call, tangled }
import ./span { Span }
import ./tree { Tree }

// Returns each segment's span id, start and end.
fn path_of(spans: List<Span>) -> List<(u64, Int, Int)> {
  tree = Tree.of(spans)
  nodes = List.filled_by(spans.size, at => Node {
    ..Node.of(spans[at], Shifts {}),
    children: tree.children[at],
  })

  critical_path(nodes, tree.roots[0]).map(it => (spans[it.node].id, it.start, it.end))
}

test "calls in a row are all on the path, with the caller's own time between them" {
  expect path_of([call(1, 0, 0, 100), call(2, 1, 10, 40), call(3, 1, 40, 90), call(4, 3, 50, 60)])
    == [(1, 0, 10), (2, 10, 40), (3, 40, 50), (4, 50, 60), (3, 60, 90), (1, 90, 100)]
}

test "of calls side by side, only the last to finish is on the path" {
  expect path_of([call(1, 0, 0, 100), call(2, 1, 10, 60), call(3, 1, 11, 90)])
    == [(1, 0, 11), (3, 11, 90), (1, 90, 100)]
}

test "of two calls that end together, the longer is on the path" {
  expect path_of([call(1, 0, 0, 100), call(2, 1, 10, 100), call(3, 1, 50, 100)])
    == [(1, 0, 10), (2, 10, 100)]
}

test "work that nobody waited for is off the path" {
  expect path_of([call(1, 0, 0, 100), Span { ..call(2, 1, 10, 90), is_async: true }])
    == [(1, 0, 100)]
}

test "a call that outlives its caller counts only until the caller gave up" {
  expect path_of([call(1, 0, 0, 100), call(2, 1, 20, 500), call(3, 2, 200, 300)])
    == [(1, 0, 20), (2, 20, 100)]
}

test "a root that took no time has no path" {
  expect path_of([call(1, 0, 50, each(50, 40)), call(2, 1, 0, 100)]) == []
}

test "the path adds up to the root's duration" (first: Tangle, rest: List<Tangle>) {
  spans = tangled([first] + rest)
  root = spans[Tree.of(spans).roots[0]]
  expect path_of(spans).sum(((_, start, end)) => i128(end) - start) == max(root.duration(), 0)
}
