import random
import ./clocks { Shifts }
import ./samples { Tangle, call, tangled }
import ./span { Span }
import ./tree { Tree }

// Returns each segment's span id, start and end.
fn path_of(spans: List<Span>) -> List<(u64, Int, Int)> {
  tree = Tree.of(spans)
  nodes = List.filled_by(spans.size, at => Node {
    ..Node.of(spans[at], Shifts {}),
    children: tree.children[at],
  })

  critical_path(nodes, tree.roots[0]).map(it => (spans[it.node].id, it.start, it.end))
}

test "calls in a row are all on the path, with the caller's own time between them" {
  expect path_of([call(1, 0, 0, 100), call(2, 1, 10, 40), call(3, 1, 40, 90), call(4, 3, 50, 60)])
    == [(1, 0, 10), (2, 10, 40), (3, 40, 50), (4, 50, 60), (3, 60, 90), (1, 90, 100)]
}

test "of calls that begin side by side, only the last to finish is on the path" {
  expect path_of([call(1, 0, 0, 100), call(2, 1, 10, 60), call(3, 1, 11, 90)])
    == [(1, 0, 11), (3, 11, 90), (1, 90, 100)]
}

test "of two calls that end together, the longer is on the path" {
  expect path_of([call(1, 0, 0, 100), call(2, 1, 10, 100), call(3, 1, 50, 100)])
    == [(1, 0, 10), (2, 10, 100)]
}

test "work that nobody waited for is off the path" {
  expect path_of([call(1, 0, 0, 100), Span { ..call(2, 1, 10, 90), is_async: true }])
    == [(1, 0, 100)]
}

test "a call that outlives its caller counts only until the caller gave up" {
  expect path_of([call(1, 0, 0, 100), call(2, 1, 20, 500), call(3, 2, 200, 300)])
    == [(1, 0, 20), (2, 20, 100)]
}

test "of calls that are cut at their caller's end, each that has begun is tried, the latest first" {
  calls = [call(2, 1, 10, 200), call(3, 1, 60, 300), call(4, 1, 80, 400), call(5, 1, 90, 500)]
  expect path_of([call(1, 0, 0, 100)] + calls)
    == [(1, 0, 10), (2, 10, 60), (3, 60, 80), (4, 80, 90), (5, 90, 100)]
}

test "a call that took no time doesn't displace one that did" {
  expect path_of([call(1, 0, 0, 100), call(2, 1, 10, 80), call(3, 1, 30, 30), call(4, 1, 50, 90)])
    == [(1, 0, 10), (2, 10, 50), (4, 50, 90), (1, 90, 100)]
}

test "times at the ends of their range are measured exactly" {
  (low, high) = (Int.min_value(), Int.max_value())
  expect path_of([call(1, 0, low, high), call(2, 1, -9, high - 1), call(3, 1, 0, high)])
    == [(1, low, -9), (2, -9, 0), (3, 0, high)]
}

test "a root that took no time has no path" {
  expect path_of([call(1, 0, 50, each(50, 40)), call(2, 1, 0, 100)]) == []
}

test "the path adds up to the root's duration" (first: Tangle, rest: List<Tangle>) {
  spans = tangled([first] + rest)
  root = spans[Tree.of(spans).roots[0]]
  expect path_of(spans).sum(((_, start, end)) => i128(end) - start) == max(root.duration(), 0)
}

// Clocks and rounding make a call seem to start up to 5 before the last one has ended.
type Gap = Int where -5 <= it <= 5
data Turn { gap: Gap, extra_time: u16 }

test "calls in a row are each charged for their time, though they seem to overlap" (
  turns: List<Turn>,
) {
  var calls = List<Span>(), time = 10
  for at, turn in turns {
    start = time + turn.gap
    time = start + 20 + turn.extra_time
    calls.push(call(u64(at + 2), 1, start, time))
  }

  path = path_of([call(1, 0, 0, time + 10)] + calls)
  for at, made in calls {
    handed_over = min(made.end, calls.get(at + 1)?.start else made.end)
    expect path.has((made.id, made.start, handed_over))
  }
}

// A plain model of the rule in README.md. It looks at all of a caller's calls again at each step.
fn plain_path(spans: [Span], caller: u64, start: Int, end: Int) -> List<(u64, Int, Int)> {
  calls = spans.filter(span => {
    span.parent_id == caller and not span.is_async and max(span.start, start) < min(span.end, end)
  })

  var path = List<(u64, Int, Int)>(), moment = end
  while moment > start {
    begun = calls.filter(span => span.start < moment)
    nearest = begun.min_by(span => {
      cut_end = min(span.end, end)
      ((cut_end - moment).abs(), cut_end, -span.end, span.start, -i128(span.id))
    }) else break

    (cut_start, cut_end) = (max(nearest.start, start), min(nearest.end, end))
    if moment - start <= (cut_end - moment).abs() { break }
    if cut_end < moment { path.insert(0, (caller, cut_end, moment)) }
    path = plain_path(spans, nearest.id, cut_start, min(cut_end, moment)) + path
    moment = cut_start
  }

  if moment > start { path.insert(0, (caller, start, moment)) }
  path
}

// So few times make for many ties, and for calls that stick out, take no time or run backward.
test "the path is the one that the rule gives" (seed: u64) {
  var rng = random.new(seed)
  for _ in 0..50 {
    var spans: List<Span> = [call(1, 0, 3, 27)]
    for id in 2..3 + rng.below(14) {
      parent = if rng.below(2) == 0 { 1 } else { 1 + rng.below(id - 1) }
      start = rng.below(30)
      made = call(u64(id), u64(parent), start, start - 1 + rng.below(20))
      spans.push(Span { ..made, is_async: rng.below(8) == 0 })
    }

    expect path_of(spans) == plain_path(spans, 1, 3, 27)
  }
}
