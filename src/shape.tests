import random
import ./samples { Call, call, request }

fn shape(spans: List<Span>) -> Shape { shape_of(spans, Tree.of(spans)) }

fn with_queries(count: Size) -> Shape {
  shape([call(1, 0)] + List.filled_by(count, at => call(u64(at + 2), 1, service: "stock")))
}

test "ids, hosts, times and order don't change a shape" (calls: List<Call>) {
  spans = request(calls)
  other = spans.reversed().map(span => Span {
    ..span,
    id: span.id + 7,
    parent_id: span.parent_id.map(id => id + 7),
    host: "elsewhere",
    start: 0,
  })

  expect shape(other) == shape(spans)
}

test "who called whom changes a shape" {
  (root, cart) = (call(1, 0), call(2, 1, service: "cart"))
  shapes = [
    shape([root]),
    shape([call(1, 9)]),
    shape([Span { ..root, operation: "put" }]),
    shape([Span { ..root, service: "ap", operation: "iget" }]),
    shape([root, cart]),
    shape([call(1, 0, service: "cart"), call(2, 1)]),
    shape([root, cart, call(3, 1, service: "bank")]),
    shape([root, cart, call(3, 2, service: "bank")]),
    shape([root, cart, call(3, 9, service: "bank")]),
  ]

  expect Set.of(shapes).size == shapes.size
}

// Writes out the shape of a span's calls as README.md defines it, for fewer than ten repeats.
fn written_out(spans: [Span], caller: u64?) -> Text {
  calls = spans
    .filter(span => span.parent_id == caller)
    .map(span => "{span.service} {span.operation} ({written_out(spans, span.id)})")

  Set.of(calls).map(it => "{min(calls.count(other => other == it), 2)} {it}").sorted().join(", ")
}

test "two traces have the same shape exactly if they're written out the same" (seed: u64) {
  (names, lost_parent) = (["a", "b"], u64(99))
  var rng = random.new(seed), shapes = Map<Text, Shape>(), texts = Map<Shape, Text>()
  for _ in 0..200 {
    var spans = List<Span>()
    for id in 1..=1 + rng.below(6) {
      parent = if rng.below(8) == 0 { lost_parent } else { u64(rng.below(id)) }
      made = call(u64(id), parent, service: names[rng.below(2)])
      spans.push(Span { ..made, operation: names[rng.below(2)] })
    }

    text = "{written_out(spans, none)}; {written_out(spans, lost_parent)}"
    expect shapes.get_or_insert(text, shape(spans)) == shape(spans)
    expect texts.get_or_insert(shape(spans), text) == text
  }
}

test "repeated calls count by their order of magnitude" {
  expect with_queries(2) == with_queries(9) and with_queries(10) == with_queries(99)
  expect Set.of([0, 1, 9, 10, 100, 1000].map(count => with_queries(count))).size == 6
}

type Few = u64 where it <= 3

test "a history counts as a plain list does" (capacity: Few, shapes: List<Few>) {
  var history = History.new(Int(capacity))
  for at, next in shapes {
    expect history.record(next) == shapes[..at].last_items(Int(capacity)).count(it => it == next)
    expect history.counts.size <= capacity
  }
}
