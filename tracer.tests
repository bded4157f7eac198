import ./src/memory { decision_overhead }
import ./src/samples {
  Call, Service, Tangle, at_second, call, failed, in_trace, request, strict, tangled, trace_id,
}
import ./tests/helpers { assembled }

fn Assembler.push_at(edit self, second: Int, batch: List<Span> = []) -> Output {
  @push(batch, at_second(second))
}

fn span_ids(trace: Trace) -> List<u64> { trace.nodes.map(node => node.span.id) }

const nothing = Output { kept: [], late: [] }

test "a failed trace comes out whole once it has gone quiet, and an ordinary one doesn't" {
  var assembler = Assembler.new(strict)
  expect assembler.push_at(0, [failed(call(2, 1, 20, 30)), in_trace(2, call(1, 0))]) == nothing
  expect assembler.push_at(1, [call(1, 0, 10, 40)]) == nothing
  expect assembler.push_at(5) == nothing

  [trace] = assembler.push_at(6).kept else panic("expected one trace")
  expect trace.id == trace_id(1) and span_ids(trace) == [1, 2]
  expect trace.ending == :quiet and trace.is_whole and trace.reasons.is_failed
  expect assembler.flush() == []
}

test "a slow request isn't dropped while its root is still running" {
  var assembler = Assembler.new(strict)
  expect assembler.push_at(0, [call(2, 1, 1, 2)]) == nothing
  expect assembler.push_at(29) == nothing
  expect assembler.push_at(30, [call(1, 0, 0, 30_000_000_000)]) == nothing
  expect assembler.push_at(35).kept.map(trace => span_ids(trace)) == [[1, 2]]
}

test "with no memory at all, an error at the end of a batch still saves its trace" {
  var assembler = Assembler.new(Settings { ..strict, max_bytes: 0, max_decision_bytes: 0 })
  [trace] =
    assembler.push_at(0, [call(2, 1), failed(call(3, 1))]).kept else panic("expected one trace")
  expect span_ids(trace) == [2, 3] and trace.ending == :memory_pressure and not trace.is_whole
}

test "flushing gives up the failed traces that are still waiting" {
  var assembler = Assembler.new(strict)
  _ = assembler.push_at(0, [failed(call(2, 1)), in_trace(2, call(1, 0))])
  expect assembler.flush().map(trace => (trace.id, trace.ending)) == [(trace_id(1), :flushed)]
}

test "a late span of a kept trace is stored, and shifted as the rest of its clock was" {
  var assembler = Assembler.new(strict)
  _ = assembler.push_at(0, [failed(call(1, 0, 1000, 1100)), failed(call(2, 1, 10, 70, "cart"))])
  expect assembler.push_at(5).kept.size == 1

  span = call(3, 2, 20, 30, "cart")
  expect assembler.push_at(99, [span])
    == Output { kept: [], late: [Node { span, start: 1030, end: 1040 }] }
  expect assembler.flush() == []
}

test "a late repeat gets the times that were stored, unless it's from a new host" (
  tangles: List<Tangle>,
) {
  var assembler = Assembler.new(Settings { sample_per_million: 1_000_000 })
  _ = assembler.push_at(0, tangled(tangles))
  for node in assembler.flush().flat_map(trace => trace.nodes) {
    stranger = Span { ..node.span, host: "new" }
    expect assembler.push_at(1, [node.span, stranger]).late == [
      Node { ..node, children: [] },
      Node { span: stranger, start: stranger.start, end: stranger.end },
    ]
  }
}

test "a late span of a dropped trace is dropped, even if it's an error" {
  var assembler = Assembler.new(strict)
  _ = assembler.push_at(0, [call(1, 0)])
  expect assembler.push_at(5) == nothing
  expect assembler.push_at(6, [failed(call(2, 1))]) == nothing
  expect assembler.flush() == []
}

test "once a decision is forgotten, a late span starts a new trace" {
  var assembler = Assembler.new(Settings { ..strict, max_decision_bytes: 0 })
  _ = assembler.push_at(0, [call(1, 0)])
  expect assembler.push_at(5) == nothing
  expect assembler.push_at(6, [failed(call(2, 1))]) == nothing
  expect assembler.flush().map(trace => span_ids(trace)) == [[2]]
}

test "with room for three decisions, late spans follow the last three" {
  var assembler =
    Assembler.new(Settings { ..strict, max_bytes: 0, max_decision_bytes: 3 * decision_overhead })

  for low in [u64(5), 1, 4, 2, 3] { _ = assembler.push_at(0, [in_trace(low, call(1, 0))]) }

  errors = List.filled_by(5, n => in_trace(u64(n + 1), failed(call(2, 1))))
  expect assembler.push_at(0, errors).kept.map(trace => trace.id.low) == [1, 5]
}

test "the first few traces of each shape are kept" {
  var assembler = Assembler.new(Settings { sample_per_million: 0 })
  for low in 1..=5 { _ = assembler.push_at(0, [in_trace(u64(low), call(1, 0))]) }
  _ = assembler.push_at(0, [in_trace(6, call(1, 0)), in_trace(6, call(2, 1))])
  expect assembler.push_at(5).kept.map(trace => trace.id.low) == [1, 2, 3, 6]
}

test "a request that calls the usual services the other way round is unusual" {
  var assembler = Assembler.new(Settings { ..strict, unusual_below: 1 })
  for at, (outer, inner) in [("cart", "bank"), ("cart", "bank"), ("bank", "cart")] {
    spans = [call(1, 0), call(2, 1, service: outer), call(3, 2, service: inner)]
    _ = assembler.push_at(0, spans.map(span => in_trace(u64(at), span)))
  }

  expect assembler.flush().map(trace => trace.id.low) == [0, 2]
}

type Window = Int where 0 <= it <= 6

// The claims leave open which traces are taken to have been cut short without a parent.
test "each whole trace counts toward what's usual, whether or not it's kept" (
  sent: List<(Service, Bool)>,
  window: Window,
) {
  var assembler =
    Assembler.new(Settings { ..strict, max_bytes: 0, unusual_below: 2, shape_window: window })
  var counted = List<Service>()
  for at, (service, is_whole) in sent {
    is_rare = counted.last_items(window).count(it => it == service) < 2
    span = in_trace(u64(at), call(1, if is_whole { 0 } else { 9 }, service: service.name))
    expect assembler.push_at(0, [span]).kept.size == if is_whole and is_rare { 1 } else { 0 }
    if is_whole { counted.push(service) }
  }
}

test "a trace that was forced out in pieces isn't called unusual" {
  var assembler = Assembler.new(Settings { sample_per_million: 0, max_bytes: 0 })
  output = assembler.push_at(0, [call(2, 1), in_trace(2, call(1, 0))])
  expect output.kept.map(trace => trace.id.low) == [2]
}

test "neither the order of arrival nor a retry changes a trace" (calls: List<Call>) {
  spans = request(calls)
  expect assembled(spans.reversed() + spans) == assembled(spans)
}

test "of two spans with one id and one start, the longer gets the children" {
  (short, long) = (call(2, 1, 10, 50), call(2, 1, 10, 800))
  twins: List<Span> = each([long, short], [short, long])
  trace = assembled([call(1, 0, 1, 1000), call(3, 2, 100, 700, "cart")] + twins)[0]
  expect trace.nodes.first_where(node => node.span == long)?.children.size == 1
}

test "spans that differ in just one field give the same trace in either order" (
  span: Span,
  other: Span,
) {
  twin = each(
    Span { ..span, parent_id: other.parent_id },
    Span { ..span, service: other.service },
    Span { ..span, operation: other.operation },
    Span { ..span, host: other.host },
    Span { ..span, end: other.end },
    Span { ..span, is_error: other.is_error },
    Span { ..span, is_async: other.is_async },
    Span { ..span, payload: other.payload },
  )

  expect assembled([span, twin]) == assembled([twin, span])
}

test "the stats say what became of each span and trace" {
  var assembler = Assembler.new(Settings { ..strict, max_trace_bytes: 5000 })
  huge = Span { ..in_trace(3, call(1, 0)), payload: List.filled(5000, u8(0)) }
  _ = assembler.push_at(0, [
    failed(call(1, 0)),
    in_trace(2, call(1, 0)),
    in_trace(2, call(1, 0)),
    huge,
  ])
  _ = assembler.push_at(5)
  _ = assembler.push_at(6, [call(2, 1), in_trace(2, call(2, 1)), failed(in_trace(3, call(2, 1)))])
  _ = assembler.push_at(7, [in_trace(4, call(1, 0))])

  stats = assembler.stats()
  expect stats.waiting_traces == 1 and stats.decisions == 3
  expect stats.counts == Counts {
    spans_pushed: 8,
    spans_repeated: 1,
    late_spans_kept: 1,
    late_spans_dropped: 2,
    late_errors_dropped: 1,
    traces_kept: 1,
    traces_dropped: 2,
    traces_forced_out: 1,
  }

  _ = assembler.flush()
  expect assembler.stats().waiting_bytes == 0
}
