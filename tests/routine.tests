// Health checks, which are only stored if they fail or are slow. Times are in milliseconds.

import /src/learned { Listing }
import /src/name { Name }
import /src/policy { Reasons }
import /src/samples {
  at_second, checkout, db_call, failed, health_check, in_trace, limit_on, ms, no_reason,
}
import /src/settings { Settings }
import /src/span { Span }
import /src/window { Usual }
import /tracer { Assembler }
import ./helpers { send, send_each }

const health = Name { service: "web", operation: "GET /health" }
const with_entry = Settings { routine_operations: [health], sample_per_million: 0 }
const without_entry = Settings { sample_per_million: 0 }

const slow = Reasons { ..no_reason, is_slow: true }
const unusual = Reasons { ..no_reason, is_unusual: true }

// Returns how many traces were dropped, and how many of those were routine.
fn Assembler.dropped(self) -> (Int, Int) {
  counts = @stats().counts
  (counts.traces_dropped, counts.routine_traces_dropped)
}

test "checks are dropped and counted, and nothing is learned of them" {
  var assembler = Assembler.new(with_entry), other = Assembler.new(without_entry)
  expect send_each(edit assembler, List.filled(5, health_check())) == [none, none, none, none, none]
  expect assembler.dropped() == (5, 5) and assembler.list_learned() == []

  expect send_each(edit other, List.filled(5, health_check()))
    == [unusual, unusual, unusual, none, none]
  expect other.dropped() == (2, 0)
}

test "a check that reaches its slow limit is kept with its late spans, and teaches nothing" {
  own = limit_on("web", "GET /health", 100ms)
  (settings, limit) = each((with_entry, 1000), (Settings { ..with_entry, slow_limits: [own] }, 100))
  var assembler = Assembler.new(settings)
  expect send(edit assembler, [health_check(limit - 1)]) == []
  expect send(edit assembler, [health_check(limit)]).map(it => (it.reasons, it.usual))
    == [(slow, none)]

  late = in_trace(1, db_call(1))
  expect assembler.push([late], at_second(200)).late.map(node => node.span) == [late]
  expect assembler.dropped() == (1, 1) and assembler.list_learned() == []
}

test "a check waits like any trace, so a slow call that comes in time saves it" {
  var assembler = Assembler.new(with_entry)
  expect assembler.push([health_check()], at_second(0)).kept == []
  expect assembler.push([db_call(1, 1000)], at_second(4)).kept == []
  expect assembler.push([], at_second(8)).kept == []
  expect assembler.push([], at_second(9)).kept.map(it => (it.reasons, it.nodes.size)) == [(slow, 2)]
}

test "a check with an error is kept, however short memory is" {
  var assembler = Assembler.new(Settings { ..with_entry, max_bytes: each(0, 1 << 20) })
  spans: List<Span> =
    each([failed(health_check()), db_call(1)], [health_check(), failed(db_call(1))])
  expect send(edit assembler, spans).map(it => it.reasons)
    == [Reasons { ..no_reason, is_failed: true }]
  expect assembler.dropped() == (0, 0)
}

test "being in the sample doesn't keep a check, but one that's kept is called sampled" {
  var assembler = Assembler.new(Settings { ..with_entry, sample_per_million: 1_000_000 })
  expect send(edit assembler, [health_check()]) == []
  expect assembler.push([in_trace(0, db_call(1))], at_second(60)).late == []
  expect assembler.stats().counts.late_spans_dropped == 1

  expect send_each(edit assembler, [health_check(1000), checkout()])
    == [Reasons { ..slow, is_sampled: true }, Reasons { ..unusual, is_sampled: true }]
}

test "names match exactly, except that an empty service matches every service" {
  requests: List<Span> = [
    Span { ..health_check(), service: "cart" },
    Span { ..health_check(), operation: "GET /healthz" },
    Span { ..health_check(), operation: "get /health" },
    health_check(),
  ]

  var assembler = Assembler.new(with_entry)
  expect send_each(edit assembler, requests) == [unusual, unusual, unusual, none]

  anywhere = Name { ..health, service: "" }
  assembler = Assembler.new(Settings { ..with_entry, routine_operations: [anywhere] })
  expect send_each(edit assembler, requests) == [none, unusual, unusual, none]
}

test "a matching span doesn't count unless it's the first root" {
  var assembler = Assembler.new(with_entry)
  inner = Span { ..health_check(1), id: 2, parent_id: each(1, 9, none) }
  expect send(edit assembler, [inner, checkout()]).map(it => (it.reasons, it.nodes.size))
    == [(unusual, 2)]
  expect assembler.dropped() == (0, 0)
}

test "a matching root doesn't count if it names a parent" {
  var assembler = Assembler.new(with_entry)
  expect assembler.push([Span { ..health_check(), parent_id: 9 }], at_second(0)).kept == []
  expect assembler.push([], at_second(59)).kept == []
  expect assembler.push([], at_second(60)).kept.map(it => (it.reasons, it.is_whole))
    == [(unusual, false)]
  expect assembler.dropped() == (0, 0)
}

test "a check that's too old to wait for is unfinished only if it names a parent" {
  var assembler = Assembler.new(Settings { ..with_entry, unusual_below: 0, max_age: 0s })
  piece = Span { ..health_check(), parent_id: 9 }
  expect send(edit assembler, [piece]).map(it => (it.reasons, it.ending))
    == [(Reasons { ..no_reason, is_unfinished: true }, :too_old)]
  expect send(edit assembler, [health_check()]) == []
  expect assembler.dropped() == (1, 1)
}

test "a check is routine whatever its times are, and beside a longer piece" {
  var assembler = Assembler.new(with_entry)
  expect send_each(edit assembler, [health_check(-1), Span { ..health_check(), start: 0 }])
    == [none, none]
  expect send(edit assembler, [health_check(), db_call(9, 500)]) == []
  expect assembler.dropped() == (3, 3)
}

fn between_checkouts(middle: Span) -> List<Span> {
  [checkout()] + List.filled(10, middle) + [checkout()]
}

const short_window = Settings { ..with_entry, shape_window: 3, unusual_below: 1 }

test "checks take no place among the recent shapes" {
  var assembler = Assembler.new(short_window)
  expect send_each(edit assembler, between_checkouts(health_check()))
    == [some(unusual)] + List.filled<Reasons?>(11, none)
  expect assembler.dropped() == (11, 10)

  var other = Assembler.new(Settings { ..short_window, routine_operations: [] })
  expect send_each(edit other, between_checkouts(health_check()))
    == [some(unusual), unusual] + List.filled<Reasons?>(9, none) + [unusual]
}

test "checks take no place among the recent shapes even if they're kept" {
  var assembler = Assembler.new(short_window)
  verdicts =
    send_each(edit assembler, between_checkouts(each(health_check(1000), failed(health_check()))))
  expect verdicts[11] == none and assembler.dropped() == (1, 0)
}

test "a check isn't learned from a list, or judged by it" {
  var assembler = Assembler.new(Settings { ..with_entry, learn_after: 1 })
  assembler.replace_learned([
    Listing {
      name: Name { service: "web", operation: "GET /health" },
      times: [ms, 2 * ms, 3 * ms],
    },
    Listing { name: Name { service: "web", operation: "checkout" }, times: [30 * ms] },
  ])

  expect assembler.list_learned().map(it => it.name.operation) == ["checkout"]
  expect send(edit assembler, [health_check(500)]) == []
  expect send(edit assembler, [checkout(500)]).map(it => (it.reasons, it.usual))
    == [(Reasons { ..unusual, is_outlier: true }, Usual { median: 30 * ms, limit: 30 * ms })]
}
