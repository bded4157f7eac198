// Requests that are slow for their operation. Times are in milliseconds.

import /src/learned { Listing, NegativeTime }
import /src/name { Name }
import /src/policy { Reasons }
import /src/samples {
  at_second, checkout, db_call, failed, in_trace, limit_on, ms, no_reason, strict, web_request,
}
import /src/settings { Settings }
import /src/span { Span }
import /src/trace { Trace }
import /src/window { Usual }
import /tracer { Assembler }
import ./helpers { start_trace }

const small = Settings { ..strict, learn_window: 10, learn_after: 5, limit_per_mille: 800 }
const outlier = Reasons { ..no_reason, is_outlier: true }

fn usual(median: Int, limit: Int) -> Usual? { Usual { median: median * ms, limit: limit * ms } }

fn listing(times: List<Int>, by: Usual?, operation: Str = "checkout") -> Listing {
  Listing {
    name: Name { service: "web", operation },
    times: times.map(time => time * ms),
    usual: by,
  }
}

const saved: List<Listing> = [listing([30, 10, 50, 20, 40, 42], usual(30, 42))]

fn verdicts(kept: List<Trace>) -> List<(Reasons, Usual?)> { kept.map(it => (it.reasons, it.usual)) }

// Starts a new trace, and has a flush decide it.
fn Assembler.flush_one(edit self, spans: List<Span>) -> List<(Reasons, Usual?)> {
  verdicts(start_trace(edit self, spans) + @flush())
}

fn after_five(settings: Settings = small) -> Assembler {
  var assembler = Assembler.new(settings)
  for time in [30, 10, 50, 20, 40] { expect assembler.flush_one([checkout(time)]) == [] }
  assembler
}

test "a request has to exceed the limit by more than the margin, to the nanosecond" {
  var assembler = after_five(), other = after_five()
  expect assembler.flush_one([checkout(41)]) == []
  expect other.flush_one([Span { ..checkout(41), start: ms - 1 }]) == [(outlier, usual(30, 40))]
}

test "an outlier is kept with its late spans, and then teaches its time" {
  var assembler = after_five()
  expect assembler.flush_one([checkout(42)]) == [(outlier, usual(30, 40))]

  late = in_trace(5, each(db_call(1, 7), checkout(42)))
  expect assembler.push([late], at_second(9)).late.map(node => node.span) == [late]
  expect assembler.flush() == []
  expect assembler.list_learned() == saved
}

test "a lasting slowdown becomes usual, even if one flush decides it all" {
  is_one_flush = each(false, true)
  var assembler = after_five(), kept = List<Trace>()
  for sent in 1..=10 {
    kept += start_trace(edit assembler, [checkout(200)])
    if sent == 10 or not is_one_flush { kept += assembler.flush() }
  }

  expect kept.map(trace => trace.id.low) == [5, 6]
  expect verdicts(kept) == [(outlier, usual(30, 40)), (outlier, usual(30, 50))]
  expect assembler.list_learned() == [listing(List.filled(10, 200), usual(200, 200))]
}

test "failed and slow requests are judged, and the failed ones teach nothing" {
  var assembler = after_five()
  expect assembler.flush_one([failed(checkout(900))])
    == [(Reasons { ..outlier, is_failed: true }, usual(30, 40))]
  expect assembler.flush_one([checkout(5), failed(db_call(1, 2))])
    == [(Reasons { ..no_reason, is_failed: true }, usual(30, 40))]
  expect assembler.flush_one([checkout(1500)])
    == [(Reasons { ..outlier, is_slow: true }, usual(30, 40))]
  expect assembler.list_learned() == [listing([30, 10, 50, 20, 40, 1500], usual(30, 50))]
}

test "only the time of a request's own root is judged and learned" {
  var assembler = after_five()
  for root in [
    Span { ..checkout(500), parent_id: 9 },
    Span { ..checkout(500), start: 0, end: 500 * ms },
    checkout(-1),
  ] {
    expect assembler.flush_one([root]) == []
    expect assembler.flush_one([failed(root)]) == [(Reasons { ..no_reason, is_failed: true }, none)]
  }

  expect assembler.flush_one([Span { ..checkout(500), operation: "search" }]) == []
  expect assembler.flush_one([checkout(20), Span { ..db_call(1, 900), is_async: true }]) == []
  expect assembler.list_learned()
    == [listing([500], none, "search"), listing([30, 10, 50, 20, 40, 20], usual(20, 40))]
}

test "an outlier that memory forces out in pieces is kept, and teaches" {
  var assembler = after_five(Settings { ..small, max_bytes: 0 })
  [trace] =
    start_trace(edit assembler, [checkout(100), db_call(9, 300)]) else panic("expected one trace")
  expect trace.reasons == outlier and not trace.is_whole and trace.ending == :memory_pressure
  expect assembler.list_learned() == [listing([30, 10, 50, 20, 40, 100], usual(30, 50))]
}

test "an operation with a slow limit of its own is never learned or judged" {
  own = limit_on("web", "checkout", 100ms)
  var assembler = after_five(Settings { ..small, slow_limits: [own] })
  expect assembler.flush_one([checkout(99)]) == []
  expect assembler.flush_one([checkout(100)]) == [(Reasons { ..no_reason, is_slow: true }, none)]
  expect assembler.list_learned() == []

  assembler.replace_learned(saved)
  expect assembler.list_learned() == []
}

test "being judged doesn't keep an operation from being forgotten" {
  var assembler =
    Assembler.new(Settings { ..strict, learn_window: 1, max_learned_bytes: 2500, max_bytes: 0 })
  (a, b, c) = (web_request("a", 10), web_request("b", 10), web_request("c", 10))
  expect [a, b, failed(a), c].map(root => verdicts(start_trace(edit assembler, [root])))
    == [[], [], [(Reasons { ..no_reason, is_failed: true }, usual(10, 10))], []]
  expect assembler.list_learned().map(it => it.name.operation) == ["b", "c"]
}

test "one flush teaches in the order in which its traces were due, and then by id" {
  var assembler = Assembler.new(strict)
  _ = assembler.push([in_trace(3, checkout(10))], at_second(0))
  _ = assembler.push([in_trace(2, checkout(30)), in_trace(1, checkout(20))], at_second(1))
  expect assembler.flush() == []
  expect assembler.list_learned() == [listing([10, 20, 30], none)]
}

test "the longest time and the widest margin don't overflow" {
  outlier_margin = each(1ms, Duration.from_ms(Int.max_value()))
  var assembler = Assembler.new(Settings { ..small, learn_after: 1, outlier_margin })
  longest = Span { ..checkout(0), start: 1, end: Int.max_value() }
  (slow, time) = (Reasons { ..no_reason, is_slow: true }, Int.max_value() - 1)
  expect assembler.flush_one([longest]) == [(slow, none)]
  expect assembler.flush_one([longest]) == [(slow, Usual { median: time, limit: time })]
}

test "a new assembler judges by the list that it's given" {
  var assembler = Assembler.new(small)
  assembler.replace_learned(saved)
  if each(false, true) {
    expect assembler.flush_one([checkout(43)]) == []
  } else {
    expect assembler.flush_one([checkout(44)]) == [(outlier, usual(30, 42))]
  }
}

test "a list is learned under the new settings, and one with a negative time changes nothing" {
  var assembler = Assembler.new(Settings { ..small, learn_window: 3 })
  assembler.replace_learned(saved)
  expect assembler.list_learned() == [listing([20, 40, 42], usual(40, 42))]

  expect assembler.replace_learned([
    listing([5], none, "search"),
    listing([5, -1], none),
  ]) fails NegativeTime { at: 1 }
  expect assembler.list_learned() == [listing([20, 40, 42], usual(40, 42))]
}

test "a negative time is refused even if learning is off" {
  var assembler = Assembler.new(Settings { learn_window: 0 })
  expect assembler.replace_learned([listing([-1], none)]) fails NegativeTime { at: 0 }
}

test "only a list's names and times are read, and it may name an operation twice or with no times" {
  var assembler = after_five()
  assembler.replace_learned([
    listing([1, 0], usual(-7, 7), "search"),
    listing([2], none, "login"),
    listing([3], none, "search"),
    listing([], none, "login"),
    listing([], usual(7, 7)),
  ])

  expect assembler.list_learned()
    == [listing([2], none, "login"), listing([1, 0, 3], none, "search")]
}

test "replacing what's learned leaves waiting traces, decisions and shapes alone" {
  var assembler = Assembler.new(Settings { ..small, unusual_below: 1 })
  expect assembler.flush_one([checkout(44)]) == [(Reasons { ..no_reason, is_unusual: true }, none)]
  expect start_trace(edit assembler, [checkout(44)]) == []

  assembler.replace_learned(saved)
  expect assembler.push([in_trace(0, db_call(1, 7))], at_second(0)).late.size == 1
  expect verdicts(assembler.flush()) == [(outlier, usual(30, 42))]
}
