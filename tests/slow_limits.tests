// Which limit makes a request slow. Times are in milliseconds, except in the drawn requests.

import /src/learned { Listing }
import /src/name { Name }
import /src/policy { Reasons }
import /src/samples {
  Service, at_second, call, checkout, health_check, limit_on, ms, no_reason, strict, timed,
  web_request,
}
import /src/settings { Settings, SlowLimit }
import /src/span { Span }
import /tracer { Assembler }
import ./helpers { send_each }

const slow = Reasons { ..no_reason, is_slow: true }

test "a request that reaches its own slow limit is kept, though a call seems to start before it" {
  var assembler =
    Assembler.new(Settings { ..strict, slow_limits: [limit_on("web", "checkout", 100ms)] })

  took = each(150, 100, 99)
  root = Span { ..timed(1, 0, "web", 0, took), operation: "checkout" }
  _ = assembler.push([root, timed(2, 1, "db", -2990, -2900)], at_second(0))

  expect assembler.push([], at_second(5)).kept.map(trace => trace.reasons)
    == if took == 99 { [] } else { [slow] }
  expect assembler.stats().waiting_traces == 0
}

test "a slow limit with an empty service covers each service that has none of its own" {
  anywhere = Name { service: "", operation: "GET /health" }
  entries: List<Name> = each([anywhere], [])
  var assembler = Assembler.new(Settings {
    ..strict,
    routine_operations: entries,
    slow_limits: [limit_on("", "GET /health", 100ms), limit_on("cart", "GET /health", 300ms)],
  })

  expect send_each(edit assembler, [health_check(99), health_check(100)]) == [none, slow]
  expect send_each(edit assembler, [299, 300].map(time => Span {
    ..health_check(time),
    service: "cart",
  })) == [none, slow]

  expect assembler.list_learned() == []
}

test "a slow limit with an empty operation covers only operations with an empty name" {
  unnamed = limit_on("", "", 100ms)
  var assembler = Assembler.new(Settings { ..strict, slow_limits: [unnamed] })
  expect send_each(edit assembler, [web_request("", 100), checkout(500)]) == [slow, none]
  expect assembler.list_learned()
    == [Listing { name: Name { service: "web", operation: "checkout" }, times: [500 * ms] }]

  load = Listing { name: Name { service: "cart", operation: "load" }, times: [30 * ms] }
  assembler.replace_learned([Listing { ..load, name: Name { ..load.name, operation: "" } }, load])
  expect assembler.list_learned() == [load]
}

type Few = u64 where it <= 3
data Timed { parent: Few, service: Service, start: Few, micros: Few }

// The claims leave open which spans are roots, and which of two equally long ones is first.
test "a trace is kept exactly if a span reaches its first root's own limit" (
  sent: List<Timed>,
  limits: [Few; 4],
  has_memory: Bool,
  empty_service_at: Few?,
) {
  var slow_after = Int(limits[0]) * 1us, slow_limits = List<SlowLimit>()
  for it in [Service.cart, :stock, :bank] {
    slow_limits.push(limit_on(it.name, "get", Int(limits[Int(it)]) * 1us))
  }

  // The api's limit may come from an entry for every service instead, wherever that's listed.
  if empty_service_at is some(at) {
    slow_limits.insert(Int(at), limit_on("", "get", slow_after))
    slow_limits.insert(0, limit_on("", "put", 0s))
    slow_limits.push(limit_on("", "get", 0s))
    slow_after = 1h
  }

  var assembler = Assembler.new(Settings {
    ..strict,
    max_bytes: if has_memory { 1 << 40 } else { 0 },
    slow_after,
    slow_limits,
  })

  // The ids count from 2, and no span is its own ancestor. A parent of 1 never comes.
  var spans = List<Span>()
  for at, it in sent.first_items(5) {
    (id, start) = (u64(at + 2), Int(it.start) * 1000)
    spans.push(call(id, it.parent % id, start, start + Int(it.micros) * 1000, it.service.name))
  }

  whole = spans.filter(span => span.parent_id is none)
  roots = if whole.is_empty() { spans.filter(span => span.parent_id == 1) } else { whole }
  first = roots.min_by(span => (span.start - span.end, span.start, span.id)) else return
  limit = Int(limits[Int(sent[Int(first.id) - 2].service)]) * 1000

  kept = assembler.push(spans, at_second(0)).kept + assembler.flush()
  expect kept.map(trace => trace.nodes[trace.roots[0]].span)
    == if spans.any(span => span.end - span.start >= limit) { [first] } else { [] }
}
