// Pushes requests with timeouts and skewed clocks, and reads back their times and critical paths.
// Times are in milliseconds from the request's start, and each service is its own host.

import /src/samples { at_second, call, failed }
import /src/settings { Settings }
import /src/span { Span }
import /src/trace { Trace }
import /tracer { Assembler }

const ms = 1_000_000
const origin = 1_800_000_000_000 * ms

fn timed(id: u64, parent: u64, service: Str, start: Int, end: Int) -> Span {
  call(id, parent, origin + start * ms, origin + end * ms, service)
}

fn assembled(spans: List<Span>) -> Trace {
  var assembler = Assembler.new(Settings { sample_per_million: 1_000_000 })
  _ = assembler.push(spans, at_second(0))
  assembler.flush()[0]
}

fn stretch(span: Span, start: Int, end: Int) -> Text {
  expect start % ms == 0 and end % ms == 0
  "{span.service} {(start - origin) / ms}-{(end - origin) / ms}"
}

// Returns where the spans that were moved went, in order of their ids.
fn moves(spans: List<Span>) -> List<Text> {
  moved = assembled(spans).nodes.filter(node => node.start != node.span.start)
  moved.sorted_by(node => node.span.id).map(node => stretch(node.span, node.start, node.end))
}

fn path(spans: List<Span>) -> Text {
  trace = assembled(spans)
  trace.critical_path.map(it => stretch(trace.nodes[it.node].span, it.start, it.end)).join(", ")
}

const web = timed(1, 0, "web", 0, 1000)

test "a call that timed out stays where it was, on the critical path" {
  spans = [failed(web), timed(2, 1, "auth", 10, 890), failed(timed(3, 1, "db", 900, 1500))]
  expect moves(spans) == []
  expect path(spans) == "web 0-10, auth 10-890, web 890-900, db 900-1000"
}

test "a failed call may start at either end of its failed caller" {
  (start, end) = each((1000, 1600), (0, 1001))
  expect moves([failed(web), failed(timed(2, 1, "db", start, end))]) == []
}

test "a failed call that starts outside its failed caller is moved" {
  start = each(1001, 3900, -3000)
  expect moves([failed(web), failed(timed(2, 1, "db", start, start + 600))]) == ["db 200-800"]
}

test "a failed call that outlives a caller that succeeded is moved" {
  expect moves([web, failed(timed(2, 1, "db", 900, 1500))]) == ["db 200-800"]
}

test "other calls may still move the host of a call that timed out" {
  spans = [
    failed(web),
    timed(2, 1, "web", 10, 110),
    timed(3, 2, "db", 32, 128),
    failed(timed(4, 1, "db", 920, 1520)),
  ]

  expect moves(spans) == ["db 12-108", "db 900-1500"]
}
