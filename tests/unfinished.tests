// Requests that are too large or too old to wait for. Times are in milliseconds.

import /src/memory { span_bytes }
import /src/policy { Reasons }
import /src/samples { at_second, call, failed, ms, no_reason, strict, timed }
import /src/settings { Settings }
import /src/span { Span }
import /tracer { Assembler }
import ./helpers { stretch }

const unfinished = Reasons { ..no_reason, is_unfinished: true }

// Returns the nth call of the request whose root has the id 1.
fn nth_call(n: Int, start: Int, time: Int) -> Span {
  call(u64(n + 2), 1, (1 + start) * ms, (1 + start + time) * ms, "db")
}

fn failed_root(time: Int) -> Span { failed(call(1, 0, ms, (1 + time) * ms, "web")) }

test "a request that fails after 30,000 calls is stored, with each span once" {
  set_time_limit(120s)
  batches = List.filled_by(30_000, n => nth_call(n, n, 1)).chunks(1000).map(it => copy it)
    + [[failed_root(30_000)]]

  var assembler = Assembler.new(strict), stored = List<Span>()
  for second, batch in batches {
    bytes = assembler.stats().waiting_bytes + batch.sum(span => span_bytes(span))
    output = assembler.push(batch, at_second(second))
    expect output.kept.map(it => (it.reasons, it.ending, it.is_whole))
      == if bytes > strict.max_trace_bytes { [(unfinished, :too_large, false)] } else { [] }
    stored.append((output.kept.flat_map(it => it.nodes) + output.late).map(node => node.span))
  }

  expect stored == batches.flat_map(batch => batch) and assembler.flush() == []
  expect assembler.stats().counts.late_errors_dropped == 0
}

test "a job that fails after 15 minutes is stored, with each span once" {
  var assembler = Assembler.new(strict)
  for second in 0..=900 {
    span = if second < 900 { nth_call(second, second * 1000, 5) } else { failed_root(900_000) }
    output = assembler.push([span], at_second(second))
    expect output.kept.map(it => (it.reasons, it.ending, it.nodes.size))
      == if second == 600 { [(unfinished, :too_old, 601)] } else { [] }
    expect output.late.map(node => node.span) == if second > 600 { [span] } else { [] }
  }
}

// Returns why each trace was kept, if these spans are pushed and then a minute passes.
fn verdicts(spans: List<Span>, settings: Settings) -> List<Reasons> {
  var assembler = Assembler.new(settings)
  kept = assembler.push(spans, at_second(0)).kept + assembler.push([], at_second(60)).kept
  expect assembler.stats().waiting_traces == 0
  kept.map(it => it.reasons)
}

const orphan = nth_call(0, 0, 5)
const no_room = Settings { ..strict, max_trace_bytes: 0 }
const no_time = Settings { ..strict, max_age: 0s }

test "a span whose parent never comes is dropped if it goes quiet, is forced out or is flushed" {
  expect verdicts([orphan], each(strict, Settings { ..strict, max_bytes: 0 })) == []

  var assembler = Assembler.new(strict)
  expect assembler.push([orphan], at_second(0)).kept + assembler.flush() == []
}

test "it's unfinished if it's too large or too old, however short memory is" {
  settings = Settings { ..each(no_room, no_time), max_bytes: each(0, strict.max_bytes) }
  expect verdicts([orphan], settings) == [unfinished]
  expect verdicts([failed(orphan)], settings) == [Reasons { ..unfinished, is_failed: true }]
}

test "a trace isn't unfinished once any span names no parent, even if it isn't whole" {
  root = Span { ..orphan, id: 9, parent_id: none }
  spans: List<Span> = each([root], [root, orphan])
  expect verdicts(spans, each(strict, no_room, no_time)) == []
}

test "a cycle has no root, so it's unfinished though it's whole" {
  expect verdicts([orphan, call(1, orphan.id)], each(no_room, no_time)) == [unfinished]
}

test "a trace that goes quiet at the very moment that it's too old isn't unfinished" {
  max_age = each(60s, 59s)
  var assembler = Assembler.new(Settings { ..strict, max_age })
  expect assembler.push([orphan], at_second(0)).kept == []
  expect assembler.push([], at_second(60)).kept.map(it => (it.reasons, it.ending))
    == if max_age == 60s { [] } else { [(unfinished, :too_old)] }
  expect assembler.stats().waiting_traces == 0
}

test "an unfinished trace goes by its longest piece's clock, and its late root isn't moved" {
  var assembler = Assembler.new(no_room)
  piece = [timed(2, 1, "api", 0, 900), timed(3, 2, "db", 3100, 3200)]
  [trace] = assembler.push(piece, at_second(0)).kept else panic("expected one trace")
  expect trace.reasons == unfinished
  expect trace.nodes.map(it => stretch(it.span, it.start, it.end)) == ["api 0-900", "db 400-500"]

  late = assembler.push([timed(4, 2, "db", 3300, 3400)], at_second(1)).late
    + assembler.push([timed(1, 0, "web", 5000, 6000)], at_second(2)).late
  expect late.map(it => stretch(it.span, it.start, it.end)) == ["db 600-700", "web 5000-6000"]
}
