// Runs the assembler beside a slow model that keeps one plain list of spans and scans it.

import /src/memory { span_bytes, trace_overhead }
import /src/pending { Ending }
import /src/samples { at_second, call, in_trace, strict }
import /src/settings { Settings }
import /src/span { Span }
import /src/trace { Trace }
import /tracer { Assembler }

const quiet_after = 2
const give_up_after = 5
const max_age = 8
const slow_nanos = 1000

type Few = u64 where it <= 3
type Outcome = fine | also_fine | slow | failed
data Sent { trace: Few, id: Few, parent: Few, outcome: Outcome }
data Step { seconds_later: Few, batch: List<Sent> }

fn span_of(sent: Sent) -> Span {
  span =
    call(sent.id, sent.parent, 1, if sent.outcome == :slow { 1 + slow_nanos } else { slow_nanos })
  Span { ..in_trace(sent.trace, span), is_error: sent.outcome == :failed }
}

data Arrival { span: Span, second: Int }

data Stored {
  trace: u64,
  spans: Set<Span>,
  size: Int,
  ending: Ending,
  is_whole: Bool,
  is_unfinished: Bool,
}

data Model {
  has_memory: Bool,
  max_spans: Int,
  waiting: List<Arrival> = [],
  was_kept: Map<u64, Bool> = Map(),
}

// Returns the late spans that should be stored.
fn Model.receive(edit self, spans: List<Span>, second: Int) -> List<Span> {
  for span in spans {
    is_known = @was_kept.has(span.trace_id.low) or @waiting.any(it => it.span == span)
    if not is_known { @waiting.push(Arrival { span, second }) }
  }

  spans.filter(span => @was_kept.get(span.trace_id.low) == true)
}

// Decides the traces that are due at that second, or all of them, and returns the kept ones by id.
fn Model.decide(edit self, second: Int?) -> List<Stored> {
  var stored = List<Stored>()
  for trace in [u64(0), 1, 2, 3] {
    arrivals = @waiting.filter(it => it.span.trace_id.low == trace)
    if arrivals.is_empty() { continue }
    spans = arrivals.map(it => it.span)
    is_whole = spans.all(span => span.parent_id is none or spans.any(it => span.parent_id == it.id))

    quiet_at = arrivals[arrivals.size - 1].second
      + if is_whole { quiet_after } else { give_up_after }
    old_at = arrivals[0].second + max_age
    ending: Ending = match second {
      none => :flushed
      some(_) if spans.size > @max_spans => :too_large
      some(now) if quiet_at <= min(now, old_at) => :quiet
      some(now) if old_at <= now => :too_old
      some(_) if not @has_memory => :memory_pressure
      some(_) => continue
    }

    is_unfinished =
      ending is :too_large | :too_old and spans.all(span => span.parent_id is not none)
    is_kept =
      is_unfinished or spans.any(span => span.is_error or span.end - span.start >= slow_nanos)
    @was_kept[trace] = is_kept
    @waiting.retain(it => it.span.trace_id.low != trace)
    if is_kept {
      stored.push(Stored {
        trace,
        spans: Set.of(spans),
        size: spans.size,
        ending,
        is_whole,
        is_unfinished,
      })
    }
  }

  stored
}

fn as_stored(traces: List<Trace>) -> List<Stored> {
  traces.sorted_by(trace => trace.id.low).map(trace => Stored {
    trace: trace.id.low,
    spans: Set.of(trace.nodes.map(node => node.span)),
    size: trace.nodes.size,
    ending: trace.ending,
    is_whole: trace.is_whole,
    is_unfinished: trace.reasons.is_unfinished,
  })
}

test "the assembler agrees with the model" (steps: List<Step>, has_memory: Bool, room: Few?) {
  max_spans = Int(room else 1000)
  var model = Model { has_memory, max_spans }, second = 0
  var assembler = Assembler.new(Settings {
    ..strict,
    quiet_after: quiet_after * 1s,
    give_up_after: give_up_after * 1s,
    max_age: max_age * 1s,
    max_bytes: if has_memory { 1 << 40 } else { 0 },
    max_trace_bytes: trace_overhead + max_spans * span_bytes(call(1, 0)),
    slow_after: 1us,
  })

  for step in steps {
    second += Int(step.seconds_later)
    spans = step.batch.map(sent => span_of(sent))
    output = assembler.push(spans, at_second(second))
    expect output.late.map(node => node.span) == model.receive(spans, second)
    expect as_stored(output.kept) == model.decide(second)
  }

  expect as_stored(assembler.flush()) == model.decide(none)
}

// This asks nothing about which traces are forced out or forgotten, only that no harm comes of it.
test "under any limits, each error is stored or counted" (steps: List<Step>, limits: [u16; 3]) {
  var assembler = Assembler.new(Settings {
    max_bytes: limits[0] % 8000,
    max_trace_bytes: limits[1] % 4000,
    max_decision_bytes: limits[2] % 1000,
  })

  var second = 0, sent = 0, stored = List<Span>()
  for step in steps {
    second += Int(step.seconds_later)

    // The payloads differ, so no span is a repeat.
    var spans = step.batch.map(it => span_of(it))
    for edit span in spans {
      if span.is_error { sent += 1 }
      span.payload = copy "{sent}".bytes
    }

    output = assembler.push(spans, at_second(second))
    stored.append((output.kept.flat_map(trace => trace.nodes) + output.late).map(node => node.span))
  }

  stored.append(assembler.flush().flat_map(trace => trace.nodes).map(node => node.span))
  errors = stored.filter(span => span.is_error)
  expect Set.of(errors).size == errors.size
  expect errors.size + assembler.stats().counts.late_errors_dropped == sent
}
