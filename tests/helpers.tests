// Ways to send spans through an assembler, and to read what comes out.

import /src/policy { Reasons }
import /src/samples { at_second, in_trace, ms, origin }
import /src/settings { Settings }
import /src/span { Span }
import /src/trace { Trace }
import /tracer { Assembler }

// Returns every trace that these spans make.
pub fn assembled(spans: List<Span>) -> List<Trace> {
  var assembler = Assembler.new(Settings { sample_per_million: 1_000_000 })
  _ = assembler.push(spans, at_second(0))
  assembler.flush()
}

// Pushes these spans as a new trace. Its id is the number of spans that came before it.
pub fn start_trace(edit assembler: Assembler, spans: List<Span>) -> List<Trace> {
  id = u64(assembler.stats().counts.spans_pushed)
  assembler.push(spans.map(span => in_trace(id, span)), at_second(0)).kept
}

// Starts a new trace, and lets a minute pass, so that it goes quiet.
pub fn send(edit assembler: Assembler, spans: List<Span>) -> List<Trace> {
  start_trace(edit assembler, spans) + assembler.push([], at_second(60)).kept
}

// Sends each span as a request. Returns why each was kept, or none if it was dropped.
pub fn send_each(edit assembler: Assembler, requests: List<Span>) -> List<Reasons?> {
  requests.map(root => send(edit assembler, [root]).first()?.reasons)
}

// Describes part of a `timed` span, as in "db 10-90".
pub fn stretch(span: Span, start: Int, end: Int) -> Text {
  expect start % ms == 0 and end % ms == 0
  "{span.service} {(start - origin) / ms}-{(end - origin) / ms}"
}

pub fn path_in(trace: Trace) -> Text {
  trace.critical_path.map(it => stretch(trace.nodes[it.node].span, it.start, it.end)).join(", ")
}
