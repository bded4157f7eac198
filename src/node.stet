// A span in its place in a trace.

import ./clocks { Shifts }
import ./span { Span, UnixNanos }

pub data Node {
  // The span exactly as it was pushed.
  span: Span,
  // Its times by the root's clock.
  start: UnixNanos,
  end: UnixNanos,
  // The positions of its children among the trace's nodes, earliest first.
  children: List<Size> = [],
}

pub fn Node.of(take span: Span, shifts: Shifts) -> Node {
  claim result.span == old span
  claim result.keeps_duration()

  times = shifts.correct(span)
  Node { span, start: times.start, end: times.end }
}

pub spec fn Node.keeps_duration(self) -> Bool { @end - @start == @span.end - @span.start }
