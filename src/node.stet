// A span in its place in a trace.

import ./clocks { Shifts }
import ./span { Span, UnixNanos }

pub data Node {
  // The span exactly as it was pushed.
  span: Span,
  // Its times by the root's clock.
  start: UnixNanos,
  end: UnixNanos,
  // The positions of its children among the trace's nodes, earliest first.
  children: List<Size> = [],
}

pub fn Node.of(take span: Span, shifts: Shifts) -> Node {
  claim result.span == old span
  claim result.keeps_duration() and result.is_shifted_by(shifts)

  times = shifts.correct(span)
  Node { span, start: times.start, end: times.end }
}

pub spec fn Node.keeps_duration(self) -> Bool { @end - @start == @span.end - @span.start }

// The span has moved by its host's shift, or its service's if it has no host. It hasn't moved if
// there's no such shift, or if that or its times would overflow.
pub spec fn Node.is_shifted_by(self, shifts: Shifts) -> Bool {
  clock = if @span.host.size > 0 { @span.host } else { @span.service }
  shift = shifts.by_clock.get(clock) else 0
  is_movable = fits(shift) and fits(@span.start + shift) and fits(@span.end + shift)
  @start == @span.start + if is_movable { shift } else { 0 }
}

spec fn fits(time: Int) -> Bool { Int.min_value() <= time <= Int.max_value() }
