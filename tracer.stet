// Assembles spans into request traces, and keeps the traces that are worth storing.
//
// The caller owns the network, the storage and the clock. It pushes spans as they arrive, and
// stores whatever comes back.

import ./src/buffer { Buffer, Closed }
import ./src/clocks { Shifts }
import ./src/decisions { Decisions }
import ./src/node { Node }
import ./src/pending { Ending }
import ./src/policy { Reasons }
import ./src/settings { Settings }
import ./src/shape { History, shape_of }
import ./src/span { Span, TraceId }
import ./src/trace { Trace }
import ./src/tree { Tree }

// What the caller should store.
pub data Output {
  // The traces that were just decided and kept.
  kept: List<Trace>,
  // Spans of traces that were kept earlier, corrected as those were.
  late: List<Node>,
}

pub type Assembler { settings: Settings, buffer: Buffer, decisions: Decisions, shapes: History }

export fn default_settings() -> Settings { Settings {} }

export fn Assembler.new(settings: Settings) -> Assembler {
  Assembler {
    settings,
    buffer: Buffer.new(),
    decisions: Decisions.new(),
    shapes: History.new(settings.shape_window),
  }
}

// Takes in a batch of spans that arrived at `now`, and then decides every trace that's due. Push an
// empty batch now and then, so that traces are decided when nothing is arriving.
export fn Assembler.push(edit self, batch: [Span], now: Moment) -> Output {
  // The whole batch goes in first, so that an error at its end still saves its trace.
  late = @admit(batch, now)
  Output { kept: @decide_due(now), late }
}

// Decides every trace that's still waiting, as a collector has to before it stops.
export fn Assembler.flush(edit self) -> List<Trace> { @decide_due(none) }

// Buffers the spans of undecided traces, and returns the late spans that should be stored.
fn Assembler.admit(edit self, batch: [Span], now: Moment) -> List<Node> {
  var late = List<Node>()
  for span in batch {
    match @decisions.by_trace.get(span.trace_id) {
      none => _ = @buffer.add(span, now, @settings)
      some(:kept(shifts)) => late.push(Node.of(span, shifts))
      some(:dropped) => {}
    }
  }

  late
}

// Decides the traces that are due at `now`, or all of them if that's none. Returns the kept ones.
fn Assembler.decide_due(edit self, now: Moment?) -> List<Trace> {
  var kept = List<Trace>()
  while @next_due(now) is some((id, ending)) {
    if @decide(id, ending) is some(trace) { kept.push(trace) }
  }

  @decisions.trim(@settings.max_decision_bytes)
  kept
}

fn Assembler.next_due(self, now: Moment?) -> (TraceId, Ending)? {
  if now is some(time) {
    @buffer.next_due(time, @settings)
  } else {
    (try @buffer.soonest(), :flushed)
  }
}

// Takes a trace out of the buffer, and returns it if it's worth storing.
fn Assembler.decide(edit self, id: TraceId, ending: Ending) -> Trace? {
  var closed = @buffer.close(id, ending, @settings)

  // Sorting keeps the answer from depending on which span happened to arrive first.
  closed.spans.sort_by(span => (span.start, span.id))
  tree = Tree.of(closed.spans)
  sightings = if has_known_shape(closed) {
    some(@shapes.record(shape_of(closed.spans, tree)))
  } else {
    none
  }

  reasons = Reasons.of(closed.spans, closed.spans[tree.roots[0]], sightings, @settings)
  if not reasons.any() {
    @decisions.remember(id, :dropped)
    return none
  }

  shifts = Shifts.of(closed.spans, tree)
  @decisions.remember(id, :kept(Box.of(shifts)))
  Trace.assemble(closed, tree, shifts, reasons)
}

// A trace that was cut off partway has an accidental shape. Calling those unusual would flood the
// storage just when the collector is overloaded.
fn has_known_shape(closed: Closed) -> Bool { closed.is_whole or closed.ending == :quiet }
