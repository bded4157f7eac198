// Terms for which spans came in time, and which traces a call decided. The other terms rest on
// these.

part of tracer

// The span is waiting, or is in the batch and its trace hasn't been decided.
spec fn Assembler.is_in_time(self, span: Span, batch: [Span]) -> Bool {
  @buffer.holds(span) or (batch.has(span) and not @decisions.by_trace.has(span.trace_id))
}

// The trace is waiting, or has a span in the batch and hasn't been decided.
spec fn Assembler.is_open(self, id: TraceId, batch: [Span]) -> Bool {
  @buffer.traces.has(id)
    or (not @decisions.by_trace.has(id) and any span in batch { span.trace_id == id })
}

// A trace's first root, whether any of its spans failed, what it was judged by, and any shape that
// was recorded for it.
spec data Decided {
  root: Span,
  has_error: Bool,
  usual: Usual?,
  has_known_shape: Bool,
  shape: Shape?,
}

// `just_decided` has each trace that has stopped waiting, once, and no other.
spec fn Assembler.lists_what_it_decided(self, before: Assembler, batch: [Span]) -> Bool {
  @just_decided.all_distinct(it => it.root.trace_id)
    and (every it in @just_decided { it.sums_up_its_trace(before, batch) })
    and every id: TraceId {
      (any it in @just_decided { it.root.trace_id == id })
        == (before.is_open(id, batch) and not @buffer.traces.has(id))
    }
}

// The root, the error and the shape are those of all the trace's spans that came in time.
spec fn Decided.sums_up_its_trace(self, before: Assembler, batch: [Span]) -> Bool {
  any spans: List<Span> {
    @sums_up(spans) and every span: Span {
      spans.has(span) == (span.trace_id == @root.trace_id and before.is_in_time(span, batch))
    }
  }
}

spec fn Decided.sums_up(self, spans: [Span]) -> Bool {
  opaque

  are_in_order(spans)
    and first_root_of(spans) is some(at)
    and spans.get(at) == @root
    and (@shape is none or @shape == shape_of_spans(spans))
    and @has_error == any span in spans { span.is_error }
}

// This one trace has been judged since `before`. Its shape was recorded if that was due, and it was
// judged by what had been learned, and then taught its time.
spec fn Assembler.has_judged_only(self, it: Decided, before: Assembler) -> Bool {
  @just_decided == before.just_decided + [it]
    and it.has_shape_if_due(@settings)
    and @shapes.all == before.shapes.all + shapes_in([it])
    and judges(before.learned.records(), it.root, it.usual, @settings)
    and @learned.records()
      == after_trace(before.learned.records(), it.root, it.has_error, @settings)
}
