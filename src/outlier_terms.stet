// The terms that tracer.stet's claims about outliers use. None of this is built.

part of tracer

// A trace's first root, whether any of its spans failed, what it was judged by, and any shape that
// was recorded for it.
spec data Decided {
  root: Span,
  has_error: Bool,
  usual: Usual?,
  has_known_shape: Bool,
  shape: Shape?,
}

// `just_decided` has each trace that has stopped waiting, once, and no other.
spec fn Assembler.lists_what_it_decided(self, before: Assembler, batch: [Span]) -> Bool {
  @just_decided.all_distinct(it => it.root.trace_id)
    and (every it in @just_decided { before.has_trace(it, batch) })
    and every id: TraceId {
      (any it in @just_decided { it.root.trace_id == id })
        == (before.is_open(id, batch) and not @buffer.traces.has(id))
    }
}

// The root, the error and the shape are those of all the trace's spans that came in time.
spec fn Assembler.has_trace(self, decided: Decided, batch: [Span]) -> Bool {
  any spans: List<Span> {
    decided.sums_up(spans) and every span: Span {
      spans.has(span) == (span.trace_id == decided.root.trace_id and @is_in_time(span, batch))
    }
  }
}

spec fn Decided.sums_up(self, spans: [Span]) -> Bool {
  opaque

  spans.all_distinct(span => span)
    and spans.sorted((a, b) => a.comes_before(b))
    and first_root_of(spans) is some(at)
    and spans.get(at) == @root
    and (@shape is none or @shape == shape_of_spans(spans))
    and @has_error == any span in spans { span.is_error }
}

// Each trace was judged by what those before it had taught, and nothing else was learned.
spec fn Assembler.has_learned_in_turn(self, before: Assembler) -> Bool {
  @learned.records() == after_all(before.learned.records(), @just_decided, @settings)
    and are_judged_in_turn(before.learned.records(), @just_decided, @settings)
}

spec fn after_all(records: [Record], decided: [Decided], settings: Settings) -> [Record] {
  last = decided.last() else return records
  earlier = decided[..decided.size - 1]
  after_trace(after_all(records, earlier, settings), last.root, last.has_error, settings)
}

spec fn are_judged_in_turn(records: [Record], decided: [Decided], settings: Settings) -> Bool {
  last = decided.last() else return true
  earlier = decided[..decided.size - 1]
  are_judged_in_turn(records, earlier, settings)
    and judges(after_all(records, earlier, settings), last.root, last.usual, settings)
}

// Every outlier was kept, and each kept trace says truly how it was judged.
spec fn has_the_outliers(kept: [Trace], decided: [Decided], settings: Settings) -> Bool {
  (every it in decided {
    if is_outlier(it.root, it.usual, settings) {
      any trace in kept { trace.id == it.root.trace_id }
    }
  })
    and every trace in kept {
      any it in decided { it.is_reported_by(trace, settings) }
    }
}

spec fn Decided.is_reported_by(self, trace: Trace, settings: Settings) -> Bool {
  trace.id == @root.trace_id
    and trace.usual == @usual
    and trace.reasons.is_outlier == is_outlier(@root, @usual, settings)
}
