// Terms for the failed, slow, sampled and unfinished traces that have to be kept, and for what any
// kept trace has.

part of tracer

// Each span that must be kept, and came in time, is still waiting or has just been kept.
spec fn Assembler.loses_no_needed_span(
  self,
  before: Assembler,
  batch: [Span],
  kept: [Trace],
) -> Bool {
  every span: Span {
    if @must_keep(span) and before.is_in_time(span, batch) {
      @buffer.holds(span) or any trace in kept { trace.has(span) }
    }
  }
}

spec fn Assembler.must_keep(self, span: Span) -> Bool {
  span.is_error
    or (is_sampled(span.trace_id, @settings.sample_per_million) and not @was_routine(span.trace_id))
    or is_always_slow(span, @settings)
}

// The latest call decided this trace, and it was routine.
spec fn Assembler.was_routine(self, id: TraceId) -> Bool {
  any it in @just_decided {
    it.root.trace_id == id and begins_routine_trace(it.root, @settings)
  }
}

// Each trace is still waiting, or has just been kept, or isn't slow.
spec fn Assembler.drops_no_slow_trace(
  self,
  before: Assembler,
  batch: [Span],
  kept: [Trace],
) -> Bool {
  every id: TraceId {
    if before.is_open(id, batch) {
      @buffer.traces.has(id) or (any trace in kept { trace.id == id }) or before.is_fast(id, batch)
    }
  }
}

// Of the trace's spans that came in time, none reaches its first root's slow limit.
spec fn Assembler.is_fast(self, id: TraceId, batch: [Span]) -> Bool {
  any spans: List<Span> {
    is_under_its_limit(spans, @settings) and every span: Span {
      spans.has(span) == (span.trace_id == id and @is_in_time(span, batch))
    }
  }
}

// Each trace that can't be waited for, and whose root hasn't come, has just been kept.
spec fn Assembler.drops_no_unfinished_trace(
  self,
  before: Assembler,
  batch: [Span],
  now: Moment,
  kept: [Trace],
) -> Bool {
  any admitted: Buffer {
    (every span: Span { admitted.holds(span) == before.is_in_time(span, batch) })
      and admitted.notes_arrivals(before.buffer, batch, now)
      and has_the_unfinished(kept, admitted, now, @settings)
  }
}

spec fn has_the_unfinished(kept: [Trace], buffer: Buffer, now: Moment, settings: Settings) -> Bool {
  every id, waiting in buffer.traces {
    if is_unfinished(waiting, now, settings) {
      any trace in kept { trace.id == id }
    }
  }
}

spec fn is_unfinished(trace: Pending, now: Moment, settings: Settings) -> Bool {
  trace.is_beyond_waiting(now, settings)
    and every span in trace.spans { span.parent_id is not none }
}

// The trace is sound, and has all the spans that came in time for it, once each, and nothing else.
spec fn Assembler.is_source_of(self, trace: Trace, batch: [Span]) -> Bool {
  trace.is_sound() and trace.spans().all_distinct(span => span) and every span: Span {
    trace.has(span) == (span.trace_id == trace.id and @is_in_time(span, batch))
  }
}

// No trace comes out twice, or is left waiting to come out again.
spec fn Assembler.has_let_go_of(self, kept: [Trace]) -> Bool {
  kept.all_distinct(trace => trace.id) and every trace in kept { not @buffer.traces.has(trace.id) }
}
