// The terms that the claims in tracer.stet use. None of this is built.

part of tracer

spec fn Assembler.must_keep(self, span: Span) -> Bool {
  span.is_error
    or (is_sampled(span.trace_id, @settings.sample_per_million) and not @was_routine(span.trace_id))
    or is_always_slow(span, @settings)
}

// The span is waiting, or is in the batch and its trace hasn't been decided.
spec fn Assembler.is_in_time(self, span: Span, batch: [Span]) -> Bool {
  @buffer.holds(span) or (batch.has(span) and not @decisions.by_trace.has(span.trace_id))
}

// Of the trace's spans that came in time, none reaches its first root's slow limit.
spec fn Assembler.is_fast(self, id: TraceId, batch: [Span]) -> Bool {
  any spans: List<Span> {
    is_under_its_limit(spans, @settings) and every span: Span {
      spans.has(span) == (span.trace_id == id and @is_in_time(span, batch))
    }
  }
}

// Each trace is still waiting, or has just been kept, or isn't slow.
spec fn Assembler.drops_no_slow_trace(
  self,
  before: Assembler,
  batch: [Span],
  kept: [Trace],
) -> Bool {
  every id: TraceId {
    if before.is_open(id, batch) {
      @buffer.traces.has(id) or (any trace in kept { trace.id == id }) or before.is_fast(id, batch)
    }
  }
}

// Each trace that can't be waited for, and whose root hasn't come, has just been kept.
spec fn Assembler.drops_no_unfinished_trace(
  self,
  before: Assembler,
  batch: [Span],
  now: Moment,
  kept: [Trace],
) -> Bool {
  any admitted: Buffer {
    (every span: Span { admitted.holds(span) == before.is_in_time(span, batch) })
      and admitted.notes_arrivals(before.buffer, batch, now)
      and has_the_unfinished(kept, admitted, now, @settings)
  }
}

spec fn has_the_unfinished(kept: [Trace], buffer: Buffer, now: Moment, settings: Settings) -> Bool {
  every id, waiting in buffer.traces {
    if is_unfinished(waiting, now, settings) {
      any trace in kept { trace.id == id }
    }
  }
}

spec fn is_unfinished(trace: Pending, now: Moment, settings: Settings) -> Bool {
  trace.is_beyond_waiting(now, settings)
    and every span in trace.spans { span.parent_id is not none }
}

spec fn has_span(traces: [Trace], span: Span) -> Bool {
  any trace in traces { trace.has(span) }
}

spec fn is_source_of(buffer: Buffer, trace: Trace) -> Bool {
  trace.is_sound() and trace.spans().all_distinct(span => span) and every span: Span {
    trace.has(span) == (span.trace_id == trace.id and buffer.holds(span))
  }
}

// Each span that must be kept is still waiting or was kept, and each kept trace has its own spans
// and a true reason.
spec fn Assembler.has_settled(self, before: Assembler, kept: [Trace]) -> Bool {
  (every span: Span {
    if @must_keep(span) and before.buffer.holds(span) {
      @buffer.holds(span) or has_span(kept, span)
    }
  })
    and every trace in kept {
      is_source_of(before.buffer, trace) and trace.has_true_reasons(before.settings)
    }
}

// The history of shapes only grows, and each kept trace was compared with it as it then stood.
spec fn Assembler.has_compared_shapes(self, before: Assembler, kept: [Trace]) -> Bool {
  before.shapes.all.is_prefix_of(@shapes.all) and every trace in kept {
    trace.is_judged_by(@shapes.all, before.shapes.all.size, @settings)
  }
}

// Each trace whose shape was recorded was kept, if too few of those just before it were the same.
spec fn Assembler.drops_no_unusual_trace(self, before: Assembler, kept: [Trace]) -> Bool {
  every at, it in @just_decided {
    if it.is_unusual_after(before.shapes.all + shapes_in(@just_decided[..at]), @settings) {
      any trace in kept { trace.id == it.root.trace_id }
    }
  }
}

spec fn Decided.is_unusual_after(self, earlier: [Shape], settings: Settings) -> Bool {
  opaque

  @shape is some(shape)
    and sightings_in(earlier, settings.shape_window, shape) < settings.unusual_below
}

// No trace comes out twice, or is left waiting to come out again.
spec fn Assembler.has_let_go_of(self, kept: [Trace]) -> Bool {
  kept.all_distinct(trace => trace.id) and every trace in kept { not @buffer.traces.has(trace.id) }
}

// An earlier decision is never changed, and a new one says whether its trace was kept, and with
// what shifts.
spec fn remembers(ledger: Ledger, earlier: Decisions, kept: [Trace]) -> Bool {
  (every trace in kept { has_shifts_of(ledger, trace) }) and every id: TraceId {
    if ledger.by_trace.has(id) {
      if earlier.by_trace.has(id) {
        identical(ledger.by_trace.get(id), earlier.by_trace.get(id))
      } else {
        (ledger.by_trace.get(id) is some(:kept(_))) == any trace in kept { trace.id == id }
      }
    }
  }
}

spec fn has_shifts_of(ledger: Ledger, trace: Trace) -> Bool {
  if ledger.by_trace.get(trace.id) is some(:kept(shifts)) { trace.is_shifted_by(shifts) }
}

spec fn Assembler.has_shifted(self, late: Node) -> Bool {
  @decisions.by_trace.get(late.span.trace_id) is some(:kept(shifts)) and late.is_shifted_by(shifts)
}

// The trace is waiting, or has a span in the batch and hasn't been decided.
spec fn Assembler.is_open(self, id: TraceId, batch: [Span]) -> Bool {
  @buffer.traces.has(id)
    or (not @decisions.by_trace.has(id) and any span in batch { span.trace_id == id })
}

spec fn Assembler.forgets_only_for_room(
  self,
  before: Assembler,
  batch: [Span],
  kept: [Trace],
) -> Bool {
  any all: Ledger {
    @has_made(all, before, batch, kept)
      and @decisions.has_newest_of(all, @settings.max_decision_bytes)
  }
}

// `all` has the earlier decisions, and then one for each trace that has just stopped waiting.
spec fn Assembler.has_made(
  self,
  all: Ledger,
  before: Assembler,
  batch: [Span],
  kept: [Trace],
) -> Bool {
  all.adds_to(before.decisions) and remembers(all, before.decisions, kept) and every id: TraceId {
    all.by_trace.has(id)
      == (before.decisions.by_trace.has(id)
        or (before.is_open(id, batch) and not @buffer.traces.has(id)))
  }
}
