// Terms for the decisions that are remembered, and the late spans that follow them.

part of tracer

// An earlier decision is never changed, and a new one says whether its trace was kept, and with
// what shifts.
spec fn remembers(ledger: Ledger, earlier: Decisions, kept: [Trace]) -> Bool {
  (every trace in kept { has_shifts_of(ledger, trace) }) and every id: TraceId {
    if ledger.by_trace.has(id) {
      if earlier.by_trace.has(id) {
        identical(ledger.by_trace.get(id), earlier.by_trace.get(id))
      } else {
        (ledger.by_trace.get(id) is some(:kept(_))) == any trace in kept { trace.id == id }
      }
    }
  }
}

spec fn has_shifts_of(ledger: Ledger, trace: Trace) -> Bool {
  if ledger.by_trace.get(trace.id) is some(:kept(shifts)) { trace.is_shifted_by(shifts) }
}

spec fn Assembler.has_shifted(self, late: Node) -> Bool {
  @decisions.by_trace.get(late.span.trace_id) is some(:kept(shifts)) and late.is_shifted_by(shifts)
}

// The decisions are within their limit. One is only forgotten to make room, and the oldest goes
// first.
spec fn Assembler.forgets_only_for_room(
  self,
  before: Assembler,
  batch: [Span],
  kept: [Trace],
) -> Bool {
  @decisions.bytes <= @settings.max_decision_bytes and any all: Ledger {
    @has_each_decision_in(all, before, batch, kept)
      and @decisions.has_newest_of(all, @settings.max_decision_bytes)
  }
}

// `all` has the earlier decisions, and then one for each trace that has just stopped waiting.
spec fn Assembler.has_each_decision_in(
  self,
  all: Ledger,
  before: Assembler,
  batch: [Span],
  kept: [Trace],
) -> Bool {
  all.adds_to(before.decisions) and remembers(all, before.decisions, kept) and every id: TraceId {
    all.by_trace.has(id)
      == (before.decisions.by_trace.has(id)
        or (before.is_open(id, batch) and not @buffer.traces.has(id)))
  }
}
