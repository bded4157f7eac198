// Terms for what a call learns, and the traces that are outliers.

part of tracer

// Each trace was judged by what those before it had taught, and nothing else was learned.
spec fn Assembler.has_learned_in_turn(self, before: Assembler) -> Bool {
  @learned.records() == after_all(before.learned.records(), @just_decided, @settings)
    and are_judged_in_turn(before.learned.records(), @just_decided, @settings)
}

spec fn after_all(records: [Record], decided: [Decided], settings: Settings) -> [Record] {
  last = decided.last() else return records
  earlier = decided[..decided.size - 1]
  after_trace(after_all(records, earlier, settings), last.root, last.has_error, settings)
}

spec fn are_judged_in_turn(records: [Record], decided: [Decided], settings: Settings) -> Bool {
  last = decided.last() else return true
  earlier = decided[..decided.size - 1]
  are_judged_in_turn(records, earlier, settings)
    and judges(after_all(records, earlier, settings), last.root, last.usual, settings)
}

// Every outlier was kept, and each kept trace says truly how it was judged.
spec fn has_the_outliers(kept: [Trace], decided: [Decided], settings: Settings) -> Bool {
  (every it in decided {
    if is_outlier(it.root, it.usual, settings) {
      any trace in kept { trace.id == it.root.trace_id }
    }
  })
    and every trace in kept {
      any it in decided { it.is_reported_by(trace, settings) }
    }
}

spec fn Decided.is_reported_by(self, trace: Trace, settings: Settings) -> Bool {
  trace.id == @root.trace_id
    and trace.usual == @usual
    and trace.reasons.is_outlier == is_outlier(@root, @usual, settings)
}
