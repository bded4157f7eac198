// The terms that tracer.stet's claims about routine traces use. None of this is built.

part of tracer

// The latest call decided this trace, and it was routine.
spec fn Assembler.was_routine(self, id: TraceId) -> Bool {
  any it in @just_decided {
    it.root.trace_id == id and begins_routine_trace(it.root, @settings)
  }
}

// The shapes that were recorded are just the known ones of the traces that weren't routine.
spec fn Assembler.has_recorded_shapes(self, before: Assembler) -> Bool {
  @shapes.all == before.shapes.all + shapes_in(@just_decided)
    and every it in @just_decided { it.has_shape_if_due(@settings) }
}

spec fn Decided.has_shape_if_due(self, settings: Settings) -> Bool {
  (@shape is not none) == (@has_known_shape and not begins_routine_trace(@root, settings))
}

spec fn shapes_in(decided: [Decided]) -> [Shape] { decided.filter_map(it => it.shape) }
