// Terms for the shapes that are recorded, and the traces that are unusual.

part of tracer

// The shapes that were recorded are just the known ones of the traces that weren't routine.
spec fn Assembler.has_recorded_shapes(self, before: Assembler) -> Bool {
  @shapes.all == before.shapes.all + shapes_in(@just_decided)
    and every it in @just_decided { it.has_shape_if_due(@settings) }
}

spec fn Decided.has_shape_if_due(self, settings: Settings) -> Bool {
  (@shape is not none) == (@has_known_shape and not begins_routine_trace(@root, settings))
}

spec fn shapes_in(decided: [Decided]) -> [Shape] { decided.filter_map(it => it.shape) }

// The history of shapes only grows, and each kept trace was compared with it as it then stood.
spec fn Assembler.has_compared_shapes(self, before: Assembler, kept: [Trace]) -> Bool {
  before.shapes.all.is_prefix_of(@shapes.all) and every trace in kept {
    trace.is_judged_by(@shapes.all, before.shapes.all.size, @settings)
  }
}

// Each trace whose shape was recorded was kept, if too few of those just before it were the same.
spec fn Assembler.drops_no_unusual_trace(self, before: Assembler, kept: [Trace]) -> Bool {
  every at, it in @just_decided {
    if it.is_unusual_after(before.shapes.all + shapes_in(@just_decided[..at]), @settings) {
      any trace in kept { trace.id == it.root.trace_id }
    }
  }
}

spec fn Decided.is_unusual_after(self, earlier: [Shape], settings: Settings) -> Bool {
  opaque

  @shape is some(shape)
    and sightings_in(earlier, settings.shape_window, shape) < settings.unusual_below
}
