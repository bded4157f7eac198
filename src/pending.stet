// One trace that's still collecting spans, and the rules for when it has to be decided.

import ./memory { span_bytes, trace_overhead }
import ./settings { Settings }
import ./span { Span, SpanId, are_in_order }

// The earliest Moment there is, since a time's arithmetic stops at the end of its range.
const at_once = Moment.epoch() - Duration.from_ms(Int.max_value())

// Why a trace stopped waiting for more spans.
pub type Ending = quiet | too_old | too_large | memory_pressure | flushed

pub type Pending {
  pub readonly spans: Set<Span> = Set(),
  pub readonly bytes: Int = trace_overhead,
  ids: Set<SpanId> = Set(),
  // The parents that spans have named, and that haven't arrived.
  awaited: Set<SpanId> = Set(),
  pub readonly first_seen: Moment,
  pub readonly last_seen: Moment,
}
  claim @bytes == trace_overhead + @spans.keys().sum(span => span_bytes(span))
  claim every id: SpanId {
    @ids.has(id) == any span in @spans { span.id == id }
  }
  claim every id: SpanId {
    @awaited.has(id) == (not @ids.has(id) and any span in @spans { span.parent_id == id })
  }

pub fn Pending.new(now: Moment) -> Pending {
  claim result.spans.is_empty() and result.first_seen == now and result.last_seen == now

  Pending { first_seen: now, last_seen: now }
}

// Returns false for an exact repeat, such as an exporter's retry, which changes nothing.
pub fn Pending.add(edit self, take span: Span, now: Moment) -> Bool {
  claim every other: Span {
    @spans.has(other) == (other == old span or (old @spans).has(other))
  }

  claim @first_seen == old @first_seen
  claim @last_seen
    == if (old @spans).has(old span) { old @last_seen } else { max(old @last_seen, now) }

  (id, parent_id, bytes) = (span.id, span.parent_id, span_bytes(span))
  if not @spans.put(span) { return false }

  @bytes += bytes
  @last_seen = max(@last_seen, now)
  @ids.add(id)
  @awaited.swap_remove(id)
  if parent_id is some(parent) and not @ids.has(parent) { @awaited.add(parent) }
  true
}

// Returns true if no span names a parent that's missing. A lost leaf can't be detected.
pub fn Pending.is_whole(self) -> Bool {
  claim result == has_every_parent(@spans.keys())

  @awaited.is_empty()
}

// Returns when the trace has to be decided if nothing more arrives, and why.
pub fn Pending.deadline(self, settings: Settings) -> (Moment, Ending) {
  claim every now: Moment {
    if result.0 <= now { @is_due(result.1, now, settings) } else { @may_wait(now, settings) }
  }

  if @bytes > settings.max_trace_bytes { return (at_once, :too_large) }

  quiet_at = @last_seen + if @is_whole() { settings.quiet_after } else { settings.give_up_after }
  old_at = @first_seen + settings.max_age
  if quiet_at <= old_at { (quiet_at, :quiet) } else { (old_at, :too_old) }
}

pub fn Pending.into_sorted_spans(take self) -> List<Span> {
  claim every span: Span { result.has(span) == (old self).spans.has(span) }
  claim are_in_order(result)

  var spans = (take @spans).into_list()
  spans.sort_with((a, b) => a.comes_before(b))
  spans
}

pub spec fn has_every_parent(spans: [Span]) -> Bool {
  every span in spans {
    span.parent_id is none or any other in spans { span.parent_id == other.id }
  }
}

// The trace has to be decided now for this reason, however much memory is free.
pub spec fn Pending.is_due(self, ending: Ending, now: Moment, settings: Settings) -> Bool {
  silence = if has_every_parent(@spans.keys()) {
    settings.quiet_after
  } else {
    settings.give_up_after
  }

  match ending {
    :quiet => @last_seen + silence <= now
    :too_old => @first_seen + settings.max_age <= now
    :too_large => @bytes > settings.max_trace_bytes
    :memory_pressure | :flushed => false
  }
}

pub spec fn Pending.may_wait(self, now: Moment, settings: Settings) -> Bool {
  every ending: Ending { not @is_due(ending, now, settings) }
}

// The trace is too large, or grew too old before it went quiet.
pub spec fn Pending.is_beyond_waiting(self, now: Moment, settings: Settings) -> Bool {
  opaque

  @is_due(:too_large, now, settings)
    or (@is_due(:too_old, now, settings)
      and not @is_due(:quiet, @first_seen + settings.max_age, settings))
}
