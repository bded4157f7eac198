// Holds the undecided traces, and gives each up when its time comes or memory runs short.

import sorted { SortedMap }
import ./memory { Peak }
import ./pending { Ending, Pending }
import ./settings { Settings }
import ./span { Span, TraceId, are_in_order }

pub type Buffer {
  pub readonly traces: Map<TraceId, Pending> = Map(),
  pub readonly bytes: Int = 0,
  // Each trace's deadline and the halves of its id. Every call must pass the same settings. It's a
  // map because a SortedSet has no claims.
  deadlines: SortedMap<(Moment, u64, u64), ()> = SortedMap.new(),
  peak: Peak = Peak.new(),
}
  claim @bytes == @traces.values().sum(trace => trace.bytes)
  claim @deadlines.is_valid()
  claim every id, trace in @traces {
    every span in trace.spans { span.trace_id == id }
  }

// A trace that has left the buffer. Its spans are sorted, so that no answer depends on which
// happened to arrive first.
pub data Closed { id: TraceId, spans: List<Span>, ending: Ending, is_whole: Bool }

pub fn Buffer.new() -> Buffer {
  claim result.traces.is_empty()
  claim every settings: Settings { result.has_deadlines(settings) }

  Buffer {}
}

pub spec fn Buffer.holds(self, span: Span) -> Bool {
  @traces.get(span.trace_id) is some(trace) and trace.spans.has(span)
}

// Returns false if the buffer already has this very span.
pub fn Buffer.add(edit self, take span: Span, now: Moment, settings: Settings) -> Bool {
  claim every other: Span {
    @holds(other) == (other == old span or (old self).holds(other))
  }

  claim every id: TraceId {
    @traces.has(id) == (id == (old span).trace_id or (old @traces).has(id))
  }

  claim if (old self).has_deadlines(settings) { @has_deadlines(settings) }
  claim @notes_arrivals(old self, [old span], now)

  id = span.trace_id
  is_first = not @traces.has(id)
  edit trace = @traces.get_or_insert(id, Pending.new(now))
  bytes_before = if is_first { 0 } else { trace.bytes }
  due_before = trace.deadline(settings).0

  is_new = trace.add(span, now)
  @bytes += trace.bytes - bytes_before
  due = trace.deadline(settings).0
  if is_first or due != due_before {
    _ = @deadlines.remove((due_before, id.high, id.low))
    _ = @deadlines.put((due, id.high, id.low), ())
  }

  is_new
}

// Returns a trace that has to be decided now, and why. Memory pressure picks the one that's due
// soonest, since that's the least likely to be waiting for anything.
pub fn Buffer.next_due(self, now: Moment, settings: Settings) -> (TraceId, Ending)? {
  claim if result is some((id, _)) { @traces.has(id) } else { @bytes <= settings.max_bytes }
  claim if result is none and @has_deadlines(settings) { @may_all_wait(now, settings) }
  claim if result is some((id, ending)) and @has_deadlines(settings) {
    @must_close(id, ending, now, settings)
  }

  claim if result is some((id, ending)) and @traces[id].is_beyond_waiting(now, settings) {
    ending is :too_large | :too_old
  }

  id = try @soonest()
  (due, ending) = @traces[id].deadline(settings)
  if due <= now { return (id, ending) }
  if @bytes > settings.max_bytes { return (id, :memory_pressure) }
  none
}

// Returns the trace whose deadline is first.
pub fn Buffer.soonest(self) -> TraceId? {
  claim if result is some(id) { @traces.has(id) } else { @traces.is_empty() }
  claim every settings: Settings {
    if result is some(id) and @has_deadlines(settings) { @is_soonest(id, settings) }
  }

  if @traces.is_empty() { return none }
  (_, high, low) = @deadlines.first()?.key else panic("every trace has a deadline")
  id = TraceId { high, low }
  if not @traces.has(id) { panic("a deadline is removed with its trace") }
  id
}

pub fn Buffer.close(edit self, id: TraceId, ending: Ending, settings: Settings) -> Closed {
  require @traces.has(id)

  claim result.id == id and result.ending == ending and are_in_order(result.spans)
  claim every span: Span {
    result.spans.has(span) == (span.trace_id == id and (old self).holds(span))
  }

  claim every span: Span {
    @holds(span) == (span.trace_id != id and (old self).holds(span))
  }

  claim every other: TraceId {
    @traces.has(other) == (other != id and (old @traces).has(other))
  }

  claim @is_part_of(old self)

  claim if (old self).has_deadlines(settings) { @has_deadlines(settings) }

  @peak.note(@traces.size)
  trace = @traces.swap_remove(id) else panic("the trace is required to be there")
  @bytes -= trace.bytes
  if @peak.shrinks_to(@traces.size, :traces) { @traces.shrink_to_fit() }

  _ = @deadlines.remove((trace.deadline(settings).0, id.high, id.low))
  is_whole = trace.is_whole()
  Closed { id, spans: trace.into_sorted_spans(), ending, is_whole }
}

// The index has each trace's deadline, and nothing else.
pub spec fn Buffer.has_deadlines(self, settings: Settings) -> Bool {
  opaque

  (every id, trace in @traces {
    @deadlines.has((trace.deadline(settings).0, id.high, id.low))
  })
    and every entry in @deadlines.entries() {
      @traces.get(TraceId { high: entry.key.1, low: entry.key.2 }) is some(trace)
        and trace.deadline(settings).0 == entry.key.0
    }
}

pub spec fn Buffer.is_soonest(self, id: TraceId, settings: Settings) -> Bool {
  @traces.get(id) is some(trace)
    and every _, other in @traces { trace.deadline(settings).0 <= other.deadline(settings).0 }
}

pub spec fn Buffer.may_all_wait(self, now: Moment, settings: Settings) -> Bool {
  opaque

  every _, trace in @traces { trace.may_wait(now, settings) }
}

// A trace's age runs from its first span's arrival, and its silence from its last new span's.
pub spec fn Buffer.notes_arrivals(self, earlier: Buffer, batch: [Span], now: Moment) -> Bool {
  every id, trace in @traces {
    if earlier.traces.get(id) is some(was) {
      has_news = any span in batch { span.trace_id == id and not earlier.holds(span) }
      trace.first_seen == was.first_seen
        and trace.last_seen == if has_news { max(was.last_seen, now) } else { was.last_seen }
    } else {
      trace.first_seen == now and trace.last_seen == now
    }
  }
}

// Each trace was waiting in the earlier buffer, with the same spans and times of arrival.
pub spec fn Buffer.is_part_of(self, earlier: Buffer) -> Bool {
  every id, trace in @traces { identical(earlier.traces.get(id), some(trace)) }
}

// The trace has to be decided now, and the ending says why.
pub spec fn Buffer.must_close(
  self,
  id: TraceId,
  ending: Ending,
  now: Moment,
  settings: Settings,
) -> Bool {
  opaque

  if ending == :memory_pressure {
    return @bytes > settings.max_bytes and @is_soonest(id, settings)
  }

  @traces.get(id) is some(trace) and trace.is_due(ending, now, settings)
}

pub proof fn none_is_left_beyond_waiting(
  buffer: Buffer,
  earlier: Buffer,
  now: Moment,
  settings: Settings,
) {
  require buffer.may_all_wait(now, settings), buffer.is_part_of(earlier)

  claim every id, trace in earlier.traces {
    if trace.is_beyond_waiting(now, settings) { not buffer.traces.has(id) }
  }
}
