// The timing records that services report.

pub data TraceId { high: u64, low: u64 }

pub type SpanId = u64

// Nanoseconds since 1970, by the clock of the machine that reported them.
pub type UnixNanos = Int

// One timed piece of work. Any values are accepted, since refusing a span could lose an error.
pub data Span {
  trace_id: TraceId,
  id: SpanId,
  // This is none for the span that began the request.
  parent_id: SpanId? = none,
  service: Text,
  operation: Text,
  // The machine whose clock gave the times. If it's empty, the service stands in for it.
  host: Text = "",
  start: UnixNanos,
  end: UnixNanos,
  is_error: Bool = false,
  // True if the parent didn't wait for this work, as with a queue's consumer.
  is_async: Bool = false,
  // Whatever else the caller wants back with the span. The library never interprets it.
  payload: List<u8> = [],
}

// Returns how long the span took, in nanoseconds. That's negative if its clock was set back.
pub fn Span.duration(self) -> i128 { i128(@end) - i128(@start) }

// Orders a trace's spans by start, then id, then longest first. No two different ones tie.
pub fn Span.comes_before(self, other: Span) -> Bool {
  if @start != other.start { return @start < other.start }
  if @id != other.id { return @id < other.id }
  if @end != other.end { return @end > other.end }
  @tie_breaker() < other.tie_breaker()
}

// No span is there twice, and each comes before the next.
pub spec fn are_in_order(spans: [Span]) -> Bool {
  spans.all_distinct(span => span) and spans.sorted((a, b) => a.comes_before(b))
}

fn Span.tie_breaker(self) -> (i128, Str, Str, Str, Bool, Bool, [u8]) {
  parent = @parent_id.map(id => i128(id)) else -1
  (parent, @service, @operation, @host, @is_error, @is_async, @payload)
}

// Returns the name of the clock that timed the span.
pub fn Span.clock(self) -> Str {
  if @host.is_empty() { @service } else { @host }
}
