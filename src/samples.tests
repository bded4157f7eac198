// Spans, settings and reasons for the other tests.

import ./name { Name }
import ./policy { Reasons }
import ./settings { Settings, SlowLimit }
import ./span { Span, TraceId }

pub const ms = 1_000_000

// With these, no trace is kept for its shape or for being in the sample.
pub const strict = Settings { unusual_below: 0, sample_per_million: 0 }

pub fn limit_on(service: Str, operation: Str, slow_after: Duration) -> SlowLimit {
  SlowLimit { name: Name { service, operation }, slow_after }
}

pub const no_reason = Reasons {
  is_failed: false,
  is_slow: false,
  is_unusual: false,
  is_sampled: false,
  is_outlier: false,
  is_unfinished: false,
}

// Returns a span of trace 1. A parent of 0 means that it has none.
pub fn call(id: u64, parent: u64, start: Int = 0, end: Int = 0, service: Str = "api") -> Span {
  Span {
    trace_id: TraceId { high: 0, low: 1 },
    id,
    parent_id: if parent == 0 { none } else { parent },
    service,
    operation: "get",
    start,
    end,
  }
}

pub const origin = 1_800_000_000_000 * ms

// Like `call`, but the times are in milliseconds after `origin`.
pub fn timed(id: u64, parent: u64, service: Str, start: Int, end: Int) -> Span {
  call(id, parent, origin + start * ms, origin + end * ms, service)
}

// Returns the root of a request to web that takes so many milliseconds.
pub fn web_request(operation: Str, time: Int) -> Span {
  Span { ..call(1, 0, ms, ms + time * ms, "web"), operation }
}

pub fn checkout(time: Int = 2) -> Span { web_request("checkout", time) }

pub fn health_check(time: Int = 2) -> Span { web_request("GET /health", time) }

// Returns a call that starts with a `web_request`, and takes so many milliseconds.
pub fn db_call(parent: u64, time: Int = 1) -> Span { call(2, parent, ms, ms + time * ms, "db") }

pub fn failed(span: Span) -> Span { Span { ..span, is_error: true } }

// With so few ids and services, generated spans often share them, or name each other in a cycle.
pub type FewIds = u64 where it <= 6
pub type Service = api | cart | stock | bank

pub data Tangle {
  id: FewIds,
  parent: FewIds,
  start: Int,
  end: Int,
  service: Service,
  is_async: Bool,
}

pub fn tangled(tangles: [Tangle]) -> List<Span> {
  tangles.map(it => Span {
    ..call(it.id, it.parent, it.start, it.end, it.service.name),
    is_async: it.is_async,
  })
}

// One call of a request that could really happen. Each number is reduced to a range that suits it.
pub data Call { parent: u8, service: Service, lead: u8, lag: u8, is_async: Bool }

// Returns a request's spans by a true clock. A span's id is its position plus one.
pub fn request(calls: [Call]) -> List<Span> {
  var spans: List<Span> = [call(1, 0, 1_000_000, 1_002_000)]
  for made in calls {
    parent = spans[made.parent % spans.size]
    start = min(parent.start + made.lead, parent.end)
    end = if made.is_async { parent.end + made.lag } else { max(parent.end - made.lag, start) }
    span = call(u64(spans.size + 1), parent.id, start, end, made.service.name)
    spans.push(Span { ..span, is_async: made.is_async })
  }

  spans
}

pub fn trace_id(low: u64) -> TraceId { TraceId { high: 0, low } }

pub fn in_trace(low: u64, span: Span) -> Span { Span { ..span, trace_id: trace_id(low) } }

pub fn at_second(second: Int) -> Moment { Moment.from_seconds(second) }
