// Spans for the other tests.

import ./span { Span, TraceId }

// Returns a span of trace 1. A parent of 0 means that it has none.
pub fn call(id: u64, parent: u64, start: Int = 0, end: Int = 0, service: Str = "api") -> Span {
  Span {
    trace_id: TraceId { high: 0, low: 1 },
    id,
    parent_id: if parent == 0 { none } else { parent },
    service,
    operation: "get",
    start,
    end,
  }
}

pub fn failed(span: Span) -> Span { Span { ..span, is_error: true } }

// With so few ids and services, generated spans often share them, or name each other in a cycle.
pub type FewIds = u64 where it <= 6
pub type Service = api | cart | stock | bank

pub data Tangle {
  id: FewIds,
  parent: FewIds,
  start: Int,
  end: Int,
  service: Service,
  is_async: Bool,
}

pub fn tangled(tangles: [Tangle]) -> List<Span> {
  tangles.map(it => Span {
    ..call(it.id, it.parent, it.start, it.end, it.service.name),
    is_async: it.is_async,
  })
}

// One call of a request that could really happen. Each number is reduced to a range that suits it.
pub data Call { parent: u8, service: Service, lead: u8, lag: u8, is_async: Bool }

// Returns a request's spans by a true clock. A span's id is its position plus one.
pub fn request(calls: [Call]) -> List<Span> {
  var spans: List<Span> = [call(1, 0, 1_000_000, 1_002_000)]
  for made in calls {
    parent = spans[made.parent % spans.size]
    start = min(parent.start + made.lead, parent.end)
    end = if made.is_async { parent.end + made.lag } else { max(parent.end - made.lag, start) }
    span = call(u64(spans.size + 1), parent.id, start, end, made.service.name)
    spans.push(Span { ..span, is_async: made.is_async })
  }

  spans
}

pub fn trace_id(low: u64) -> TraceId { TraceId { high: 0, low } }

pub fn in_trace(low: u64, span: Span) -> Span { Span { ..span, trace_id: trace_id(low) } }

pub fn at_second(second: Int) -> Moment { Moment.from_seconds(second) }
