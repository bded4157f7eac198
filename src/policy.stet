// Decides whether a trace is worth storing.

import splitmix
import ./settings { PerMillion, Settings }
import ./span { Span, TraceId }

// Every reason that applies to a trace. It's kept if there's at least one.
pub data Reasons { is_failed: Bool, is_slow: Bool, is_unusual: Bool, is_sampled: Bool }

// `sightings` is how many recent traces had this one's shape, or none if its shape isn't known.
pub fn Reasons.of(spans: [Span], root: Span, sightings: Int?, settings: Settings) -> Reasons {
  claim result.is_failed == any span in spans { span.is_error }
  claim result.is_sampled == is_sampled(root.trace_id, settings.sample_per_million)

  // Durations are the same on every clock, so skew can't make a trace look slow.
  limit = i128(slow_limit(root, settings).micros()) * 1000
  Reasons {
    is_failed: spans.any(span => span.is_error),
    is_slow: spans.any(span => span.duration() >= limit),
    is_unusual: sightings is some(count) and count < settings.unusual_below,
    is_sampled: is_sampled(root.trace_id, settings.sample_per_million),
  }
}

pub fn Reasons.any(self) -> Bool { @is_failed or @is_slow or @is_unusual or @is_sampled }

fn slow_limit(root: Span, settings: Settings) -> Duration {
  own = settings.slow_limits.first_where(
    it => it.service == root.service and it.operation == root.operation
  )
  own?.slow_after else settings.slow_after
}

// The id is hashed because some tracers count, or put the time in it. Changing the hash would make
// old and new collectors disagree.
pub fn is_sampled(id: TraceId, per_million: PerMillion) -> Bool {
  splitmix.mix(splitmix.mix(id.high) ^ id.low) % 1_000_000 < per_million
}

// A collector with a higher rate keeps all that one with a lower rate does.
pub proof fn samples_are_nested(id: TraceId, lower: PerMillion, higher: PerMillion) {
  require lower <= higher

  claim if is_sampled(id, lower) { is_sampled(id, higher) }
  claim not is_sampled(id, 0) and is_sampled(id, 1_000_000)
}

// Nothing but its id decides whether a trace is in the sample.
pub proof fn sample_is_repeatable(
  a: [Span],
  b: [Span],
  seen_a: Int?,
  seen_b: Int?,
  settings: Settings,
) {
  require a.size > 0, b.size > 0, a[0].trace_id == b[0].trace_id

  claim Reasons.of(a, a[0], seen_a, settings).is_sampled
    == Reasons.of(b, b[0], seen_b, settings).is_sampled
}
