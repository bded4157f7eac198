// Decides whether a trace is worth storing.

import splitmix
import ./pending { Ending }
import ./settings { PerMillion, Settings }
import ./slow_limits { lasts, limit_for, slow_limit }
import ./span { Span, TraceId }
import ./window { Usual }

// Every reason that applies to a trace.
pub data Reasons {
  is_failed: Bool,
  is_slow: Bool,
  is_unusual: Bool,
  is_sampled: Bool,
  is_outlier: Bool,
  is_unfinished: Bool,
}

// `sightings` is how many recent traces had this one's shape, or none if it isn't judged by shape.
// `usual` is what's been learned of its operation, or none if it isn't judged by that.
pub fn Reasons.of(
  spans: [Span],
  root: Span,
  ending: Ending,
  sightings: Int?,
  usual: Usual?,
  settings: Settings,
) -> Reasons {
  claim result.are_true_of(spans, root, ending, settings)
  claim result.is_unusual == (sightings is some(count) and count < settings.unusual_below)
  claim result.is_outlier == is_outlier(root, usual, settings)

  // Durations are the same on every clock, so skew can't make a trace look slow.
  limit = nanos(slow_limit(root, settings))
  Reasons {
    is_failed: spans.any(span => span.is_error),
    is_slow: spans.any(span => span.duration() >= limit),
    is_unusual: sightings is some(count) and count < settings.unusual_below,
    is_sampled: is_sampled(root.trace_id, settings.sample_per_million),
    is_outlier: usual is some(it) and root.duration() > it.limit + nanos(settings.outlier_margin),
    // A root comes last, and until it does there's no telling whether the request will fail.
    is_unfinished: ending is :too_large | :too_old
      and spans.all(span => span.parent_id is not none),
  }
}

// Returns whether a trace with these reasons is kept. An error keeps even a routine one.
fn Reasons.are_enough(self, is_routine: Bool) -> Bool {
  if is_routine { return @is_failed or @is_slow }
  @is_failed or @is_slow or @is_unusual or @is_sampled or @is_outlier or @is_unfinished
}

// What judging a trace found. `usual` is what its time was judged by, if it was.
pub data Verdict { reasons: Reasons, usual: Usual?, is_routine: Bool }

pub fn Verdict.keeps_trace(self) -> Bool { @reasons.are_enough(@is_routine) }

fn nanos(duration: Duration) -> i128 { i128(duration.micros()) * 1000 }

// The id is hashed because some tracers count, or put the time in it. Changing the hash would make
// old and new collectors disagree.
pub fn is_sampled(id: TraceId, per_million: PerMillion) -> Bool {
  splitmix.mix(splitmix.mix(id.high) ^ id.low) % 1_000_000 < per_million
}

// The trace is called failed, slow, sampled or unfinished exactly if it is.
pub spec fn Reasons.are_true_of(
  self,
  spans: [Span],
  root: Span,
  ending: Ending,
  settings: Settings,
) -> Bool {
  @is_failed == (any span in spans { span.is_error })
    and @is_sampled == is_sampled(root.trace_id, settings.sample_per_million)
    and @is_unfinished
      == ((ending == :too_large or ending == :too_old)
        and not any span in spans { span.parent_id is none })
    and @is_slow == any span in spans { lasts(span, limit_for(root, settings)) }
}

// The request was judged, and exceeds the limit by more than the margin.
pub spec fn is_outlier(root: Span, usual: Usual?, settings: Settings) -> Bool {
  opaque

  usual is some(it) and root.end - root.start - it.limit > settings.outlier_margin.micros() * 1000
}

// A collector with a higher rate keeps all that one with a lower rate does.
pub proof fn samples_are_nested(id: TraceId, lower: PerMillion, higher: PerMillion) {
  require lower <= higher

  claim if is_sampled(id, lower) { is_sampled(id, higher) }
  claim not is_sampled(id, 0) and is_sampled(id, 1_000_000)
}

// Nothing but its id decides whether a trace is in the sample.
pub proof fn sample_is_repeatable(
  a: [Span],
  b: [Span],
  ending_a: Ending,
  ending_b: Ending,
  seen_a: Int?,
  seen_b: Int?,
  usual_a: Usual?,
  usual_b: Usual?,
  settings: Settings,
) {
  require a.size > 0, b.size > 0, a[0].trace_id == b[0].trace_id

  claim Reasons.of(a, a[0], ending_a, seen_a, usual_a, settings).is_sampled
    == Reasons.of(b, b[0], ending_b, seen_b, usual_b, settings).is_sampled
}
