// Chooses how long a request's spans may take before it's slow.

import ./name { Name, is_covered_by, name_of }
import ./settings { Settings }
import ./span { Span, are_in_order }
import ./tree { first_root_of }

// Returns the limit for a trace with this first root.
pub fn slow_limit(root: Span, settings: Settings) -> Duration {
  claim result == limit_for(root, settings)

  // A limit that was set for a request only gives way to another that was.
  spec covering = settings.slow_limits.filter(it => is_covered_by(name_of(root), it.name))
  claim covering.is_empty() or any it in covering { it.slow_after == result }

  own_slow_limit(Name.of(root), settings) else settings.slow_after
}

// Returns the limit that `slow_limits` gives an operation, if any.
pub fn own_slow_limit(name: Name, settings: Settings) -> Duration? {
  first = try settings.slow_limits.first_where(it => name.matches(it.name))
  if first.name.service == name.service { return first.slow_after }
  named = settings.slow_limits.first_where(it => it.name == name)
  named?.slow_after else first.slow_after
}

// The first limit that names the root's service and operation, or else the first that covers it, or
// else the general one.
pub spec fn limit_for(root: Span, settings: Settings) -> Duration {
  limits = settings.slow_limits
  named = limits.find_where(it => it.name == name_of(root))
  match named else limits.find_where(it => is_covered_by(name_of(root), it.name)) {
    some(at) => limits[at].slow_after
    none => settings.slow_after
  }
}

// The span makes its trace slow, whichever root that has.
pub spec fn is_always_slow(span: Span, settings: Settings) -> Bool {
  lasts(span, settings.slow_after)
    and every own in settings.slow_limits { lasts(span, own.slow_after) }
}

// These are a trace's spans in their order, and none reaches its first root's slow limit.
pub spec fn is_under_its_limit(spans: [Span], settings: Settings) -> Bool {
  opaque

  are_in_order(spans)
    and first_root_of(spans) is some(root)
    and root < spans.size
    and every span in spans { not lasts(span, limit_for(spans[root], settings)) }
}

pub spec fn lasts(span: Span, limit: Duration) -> Bool {
  span.end - span.start >= limit.micros() * 1000
}
