import ./samples { call, limit_on }
import ./settings { SlowLimit }

const second = 1_000_000_000

fn judge(spans: List<Span>, sightings: Int? = none, limits: List<SlowLimit> = []) -> Reasons {
  Reasons.of(spans, spans[0], :quiet, sightings, none, Settings {
    slow_limits: limits,
    sample_per_million: 0,
  })
}

test "an ordinary trace has no reason to be kept" {
  expect not judge([call(1, 0, 0, second - 1)], each(none, 3)).are_enough(is_routine: false)
}

test "an error in any span fails the trace" {
  expect judge([call(1, 0), Span { ..call(2, 1), is_error: true }]).is_failed
}

test "a span that reaches the limit makes the trace slow" {
  expect judge([call(1, 0), call(2, 1, 5, second + 5)]).is_slow
}

test "a clock that's an hour off doesn't make a trace slow" {
  expect not judge([call(1, 0, 0, 10), call(2, 9, 3600 * second, 3600 * second + 5)]).is_slow
}

test "the root's operation may have a limit of its own" {
  limits: List<SlowLimit> = [
    limit_on("api", "put", 1ms),
    limit_on("api", "get", 60s),
    limit_on("api", "get", 1ms),
  ]

  expect not judge(
    [call(1, 0, 0, 59 * second), call(2, 1, 0, 5 * second, "cart")],
    limits: limits,
  ).is_slow
  expect judge([call(1, 0, 0, 60 * second)], limits: limits).is_slow
  expect judge([call(1, 0, 0, second, "cart")], limits: limits).is_slow
}

test "a shape is unusual until it has been seen three times" {
  expect judge([call(1, 0)], each(0, 2)).is_unusual
}

test "the sample has the right size, even if ids are counted" {
  is_high = each(true, false)
  ids = List.filled_by(100_000, n => if is_high {
    TraceId { high: u64(n), low: 0 }
  } else {
    TraceId { high: 0, low: u64(n) }
  })

  expect 900 <= ids.count(id => is_sampled(id, 10_000)) <= 1100
}

// These were worked out apart from this code, from SplitMix64's definition.
test "the sample doesn't change between versions" {
  sampled =
    List.filled_by(500, n => n).filter(n => is_sampled(TraceId { high: 7, low: u64(n) }, 10_000))
  expect sampled == [92, 147, 149, 201, 239, 306]
}
