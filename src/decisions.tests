import ./samples { trace_id }

test "the oldest decisions are forgotten first, and no more than have to be" {
  var decisions = Decisions.new()
  for low in 0..5 { decisions.remember(trace_id(u64(low)), :dropped) }

  decisions.trim(4 * decision_overhead - 1)
  expect decisions.by_trace.keys().map(id => id.low).sorted() == [2, 3, 4]

  decisions.trim(0)
  expect decisions.by_trace.is_empty() and decisions.bytes == 0
}

test "a kept trace's clocks count toward the limit" {
  var shifts = Shifts {}
  shifts.by_clock["cart".repeat(1000)] = 5

  var decisions = Decisions.new()
  decisions.remember(trace_id(1), :kept(Box.of(shifts)))
  decisions.remember(trace_id(2), :dropped)
  decisions.trim(4000)
  expect decisions.by_trace.keys() == [trace_id(2)]
}
