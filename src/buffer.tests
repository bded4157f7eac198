import ./samples { at_second, call, in_trace, trace_id }

// Returns a buffer that got each span at the second beside it.
fn filled(arrivals: List<(Int, Span)>, settings: Settings = Settings {}) -> Buffer {
  var buffer = Buffer.new()
  for (second, span) in arrivals { _ = buffer.add(span, at_second(second), settings) }
  buffer
}

fn expect_due(buffer: Buffer, second: Int, ending: Ending) {
  expect buffer.next_due(at_second(second) - 1us, Settings {}) is none
  expect buffer.next_due(at_second(second), Settings {}) == (trace_id(1), ending)
}

test "a whole trace is due five seconds after its last span" {
  expect_due(filled([(0, call(1, 0)), (3, call(2, 1))]), 8, :quiet)
}

test "a trace that lacks a parent waits a minute, until the parent comes" {
  expect_due(filled([(0, call(2, 1))]), 60, :quiet)
  expect_due(filled([(0, call(2, 1)), (30, call(1, 0))]), 35, :quiet)
}

test "a trace that never goes quiet is due after ten minutes" {
  expect_due(filled(List.filled_by(20, n => (30 * n, call(u64(n + 2), 1)))), 600, :too_old)
}

test "a repeat takes no memory, and doesn't put off the deadline" {
  buffer = filled([(0, call(1, 0)), (4, call(1, 0))])
  expect buffer.bytes == filled([(0, call(1, 0))]).bytes
  expect_due(buffer, 5, :quiet)
}

test "a clock that steps back doesn't bring the deadline forward" {
  expect_due(filled([(10, call(1, 0)), (2, call(2, 1))]), 15, :quiet)
}

test "memory pressure picks a whole trace before an older one that's still waiting" {
  buffer = filled([(0, call(2, 1)), (1, in_trace(2, call(1, 0)))])
  expect buffer.next_due(at_second(1), Settings { max_bytes: buffer.bytes }) is none
  expect buffer.next_due(at_second(1), Settings { max_bytes: buffer.bytes - 1 })
    == (trace_id(2), :memory_pressure)
}

test "a runaway trace goes first, and spares the others" {
  settings = Settings { max_bytes: 10_000, max_trace_bytes: 5000 }
  huge = Span { ..in_trace(2, call(2, 1)), payload: List.filled(20_000, u8(0)) }
  var buffer = filled([(0, call(1, 0)), (1, huge)], settings)
  expect buffer.next_due(at_second(1), settings) == (trace_id(2), :too_large)

  closed = buffer.close(trace_id(2), :too_large, settings)
  expect closed.spans == [huge] and not closed.is_whole
  expect buffer.next_due(at_second(1), settings) is none
  expect buffer.deadlines.size == 1
}
