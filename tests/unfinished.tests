// Requests that are too large or too old to wait for. Times are in milliseconds.

import /src/pending
import /src/samples { at_second, call, failed }
import /src/settings { Settings }
import /src/span { Span }
import /tracer { Assembler }

const ms = 1_000_000

const strict = Settings { unusual_below: 0, sample_per_million: 0 }

// Returns the nth call of the request whose root has the id 1.
fn nth_call(n: Int, start: Int, time: Int) -> Span {
  call(u64(n + 2), 1, (1 + start) * ms, (1 + start + time) * ms, "db")
}

fn failed_root(time: Int) -> Span { failed(call(1, 0, ms, (1 + time) * ms, "web")) }

test "a request that fails after 30,000 calls is stored, with each span once" {
  set_time_limit(120s)
  batches = List.filled_by(30_000, n => nth_call(n, n, 1)).chunks(1000).map(it => copy it)
    + [[failed_root(30_000)]]

  var assembler = Assembler.new(strict), stored = List<Span>()
  for second, batch in batches {
    bytes = assembler.stats().waiting_bytes + batch.sum(span => pending.bytes_for(span))
    output = assembler.push(batch, at_second(second))
    expect output.kept.map(it => (it.ending, it.is_whole))
      == if bytes > strict.max_trace_bytes { [(:too_large, false)] } else { [] }
    stored.append((output.kept.flat_map(it => it.nodes) + output.late).map(node => node.span))
  }

  expect stored == batches.flat_map(batch => batch) and assembler.flush() == []
  expect assembler.stats().counts.late_errors_dropped == 0
}

test "a job that fails after 15 minutes is stored, with each span once" {
  var assembler = Assembler.new(strict)
  for second in 0..=900 {
    span = if second < 900 { nth_call(second, second * 1000, 5) } else { failed_root(900_000) }
    output = assembler.push([span], at_second(second))
    expect output.kept.map(it => (it.ending, it.nodes.size))
      == if second == 600 { [(:too_old, 601)] } else { [] }
    expect output.late.map(node => node.span) == if second > 600 { [span] } else { [] }
  }
}
