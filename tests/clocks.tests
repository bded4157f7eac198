// Pushes requests with timeouts and skewed clocks, and reads back their times and critical paths.
// Times are in milliseconds from the request's start, and each service is its own host.

import /src/samples { failed, ms, timed }
import /src/span { Span }
import ./helpers { assembled, path_in, stretch }

// Returns where the spans that were moved went, in order of their ids.
fn moves(spans: List<Span>) -> List<Text> {
  moved = assembled(spans)[0].nodes.filter(node => node.start != node.span.start)
  moved.sorted_by(node => node.span.id).map(node => stretch(node.span, node.start, node.end))
}

fn path(spans: List<Span>) -> Text { path_in(assembled(spans)[0]) }

const web = timed(1, 0, "web", 0, 1000)

test "a call that timed out stays where it was, on the critical path" {
  spans = [failed(web), timed(2, 1, "auth", 10, 890), failed(timed(3, 1, "db", 900, 1500))]
  expect moves(spans) == []
  expect path(spans) == "web 0-10, auth 10-890, web 890-900, db 900-1000"
}

test "a failed call may start at either end of its failed caller" {
  (start, end) = each((1000, 1600), (0, 1001))
  expect moves([failed(web), failed(timed(2, 1, "db", start, end))]) == []
}

test "a failed call that starts outside its failed caller is moved" {
  start = each(1001, 3900, -3000)
  expect moves([failed(web), failed(timed(2, 1, "db", start, start + 600))]) == ["db 200-800"]
}

test "a failed call that outlives a caller that succeeded is moved" {
  expect moves([web, failed(timed(2, 1, "db", 900, 1500))]) == ["db 200-800"]
}

test "a call that succeeded outside its failed caller starts in its middle, though it could fit" {
  expect moves([failed(web), timed(2, 1, "db", 3000, 3100)]) == ["db 500-600"]
  expect moves([failed(web), timed(2, 1, "db", 3010, 3990)]) == ["db 500-1480"]
}

test "the two sides of a call that share an id are placed and charged as two calls" {
  spans = [web, timed(2, 1, "web", 100, 200), timed(2, 1, "db", 3110, 3190)]
  expect path(spans) == "web 0-100, web 100-200, web 200-460, db 460-540, web 540-1000"
}

test "other calls may still move the host of a call that timed out" {
  spans = [
    failed(web),
    timed(2, 1, "web", 10, 110),
    timed(3, 2, "db", 32, 128),
    failed(timed(4, 1, "db", 920, 1520)),
  ]

  expect moves(spans) == ["db 12-108", "db 900-1500"]
}

// The cart's two calls contradict each other, and the bank's clock is 3 s ahead.
const contradictory: List<Span> = [
  web,
  timed(2, 1, "web", 10, 110),
  timed(3, 1, "web", 200, 300),
  timed(4, 2, "cart", 12, 108),
  timed(5, 3, "cart", 252, 348),
  timed(6, 1, "stock", 400, 600),
  timed(7, 6, "bank", 3410, 3590),
]

const stray = timed(8, 99, "bank", 3700, 3800)

test "one host's contradictory calls don't stop another's clock from being corrected" {
  expect moves(contradictory) == ["bank 410-590"]
  expect path(contradictory).ends_with("stock 400-410, bank 410-590, stock 590-600, web 600-1000")
}

test "a span without a parent doesn't undo its host's correction" {
  spans = contradictory + [stray]
  expect moves(spans) == ["bank 410-590", "bank 700-800"]
  expect path(spans) == path(contradictory)
}

test "a piece that makes a call doesn't undo its host's correction" {
  spans = contradictory + [stray, timed(9, 8, "ledger", 710, 790)]
  expect moves(spans) == ["bank 410-590", "bank 700-800"]
  expect path(spans) == path(contradictory)
}

test "a piece's call doesn't outweigh the request's own call to the same host" {
  // This span of the cart's is from a replica, whose clock is 3 s ahead too.
  spans = contradictory + [stray, timed(9, 8, "cart", 3710, 3790)]
  expect moves(spans) == ["bank 410-590", "bank 700-800"]
}

test "a piece whose calls contradict each other doesn't undo a correction elsewhere" {
  spans = [
    web,
    Span { ..timed(2, 1, "bank", 3100, 3200), is_async: true },
    timed(3, 1, "web", 390, 610),
    timed(4, 3, "stock", 400, 600),
    timed(5, 4, "bank", 3410, 3590),
    timed(6, 99, "mail", 700, 800),
    timed(7, 6, "ledger", 702, 798),
    timed(8, 6, "ledger", 752, 848),
  ]

  expect moves(spans) == ["bank 100-200", "bank 410-590"]
}

test "a piece's calls still correct the request's hosts, where its own calls allow it" {
  spans = contradictory + [
    Span { ..timed(8, 1, "mail", 3500, 3600), is_async: true },
    timed(9, 99, "web", 700, 800),
    timed(10, 9, "mail", 3710, 3790),
  ]

  expect moves(spans) == ["bank 410-590", "mail 500-600", "mail 710-790"]
}

test "calls in a row stay in a row when only their caller's clock is wrong" {
  var spans: List<Span> = [timed(1, 0, "web", 3000, 4000)], expected = List<Text>()
  for n in 0..10 {
    spans.push(timed(u64(n + 2), 1, "s{n}", 100 * n + 5, 100 * n + 95))
    expected.push("s{n} {100 * n + 3005}-{100 * n + 3095}")
  }

  expect moves(spans) == expected

  trace = assembled(spans)[0]
  var charged = List.filled(spans.size, 0)
  for it in trace.critical_path {
    charged[Int(trace.nodes[it.node].span.id) - 1] += (it.end - it.start) / ms
  }

  expect charged == [100] + List.filled(10, 90)
}

test "calls keep their order below a wrong clock that fits in its own caller" {
  spans = [
    web,
    timed(2, 1, "api", 410, 900),
    timed(3, 2, "auth", 200, 290),
    timed(4, 2, "db", 300, 390),
  ]

  expect moves(spans) == ["auth 560-650", "db 660-750"]
}

const cache = timed(2, 1, "cache", 300, 400)

test "clocks that only just miss move together, by twice the larger miss" {
  spans = [web, cache, timed(3, 1, "auth", -10, 90), timed(4, 1, "db", -5, 195)]
  expect moves(spans) == ["auth 10-110", "db 15-215"]
}

test "clocks that no one shift fits are each placed by themselves" {
  spans = [web, cache, timed(3, 1, "auth", 3100, 3200), timed(4, 1, "db", -2700, -2500)]
  expect moves(spans) == ["auth 450-550", "db 400-600"]
}

test "a shared shift is only allowed for rounding if the calls can't all fit exactly" {
  ahead = timed(1, 0, "web", 3000, 4000)
  in_a_row: List<Span> = [ahead, timed(2, 1, "auth", 0, 400), timed(3, 1, "db", 402, 1002)]
  expect moves(in_a_row) == ["auth 3300-3700", "db 3200-3800"]

  // These two spans of db's are further apart than web is long.
  rounded = in_a_row + [timed(4, 1, "db", 0, 2)]
  expect moves(rounded) == ["auth 2999-3399", "db 3401-4001", "db 2999-3001"]
}

test "async calls that move together start as early as they all may" {
  jobs = [timed(2, 1, "mail", -300, -200), timed(3, 1, "audit", -100, 0)]
  expect moves([web] + jobs.map(it => Span { ..it, is_async: true }))
    == ["mail 0-100", "audit 200-300"]
}

test "no shift is shared while other calls contradict each other" {
  spans = contradictory + [timed(8, 1, "mail", 3700, 3800)]
  expect moves(spans) == ["bank 410-590", "mail 450-550"]
}
