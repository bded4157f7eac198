// The critical path as a collector gets it. Each span has its own service, and times are in ms.

import /src/samples { at_second, timed }
import /src/span { Span }
import /tracer { Assembler, default_settings }
import ./helpers { path_in }

fn web(end: Int) -> Span { timed(1, 0, "web", 0, end) }

// Also checks that every span comes out with the times that it went in with.
fn path_of(spans: List<Span>) -> Text {
  var assembler = Assembler.new(default_settings())
  _ = assembler.push(spans, at_second(0))
  [trace] = assembler.flush() else panic("the first trace of a shape is unusual, so it's kept")
  expect trace.nodes.all(node => node.start == node.span.start and node.end == node.span.end)
  path_in(trace)
}

test "a slow call stays on the path when the next call overlaps it slightly" {
  expect path_of([web(1600), timed(2, 1, "db", 10, 1510), timed(3, 1, "cache", 1509, 1590)])
    == "web 0-10, db 10-1509, cache 1509-1590, web 1590-1600"
}

test "an overlapped call's own calls are cut where it is" {
  spans = [
    web(1600),
    timed(2, 1, "auth", 2, 11),
    timed(3, 1, "db", 10, 1510),
    timed(4, 1, "cache", 1507, 1590),
    timed(5, 3, "disk", 20, 1510),
  ]

  expect path_of(spans)
    == "web 0-2, auth 2-10, db 10-20, disk 20-1507, cache 1507-1590, web 1590-1600"
}

test "a call that ran alongside two calls in a row is off the path" {
  spans = [
    web(100),
    timed(2, 1, "ads", 1, 80),
    timed(3, 1, "auth", 2, 40),
    timed(4, 1, "db", 42, 90),
  ]
  expect path_of(spans) == "web 0-2, auth 2-40, web 40-42, db 42-90, web 90-100"
}

test "the caller's start wins if it's nearer than any call's end" {
  expect path_of([web(100), timed(2, 1, "cart", 10, 60), timed(3, 1, "stock", 11, 90)])
    == "web 0-11, stock 11-90, web 90-100"
}

test "of two ends that are equally near, the earlier wins" {
  spans = [
    web(100),
    timed(2, 1, "auth", 5, 20),
    timed(3, 1, "db", 10, 80),
    timed(4, 1, "cache", 50, 90),
  ]
  expect path_of(spans) == "web 0-5, auth 5-20, web 20-50, cache 50-90, web 90-100"
}

test "a later end wins if it's nearer, and the caller's start wins a tie" {
  spans = [
    web(100),
    timed(2, 1, "auth", 5, 20),
    timed(3, 1, "db", 10, 79),
    timed(4, 1, "cache", 50, 90),
  ]
  expect path_of(spans) == "web 0-10, db 10-50, cache 50-90, web 90-100"
}

test "async work is off the path, however near it ended" {
  db = Span { ..timed(2, 1, "db", 10, 1510), is_async: true }
  expect path_of([web(1600), db, timed(3, 1, "cache", 1509, 1590)])
    == "web 0-1509, cache 1509-1590, web 1590-1600"
}

test "a call that outlives its caller is measured from where it was cut" {
  expect path_of([web(100), timed(2, 1, "db", 10, 500), timed(3, 1, "retry", 90, 600)])
    == "web 0-10, db 10-90, retry 90-100"
}

test "what async work waited for is off the path too" {
  mail = Span { ..timed(2, 1, "mail", 10, 90), is_async: true }
  expect path_of([web(100), mail, timed(3, 2, "smtp", 20, 80)]) == "web 0-100"
}

test "a first root has a path even if it's async itself" {
  mail = Span { ..timed(2, 0, "mail", 10, 90), is_async: true }
  expect path_of([mail, timed(3, 2, "smtp", 20, 80)]) == "mail 10-20, smtp 20-80, mail 80-90"
}
