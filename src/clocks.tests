import random
import ./samples { Call, Service, Tangle, call, failed, ms, request, tangled }

fn in_ms(span: Span) -> Span { Span { ..span, start: span.start * ms, end: span.end * ms } }

fn corrected(spans: List<Span>) -> List<(Int, Int)> {
  shifts = Shifts.of(spans, Tree.of(spans))
  spans.map(span => shifts.correct(span)).map(times => (times.start, times.end))
}

// Returns where a span on another clock ends up, below a root that runs from 1000 to 1100.
fn placed(child: Span) -> (Int, Int) { corrected([call(1, 0, 1000, 1100), child])[1] }

test "a call that fits stays where it is" {
  expect placed(call(2, 1, 1000, 1010, "cart")) == (1000, 1010)
}

test "a clock that's far behind or ahead is centered in its caller" {
  start = each(10, 9000)
  expect placed(call(2, 1, start, start + 60, "cart")) == (1020, 1080)
}

test "a clock that only just misses moves only a little" {
  expect placed(call(2, 1, 998, 1008, "cart")) == (1002, 1012)
  expect placed(call(2, 1, 1092, 1102, "cart")) == (1088, 1098)
}

test "spans on one host are never moved apart, though their services differ" {
  root = Span { ..call(1, 0, 1000, 1100), host: "a" }
  expect corrected([root, Span { ..call(2, 1, 10, 20, "cart"), host: "a" }])[1] == (10, 20)
}

test "a clock's spans move together, even one whose parent is missing" {
  spans = [call(1, 0, 1000, 1100), call(2, 1, 10, 70, "cart"), call(3, 9, 15, 20, "cart")]
  expect corrected(spans) == [(1000, 1100), (1020, 1080), (1025, 1030)]
}

test "async work may start long after its parent, but not before it" {
  expect placed(Span { ..call(2, 1, 9000, 9010, "cart"), is_async: true }) == (9000, 9010)
  expect placed(Span { ..call(2, 1, 900, 910, "cart"), is_async: true }) == (1000, 1010)
}

test "a callee that outlives a caller's timeout isn't taken for skew" {
  expect placed(call(2, 1, 1010, 1500, "cart")) == (1010, 1500)

  barely_longer = in_ms(call(2, 1, 1050, 1153, "cart"))
  expect corrected([in_ms(call(1, 0, 1000, 1100)), barely_longer])[1] == (1050 * ms, 1153 * ms)

  timed_out = Span { ..call(1, 0, 1000, 1100), is_error: true }
  expect corrected([timed_out, call(2, 1, 1090, 1120, "cart")])[1] == (1090, 1120)
}

test "a time that was never set doesn't move its clock" {
  unset = each(call(3, 1, 0, 1050, "cart"), call(3, 1, 5, 0, "cart"))
  expect corrected([call(1, 0, 1000, 1100), call(2, 1, 1010, 1020, "cart"), unset])[1]
    == (1010, 1020)
}

test "when calls contradict each other, most of them still fit" {
  calls = [
    call(2, 1, 5010, 5020, "cart"),
    call(3, 1, 5030, 5040, "cart"),
    call(4, 1, 10, 20, "cart"),
  ]
  times = corrected([call(1, 0, 1000, 1100)] + calls)
  expect times[1..3].all(((start, end)) => 1000 <= start and end <= 1100)
}

test "two services that call a third are made to agree on its clock" {
  // The cart's clock is 5 ahead, which only its tight call to the bank reveals.
  spans = [
    call(1, 0, 1000, 1100),
    call(2, 1, 1015, 1035, "cart"),
    call(3, 1, 1050, 1070, "stock"),
    call(4, 2, 1010, 1030, "bank"),
    call(5, 3, 1050, 1070, "bank"),
  ]

  times = corrected(spans)
  expect times[0] == (1000, 1100) and times[1] == times[3] and times[2] == times[4]
}

test "a right clock isn't dragged along by a guess at a wrong one" {
  // Only the bank's clock is wrong, by 3000.
  (cart, charge) = (call(2, 1, 1020, 1100, "cart"), call(3, 2, 4030, 4090, "bank"))
  calls: List<Span> = each(
    // The bank calls the cart.
    [call(3, 1, 4010, 4110, "bank"), Span { ..cart, parent_id: 3 }],
    // The root and the cart both call the bank.
    [call(4, 1, 4002, 4008, "bank"), charge, cart],
    // The cart calls the bank, which also has a span whose parent is missing.
    [call(4, 9, 4200, 4210, "bank"), charge, cart],
  )

  expect corrected([call(1, 0, 1000, 2000)] + calls).last() == (1020, 1100)
}

test "a clock whose calls contradict each other stays, if moving it would make no more of them fit" {
  spans = [call(1, 0, 1000, 1100), call(2, 1, 1040, 1050, "cart"), call(3, 1, 5000, 5010, "cart")]
  expect corrected(spans)[1] == (1040, 1050)
}

test "a request that was timed by true clocks is left alone" (calls: List<Call>) {
  spans = request(calls)
  expect Shifts.of(spans, Tree.of(spans)).by_clock.is_empty()
}

test "true clocks are left alone, whichever spans time out while their calls run on" (
  calls: List<Call>,
  seed: u64,
) {
  var rng = random.new(seed), spans = request(calls)
  for at in 0..spans.size {
    if rng.below(4) == 0 { continue }

    // It gives up once it has begun its last call, or at any time after that.
    span = spans[at]
    begun = spans.filter(it => it.parent_id == span.id).map(it => it.start).max() else span.start
    waited = rng.below(span.end - begun + 1) >> rng.below(12)
    spans[at] = failed(Span { ..span, end: begun + waited })
  }

  expect Shifts.of(spans, Tree.of(spans)).by_clock.is_empty()
}

test "whatever the skew, each call ends up inside its caller" (calls: List<Call>, skews: [i16; 4]) {
  var spans = request(calls)
  for edit span in spans {
    skew = skews[["api", "cart", "stock", "bank"].find(span.service) else panic("a Service")]
    span.start += skew
    span.end += skew
  }

  times = corrected(spans)
  expect times[0] == (spans[0].start, spans[0].end)
  for at, span in spans {
    parent = times[Int(span.parent_id else continue) - 1]
    expect times[at].0 >= parent.0
    expect span.is_async or times[at].1 <= parent.1
  }
}

test "however many clocks are plainly wrong, the right ones are left alone" (
  calls: List<Call>,
  wrong: List<Service>,
  is_ahead: Bool,
) {
  // Async work may start at any later time, so it can't show that a clock is ahead.
  truth = request(calls.map(it => Call { ..it, is_async: it.is_async and not is_ahead }))
  var spans = copy truth
  for edit span in spans {
    service = wrong.first_where(it => it != :api and it.name == span.service) else continue
    skew = Int(service) * if is_ahead { 100_000 } else { -100_000 }
    span.start += skew
    span.end += skew
  }

  for at, times in corrected(spans) {
    if spans[at] == truth[at] { expect times == (truth[at].start, truth[at].end) }
  }
}

fn skewed(span: Span, host: Int, skew: Int) -> Span {
  Span { ..span, host: "{host}", start: span.start + skew, end: span.end + skew }
}

fn shifts_of(spans: List<Span>) -> List<Int> {
  times = corrected(spans)
  List.filled_by(spans.size, at => times[at].0 - spans[at].start)
}

test "if only the root's clock is plainly wrong, all else keeps its order and spacing" (
  calls: List<Call>,
  seed: u64,
) {
  var rng = random.new(seed), spans = request(calls.map(it => Call { ..it, is_async: false }))
  for edit span in spans { span.host = "{1 + rng.below(8)}" }
  spans[0] = skewed(spans[0], 0, each(100_000, -100_000))
  expect Set.of(shifts_of(spans)[1..]).size <= 1
}

test "clocks share a shift even if there are too many to place one by one" {
  set_time_limit(120s)

  // Each calls the next just after it starts, so placing one narrows all those below it.
  var spans =
    List.filled_by(5000, n => skewed(call(u64(n + 1), u64(n), 1 + n, 50_000 - 3 * n), n, 0))
  spans[0] = skewed(spans[0], 0, 100_000)
  expect Set.of(shifts_of(spans)[1..]) == Set.of([100_001])
}

// Returns whether every call of a `request` fits, if the spans that moved get this shift instead.
fn all_fit(spans: [Span], shifts: [Int], shift: Int) -> Bool {
  for at, span in spans {
    above = Int(span.parent_id else continue) - 1
    gain = (if shifts[at] == 0 { 0 } else { shift }) - if shifts[above] == 0 { 0 } else { shift }
    if span.start + gain < spans[above].start { return false }
    if not span.is_async and span.end + gain > spans[above].end { return false }
  }

  true
}

test "whatever the skews, the clocks that move share a shift if one fits them all" (
  calls: List<Call>,
  seed: u64,
) {
  // Hosts often agree, or nearly do. No call can miss or have room to spare by as much as `far`.
  var rng = random.new(seed), spans = request(calls.first_items(12))
  (kinds, far) = ([0, 0, 30, 400, -2500], 9000)
  skews = List.filled_by(6, _ => kinds[rng.below(kinds.size)])
  for edit span in spans {
    host = rng.below(skews.size)
    span = skewed(span, host, skews[host])
  }

  shifts = shifts_of(spans)
  fitting = List.filled_by(2 * far + 1, n => n - far).filter(it => all_fit(spans, shifts, it))
  smallest = fitting.min_by(it => it.abs()) else return

  // Async work fits however late it is, so there may be no middle.
  (low, high) = (fitting[0], fitting[fitting.size - 1])
  middle = if high == far { smallest } else { (low + high) / 2 }
  expected = if middle.abs() <= 2 * smallest.abs() { middle } else { 2 * smallest }
  expect shifts.all(shift => shift == 0 or shift == expected)
}

test "a call that rounding made longer than its caller still lines up with it" {
  spans: List<Span> = [in_ms(call(1, 0, 1000, 2000)), in_ms(call(2, 1, 4000, 5001, "bank"))]
  expect (corrected(spans)[1].0 - 1000 * ms).abs() <= ms
}

test "two calls that disagree by a millisecond don't stop another clock from being corrected" {
  spans: List<Span> = [
    call(1, 0, 1000, 2000),
    call(2, 1, 1000, 1500, "stock"),
    call(3, 1, 1500, 2001, "stock"),
    Span { ..call(4, 1, 4015, 4200, "bank"), is_async: true },
    call(5, 1, 1020, 1100, "cart"),
    call(6, 5, 4030, 4090, "bank"),
  ]

  expect corrected(spans.map(in_ms))[4..] == [(1020 * ms, 1100 * ms), (1030 * ms, 1090 * ms)]
}

type Rounding = exact | both_times | start_only | start_keeping_duration
data Recorder { skew: i16, rounding: Rounding }

// Returns what a clock records of a span from `request`, each of whose units is taken as 70 µs.
fn Recorder.record(self, span: Span) -> Span {
  (start, end) = ((span.start + @skew) * 70_000, (span.end + @skew) * 70_000)
  (off_start, off_end) = match @rounding {
    :exact => (0, 0)
    :both_times => (start % ms, end % ms)
    :start_only => (start % ms, 0)
    :start_keeping_duration => (start % ms, start % ms)
  }

  Span { ..span, start: start - off_start, end: end - off_end }
}

test "whatever the skew and rounding, no call sticks out by over a millisecond" (
  calls: List<Call>,
  recorders: [Recorder; 4],
) {
  // Rounding matters most when calls only just fit.
  spans = request(calls.map(it => Call { ..it, lead: it.lead % 8, lag: it.lag % 8 })).map(
    span => recorders[Int(Service.from_name(span.service) else panic("a Service"))].record(span)
  )

  times = corrected(spans)
  for at, span in spans {
    parent = times[Int(span.parent_id else continue) - 1]
    expect times[at].0 >= parent.0 - ms
    expect span.is_async or times[at].1 <= parent.1 + ms
  }
}

const host_skews = [0, 0, 3000, -3000, 40, -7]

// Returns a request in milliseconds, on drawn hosts. A few of its spans are from replicas with
// other clocks, so their calls may contradict the rest.
fn on_drawn_hosts(calls: [Call], edit rng: random.Rng) -> List<Span> {
  var spans = request(calls)
  for edit span in spans {
    host = rng.below(host_skews.size)
    skew = host_skews[if rng.below(8) == 0 { rng.below(host_skews.size) } else { host }]
    span = in_ms(Span { ..span, host: "{host}", start: span.start + skew, end: span.end + skew })
  }

  spans
}

// Returns the nth piece of a trace, whose top span names a parent that never came.
fn drawn_piece(n: Int, calls: [Call], edit rng: random.Rng) -> List<Span> {
  first_id = u64(n + 1) << 32
  on_drawn_hosts(calls, edit rng).map(span => Span {
    ..span,
    id: first_id + span.id,
    parent_id: first_id + (span.parent_id else 0),
  })
}

test "a span with no parent and no calls changes no other span's correction" (
  calls: List<Call>,
  pieces: [List<Call>; 2],
  seed: u64,
) {
  var rng = random.new(seed), spans = on_drawn_hosts(calls, edit rng)
  for n, piece in pieces { spans.append(drawn_piece(n, piece, edit rng)) }

  alone = corrected(spans)
  for host in 0..=host_skews.size {
    // One that names no parent has to be the shorter, or it could be the first root.
    for parent in [u64(0), 1 << 41] {
      lone = Span { ..in_ms(call(1 << 40, parent, 5000, 5100)), host: "{host}" }
      expect corrected([lone] + spans)[1..] == alone
        and corrected(spans + [lone])[..spans.size] == alone
    }
  }
}

// Counts the calls to or from a host that stick out by more than rounding.
fn misfits(host: Str, spans: [Span], times: [(Int, Int)]) -> Int {
  spans.count(span => {
    (at, above) = (Int(span.id) - 1, Int(span.parent_id else return false) - 1)
    is_early = times[at].0 < times[above].0 - ms
    is_late = not span.is_async and times[at].1 > times[above].1 + ms
    (span.host == host or spans[above].host == host) and (is_early or is_late)
  })
}

test "pieces without parents leave no host with fewer of the request's own calls fitting" (
  calls: List<Call>,
  pieces: [List<Call>; 2],
  seed: u64,
) {
  var rng = random.new(seed)
  own = on_drawn_hosts(calls, edit rng)
  alone = corrected(own)

  var spans = copy own
  for n, piece in pieces {
    spans.append(drawn_piece(n, piece, edit rng))
    times = corrected(spans)
    for host in Set.of(own.map(span => span.host)) {
      expect misfits(host, own, times) <= misfits(host, own, alone)
    }
  }
}

test "wild times keep their durations" (tangles: List<Tangle>) {
  spans = tangled(tangles)
  for at, (start, end) in corrected(spans) { expect i128(end) - start == spans[at].duration() }
}
