// Runs the assembler beside a slow model of learning, which keeps one plain list and sorts it.

import /src/learned { Listing }
import /src/memory { operation_bytes }
import /src/name { Name }
import /src/samples { at_second, call, in_trace, limit_on, strict }
import /src/settings { Settings }
import /src/span { Span }
import /src/window { Usual }
import /tracer { Assembler }

type Few = Int where 0 <= it <= 5

const names: List<Name> = [
  Name { service: "web", operation: "get" },
  Name { service: "web", operation: "put" },
  Name { service: "we", operation: "bget" },
  Name { service: "db", operation: "long".repeat(50) },
]

type Flaw = fails_itself | has_failed_call | lacks_parent | lacks_start | runs_backward
data Sent { name: Few, time: Few, flaw: Flaw? }
data Step { is_after_restart: Bool, batch: List<Sent> }

data Tuning {
  window: Few,
  after: Few,
  per_mille: u16,
  margin: Few,
  // The memory, as so many operations with so many times each.
  room: (Few, Few)?,
  has_slow_limit: Bool,
  is_limit_for_any_service: Bool,
  has_routine_operation: Bool,
  lets_traces_wait: Bool,
}

fn settings_of(it: Tuning) -> Settings {
  service = if it.is_limit_for_any_service { "" } else { "web" }
  own = limit_on(service, "put", 1s)
  routine = Name { service: "", operation: "bget" }
  Settings {
    ..strict,
    max_bytes: if it.lets_traces_wait { 1 << 40 } else { 0 },
    slow_limits: if it.has_slow_limit { [own] } else { [] },
    routine_operations: if it.has_routine_operation { [routine] } else { [] },
    learn_window: 5 - it.window,
    learn_after: it.after,
    limit_per_mille: it.per_mille % 1001,
    outlier_margin: (it.margin % 3) * 1us,
    max_learned_bytes: it.room.map(((count, times)) => count * operation_bytes(names[0], times))
      else (1 << 40),
  }
}

fn spans_of(sent: Sent, trace: Int) -> List<Span> {
  name = names[sent.name % names.size]
  start = if sent.flaw == :lacks_start { 0 } else { 1 }
  end = if sent.flaw == :runs_backward { 0 } else { start + sent.time * 1000 }
  root = call(1, if sent.flaw == :lacks_parent { 9 } else { 0 }, start, end, name.service)
  [
    Span { ..call(2, 1, 1, 9000), is_error: sent.flaw == :has_failed_call },
    Span { ..root, operation: name.operation, is_error: sent.flaw == :fails_itself },
  ].map(span => in_trace(u64(trace), span))
}

fn usual_of(times: List<Int>, settings: Settings) -> Usual? {
  n = times.size
  if n == 0 or (n < settings.learn_after and n != settings.learn_window) { return none }

  var rank = 1
  while rank * 1000 < n * settings.limit_per_mille { rank += 1 }
  Usual { median: times.sorted()[(n + 1) / 2 - 1], limit: times.sorted()[rank - 1] }
}

data Kept { trace: Int, is_outlier: Bool, usual: Usual? }

fn decide(edit model: List<Listing>, sent: Sent, trace: Int, settings: Settings) -> Kept? {
  (name, time) = (names[sent.name % names.size], sent.time * 1000)
  is_failed = sent.flaw == :fails_itself or sent.flaw == :has_failed_call
  if sent.flaw is not none and not is_failed { return none }

  times = model.filter(it => it.name == name).flat_map(it => it.times)
  usual = usual_of(times, settings)
  has_own_limit = name == names[1] and settings.slow_limits.size > 0
  is_routine = name == names[2] and settings.routine_operations.size > 0
  if not is_failed and not has_own_limit and not is_routine and settings.learn_window > 0 {
    latest = copy (times + [time]).last_items(settings.learn_window)
    model.retain(it => it.name != name)
    if operation_bytes(name, latest.size) <= settings.max_learned_bytes {
      model.push(Listing { name, times: latest, usual: usual_of(latest, settings) })
    }

    while bytes_of(model) > settings.max_learned_bytes { model.remove(0) }
  }

  is_outlier = usual is some(it) and time - it.limit > settings.outlier_margin.micros() * 1000
  if is_failed or is_outlier { Kept { trace, is_outlier, usual } } else { none }
}

fn bytes_of(model: List<Listing>) -> Int {
  model.sum(it => operation_bytes(it.name, it.times.size))
}

// The model never restarts, so a restart that changed anything would show.
test "learning agrees with the model, however often the assembler is restarted" (
  steps: List<Step>,
  tuning: Tuning,
) {
  settings = settings_of(tuning)
  var assembler = Assembler.new(settings), model = List<Listing>(), trace = 0
  for step in steps {
    if step.is_after_restart {
      saved = assembler.list_learned()
      assembler = Assembler.new(settings)
      assembler.replace_learned(saved)
    }

    var spans = List<Span>(), expected = List<Kept>()
    for sent in step.batch {
      trace += 1
      spans += spans_of(sent, trace)
      if decide(edit model, sent, trace, settings) is some(kept) { expected.push(kept) }
    }

    kept = assembler.push(spans, at_second(0)).kept + assembler.flush()
    expect kept.map(it => Kept {
      trace: Int(it.id.low),
      is_outlier: it.reasons.is_outlier,
      usual: it.usual,
    }) == expected

    expect assembler.list_learned() == model
    expect assembler.stats().learned_operations == model.size
    expect assembler.stats().learned_bytes == bytes_of(model)
  }
}
