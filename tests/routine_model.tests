// Runs the assembler beside one that has no routine operations, and is never sent a routine trace.

import /src/name { Name }
import /src/policy { Reasons, is_sampled }
import /src/samples { at_second, call, in_trace, no_reason }
import /src/settings { Settings }
import /src/span { Span }
import /tracer { Assembler }

type Few = Int where 0 <= it <= 3

const services: List<Text> = ["web", "", "cart", "we"]
const slow_micros = 3

type Operation = health | checkout
data Named { service: Few, operation: Operation }

type Flaw = fails_itself | has_failed_call | has_slow_call | has_stray_call | lacks_parent
data Sent { root: Named, callee: Operation, micros: Few, flaw: Flaw? }

data Tuning { shape_window: Few, unusual_below: Few, room_to_learn: Few, lets_traces_wait: Bool }

fn settings_of(it: Tuning, entries: [Named]) -> Settings {
  Settings {
    max_bytes: if it.lets_traces_wait { 1 << 40 } else { 0 },
    slow_after: slow_micros * 1us,
    unusual_below: it.unusual_below,
    shape_window: 2 * it.shape_window,
    sample_per_million: 300_000,
    learn_after: 1,
    outlier_margin: 0s,
    max_learned_bytes: 1500 * it.room_to_learn,
    routine_operations: entries.map(entry => Name {
      service: services[entry.service],
      operation: entry.operation.name,
    }),
  }
}

fn spans_of(sent: Sent, trace: Int) -> List<Span> {
  parent: u64 = if sent.flaw == :lacks_parent { 9 } else { 0 }
  caller: u64 = if sent.flaw == :has_stray_call { 9 } else { 1 }
  call_micros = if sent.flaw == :has_slow_call { slow_micros } else { 1 }
  root = call(1, parent, 1, 1 + sent.micros * 1000, services[sent.root.service])
  callee = call(2, caller, 1, 1 + call_micros * 1000, "web")
  [
    Span { ..callee, operation: sent.callee.name, is_error: sent.flaw == :has_failed_call },
    Span { ..root, operation: sent.root.operation.name, is_error: sent.flaw == :fails_itself },
  ].map(span => in_trace(u64(trace), span))
}

fn is_routine(sent: Sent, entries: [Named]) -> Bool {
  in_any_service = Named { ..sent.root, service: 1 }
  sent.flaw != :lacks_parent and (entries.has(sent.root) or entries.has(in_any_service))
}

test "a routine trace is kept only if it's failed or slow, and changes nothing for the others" (
  traffic: List<Sent>,
  entries: [Named; 2],
  tuning: Tuning,
) {
  settings = settings_of(tuning, entries)
  var assembler = Assembler.new(settings), plain = Assembler.new(settings_of(tuning, []))
  var dropped = 0
  for trace, sent in traffic {
    (spans, now) = (spans_of(sent, trace), at_second(60 * trace))
    kept = assembler.push(spans, now).kept + assembler.push([], now + 60s).kept
    if is_routine(sent, entries) {
      reasons = Reasons {
        ..no_reason,
        is_failed: sent.flaw == :fails_itself or sent.flaw == :has_failed_call,
        is_slow: sent.micros == slow_micros or sent.flaw == :has_slow_call,
        is_sampled: is_sampled(spans[0].trace_id, settings.sample_per_million),
      }

      if reasons.is_failed or reasons.is_slow {
        expect kept.map(it => (it.reasons, it.usual)) == [(reasons, none)]
      } else {
        expect kept == []
        dropped += 1
      }
    } else {
      expect kept == plain.push(spans, now).kept + plain.push([], now + 60s).kept
    }

    expect assembler.push([spans[0]], now + 60s).late.size == kept.size
    expect assembler.list_learned() == plain.list_learned()
    expect assembler.stats().counts.routine_traces_dropped == dropped
    expect assembler.stats().counts.traces_dropped == plain.stats().counts.traces_dropped + dropped
  }
}
