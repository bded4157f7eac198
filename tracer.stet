// Assembles spans into request traces, and keeps the traces that are worth storing.
//
// The caller owns the network, the storage and the clock. It pushes spans as they arrive, and
// stores whatever comes back.

part src/terms/decided, src/terms/kept, src/terms/shapes, src/terms/outliers, src/terms/remembered

import ./src/buffer { Buffer, Closed, none_is_left_beyond_waiting }
import ./src/clocks { Shifts }
import ./src/decisions { Decisions, Ledger }
import ./src/learned {
  Learned, Listing, NegativeTime, Record, after_list, after_trace, are_possible, judges, records_in,
}
import ./src/node { Node }
import ./src/pending { Ending, Pending }
import ./src/policy { Reasons, Verdict, is_outlier, is_sampled }
import ./src/routine { begins_routine_trace, is_listed_as_routine, is_routine_root }
import ./src/settings { Settings }
import ./src/shape { History, Shape, shape_of, shape_of_spans, sightings_in }
import ./src/slow_limits { is_always_slow, is_under_its_limit }
import ./src/span { Span, TraceId, are_in_order }
import ./src/trace { Trace }
import ./src/tree { Tree, first_root_of }
import ./src/window { Usual, is_usual_for }

// What the caller should store.
pub data Output {
  // The traces that were just decided and kept.
  kept: List<Trace>,
  // Spans of traces that were kept earlier, corrected as those were.
  late: List<Node>,
}

// What has happened since the assembler was made.
pub data Counts {
  spans_pushed: Int = 0,
  // Exact repeats of spans that were still waiting.
  spans_repeated: Int = 0,
  late_spans_kept: Int = 0,
  late_spans_dropped: Int = 0,
  // The dropped late spans that were errors. If this grows, traces are being decided too soon.
  late_errors_dropped: Int = 0,
  traces_kept: Int = 0,
  traces_dropped: Int = 0,
  // The dropped traces that were routine.
  routine_traces_dropped: Int = 0,
  // The traces, kept or not, that a limit on memory cut short.
  traces_forced_out: Int = 0,
}

pub data Stats {
  counts: Counts,
  waiting_traces: Int,
  waiting_bytes: Int,
  decisions: Int,
  decision_bytes: Int,
  learned_operations: Int,
  learned_bytes: Int,
}

pub type Assembler {
  settings: Settings,
  buffer: Buffer,
  decisions: Decisions,
  shapes: History,
  learned: Learned,
  counts: Counts = Counts {},
  // The traces that the latest push or flush decided, in order.
  just_decided: ProofOnly<List<Decided>> = proof_only([]),
}
  // A trace isn't judged again while its decision is remembered.
  claim every id, _ in @buffer.traces { not @decisions.by_trace.has(id) }
  claim @shapes.capacity == @settings.shape_window
  claim @buffer.has_deadlines(@settings)
  claim are_possible(@learned.records(), @settings)
  claim @learned.bytes <= @settings.max_learned_bytes

export fn default_settings() -> Settings { Settings {} }

export fn Assembler.new(settings: Settings) -> Assembler {
  claim result.settings == settings and result.learned.records() == []

  Assembler {
    settings,
    buffer: Buffer.new(),
    decisions: Decisions.new(),
    shapes: History.new(settings.shape_window),
    learned: Learned.new(),
  }
}

// Takes in a batch of spans that arrived at `now`, and then decides every trace that's due. Push an
// empty batch now and then, so that traces are decided when nothing is arriving.
export fn Assembler.push(edit self, batch: [Span], now: Moment) -> Output {
  spec before = old self

  claim @has_decided_by_the_rules(before, batch, result.kept)
  claim @forgets_only_for_room(before, batch, result.kept)

  // A request that's too large or too old to wait for isn't dropped before its root comes.
  claim @drops_no_unfinished_trace(before, batch, now, result.kept)

  // Late spans follow the remembered decision, and get the remembered shift.
  claim result.late.map(node => node.span)
    == batch.filter(span => before.decisions.is_kept(span.trace_id))
  claim every node in result.late { node.keeps_duration() and before.has_shifted(node) }

  // No trace is left waiting once it's quiet, too old or too large, or over the limit on memory.
  claim @buffer.may_all_wait(now, @settings) and @buffer.notes_arrivals(before.buffer, batch, now)
  claim @buffer.bytes <= @settings.max_bytes

  // None is decided sooner, unless memory is short and it's the next that's due.
  claim before Buffer.close(waiting, id, ending, _) {
    waiting.must_close(id, ending, now, old @settings)
  }

  // The whole batch goes in first, so that an error at its end still saves its trace.
  late = @admit(batch, now)
  Output { kept: @decide_due(now), late }
}

// Decides every trace that's still waiting, as a collector has to before it stops.
export fn Assembler.flush(edit self) -> List<Trace> {
  spec before = old self

  claim @has_decided_by_the_rules(before, [], result)
  claim @forgets_only_for_room(before, [], result)
  claim @buffer.traces.is_empty()

  @decide_due(none)
}

// The rules that a push and a flush both follow. `before` is the assembler as the call found it,
// `batch` is the spans that it was given, and `kept` is the traces that it has kept.
spec fn Assembler.has_decided_by_the_rules(
  self,
  before: Assembler,
  batch: [Span],
  kept: [Trace],
) -> Bool {
  @settings == before.settings
    and @lists_what_it_decided(before, batch)
    // No failed or slow span is lost, nor a sampled one unless its trace was routine.
    and @loses_no_needed_span(before, batch, kept)
    // Nor is a trace dropped if any of its spans reaches its first root's own slow limit.
    and @drops_no_slow_trace(before, batch, kept)
    // Each trace is judged and then teaches. Every outlier is kept, and no other is called one.
    and @has_learned_in_turn(before)
    and has_the_outliers(kept, @just_decided, @settings)
    // A routine trace adds nothing to the recent shapes. Any other is kept if its shape is unusual.
    and @has_recorded_shapes(before)
    and @has_compared_shapes(before, kept)
    and @drops_no_unusual_trace(before, kept)
    // A kept trace comes out once, with just its own spans, and only for a reason that's true.
    and @has_let_go_of(kept)
    and (every trace in kept {
      before.is_source_of(trace, batch) and trace.has_true_reasons(@settings)
    })
    // Only spans that came in time are waiting, so a late one can't come out again in a trace.
    and (every span: Span {
      if @buffer.holds(span) { before.is_in_time(span, batch) }
    })
    // What's remembered of a trace is what was done with it, and the shifts that its hosts had.
    and remembers(@decisions.ledger(), before.decisions, kept)
}

// Lists what's been learned, in the order in which the operations would be forgotten.
export fn Assembler.list_learned(self) -> List<Listing> {
  claim records_in(result) == @learned.records() and are_possible(records_in(result), @settings)
  claim every it in result { is_usual_for(it.usual, it.times, @settings) }
  claim every it in result { not is_listed_as_routine(it.name, @settings) }

  @learned.list(@settings)
}

// Replaces all that's been learned with a list's names and times, under this assembler's settings.
export fn Assembler.replace_learned(edit self, list: [Listing]) fails NegativeTime {
  claim fails == any it in list {
    any time in it.times { time < 0 }
  }

  claim identical(self, if fails { old self } else { Assembler { ..old self, learned: @learned } })
  claim if succeeds {
    @learned.records() == after_list(records_in(list), @settings)
  }

  // A list from an assembler with these settings is taken over exactly.
  claim if are_possible(records_in(list), @settings) {
    succeeds and @learned.records() == records_in(list)
  }

  prove if are_possible(records_in(list), @settings) {
    after_list(records_in(list), @settings) == records_in(list)
  } by {
    learned.list_is_relearned(records_in(list), @settings)
  }

  @learned = Learned.of(list, @settings)
}

export fn Assembler.stats(self) -> Stats {
  Stats {
    counts: @counts,
    waiting_traces: @buffer.traces.size,
    waiting_bytes: @buffer.bytes,
    decisions: @decisions.by_trace.size,
    decision_bytes: @decisions.bytes,
    learned_operations: @learned.size(),
    learned_bytes: @learned.bytes,
  }
}

// Buffers the spans of undecided traces, and returns the late spans that should be stored.
fn Assembler.admit(edit self, batch: [Span], now: Moment) -> List<Node> {
  spec before = old self

  claim identical(@decisions, before.decisions) and @settings == before.settings
  claim identical(@shapes, before.shapes) and @buffer.notes_arrivals(before.buffer, batch, now)
  claim every id: TraceId { @buffer.traces.has(id) == before.is_open(id, batch) }
  claim every span: Span { @buffer.holds(span) == before.is_in_time(span, batch) }
  claim result.map(node => node.span)
    == batch.filter(span => before.decisions.is_kept(span.trace_id))
  claim every node in result { node.keeps_duration() and before.has_shifted(node) }

  var late = List<Node>()
  for at, span in batch {
    invariant @buffer.notes_arrivals(before.buffer, batch[..at], now)
    invariant every other: Span {
      @buffer.holds(other) == before.is_in_time(other, batch[..at])
    }

    invariant every id: TraceId { @buffer.traces.has(id) == before.is_open(id, batch[..at]) }

    match @decisions.by_trace.get(span.trace_id) {
      none => if not @buffer.add(span, now, @settings) { @counts.spans_repeated += 1 }
      some(:kept(shifts)) => late.push(Node.of(span, shifts))
      some(:dropped) => {
        @counts.late_spans_dropped += 1
        if span.is_error { @counts.late_errors_dropped += 1 }
      }
    }
  }

  @counts.spans_pushed += batch.size
  @counts.late_spans_kept += late.size
  late
}

// Decides the traces that are due at `now`, or all of them if that's none. Returns the kept ones.
fn Assembler.decide_due(edit self, now: Moment?) -> List<Trace> {
  spec before = old self

  claim @has_decided_by_the_rules(before, [], result)
  claim @forgets_only_for_room(before, [], result)
  claim @buffer.is_part_of(before.buffer)
  claim if now is some(time) {
    @buffer.may_all_wait(time, @settings)
      and @buffer.bytes <= @settings.max_bytes
      and has_the_unfinished(result, before.buffer, time, @settings)
  } else {
    @buffer.traces.is_empty()
  }

  var kept = List<Trace>()
  @just_decided = proof_only([])
  while @next_due(now) is some((id, ending)) {
    // The claims hold after each trace, since a decision touches no other trace.
    invariant @has_decided_by_the_rules(before, [], kept)
    invariant @has_each_decision_in(@decisions.ledger(), before, [], kept)
    invariant @buffer.is_part_of(before.buffer)
    invariant every other, waiting in before.buffer.traces {
      if now is some(time) and is_unfinished(waiting, time, @settings) {
        @buffer.traces.has(other) or any trace in kept { trace.id == other }
      }
    }

    invariant every span: Span {
      @buffer.holds(span) == (@buffer.traces.has(span.trace_id) and before.buffer.holds(span))
    }

    if @decide(id, ending) is some(trace) { kept.push(trace) }
  }

  // No unfinished trace may wait, so each has been kept.
  proof if now is some(time) {
    none_is_left_beyond_waiting(@buffer, before.buffer, time, @settings)
  }

  spec all = @decisions.ledger()
  @decisions.trim(@settings.max_decision_bytes)
  prove @has_each_decision_in(all, before, [], kept)
    and @decisions.has_newest_of(all, @settings.max_decision_bytes)
  kept
}

fn Assembler.next_due(self, now: Moment?) -> (TraceId, Ending)? {
  if now is some(time) {
    @buffer.next_due(time, @settings)
  } else {
    (try @buffer.soonest(), :flushed)
  }
}

// Takes a trace out of the buffer, and returns it if it's worth storing.
fn Assembler.decide(edit self, id: TraceId, ending: Ending) -> Trace? {
  require @buffer.traces.has(id)

  spec before = old self

  // Only this trace stops waiting.
  claim @settings == before.settings and @buffer.is_part_of(before.buffer)
  claim every span: Span {
    @buffer.holds(span) == (span.trace_id != id and before.buffer.holds(span))
  }

  claim every other: TraceId {
    @buffer.traces.has(other) == (other != id and before.buffer.traces.has(other))
  }

  // Its decision is remembered, and no other changes.
  claim @decisions.by_trace.has(id) and @decisions.is_kept(id) == (result is not none)
  claim @decisions.ledger().adds_to(before.decisions)
  claim every other: TraceId {
    other == id or identical(@decisions.by_trace.get(other), before.decisions.by_trace.get(other))
  }

  // It's judged once, by all of its spans.
  claim @just_decided.last() is some(it)
    and it.root.trace_id == id
    and it.sums_up_its_trace(before, [])
    and @has_judged_only(it, before)

  // If it's kept, it has its own spans, the remembered shifts and true reasons.
  claim if result is some(trace) {
    trace.id == id
      and before.is_source_of(trace, [])
      and has_shifts_of(@decisions.ledger(), trace)
      and trace.has_true_reasons(@settings)
  }

  // It's called unusual or an outlier exactly if it is one.
  claim if result is some(trace) {
    trace.is_judged_by(@shapes.all, before.shapes.all.size, @settings)
      and @just_decided.last() is some(it)
      and it.is_reported_by(trace, @settings)
  }

  // If it's dropped, it wasn't failed, sampled or slow.
  claim result is not none or every span: Span {
    not (@must_keep(span) and span.trace_id == id and before.buffer.holds(span))
  }

  claim result is not none or before.is_fast(id, [])

  // Nor was it unfinished, an outlier or unusual.
  claim if result is none and ending is :too_large | :too_old {
    any span in before.buffer.traces[id].spans { span.parent_id is none }
  }

  claim if result is none and @just_decided.last() is some(it) {
    not is_outlier(it.root, it.usual, @settings)
      and not it.is_unusual_after(before.shapes.all, @settings)
  }

  closed = @buffer.close(id, ending, @settings)
  tree = Tree.of(closed.spans)
  verdict = @judge(closed, tree)
  @counts.add_trace(verdict, ending)
  if not verdict.keeps_trace() {
    @decisions.remember(id, :dropped)
    return none
  }

  shifts = Shifts.of(closed.spans, tree)
  @decisions.remember(id, :kept(Box.of(shifts)))
  Trace.assemble(closed, tree, shifts, verdict.reasons, verdict.usual)
}

// Judges a trace by the recent shapes and the learned times, and then adds its own to those.
inline fn Assembler.judge(edit self, closed: Closed, tree: Tree) -> Verdict {
  proved require are_in_order(closed.spans)
  proved require Tree.of(closed.spans) returns _ and identical(tree, Tree.of(closed.spans))

  spec before = old self
  spec first_root = closed.spans[tree.roots[0]]

  claim result.reasons.are_true_of(closed.spans, first_root, closed.ending, @settings)
  claim result.is_routine == begins_routine_trace(first_root, @settings)
  claim result.reasons.is_slow or is_under_its_limit(closed.spans, @settings)

  // What's noted for the other claims is this trace, as it was judged.
  claim @just_decided.last() is some(it)
    and it.root == first_root
    and it.sums_up(closed.spans)
    and it.has_known_shape == has_known_shape(closed)
    and @has_judged_only(it, before)

  // The verdict says how it was judged.
  claim @just_decided.last() is some(it)
    and result.usual == it.usual
    and result.reasons.is_outlier == is_outlier(it.root, it.usual, @settings)
    and result.reasons.is_unusual == it.is_unusual_after(before.shapes.all, @settings)

  root = closed.spans[tree.roots[0]]
  is_routine = is_routine_root(root, @settings)
  has_error = closed.spans.any(span => span.is_error)
  shape = if has_known_shape(closed) and not is_routine {
    some(shape_of(closed.spans, tree))
  } else {
    none
  }

  sightings = if shape is some(it) { some(@shapes.record(it)) } else { none }
  usual = @learned.observe(root, has_error, @settings)
  reasons = Reasons.of(closed.spans, root, closed.ending, sightings, usual, @settings)

  spec decided = Decided { root, has_error, usual, has_known_shape: has_known_shape(closed), shape }
  @just_decided = proof_only(@just_decided + [decided])
  Verdict { reasons, usual, is_routine }
}

// A trace that was cut off partway has an accidental shape. Calling those unusual would flood the
// storage just when the collector is overloaded.
fn has_known_shape(closed: Closed) -> Bool { closed.is_whole or closed.ending == :quiet }

fn Counts.add_trace(edit self, verdict: Verdict, ending: Ending) {
  if ending is :too_large | :memory_pressure { @traces_forced_out += 1 }
  if verdict.keeps_trace() {
    @traces_kept += 1
  } else {
    @traces_dropped += 1
    if verdict.is_routine { @routine_traces_dropped += 1 }
  }
}
