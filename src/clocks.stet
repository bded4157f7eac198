// Works out how far each clock in a trace is from the root's, by where its calls have to fit.
//
// All the spans of one clock move together, so their order and spacing stay as they were measured.

import ./fit { Gap, Range, fit, shared_shift }
import ./span { Span, UnixNanos }
import ./tree { Tree, walk_down }

// Some tracers record whole milliseconds, so a call may seem to stick out by this much.
const max_rounding_nanos = 1_000_000

// The nanoseconds to add to each clock's times. A clock that needs no correction is left out.
pub data Shifts { by_clock: Map<Text, i128> = Map() }

pub data Interval { start: UnixNanos, end: UnixNanos }

// What some of a trace's calls say about its first `clock_count` clocks.
data Evidence { gaps: [Gap], clock_count: Size }

pub fn Shifts.of(spans: [Span], tree: Tree) -> Shifts {
  claim result.are_for(spans)

  // Clocks are placed in the order of their numbers, so the request's own come first. A piece that
  // calls nothing says nothing about any clock, and mustn't give one its number.
  own = walk_down(tree.roots.first_items(1), tree.children)
  piece_roots = tree.roots.filter(root => root != own[0] and not tree.children[root].is_empty())
  pieces = walk_down(piece_roots, tree.children)

  var names = Map<Str, Size>(), clock_of = List.filled(spans.size, Size(0))
  for at in own + pieces {
    invariant every name, _ in names { has_clock(spans, name) }

    clock_of[at] = names.get_or_insert(spans[at].clock(), names.size)
  }

  // Allowing for more rounding than any span lasted would hide all of a short trace's skew.
  slack = min(spans.map(span => span.duration()).max() else 0, max_rounding_nanos)
  own_gaps = find_gaps(own, spans, tree, clock_of, slack)
  gaps = own_gaps + find_gaps(pieces, spans, tree, clock_of, slack)
  all = Evidence { gaps, clock_count: names.size }
  shifts = solve(
    all,
    Evidence { gaps: own_gaps, clock_count: own.map(at => clock_of[at] + 1).max() else 0 },
    slack,
  )

  // The clocks that move may well agree with each other, and one shift keeps their calls in order.
  shared = all.shared_shift(shifts, slack)

  var by_clock = Map<Text, i128>()
  for name, clock in names {
    shift = if shifts[clock] == 0 { 0 } else { shared else shifts[clock] }
    if shift != 0 { by_clock[name] = shift }
  }

  Shifts { by_clock }
}

// Returns the span's times by the root's clock. Times that would overflow stay as they are.
pub fn Shifts.correct(self, span: Span) -> Interval {
  claim result.end - result.start == span.end - span.start

  shift = @by_clock.get(span.clock()) else 0
  moved(span, shift) else Interval { start: span.start, end: span.end }
}

fn moved(span: Span, shift: i128) -> Interval? {
  nanos = try Int.of(shift)
  Interval { start: try span.start.checked_add(nanos), end: try span.end.checked_add(nanos) }
}

fn find_gaps(
  callers: [Size],
  spans: [Span],
  tree: Tree,
  clock_of: [Size],
  slack: i128,
) -> List<Gap> {
  var gaps = List<Gap>()
  for above in callers {
    for below in tree.children[above] {
      parent = spans[above]
      child = spans[below]
      (caller, callee) = (clock_of[above], clock_of[below])
      if caller == callee or not is_evidence(parent) or not is_evidence(child) { continue }

      gaps.push(Gap { earlier: caller, later: callee, nanos: i128(parent.start) - child.start })
      if last_time_inside(parent, child, slack) is some(time) {
        gaps.push(Gap { earlier: callee, later: caller, nanos: i128(time) - parent.end })
      }
    }
  }

  gaps
}

// A time that was never set, or a clock that was set back, would drag every span of its machine.
fn is_evidence(span: Span) -> Bool { 0 < span.start <= span.end }

// Returns the last of the child's times that can't have come after the parent's end, if any.
fn last_time_inside(parent: Span, child: Span, slack: i128) -> UnixNanos? {
  if child.is_async { return none }

  // A caller that timed out leaves its callee running, and that isn't skew. But under a caller that
  // succeeded, a call may only seem longer, by the rounding at its two ends.
  excess = child.duration() - parent.duration()
  runs_on = parent.start <= child.start <= parent.end < child.end
  gave_up = if parent.is_error {
    excess > 0 or not child.is_error or runs_on
  } else {
    excess > 2 * slack
  }

  if gave_up { child.start } else { child.end }
}

// Makes all the calls fit if they can, or else guesses. `own` is from the first root's tree alone.
fn solve(all: Evidence, own: Evidence, slack: i128) -> List<i128> {
  if all.fit(slack) is some(shifts) { return shifts }

  guess = all.estimate([])
  if own.gaps.size == all.gaps.size { return guess }

  // The other pieces count toward the guess, unless that's worse for one of the request's clocks.
  alone = own.fit(slack) else own.estimate([])
  (with_pieces, without) = (own.misfits(guess, slack), own.misfits(alone, slack))
  for clock, count in with_pieces {
    if count > without[clock] { return all.estimate(alone) }
  }

  guess
}

// Makes the calls fit exactly if they can, or else to within the slack.
fn Evidence.fit(self, slack: i128) -> List<i128>? {
  fit(@gaps, @clock_count) else fit(@loosened(slack), @clock_count)
}

// Returns one shift for all the clocks that `shifts` moves, if that makes every call fit. No call
// may stick out by the slack if they all fit exactly as they are.
fn Evidence.shared_shift(self, shifts: [i128], slack: i128) -> i128? {
  if shared_shift(@gaps, shifts) is some(shift) { return shift }
  if @misfits(shifts, 0).all(count => count == 0) { return none }
  shared_shift(@loosened(slack), shifts)
}

fn Evidence.loosened(self, slack: i128) -> List<Gap> {
  @gaps.map(gap => Gap { ..gap, nanos: gap.nanos - slack })
}

// Returns how many of each clock's calls, in or out, would stick out by more than the slack.
fn Evidence.misfits(self, shifts: [i128], slack: i128) -> List<Int> {
  var counts = List.filled(@clock_count, 0)
  for gap in @gaps {
    if shifts[gap.earlier] + gap.nanos - slack <= shifts[gap.later] { continue }
    counts[gap.earlier] += 1
    counts[gap.later] += 1
  }

  counts
}

// Guesses the shifts that come after those in `placed`. It places each clock in turn, by its calls
// to and from the clocks before it.
fn Evidence.estimate(self, placed: [i128]) -> List<i128> {
  var gaps_of = List.filled(@clock_count, List<Gap>())
  for gap in @gaps { gaps_of[max(gap.earlier, gap.later)].push(gap) }

  var shifts = copy placed
  for clock in placed.size..@clock_count {
    var floors = List<i128>(), ceilings = List<i128>()
    for gap in gaps_of[clock] {
      if gap.later == clock {
        floors.push(shifts[gap.earlier] + gap.nanos)
      } else {
        ceilings.push(shifts[gap.later] - gap.nanos)
      }
    }

    shifts.push(choose_shift(floors, ceilings))
  }

  shifts
}

// Returns a shift that's at least each floor and at most each ceiling, if there is one.
fn choose_shift(floors: [i128], ceilings: [i128]) -> i128 {
  range = Range { low: floors.max(), high: ceilings.min() }
  if range.is_empty() { compromise(floors, ceilings) } else { range.best() }
}

// Returns a shift for bounds that contradict each other, as they do if a clock was stepped.
// It's a median, so one wild span can't outweigh the rest.
fn compromise(floors: [i128], ceilings: [i128]) -> i128 {
  bounds = (floors + ceilings).sorted()
  var choices: List<i128> = [bounds[floors.size - 1], bounds[floors.size]]

  // The clock may be right, unless it's early for all of its calls or late for all of them.
  if floors.any(floor => floor <= 0) and ceilings.any(ceiling => ceiling >= 0) { choices.push(0) }
  choices.min_by(shift => cost(shift, floors, ceilings)) else panic("there are two medians")
}

// Returns how many bounds a shift breaks, and then how far it moves the clock.
fn cost(shift: i128, floors: [i128], ceilings: [i128]) -> (Int, i128) {
  broken = floors.count(floor => shift < floor) + ceilings.count(ceiling => shift > ceiling)
  (broken, max(shift, -shift))
}

// Only these spans' clocks have shifts.
pub spec fn Shifts.are_for(self, spans: [Span]) -> Bool {
  every name, _ in @by_clock { has_clock(spans, name) }
}

spec fn has_clock(spans: [Span], name: Str) -> Bool {
  any span in spans { span.clock() == name }
}
