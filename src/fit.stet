// Finds shifts for a trace's clocks that make all of its calls fit, and moves no clock needlessly.

// Placing a clock may narrow every other one's range. The limit keeps a trace with thousands of
// clocks from taking quadratic time.
const max_steps = 10_000_000

// Says that clock `later` has to be shifted by at least `nanos` more than clock `earlier`.
// Clocks are numbered from the top of the tree down, so the root's is 0.
pub data Gap { earlier: Size, later: Size, nanos: i128 }

// Returns by how much these shifts miss the gap. That isn't positive if the gap holds.
pub fn Gap.shortfall(self, shifts: [i128]) -> i128 { shifts[@earlier] + @nanos - shifts[@later] }

// The shifts that a clock could have. Async calls and missing parents can leave a side open.
pub data Range { low: i128? = none, high: i128? = none }

pub fn Range.is_empty(self) -> Bool { @low is some(low) and @high is some(high) and low > high }

pub fn Range.best(self) -> i128 {
  low = @low else return min(@high else 0, 0)
  high = @high else return max(low, 0)

  // The middle assumes that a call takes as long to go as to come back. But a clock that only
  // just misses is probably only slightly off, so it moves by no more than twice the miss.
  middle = (low + high) / 2
  if low > 0 { min(middle, 2 * low) } else if high < 0 { max(middle, 2 * high) } else { 0 }
}

// Returns each clock's shift, or none if the gaps contradict each other or take too many steps.
pub fn fit(gaps: [Gap], clock_count: Size) -> List<i128>? {
  var placing = Placing.new(gaps, clock_count)

  // Where a wrong clock goes is a guess, so all those that can stay still are placed before it.
  for may_move in [false, true] {
    for clock in 0..clock_count {
      shift = placing.ranges[clock].best()
      if (shift == 0 or may_move) and not placing.place(clock, shift) { return none }
    }
  }

  placing.ranges.map(range => range.best())
}

// Returns the best shift that makes every gap hold, if all the clocks that `shifts` moves get it.
pub fn shared_shift(gaps: [Gap], shifts: [i128]) -> i128? {
  claim if result is some(shift) { suits(shift, gaps, shifts) }
  claim every shift: i128 {
    if suits(shift, gaps, shifts) { result is not none }
  }

  var range = Range {}
  for at, gap in gaps {
    invariant every shift: i128 { suits(shift, gaps[..at], shifts) == range.has(shift) }

    match (shifts[gap.earlier] != 0, shifts[gap.later] != 0) {
      (false, true) => range.low = max(range.low else gap.nanos, gap.nanos)
      (true, false) => range.high = min(range.high else -gap.nanos, -gap.nanos)
      else => if gap.nanos > 0 { return none }
    }
  }

  if range.is_empty() { none } else { range.best() }
}

spec fn Range.has(self, shift: Int) -> Bool { (@low else shift) <= shift <= (@high else shift) }

// Every gap holds if the clocks that `shifts` moves get this shift instead.
spec fn suits(shift: Int, gaps: [Gap], shifts: [i128]) -> Bool {
  every gap in gaps {
    earlier = if shifts.get(gap.earlier) == 0 { 0 } else { shift }
    later = if shifts.get(gap.later) == 0 { 0 } else { shift }
    earlier + gap.nanos <= later
  }
}

// Each range has exactly the shifts that the clocks placed so far leave room for, through any
// chain of calls. So no choice has to be taken back.
type Placing { ranges: List<Range>, gaps_of: List<List<Gap>>, steps: Int = 0 }

fn Placing.new(gaps: [Gap], clock_count: Size) -> Placing {
  // Only the widest gap from one clock to another matters.
  var widest = gaps.sorted_by(gap => (gap.earlier, gap.later, -gap.nanos))
  widest.dedup_by(gap => (gap.earlier, gap.later))

  var gaps_of = List.filled(clock_count, List<Gap>())
  for gap in widest {
    gaps_of[gap.earlier].push(gap)
    gaps_of[gap.later].push(gap)
  }

  Placing { ranges: List.filled(clock_count, Range {}), gaps_of }
}

// Fixes one clock's shift, and narrows the others' ranges to suit (Bellman-Ford). That takes at
// most a round for each clock, unless the gaps contradict each other. Returns false if it gives up.
fn Placing.place(edit self, clock: Size, shift: i128) -> Bool {
  @ranges[clock] = Range { low: shift, high: shift }

  var narrowed = Set.of([clock])
  for _ in 0..@ranges.size {
    var next = Set<Size>()
    for changed in narrowed {
      if @ranges[changed].is_empty() or @steps > max_steps { return false }
      @narrow_around(changed, edit next)
    }

    if next.is_empty() { return true }
    narrowed = next
  }

  false
}

// Narrows the ranges of the clocks that share a gap with this one, and notes those that changed.
fn Placing.narrow_around(edit self, clock: Size, edit narrowed: Set<Size>) {
  Range { low, high } = @ranges[clock]
  @steps += @gaps_of[clock].size
  for gap in @gaps_of[clock] {
    if gap.earlier == clock {
      floor = (low else continue) + gap.nanos
      if @ranges[gap.later].low is some(known) and known >= floor { continue }
      @ranges[gap.later].low = floor
      narrowed.add(gap.later)
    } else {
      ceiling = (high else continue) - gap.nanos
      if @ranges[gap.earlier].high is some(known) and known <= ceiling { continue }
      @ranges[gap.earlier].high = ceiling
      narrowed.add(gap.earlier)
    }
  }
}
