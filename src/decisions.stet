// Remembers what was decided about recent traces, for their late spans to follow.

import ./clocks { Shifts }
import ./memory { Peak, decision_overhead, shifts_bytes }
import ./span { TraceId }

// A kept trace's shifts are remembered too, so that its late spans line up with what was stored.
pub type Decision = dropped | kept(Box<Shifts>)

pub type Decisions {
  pub readonly by_trace: Map<TraceId, Decision> = Map(),
  pub readonly bytes: Int = 0,
  oldest_first: Deque<TraceId> = Deque(),
  peak: Peak = Peak.new(),
}
  claim @bytes == @by_trace.values().sum(decision => decision.bytes())
  claim @oldest_first.items().all_distinct(id => id)
  claim every id: TraceId { @oldest_first.items().has(id) == @by_trace.has(id) }

pub fn Decision.bytes(self) -> Int {
  if self is :kept(shifts) { decision_overhead + shifts_bytes(shifts) } else { decision_overhead }
}

pub fn Decisions.new() -> Decisions {
  claim result.by_trace.is_empty()

  Decisions {}
}

pub spec fn Decisions.is_kept(self, id: TraceId) -> Bool { @by_trace.get(id) is some(:kept(_)) }

pub fn Decisions.remember(edit self, id: TraceId, take decision: Decision) {
  require not @by_trace.has(id)

  claim identical(@by_trace.get(id), some(old decision)) and @ledger().adds_to(old self)
  claim every other: TraceId {
    other == id or identical(@by_trace.get(other), (old @by_trace).get(other))
  }

  @bytes += decision.bytes()
  @by_trace[id] = decision
  @oldest_first.push_back(id)
}

// Forgets the oldest decisions until the rest fit.
pub fn Decisions.trim(edit self, max_bytes: Size) {
  claim @bytes <= max_bytes and @has_newest_of((old self).ledger(), max_bytes)
  claim if old @bytes <= max_bytes { identical(self, old self) }
  claim every id: TraceId {
    not @by_trace.has(id) or identical(@by_trace.get(id), (old @by_trace).get(id))
  }

  if @bytes <= max_bytes { return }

  @peak.note(@by_trace.size)
  while @bytes > max_bytes {
    invariant @has_newest_of((old self).ledger(), max_bytes)

    oldest = @oldest_first.pop_front() else panic("every decision is in the queue")
    decision = @by_trace.swap_remove(oldest) else panic("the queue has each decision once")
    @bytes -= decision.bytes()
  }

  // The tables empty after a burst, or when small decisions give way to large ones.
  if @peak.shrinks_to(@by_trace.size, :decisions) {
    @by_trace.shrink_to_fit()
    @oldest_first.shrink_to_fit()
  }
}

// Decisions as plain data, so that a claim can speak of those that a call held before it trimmed
// them.
pub spec data Ledger { by_trace: Map<TraceId, Decision>, oldest_first: List<TraceId> }

pub spec fn Decisions.ledger(self) -> Ledger {
  Ledger { by_trace: @by_trace, oldest_first: @oldest_first.items() }
}

// Every earlier decision is unchanged, and is older than any new one.
pub spec fn Ledger.adds_to(self, earlier: Decisions) -> Bool {
  earlier.oldest_first.items().is_prefix_of(@oldest_first) and earlier.is_part_of(self)
}

// Only the oldest decisions were forgotten, and there's no room for the last of those.
pub spec fn Decisions.has_newest_of(self, all: Ledger, max_bytes: Int) -> Bool {
  forgotten = all.oldest_first.size - @oldest_first.items().size
  forgotten >= 0
    and @oldest_first.items() == all.oldest_first[forgotten..]
    and @is_part_of(all)
    and if forgotten > 0 {
      all.by_trace.get(all.oldest_first[forgotten - 1]) is some(last)
        and @bytes + last.bytes() > max_bytes
    }
}

spec fn Decisions.is_part_of(self, all: Ledger) -> Bool {
  every id: TraceId {
    not @by_trace.has(id) or identical(@by_trace.get(id), all.by_trace.get(id))
  }
}
