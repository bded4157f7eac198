// Estimates the memory that the library holds, and says when a table has to give some back.
//
// Each estimate is the most that a thing can take, which is when its tables are at their emptiest.
// hosts/go/memory_test.go and test/live_memory.c hold them against real memory.

import ./clocks { Shifts }
import ./name { Name }
import ./span { Span }

// A waiting trace, and each of its spans besides their texts.
pub const trace_overhead = 1280
const span_overhead = 600

// A decision, and each clock of a kept trace besides its name.
pub const decision_overhead = 120
const clock_overhead = 192

// A learned operation besides its names, and each of its times.
const operation_overhead = 1024
pub const time_bytes = 36

pub fn span_bytes(span: Span) -> Int {
  names = padded(span.service.size) + padded(span.operation.size) + padded(span.host.size)
  span_overhead + names + padded(span.payload.size)
}

pub fn shifts_bytes(shifts: Shifts) -> Int {
  var bytes = clock_overhead
  for name, _ in shifts.by_clock { bytes += clock_overhead + name.size }
  bytes
}

// This mustn't depend on anything that a listing leaves out, or a restart would change what's
// forgotten. The names are held twice.
pub fn operation_bytes(name: Name, times: Size) -> Int {
  names = padded(name.service.size) + padded(name.operation.size)
  operation_overhead + 2 * names + times * time_bytes
}

// The allocator rounds a small block up by as much as half, and a very large one to whole pages.
fn padded(size: Size) -> Int { size + min(size / 2, 256) + size / 32 }

// An estimate only pays for so much empty table, so a table is shrunk once it has lost one in so
// many of its entries. Shrinking takes time, so that's as seldom as the estimate allows. A decision
// is little more than its entry, and at one in 4, decisions overrun their limit in live_memory.c.
pub table Table | one_in: Int {
  traces        | 4
  operations    | 4
  decisions     | 16
}

// The most entries that a table has held since it was last shrunk.
pub type Peak { entries: Size = 0 }

pub fn Peak.new() -> Peak { Peak {} }

pub fn Peak.note(edit self, entries: Size) { @entries = max(@entries, entries) }

// Returns true if the caller has to shrink the table, which is then taken as done.
pub fn Peak.shrinks_to(edit self, entries: Size, kind: Table) -> Bool {
  if entries >= @entries - @entries / kind.one_in { return false }
  @entries = entries
  true
}
