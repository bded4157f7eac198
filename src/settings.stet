// The numbers that a collector can tune.

import ./name { Name }

pub type Wait = Duration where it >= 0s, "a wait can't be negative"
pub type PerMillion = Int where 0 <= it <= 1_000_000, "a share must be from 0 to 1,000,000"
pub type PerMille = Int where 0 <= it <= 1000, "a share must be from 0 to 1,000"

// Replaces `slow_after` for the requests that begin with an operation that matches the name.
pub data SlowLimit { name: Name, slow_after: Wait }

pub data Settings {
  // A trace that looks whole is decided once no new span has come for this long.
  quiet_after: Wait = 5s,
  // The same for a trace that lacks a parent, which is probably still running.
  give_up_after: Wait = 60s,
  // A trace that never goes quiet is decided this long after its first span came.
  max_age: Wait = 10m,
  // The memory for all undecided traces, and for any one of them.
  max_bytes: Size = 256 << 20,
  max_trace_bytes: Size = 16 << 20,
  // The memory for decisions, which late spans follow. The oldest are forgotten first.
  max_decision_bytes: Size = 64 << 20,
  // A trace is slow if any of its spans took at least this long.
  slow_after: Wait = 1s,
  // One that names the root's service wins over one that doesn't. Among equals, the first wins.
  slow_limits: List<SlowLimit> = [],
  // A shape is unusual if fewer than `unusual_below` of the last `shape_window` traces had it.
  unusual_below: Size = 3,
  shape_window: Size = 100_000,
  // How many trace ids in a million are in the sample.
  sample_per_million: PerMillion = 10_000,
  // How many times each operation remembers. With 0, nothing is learned.
  learn_window: Size = 1000,
  // An operation is judged once it has this many times, or a full window.
  learn_after: Size = 100,
  // An operation's limit is the time that this many in a thousand of its times are within.
  limit_per_mille: PerMille = 990,
  // A request is an outlier if it exceeds its operation's limit by more than this.
  outlier_margin: Wait = 1ms,
  // The memory for what's learned. The operation that was last taught longest ago goes first.
  max_learned_bytes: Size = 16 << 20,
  // A request that begins with one of these is kept only if it's failed or slow. Neither its shape
  // nor its time is learned.
  routine_operations: List<Name> = [],
}
