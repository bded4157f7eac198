// Chooses which of a span's calls it was waiting for, as the critical path walks back in time.

import ./node { Node }
import ./span { UnixNanos }

// A span, with its times cut to fit in its caller's.
pub data Call { node: Size, start: UnixNanos, end: UnixNanos }

// A call that the walk is inside.
pub type Visit {
  pub readonly caller: Call,
  // Its awaited calls, split at the moment that the walk has reached. Each list has the call that
  // ended nearest to that moment last, so a wide trace isn't searched again at every step.
  ended_before: List<Call>,
  ended_after: List<Call> = [],
}

pub fn Visit.of(nodes: [Node], caller: Call) -> Visit {
  claim result.caller == caller and result.is_ready(nodes, caller.end)

  // Of calls that end together once they're cut, the one that really ended last is preferred, and
  // then the longest.
  var awaited = nodes[caller.node].children.filter(child => not nodes[child].span.is_async)
  awaited.sort_by(child => (nodes[child].end, -i128(nodes[child].start)))

  var calls = awaited.map(child => cut(nodes, child, caller))
  calls.retain(call => call.start < call.end)
  Visit { caller, ended_before: calls }
}

// Of the calls that began before the moment, returns the one that ended nearest to it, or none if
// the caller's own start is nearer. The earlier time wins a tie. The moment must only move back.
// Only the claims read `nodes`.
pub fn Visit.next_call(edit self, nodes: [Node], moment: UnixNanos) -> Call? {
  proved require @is_ready(nodes, moment) and @caller.start <= moment

  claim @caller == old @caller and @is_ready(nodes, moment)
  claim is_nearest(result, @caller, nodes, moment)

  @rewind(moment)
  before = @ended_before.last()
  after = @ended_after.last() else return before
  earlier = before?.end else @caller.start
  if i128(after.end) - moment < i128(moment) - earlier { after } else { before }
}

fn Visit.rewind(edit self, moment: UnixNanos) {
  var passed = @ended_before.split_off(@ended_before.partition_point(call => call.end <= moment))

  // A sort keeps the preferred one of a tie last, which reversing them wouldn't.
  passed.sort_with((a, b) => a.end > b.end)
  @ended_after.append(passed)

  // A call that hadn't begun by this moment hadn't by any earlier one, so it's gone for good.
  while @ended_after.last() is some(call) and call.start >= moment { _ = @ended_after.pop() }
}

fn cut(nodes: [Node], node: Size, caller: Call) -> Call {
  Call { node, start: max(nodes[node].start, caller.start), end: min(nodes[node].end, caller.end) }
}

spec fn Visit.holds(self, call: Call) -> Bool { @ended_before.has(call) or @ended_after.has(call) }

// The lists are in order, and have all the awaited calls that began before the moment.
pub spec fn Visit.is_ready(self, nodes: [Node], moment: Int) -> Bool {
  @ended_before.sorted((a, b) => a.end < b.end)
    and @ended_after.sorted((a, b) => a.end > b.end)
    and (every call in @ended_after { moment < call.end })
    and (every call in @ended_after {
      every other in @ended_before { other.end < call.end }
    })
    and (every call: Call {
      if @holds(call) { is_awaited(call, @caller, nodes) }
    })
    and every call: Call {
      if is_awaited(call, @caller, nodes) and call.start < moment { @holds(call) }
    }
}

// The choice is an awaited call that had begun, or none for the caller's start. Neither a call nor
// that start is passed over for something further from the moment.
pub spec fn is_nearest(choice: Call?, caller: Call, nodes: [Node], moment: Int) -> Bool {
  (if choice is some(call) {
    is_awaited(call, caller, nodes)
      and call.start < moment
      and is_nearer(call.end, caller.start, moment)
  })
    and every other: Call {
      if is_awaited(other, caller, nodes) and other.start < moment {
        not is_nearer(other.end, choice?.end else caller.start, moment)
      }
    }
}

// Of two times that are equally near to the moment, the earlier counts as nearer.
spec fn is_nearer(time: Int, other: Int, moment: Int) -> Bool {
  (time - moment).abs() < (other - moment).abs()
    or ((time - moment).abs() == (other - moment).abs() and time < other)
}

// The caller waited for this call, which is cut to fit and still takes some time.
spec fn is_awaited(call: Call, caller: Call, nodes: [Node]) -> Bool {
  caller.node < nodes.size
    and call.node < nodes.size
    and nodes[caller.node].children.has(call.node)
    and not nodes[call.node].span.is_async
    and call.start == max(nodes[call.node].start, caller.start)
    and call.end == min(nodes[call.node].end, caller.end)
    and call.start < call.end
}
