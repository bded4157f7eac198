// Finds the chain of calls that determined how long a request took.

import ./node { Node }
import ./span { UnixNanos }

// A stretch of time in which the request was waiting for this node's own work.
pub data Segment { node: Size, start: UnixNanos, end: UnixNanos }

// A call that the walk is inside. Its times are cut to fit in its caller's.
data Visit { node: Size, start: UnixNanos, end: UnixNanos, untried: List<Size> }

// Walks back from the root's end. At each point, a span was waiting for the child that finished
// last before then, and any time that no such child covers is its own.
pub fn critical_path(nodes: [Node], root: Size) -> List<Segment> {
  claim tiles(result, nodes[root].start, nodes[root].end)
  claim every segment in result { is_during(segment, nodes) }

  var path = List<Segment>(), reached = nodes[root].end
  if reached <= nodes[root].start { return path }

  // The input sets the depth, so this keeps its own stack.
  var visits: List<Visit> = [visit(nodes, root, nodes[root].start, reached)]
  while visits.pop() is some(top) {
    invariant tiles_backward(path, reached, nodes[root].end)
    invariant every segment in path { is_during(segment, nodes) }
    invariant (if visits.is_empty() { reached } else { visits[0].start }) == nodes[root].start
    invariant every open in visits { is_inside(open, reached, nodes) }
    invariant every i in 0..visits.size {
      every j in 0..i { visits[j].start <= visits[i].start }
    }

    var current = top
    if current.untried.pop() is some(child) {
      start = max(nodes[child].start, current.start)
      end = min(nodes[child].end, current.end)
      caller = current.node
      visits.push(current)

      // A child that was still running when the next one began didn't hold that one up.
      if start < end <= reached {
        if end < reached {
          path.push(Segment { node: caller, start: end, end: reached })
        }

        reached = end
        visits.push(visit(nodes, child, start, end))
      }
    } else if current.start < reached {
      path.push(Segment { node: current.node, start: current.start, end: reached })
      reached = current.start
    }
  }

  path.reverse()
  path
}

fn visit(nodes: [Node], node: Size, start: UnixNanos, end: UnixNanos) -> Visit {
  // The last is tried first, so of two that end together, the longer one is on the path.
  var untried = nodes[node].children.filter(child => not nodes[child].span.is_async)
  untried.sort_by(child => (nodes[child].end, -i128(nodes[child].start)))
  Visit { node, start, end, untried }
}

// The segments run from start to end, with no gap and no overlap.
pub spec fn tiles(path: [Segment], start: Int, end: Int) -> Bool {
  if path.size == 0 { return end <= start }
  path[0].start == start
    and path[path.size - 1].end == end
    and every i in 1..path.size { path[i - 1].end == path[i].start }
}

// The segment takes some time, and its span was running for all of it.
pub spec fn is_during(segment: Segment, nodes: [Node]) -> Bool {
  segment.node < nodes.size
    and nodes[segment.node].start <= segment.start < segment.end <= nodes[segment.node].end
}

spec fn tiles_backward(path: [Segment], start: Int, end: Int) -> Bool {
  if path.size == 0 { return end == start }
  path[0].end == end
    and path[path.size - 1].start == start
    and every i in 1..path.size { path[i - 1].start == path[i].end }
}

spec fn is_inside(open: Visit, time: Int, nodes: [Node]) -> Bool {
  open.node < nodes.size
    and nodes[open.node].start <= open.start <= time <= open.end <= nodes[open.node].end
}
