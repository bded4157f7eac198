// Finds the chain of calls that determined how long a request took.

part walk

import ./node { Node }
import ./span { UnixNanos }
import ./visit { Call, Visit, is_nearest }

// A stretch of time in which the request was waiting for this node's own work.
pub data Segment { node: Size, start: UnixNanos, end: UnixNanos }

// Walks back from the root's end. At each point, a span was waiting for the call that ended nearest
// to it, and any time that no such call covers is its own. That end may be after the point, since
// clocks and rounding make calls in a row seem to overlap.
pub fn critical_path(nodes: [Node], root: Size) -> List<Segment> {
  claim tiles(result, nodes[root].start, nodes[root].end)
  claim every segment in result { is_during(segment, nodes) }
  claim follows_the_rule(result, nodes, root)
  claim has_no_async_work(result, nodes, root)

  var path = List<Segment>(), reached = nodes[root].end
  if reached <= nodes[root].start { return path }

  // The input sets the depth, so this keeps its own stack.
  var visits: List<Visit> = [
    Visit.of(nodes, Call { node: root, start: nodes[root].start, end: reached }),
  ]
  spec var walk = Walk { places: [first_place(nodes, root)] }
  while visits.pop() is some(top) {
    invariant walk.leads_to(place_of(visits, reached, path), nodes, root)
    invariant every segment in path { is_waited_for(segment.node, nodes, root) }
    invariant every open in visits { is_waited_for(open.caller.node, nodes, root) }
    invariant tiles_backward(path, reached, nodes[root].end)
    invariant every segment in path { is_during(segment, nodes) }
    invariant (if visits.is_empty() { reached } else { visits[0].caller.start })
      == nodes[root].start
    invariant every open in visits {
      is_inside(open.caller, reached, nodes) and open.is_ready(nodes, reached)
    }

    invariant every i in 0..visits.size {
      every j in 0..i { visits[j].caller.start <= visits[i].caller.start }
    }

    caller = top.caller
    var current = top
    choice = current.next_call(nodes, reached)
    if choice is some(call) {
      if call.end < reached {
        path.push(Segment { node: caller.node, start: call.end, end: reached })
        reached = call.end
      }

      visits.push(current)
      visits.push(Visit.of(nodes, Call { ..call, end: reached }))
    } else if caller.start < reached {
      path.push(Segment { node: caller.node, start: caller.start, end: reached })
      reached = caller.start
    }

    proof one_more_step(walk, choice, place_of(visits, reached, path), nodes, root)
    spec walk = Walk { places: walk.places + [place_of(visits, reached, path)] }
  }

  spec end = place_of(visits, reached, path)
  path.reverse()
  proof walk_is_over(walk, end, path, nodes, root)
  path
}

// The segments run from start to end, with no gap and no overlap.
pub spec fn tiles(path: [Segment], start: Int, end: Int) -> Bool {
  if path.size == 0 { return end <= start }
  path[0].start == start
    and path[path.size - 1].end == end
    and every i in 1..path.size { path[i - 1].end == path[i].start }
}

// The segment takes some time, and its span was running for all of it.
pub spec fn is_during(segment: Segment, nodes: [Node]) -> Bool {
  segment.node < nodes.size
    and nodes[segment.node].start <= segment.start < segment.end <= nodes[segment.node].end
}

spec fn tiles_backward(path: [Segment], start: Int, end: Int) -> Bool {
  if path.size == 0 { return end == start }
  path[0].end == end
    and path[path.size - 1].start == start
    and every i in 1..path.size { path[i - 1].start == path[i].end }
}

spec fn is_inside(open: Call, time: Int, nodes: [Node]) -> Bool {
  open.node < nodes.size
    and nodes[open.node].start <= open.start <= time <= open.end <= nodes[open.node].end
}
