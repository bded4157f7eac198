// The rule for a whole critical path, as README.md gives it. Only claims use this.

part of critical_path

// How far a walk has got: the calls that it's inside, the moment, and the path so far, latest
// first.
spec data Place { callers: List<Call>, moment: Int, path: List<Segment> }

spec data Walk { places: List<Place> }

// The path comes from one walk, from the root's end until it has left the root, which chose the
// nearest end at every step.
pub spec fn follows_the_rule(path: [Segment], nodes: [Node], root: Size) -> Bool {
  opaque

  if root >= nodes.size { return false }
  if nodes[root].end <= nodes[root].start { return path.size == 0 }
  any walk: Walk {
    walk.places.last() is some(end)
      and walk.leads_to(end, nodes, root)
      and end.callers.size == 0
      and path == end.path.reversed()
  }
}

// Nothing is charged to async work, or to anything below it.
pub spec fn has_no_async_work(path: [Segment], nodes: [Node], root: Size) -> Bool {
  opaque

  every segment in path { is_waited_for(segment.node, nodes, root) }
}

// The node is the root, or is reached from it by calls that aren't async.
spec fn is_waited_for(node: Size, nodes: [Node], root: Size) -> Bool {
  every reached: List<Size> {
    if reached.has(root) and has_awaited_calls(reached, nodes) { reached.has(node) }
  }
}

spec fn has_awaited_calls(reached: [Size], nodes: [Node]) -> Bool {
  every at, caller in nodes {
    every child in caller.children {
      if reached.has(at) and child < nodes.size and not nodes[child].span.is_async {
        reached.has(child)
      }
    }
  }
}

spec fn Walk.leads_to(self, end: Place, nodes: [Node], root: Size) -> Bool {
  root < nodes.size
    and @places.size > 0
    and @places[0] == first_place(nodes, root)
    and @places[@places.size - 1] == end
    and every i in 1..@places.size { is_step(@places[i - 1], @places[i], nodes) }
}

spec fn first_place(nodes: [Node], root: Size) -> Place {
  require root < nodes.size

  whole = Call { node: root, start: nodes[root].start, end: nodes[root].end }
  Place { callers: [whole], moment: whole.end, path: [] }
}

spec fn is_step(from: Place, to: Place, nodes: [Node]) -> Bool {
  opaque

  any choice: Call? { is_step_by(choice, from, to, nodes) }
}

// The walk enters the chosen call, cut at the moment, or leaves the caller if none was chosen. Any
// time that it passes on the way is the caller's own.
spec fn is_step_by(choice: Call?, from: Place, to: Place, nodes: [Node]) -> Bool {
  caller = from.callers.last() else return false
  if not Int.min_value() <= from.moment <= Int.max_value() { return false }
  moment = min(choice?.end else caller.start, from.moment)
  own = Segment { node: caller.node, start: moment, end: from.moment }

  is_nearest(choice, caller, nodes, from.moment)
    and to.moment == moment
    and to.path == (if moment < from.moment { from.path + [own] } else { from.path })
    and to.callers == match choice {
      some(call) => from.callers + [Call { ..call, end: moment }]
      none => from.callers[..from.callers.size - 1]
    }
}

spec fn place_of(visits: [Visit], moment: Int, path: [Segment]) -> Place {
  Place { callers: visits.map(open => open.caller), moment, path }
}

proof fn one_more_step(walk: Walk, choice: Call?, next: Place, nodes: [Node], root: Size) {
  require walk.places.last() is some(last)
    and walk.leads_to(last, nodes, root)
    and is_step_by(choice, last, next, nodes)

  claim Walk { places: walk.places + [next] }.leads_to(next, nodes, root)
}

proof fn walk_is_over(walk: Walk, end: Place, path: [Segment], nodes: [Node], root: Size) {
  require walk.leads_to(end, nodes, root), end.callers.size == 0, path == end.path.reversed()
  require nodes[root].start < nodes[root].end

  claim follows_the_rule(path, nodes, root)
}
