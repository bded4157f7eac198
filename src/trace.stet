// A trace that was kept, in the form that the collector stores.

import ./buffer { Closed }
import ./clocks { Shifts }
import ./critical_path { Segment, critical_path, is_during, tiles }
import ./node { Node }
import ./pending { Ending }
import ./policy { Reasons }
import ./span { Span, TraceId }
import ./tree { Tree }

pub data Trace {
  id: TraceId,
  reasons: Reasons,
  ending: Ending,
  // False if some span names a parent that never arrived.
  is_whole: Bool,
  nodes: List<Node>,
  // Positions in `nodes`. The first is the request's own span, or else the longest piece.
  roots: List<Size>,
  // What the first root was waiting for, from its start to its end.
  critical_path: List<Segment>,
}

pub fn Trace.assemble(
  take closed: Closed,
  take tree: Tree,
  shifts: Shifts,
  reasons: Reasons,
) -> Trace {
  require tree.roots.size > 0, tree.roots[0] < closed.spans.size

  claim result.id == (old closed).id and result.reasons == reasons
  claim result.nodes.map(node => node.span) == (old closed).spans
  claim result.is_sound()

  Closed { id, spans, ending, is_whole } = take closed
  var nodes = List<Node>()
  for span in take spans { nodes.push(Node.of(span, shifts)) }

  for at, children in take tree.children {
    var earliest_first = children
    earliest_first.sort_by(child => nodes[child].start)
    nodes[at].children = earliest_first
  }

  path = critical_path(nodes, tree.roots[0])
  Trace { id, reasons, ending, is_whole, nodes, roots: tree.roots, critical_path: path }
}

// No span's duration has changed, and the critical path covers exactly the first root's time, with
// spans that were running.
pub spec fn Trace.is_sound(self) -> Bool {
  @nodes.all(node => node.keeps_duration())
    and @roots.size > 0
    and @roots[0] < @nodes.size
    and tiles(@critical_path, @nodes[@roots[0]].start, @nodes[@roots[0]].end)
    and every segment in @critical_path { is_during(segment, @nodes) }
}

pub spec fn Trace.has(self, span: Span) -> Bool { @nodes.map(node => node.span).has(span) }
