// A trace that was kept, in the form that the collector stores.

import ./buffer { Closed }
import ./clocks { Shifts }
import ./critical_path {
  Segment, critical_path, follows_the_rule, has_no_async_work, is_during, tiles,
}
import ./node { Node }
import ./pending { Ending }
import ./policy { Reasons }
import ./routine { begins_routine_trace }
import ./settings { Settings }
import ./shape { Shape, shape_of_spans, sightings_in }
import ./span { Span, TraceId }
import ./tree { Tree, is_tree_of, order_is_ignored }
import ./window { Usual }

pub data Trace {
  id: TraceId,
  reasons: Reasons,
  // What the request's time was judged by, or none if it wasn't judged.
  usual: Usual?,
  ending: Ending,
  // False if some span names a parent that never arrived.
  is_whole: Bool,
  nodes: List<Node>,
  // Positions in `nodes`. The first is the request's own span, or else the longest piece.
  roots: List<Size>,
  // What the first root was waiting for, from its start to its end.
  critical_path: List<Segment>,
}

pub fn Trace.assemble(
  take closed: Closed,
  take tree: Tree,
  shifts: Shifts,
  reasons: Reasons,
  usual: Usual?,
) -> Trace {
  require tree.roots.size > 0, tree.roots[0] < closed.spans.size
  proved require is_tree_of(closed.spans, tree.roots, tree.children)

  claim result.id == (old closed).id and result.reasons == reasons and result.usual == usual
  claim result.roots == (old tree).roots
  claim result.ending == (old closed).ending and result.is_whole == (old closed).is_whole
  claim result.nodes.map(node => node.span) == (old closed).spans
  claim result.is_sound()
  claim if shifts.are_for((old closed).spans) { result.is_shifted_by(shifts) }

  Closed { id, spans, ending, is_whole } = take closed
  var nodes = List<Node>()
  for span in take spans { nodes.push(Node.of(span, shifts)) }

  for at, children in take tree.children {
    var earliest_first = children
    earliest_first.sort_by(child => nodes[child].start)
    nodes[at].children = earliest_first
  }

  proof order_is_ignored(
    (old closed).spans,
    (old tree).roots,
    (old tree).children,
    nodes.map(node => node.children),
  )
  path = critical_path(nodes, tree.roots[0])
  Trace { id, reasons, usual, ending, is_whole, nodes, roots: tree.roots, critical_path: path }
}

// No span's duration has changed, each node is found once below the roots, and the critical path
// covers exactly the first root's time, with spans that were running, awaited and chosen by the
// rule.
pub spec fn Trace.is_sound(self) -> Bool {
  opaque

  @nodes.all(node => node.keeps_duration())
    and is_tree_of(@spans(), @roots, @nodes.map(node => node.children))
    and @roots.size > 0
    and @roots[0] < @nodes.size
    and tiles(@critical_path, @nodes[@roots[0]].start, @nodes[@roots[0]].end)
    and follows_the_rule(@critical_path, @nodes, @roots[0])
    and has_no_async_work(@critical_path, @nodes, @roots[0])
    and every segment in @critical_path { is_during(segment, @nodes) }
}

pub spec fn Trace.spans(self) -> [Span] { @nodes.map(node => node.span) }

pub spec fn Trace.has(self, span: Span) -> Bool { @spans().has(span) }

// These are the shifts that the trace's clocks were given, and no other clock has one.
pub spec fn Trace.is_shifted_by(self, shifts: Shifts) -> Bool {
  opaque

  shifts.are_for(@spans()) and every node in @nodes { node.is_shifted_by(shifts) }
}

// The trace has a reason to be kept, and is called failed, slow, sampled or unfinished exactly if
// it is. If it's routine, then it's failed or slow.
pub spec fn Trace.has_true_reasons(self, settings: Settings) -> Bool {
  opaque

  (@reasons.is_failed
      or @reasons.is_slow
      or @reasons.is_unusual
      or @reasons.is_sampled
      or @reasons.is_outlier
      or @reasons.is_unfinished)
    and @roots.size > 0
    and @roots[0] < @nodes.size
    and @reasons.are_true_of(@spans(), @spans()[@roots[0]], @ending, settings)
    and if @is_routine(settings) { @reasons.is_failed or @reasons.is_slow }
}

spec fn Trace.is_routine(self, settings: Settings) -> Bool {
  opaque

  @roots.first() is some(at)
    and @spans().get(at) is some(root)
    and begins_routine_trace(root, settings)
}

// The trace is called unusual exactly if too few of the shapes just before its own were the same.
// Its own is among `shapes[first..]`, unless it's routine or was cut short while it lacked a
// parent.
pub spec fn Trace.is_judged_by(self, shapes: [Shape], first: Int, settings: Settings) -> Bool {
  if @is_routine(settings) { return not @reasons.is_unusual }
  if not @is_whole and @ending != :quiet { return not @reasons.is_unusual }
  any at in max(first, 0)..shapes.size { @is_judged_after(shapes[..at], shapes[at], settings) }
}

pub spec fn Trace.is_judged_after(
  self,
  earlier: [Shape],
  shape: Shape,
  settings: Settings,
) -> Bool {
  opaque

  shape_of_spans(@spans()) == shape
    and @reasons.is_unusual
      == (sightings_in(earlier, settings.shape_window, shape) < settings.unusual_below)
}
