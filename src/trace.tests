import ./samples { call, no_reason, trace_id }

test "children and the critical path go by the corrected times" {
  // By its own clock, the bank ran before the request began.
  spans = [
    call(1, 0, 1000, 1100),
    call(2, 1, 1050, 1090),
    call(3, 2, 10, 40, "bank"),
    call(4, 1, 1010, 1020),
    call(5, 2, 1051, 1052),
  ]

  tree = Tree.of(spans)
  closed = Closed { id: trace_id(1), spans, ending: :quiet, is_whole: true }
  reasons = Reasons { ..no_reason, is_unusual: true }
  trace = Trace.assemble(closed, tree, Shifts.of(spans, tree), reasons, none)

  expect trace.nodes[2] == Node { span: spans[2], start: 1055, end: 1085 }
  expect trace.nodes.map(node => node.children) == [[3, 1], [4, 2], [], [], []]
  expect trace.critical_path.map(segment => segment.node) == [0, 3, 0, 1, 4, 1, 2, 1, 0]
}
