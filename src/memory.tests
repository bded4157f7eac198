test "a table is shrunk once it has lost its share of the most that it held, and then starts again" {
  (kind, least) = each((Table.traces, 120), (Table.operations, 120), (Table.decisions, 150))
  var peak = Peak.new()
  for entries in [100, 160, 155] { peak.note(entries) }
  expect not peak.shrinks_to(least, kind)
  expect peak.shrinks_to(least - 1, kind)
  expect not peak.shrinks_to(least - 2, kind)
}
