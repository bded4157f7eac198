import ./samples { limit_on }
import ./settings { SlowLimit }

fn named(operation: Str) -> Name { Name { service: "web", operation } }

// Teaches one time to each of these operations in turn.
fn taught_to(operations: List<Text>, settings: Settings) -> List<(Text, Int)> {
  var learned = Learned.new()
  for operation in operations { learned.teach(named(operation), 1, settings) }
  learned.list(settings).map(it => (copy it.name.operation, Int(it.times.size)))
}

const room_for_three = Settings {
  learn_window: 1,
  max_learned_bytes: 3 * operation_bytes(named("a"), 1),
}

test "the operation that was last taught longest ago is forgotten first" {
  expect taught_to(["a", "b", "c", "a"], room_for_three) == [("b", 1), ("c", 1), ("a", 1)]
  expect taught_to(["a", "b", "c", "a", "d"], room_for_three) == [("c", 1), ("a", 1), ("d", 1)]
}

test "an operation that grows displaces another" {
  expect taught_to(["a", "b", "c", "a"], Settings { ..room_for_three, learn_window: 2 })
    == [("c", 1), ("a", 2)]
}

test "an operation whose name can't fit displaces no other" {
  expect taught_to(["a", "b", "c".repeat(5000)], room_for_three) == [("a", 1), ("b", 1)]
}

test "an operation that outgrows the limit is forgotten whole, and starts again" {
  settings = Settings { max_learned_bytes: operation_bytes(named("a"), 2) }
  expect taught_to(["a", "a"], settings) == [("a", 2)]
  expect taught_to(["a", "a", "a"], settings) == []
  expect taught_to(["a", "a", "a", "a"], settings) == [("a", 1)]
}

test "nothing is learned with no window or no memory" {
  expect taught_to(["a"], each(Settings { learn_window: 0 }, Settings { max_learned_bytes: 0 }))
    == []
}

test "only the very operation that has a slow limit isn't learned" {
  slow_limits: List<SlowLimit> = [limit_on("web", "a", 1s), limit_on("db", "b", 1s)]

  expect taught_to(["a", "b"], Settings { slow_limits }) == [("b", 1)]
}

test "a routine operation isn't learned, and displaces no other" {
  entry = Name { service: each("web", ""), operation: "d" }
  expect taught_to(["a", "b", "c", "d"], Settings { ..room_for_three, routine_operations: [entry] })
    == [("a", 1), ("b", 1), ("c", 1)]
}
