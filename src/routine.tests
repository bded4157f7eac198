import ./settings { RoutineOperation }

fn listing(service: Str, operation: Str) -> Settings {
  other = RoutineOperation { service: "db", operation: "ping" }
  Settings { routine_operations: [other, RoutineOperation { service, operation }, other] }
}

test "no operation is routine by default" (service: Text, operation: Text) {
  expect not is_routine_operation(service, operation, Settings {})
}

test "both names have to match one entry exactly" {
  settings = listing("web", "GET /health")
  expect is_routine_operation("web", "GET /health", settings)
  for service in ["cart", "db", "Web", "we", "web ", ""] {
    expect not is_routine_operation(service, "GET /health", settings)
  }

  for operation in ["GET /healthz", "get /health", "GET /", "ping", ""] {
    expect not is_routine_operation("web", operation, settings)
  }
}

test "an empty service matches every service, but an empty operation only itself" (name: Text) {
  expect is_routine_operation(name, "GET /health", listing("", "GET /health"))
  expect is_routine_operation("web", name, listing(each("web", ""), "")) == name.is_empty()
}
