fn listing(service: Str, operation: Str) -> Settings {
  other = Name { service: "db", operation: "ping" }
  Settings { routine_operations: [other, Name { service, operation }, other] }
}

fn is_routine(service: Str, operation: Str, settings: Settings) -> Bool {
  is_routine_operation(Name { service, operation }, settings)
}

test "no operation is routine by default" (service: Text, operation: Text) {
  expect not is_routine(service, operation, Settings {})
}

test "both names have to match one entry exactly" {
  settings = listing("web", "GET /health")
  expect is_routine("web", "GET /health", settings)
  for service in ["cart", "db", "Web", "we", "web ", ""] {
    expect not is_routine(service, "GET /health", settings)
  }

  for operation in ["GET /healthz", "get /health", "GET /", "ping", ""] {
    expect not is_routine("web", operation, settings)
  }
}

test "an empty service matches every service, but an empty operation only itself" (name: Text) {
  expect is_routine(name, "GET /health", listing("", "GET /health"))
  expect is_routine("web", name, listing(each("web", ""), "")) == name.is_empty()
}
