// Says which traces and operations are routine, such as health checks.

import ./settings { Settings }
import ./span { Span }

// Returns whether a trace with this first root is routine.
pub fn is_routine_root(root: Span, settings: Settings) -> Bool {
  claim result == begins_routine_trace(root, settings)

  root.parent_id is none and is_routine_operation(root.service, root.operation, settings)
}

pub fn is_routine_operation(service: Str, operation: Str, settings: Settings) -> Bool {
  claim result == matches_an_entry(service, operation, settings)

  settings.routine_operations.any(
    it => it.operation == operation and (it.service.is_empty() or it.service == service)
  )
}

pub spec fn begins_routine_trace(root: Span, settings: Settings) -> Bool {
  root.parent_id is none and matches_an_entry(root.service, root.operation, settings)
}

pub spec fn matches_an_entry(service: Str, operation: Str, settings: Settings) -> Bool {
  opaque

  any entry in settings.routine_operations {
    (entry.service == service or entry.service == "") and entry.operation == operation
  }
}
