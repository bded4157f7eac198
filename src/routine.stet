// Says which traces and operations are routine, such as health checks.

import ./settings { Settings }
import ./span { Span }

// Returns whether a trace with this first root is routine.
pub fn is_routine_root(root: Span, settings: Settings) -> Bool {
  root.parent_id is none and is_routine_operation(root.service, root.operation, settings)
}

pub fn is_routine_operation(service: Str, operation: Str, settings: Settings) -> Bool {
  settings.routine_operations.any(
    it => it.operation == operation and (it.service.is_empty() or it.service == service)
  )
}
