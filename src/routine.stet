// Says which operations are routine, such as health checks.

import ./settings { Settings }

pub fn is_routine_operation(service: Str, operation: Str, settings: Settings) -> Bool {
  settings.routine_operations.any(
    it => it.operation == operation and (it.service.is_empty() or it.service == service)
  )
}
