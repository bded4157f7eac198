// Says which traces and operations are routine, such as health checks.

import ./name { Name, is_covered_by, name_of }
import ./settings { Settings }
import ./span { Span }

// Returns whether a trace with this first root is routine.
pub fn is_routine_root(root: Span, settings: Settings) -> Bool {
  claim result == begins_routine_trace(root, settings)

  root.parent_id is none and is_routine_operation(Name.of(root), settings)
}

pub fn is_routine_operation(name: Name, settings: Settings) -> Bool {
  claim result == is_listed_as_routine(name, settings)

  settings.routine_operations.any(entry => name.matches(entry))
}

pub spec fn begins_routine_trace(root: Span, settings: Settings) -> Bool {
  root.parent_id is none and is_listed_as_routine(name_of(root), settings)
}

pub spec fn is_listed_as_routine(name: Name, settings: Settings) -> Bool {
  opaque

  any entry in settings.routine_operations { is_covered_by(name, entry) }
}
