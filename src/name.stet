// Names an operation, and says which operations an entry in the settings matches.

import ./span { Span }

pub data Name { service: Text, operation: Text }

// This is inline so that a name that's only read borrows the span's texts, and isn't a copy.
pub inline fn Name.of(span: Span) -> Name {
  Name { service: span.service, operation: span.operation }
}

// Names match exactly, except that an entry with an empty service matches every service.
pub fn Name.matches(self, entry: Name) -> Bool {
  claim result == is_covered_by(self, entry)

  entry.operation == @operation and (entry.service.is_empty() or entry.service == @service)
}

pub spec fn name_of(span: Span) -> Name {
  Name { service: span.service, operation: span.operation }
}

pub spec fn is_covered_by(name: Name, entry: Name) -> Bool {
  (entry.service == name.service or entry.service == "") and entry.operation == name.operation
}
