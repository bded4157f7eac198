// Lemmas for learned.stet. The main one is that learning a list of records gives them back.

part of learned

proof fn stays_possible(records: [Record], name: Name, time: Nanos, settings: Settings) {
  require are_possible(records, settings), time >= 0

  claim are_possible(after_time(records, name, time, settings), settings)
}

pub proof fn routine_trace_is_left_out(
  records: [Record],
  root: Span,
  has_error: Bool,
  usual: Usual?,
  settings: Settings,
) {
  require begins_routine_trace(root, settings)

  claim after_trace(records, root, has_error, settings) == records
  claim judges(records, root, usual, settings) == (usual is none)
}

// The records all fit together, so none is forgotten on the way.
pub proof fn list_is_relearned(records: [Record], settings: Settings) {
  require are_possible(records, settings)

  claim after_list(records, settings) == records

  if records.last() is some(last) {
    earlier = records[..records.size - 1]
    list_is_relearned(earlier, settings)
    record_is_relearned(earlier, last, settings)
  }
}

proof fn record_is_relearned(earlier: [Record], record: Record, settings: Settings) {
  require record.is_possible(settings), every it in earlier { it.name != record.name }
  require total_bytes(earlier) + record.bytes() <= settings.max_learned_bytes
  decreases record.times.size

  claim after_times(earlier, record.name, record.times, settings) == earlier + [record]

  shorter = Record { ..record, times: record.times[..record.times.size - 1] }
  if shorter.times.size > 0 { record_is_relearned(earlier, shorter, settings) }
  so_far = after_times(earlier, record.name, shorter.times, settings)
  prove times_of(so_far, record.name) == shorter.times
  prove others(so_far, record.name) == earlier
}

proof fn goes_last(entries: [Entry<Int, Box<Operation>>], added: Entry<Int, Box<Operation>>) {
  require every entry in entries { entry.key < added.key }

  claim identical(sorted.with_entry(entries, added), entries + [added])
}
