// The rules of learning, on a plain list of operations with the next to be forgotten first. The
// claims are written in these terms, and none of this is built.

part of learned

pub spec data Record { name: Name, times: List<Nanos> }

// This is what a trace with this first root is judged by.
pub spec fn judges(records: [Record], root: Span, usual: Usual?, settings: Settings) -> Bool {
  opaque

  if is_exempt(root, settings) { return usual is none }
  is_usual_for(usual, times_of(records, name_of(root)), settings)
}

// What's been learned once a trace with this first root has been decided.
pub spec fn after_trace(
  records: [Record],
  root: Span,
  has_error: Bool,
  settings: Settings,
) -> [Record] {
  opaque

  if has_error or is_exempt(root, settings) { return records }
  after_time(records, name_of(root), root.end - root.start, settings)
}

// What's learned from a list alone.
pub spec fn after_list(list: [Record], settings: Settings) -> [Record] {
  last = list.last() else return []
  after_times(after_list(list[..list.size - 1], settings), last.name, last.times, settings)
}

spec fn after_times(records: [Record], name: Name, times: [Nanos], settings: Settings) -> [Record] {
  last = times.last() else return records
  after_time(after_times(records, name, times[..times.size - 1], settings), name, last, settings)
}

spec fn after_time(records: [Record], name: Name, time: Nanos, settings: Settings) -> [Record] {
  opaque

  if is_never_learned(name, settings) { return records }
  taught = Record { name, times: latest(times_of(records, name) + [time], settings.learn_window) }
  room = settings.max_learned_bytes - taught.bytes()
  if room < 0 {
    others(records, name)
  } else {
    newest_within(others(records, name), room) + [taught]
  }
}

spec fn is_exempt(root: Span, settings: Settings) -> Bool {
  root.parent_id is not none
    or root.start <= 0
    or root.end < root.start
    or is_never_learned(name_of(root), settings)
}

spec fn is_never_learned(name: Name, settings: Settings) -> Bool {
  if is_listed_as_routine(name, settings) { return true }
  settings.learn_window == 0 or any own in settings.slow_limits { is_covered_by(name, own.name) }
}

spec fn times_of(records: [Record], name: Name) -> [Nanos] {
  at = records.find_where(it => it.name == name) else return []
  records[at].times
}

spec fn others(records: [Record], name: Name) -> [Record] {
  at = records.find_where(it => it.name == name) else return records
  records.without(at)
}

spec fn newest_within(records: [Record], room: Int) -> [Record] {
  claim result.size <= records.size and result == records[records.size - result.size..]
  claim room < 0 or total_bytes(result) <= room

  if records.size == 0 or total_bytes(records) <= room { return records }
  newest_within(records[1..], room)
}

spec fn Record.bytes(self) -> Int { operation_bytes(@name, 0) + @times.size * time_bytes }

spec fn total_bytes(records: [Record]) -> Int { records.sum(it => it.bytes()) }

pub spec fn records_in(list: [Listing]) -> [Record] {
  list.map(it => Record { name: it.name, times: it.times })
}

// Learning under these settings could have left these records.
pub spec fn are_possible(records: [Record], settings: Settings) -> Bool {
  opaque

  total_bytes(records) <= settings.max_learned_bytes
    and records.all_distinct(it => it.name)
    and every it in records { it.is_possible(settings) }
}

spec fn Record.is_possible(self, settings: Settings) -> Bool {
  not is_never_learned(@name, settings)
    and 1 <= @times.size <= settings.learn_window
    and every time in @times { time >= 0 }
}
