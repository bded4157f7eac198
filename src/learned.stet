// Learns how long each operation's requests usually take, within a limit on memory.

part learning_rules, proofs/learned

import sorted { Entry, SortedMap }
import ./memory { Peak, operation_bytes, time_bytes }
import ./name { Name, is_covered_by, name_of }
import ./routine { begins_routine_trace, is_listed_as_routine, is_routine_operation }
import ./settings { Settings }
import ./slow_limits { own_slow_limit }
import ./span { Span }
import ./window { Nanos, Usual, Window, is_usual_for, latest }

// What's been learned about one operation, as plain data. Its times are oldest first.
pub data Listing { name: Name, times: List<Nanos>, usual: Usual? = none }

// A list was refused for a negative time in the listing at this position.
pub data NegativeTime { at: Size }

type Operation { name: Name, window: Window }

pub type Learned {
  pub readonly bytes: Int = 0,
  // Each operation, by the turn in which it was last taught. The boxes keep it cheap to move one.
  by_turn: SortedMap<Int, Box<Operation>> = SortedMap.new(),
  turns: Map<Name, Int> = Map(),
  next_turn: Int = 0,
  peak: Peak = Peak.new(),
}
  claim @by_turn.is_valid()
    and @bytes == total_bytes(@by_turn.entries().map(entry => entry.value.record()))
  claim every entry in @by_turn.entries() {
    entry.key < @next_turn and @turns.get(entry.value.name) == entry.key
  }
  claim every name, turn in @turns { @by_turn.get(turn) is some(it) and it.name == name }

fn Operation.bytes(self) -> Int {
  claim result == @record().bytes()

  operation_bytes(@name, @window.size())
}

spec fn Operation.record(self) -> Record { Record { name: @name, times: @window.times() } }

pub spec fn Learned.records(self) -> [Record] {
  opaque

  @by_turn.entries().map(entry => entry.value.record())
}

pub fn Learned.new() -> Learned {
  claim result.records() == []

  Learned {}
}

// Learns a list's times in its order, as if from requests.
pub fn Learned.of(list: [Listing], settings: Settings) -> Learned {
  claim fails == any it in list {
    any time in it.times { time < 0 }
  }

  claim if succeeds {
    result.records() == after_list(records_in(list), settings)
      and are_possible(result.records(), settings)
  }

  if list.find_where(it => it.times.any(time => time < 0)) is some(at) { fail NegativeTime { at } }

  var learned = Learned.new()
  for listing in list {
    spec earlier = learned.records()
    for count, time in listing.times {
      invariant learned.records()
        == after_times(earlier, listing.name, listing.times[..count], settings)

      learned.teach(listing.name, time, settings)
    }
  }

  learned
}

pub fn Learned.size(self) -> Size { @turns.size }

// Returns what a request would be judged by, or none if its operation isn't judged.
fn Learned.usual(self, name: Name, settings: Settings) -> Usual? {
  claim is_usual_for(result, times_of(@records(), name), settings)

  operation = @by_turn.get(try @turns.get(name)) else panic("every turn has its operation")
  operation.window.usual(settings)
}

// Lists the operations in the order in which they'd be forgotten.
pub fn Learned.list(self, settings: Settings) -> List<Listing> {
  claim records_in(result) == @records()
  claim every it in result { is_usual_for(it.usual, it.times, settings) }

  @by_turn.iter().map((_, it) => Listing {
    name: it.name,
    times: it.window.list(),
    usual: it.window.usual(settings),
  })
}

// Returns what a trace is judged by, which is from before its own time was learned.
pub fn Learned.observe(edit self, root: Span, has_error: Bool, settings: Settings) -> Usual? {
  proved require are_possible(@records(), settings)

  claim judges((old self).records(), root, result, settings)
  claim @records() == after_trace((old self).records(), root, has_error, settings)
  claim are_possible(@records(), settings)

  if not times_a_request(root) { return none }

  name = Name.of(root)
  usual = @usual(name, settings)
  if not has_error { @teach(name, root.end - root.start, settings) }
  usual
}

fn times_a_request(root: Span) -> Bool { root.parent_id is none and 0 < root.start <= root.end }

fn Learned.teach(edit self, name: Name, time: Nanos, settings: Settings) {
  proved require are_possible(@records(), settings) and time >= 0

  claim @records() == after_time((old self).records(), name, time, settings)
  claim are_possible(@records(), settings)

  proof stays_possible(@records(), name, time, settings)
  if not is_learnable(name, settings) { return }

  var operation = @remove(name) else Box.of(Operation { name, window: Window.new() })
  operation.window.add(time, settings.learn_window)

  // One that can't fit by itself is left out, and displaces nothing.
  room = settings.max_learned_bytes - operation.bytes()
  if room >= 0 {
    @trim(room)
    @add(operation)
  }

  @peak.note(@turns.size)
  if @peak.shrinks_to(@turns.size, :operations) { @turns.shrink_to_fit() }
}

fn is_learnable(name: Name, settings: Settings) -> Bool {
  settings.learn_window > 0
    and not is_routine_operation(name, settings)
    and own_slow_limit(name, settings) is none
}

fn Learned.remove(edit self, name: Name) -> Box<Operation>? {
  claim @records() == others((old self).records(), name) and not @turns.has(name)
  claim if result is some(it) {
    it.name == name and it.window.times() == times_of((old self).records(), name)
  } else {
    times_of((old self).records(), name) == []
  }

  turn = try @turns.swap_remove(name)
  operation = @by_turn.remove(turn) else panic("every turn has its operation")
  @bytes -= operation.bytes()
  operation
}

// Forgets the operations that were last taught longest ago, until the rest fit.
fn Learned.trim(edit self, max_bytes: Size) {
  claim @records() == newest_within((old self).records(), max_bytes)
  claim every name, _ in @turns { (old @turns).has(name) }

  while @bytes > max_bytes {
    invariant newest_within(@records(), max_bytes) == newest_within((old self).records(), max_bytes)

    oldest = @by_turn.pop_first() else panic("only operations take memory")
    @turns.swap_remove(oldest.value.name)
    @bytes -= oldest.value.bytes()
  }
}

fn Learned.add(edit self, take operation: Box<Operation>) {
  proved require not @turns.has(operation.name)

  claim @records() == (old self).records() + [(old operation).record()]

  @bytes += operation.bytes()
  @turns[operation.name] = @next_turn
  proof goes_last(@by_turn.entries(), Entry { key: @next_turn, value: operation })
  _ = @by_turn.put(@next_turn, operation)
  @next_turn += 1
}
