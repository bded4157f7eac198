// One operation's latest times, and what they say is usual for it.

import ./settings { PerMille, Settings }

// How long a request took, in nanoseconds.
pub type Nanos = Int

// What an operation's requests are judged by.
pub data Usual { median: Nanos, limit: Nanos }

// The times are held twice, so that judging a request never has to sort them.
pub type Window { oldest_first: Deque<Nanos> = Deque(), shortest_first: List<Nanos> = [] }
  claim is_in_order(@shortest_first, @oldest_first.items())

pub fn Window.new() -> Window {
  claim result.times() == []

  Window {}
}

pub spec fn Window.times(self) -> [Nanos] { @oldest_first.items() }

pub fn Window.size(self) -> Size {
  claim result == @times().size

  @shortest_first.size
}

// Returns the times, oldest first.
pub fn Window.list(self) -> List<Nanos> {
  claim result == @times()

  @oldest_first.map(time => time)
}

// Adds a time, in place of the oldest if the window is full.
pub fn Window.add(edit self, time: Nanos, capacity: Size) {
  require capacity > 0

  claim if (old self).times().size <= capacity {
    @times() == latest((old self).times() + [time], capacity)
  }

  if @size() >= capacity and @oldest_first.pop_front() is some(oldest) {
    @shortest_first.remove(@shortest_first.partition_point(it => it < oldest))
  }

  @oldest_first.push_back(time)
  @shortest_first.insert(@shortest_first.partition_point(it => it <= time), time)
}

// Returns none until there are enough times to judge by.
pub fn Window.usual(self, settings: Settings) -> Usual? {
  claim is_usual_for(result, @times(), settings)

  proof permutation_sorted(@shortest_first, in_order(@times()), (a, b) => a < b)
  if @size() < max(1, min(settings.learn_after, settings.learn_window)) { return none }
  Usual { median: @time_at(500), limit: @time_at(settings.limit_per_mille) }
}

fn Window.time_at(self, per_mille: PerMille) -> Nanos {
  require @size() > 0

  claim result == @shortest_first[max(1, (@size() * per_mille + 999) / 1000) - 1]

  rank = max(1, (@size() * per_mille).ceil_div(1000))
  @shortest_first[rank - 1]
}

// These are the median and the limit of the times, or none if there are too few to judge by.
pub spec fn is_usual_for(usual: Usual?, times: [Nanos], settings: Settings) -> Bool {
  opaque

  n = times.size
  if n == 0 or (n < settings.learn_after and n < settings.learn_window) { return usual is none }
  usual is some(it)
    and in_order(times).get((n + 1) / 2 - 1) == it.median
    and in_order(times).get(max(1, (n * settings.limit_per_mille + 999) / 1000) - 1) == it.limit
}

pub spec fn latest(times: [Nanos], count: Size) -> [Nanos] { times[max(0, times.size - count)..] }

spec fn in_order(times: [Nanos]) -> [Nanos] {
  claim is_in_order(result, times)

  last = times.last() else return []
  rest = in_order(times[..times.size - 1])
  at = rest.find_where(time => time > last) else rest.size
  rest[..at] + [last] + rest[at..]
}

spec fn is_in_order(shortest_first: [Nanos], times: [Nanos]) -> Bool {
  is_permutation(shortest_first, times) and shortest_first.sorted((a, b) => a < b)
}
