// One operation's latest times, and what they say is usual for it.

import ./settings { PerMille, Settings }

// How long a request took, in nanoseconds.
pub type Nanos = Int

// What an operation's requests are judged by.
pub data Usual { median: Nanos, limit: Nanos }

// The times are held twice, so that judging a request never has to sort them.
pub type Window { oldest_first: Deque<Nanos> = Deque(), shortest_first: List<Nanos> = [] }

pub fn Window.new() -> Window { Window {} }

pub fn Window.size(self) -> Size { @shortest_first.size }

// Returns the times, oldest first.
pub fn Window.list(self) -> List<Nanos> { @oldest_first.map(time => time) }

// Adds a time, in place of the oldest if the window is full.
pub fn Window.add(edit self, time: Nanos, capacity: Size) {
  require capacity > 0

  if @size() >= capacity and @oldest_first.pop_front() is some(oldest) {
    @shortest_first.remove(@shortest_first.partition_point(it => it < oldest))
  }

  @oldest_first.push_back(time)
  @shortest_first.insert(@shortest_first.partition_point(it => it <= time), time)
}

// Returns none until there are enough times to judge by.
pub fn Window.usual(self, settings: Settings) -> Usual? {
  if @size() < max(1, min(settings.learn_after, settings.learn_window)) { return none }
  Usual { median: @time_at(500), limit: @time_at(settings.limit_per_mille) }
}

fn Window.time_at(self, per_mille: PerMille) -> Nanos {
  require @size() > 0

  rank = max(1, (@size() * per_mille).ceil_div(1000))
  @shortest_first[rank - 1]
}
