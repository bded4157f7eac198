fn window_of(times: List<Nanos>, capacity: Size) -> Window {
  var window = Window.new()
  for time in times { window.add(time, capacity) }
  window
}

fn usual_of(times: List<Nanos>, settings: Settings) -> Usual? {
  window_of(times, settings.learn_window).usual(settings)
}

test "a window judges once it has enough times or is full, and has at least one" {
  (learn_after, learn_window) = each((3, 9), (9, 3))
  expect usual_of([7, 7], Settings { learn_after, learn_window }) is none
  expect usual_of([7, 7, 7], Settings { learn_after, learn_window }) is not none

  expect usual_of([], Settings { learn_after: 0 }) is none
  expect usual_of([0], Settings { learn_after: 0 }) == Usual { median: 0, limit: 0 }
}

test "the limit's rank is rounded up, and is at least the first" {
  (limit_per_mille, limit) = each((0, 10), (200, 10), (201, 20), (800, 40), (801, 50), (1000, 50))
  expect usual_of([30, 10, 50, 20, 40], Settings { learn_after: 1, limit_per_mille })
    == Usual { median: 30, limit }
}

test "by default, the limit is the 990th of the last 1,000 times" {
  expect usual_of(List.filled_by(2500, n => 2500 - n), Settings {})
    == Usual { median: 500, limit: 990 }
}

type Small = Int where 1 <= it <= 6

test "a window has its last few times, in both orders" (times: List<Small>, capacity: Small) {
  all: List<Nanos> = times.map(time => Int(time))
  window = window_of(all, capacity)
  expect window.list() == all.last_items(capacity)
  expect window.shortest_first == all.last_items(capacity).sorted()
}
