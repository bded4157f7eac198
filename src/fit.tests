import random

const clock_count = 4

fn all_hold(gaps: [Gap], shifts: [i128]) -> Bool {
  gaps.all(gap => shifts[gap.earlier] + gap.nanos <= shifts[gap.later])
}

// Tries every shift that a chain of three gaps, of at most 2 each, could call for.
fn every_fit(gaps: [Gap]) -> List<[i128; clock_count]> {
  var found = List<[i128; clock_count]>()
  for n in 0..13 * 13 * 13 {
    shifts: [i128; clock_count] = [0, n % 13 - 6, n / 13 % 13 - 6, n / 169 - 6]
    if all_hold(gaps, shifts) { found.push(shifts) }
  }

  found
}

test "a fit is found if there is one, and no other leaves still the same clocks and more" (
  seed: u64,
) {
  var rng = random.new(seed), gaps = List<Gap>()
  for _ in 0..12 {
    earlier = rng.below(clock_count)
    later = (earlier + 1 + rng.below(clock_count - 1)) % clock_count
    gaps.push(Gap { earlier, later, nanos: rng.below(5) - 2 })

    shifts = fit(gaps, clock_count) else {
      expect every_fit(gaps).is_empty()
      return
    }

    expect shifts[0] == 0 and all_hold(gaps, shifts)
    still = List.filled_by(clock_count, clock => clock).filter(clock => shifts[clock] == 0)
    for other in every_fit(gaps) {
      if still.all(clock => other[clock] == 0) { expect other.count(it => it == 0) == still.size }
    }
  }
}

// Returns the shifts that aren't 0, where one wrong clock calls many right ones in turn. Placing
// each of those narrows the wrong one again, which takes the most steps.
fn moves_among(clocks: Size) -> List<i128>? {
  var gaps: List<Gap> = [Gap { earlier: 0, later: 1, nanos: 5000 }]
  for clock in 2..clocks {
    gaps.push(Gap { earlier: clock, later: 1, nanos: 5000 + clock })
  }

  fit(gaps, clocks).map(shifts => shifts.filter(shift => shift != 0))
}

test "of a thousand clocks, only the wrong one moves" { expect moves_among(1002) == [6001] }

test "it gives up on clocks that would take billions of steps" {
  expect moves_among(50_000) is none
}
