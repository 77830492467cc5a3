// The heights that get through, of readings that follow one of 1000 mm.
fn kept(heights: [Int], interval_ms: Int = 10) -> List<Int> {
  var filter = Filter.new(Reading { time: 0, height: 1000 }), passed = List<Int>()
  for at, height in heights {
    outcome = filter.add(Reading { time: interval_ms * (at + 1), height })
    passed += [outcome.earlier, outcome.latest].filter_map(reading => reading?.height)
  }

  passed
}

test "a spike is 2 cm more than a bar could move from rest, either way" {
  (interval_ms, most_mm) = each((1, 20), (10, 22), (33, 41), (100, 220))
  sign = each(1, -1)
  expect kept([1000 + sign * most_mm, 1000], interval_ms) == [1000 + sign * most_mm, 1000]
  expect kept([1000 + sign * (most_mm + 1), 1000], interval_ms) == [1000]
}

test "a falling bar and a sensor that moves in steps lose nothing" {
  heights: List<Int> = each([950, 900, 850, 800, 800], [1000, 1100, 1100, 1200, 1200])
  expect kept(heights) == heights
}

test "a spike that's logged twice is still left out" {
  var filter = Filter.new(Reading { time: 0, height: 1000 })
  (spike, next) = (Reading { time: 10, height: 1100 }, Reading { time: 20, height: 1000 })
  for _ in 0..2 { expect filter.add(spike) == Outcome {} }
  expect filter.add(next) == Outcome { latest: next, is_spike: true }
}
