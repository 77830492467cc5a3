import ./steady { rise }

// Speeds are in millimeters per second.
fn at_speeds(speeds: [Int]) -> List<Rise> { speeds.map(speed => rise(speed, 1000)) }

test "the set is called at exactly the percentage" {
  expect stop_call(at_speeds([1000, 900, 801]), 20) is none
  expect stop_call(at_speeds([1000, 900, 800]), 20) == 2
}

test "rounding doesn't move the call" {
  // 1/3 m/s and 4/15 m/s are exactly 20% apart.
  expect stop_call([rise(500, 1500), rise(500, 1875)], 20) == 1
  expect stop_call([rise(500, 1500), rise(500, 1874)], 20) is none
  expect percent_lost(rise(500, 1874), rise(500, 1500)) == 19
}

test "the best needn't be the first" { expect stop_call(at_speeds([900, 1000, 790]), 20) == 2 }

test "a slow first repetition isn't a slowdown" {
  expect stop_call(at_speeds([500, 1000, 950]), 20) is none
}

test "a quick repetition after the call doesn't take it back" {
  expect stop_call(at_speeds([1000, 700, 1200, 600]), 20) == 1
}

test "there's no call without a slowdown" {
  expect stop_call([], 1) is none
  expect stop_call(at_speeds([300]), 1) is none
  expect stop_call(at_speeds([300, 300, 300]), 1) is none
}

test "the most extreme speeds can be compared" {
  expect percent_lost(rise(10_000, 10_000_000_000_000), rise(10_000, 1)) == 99
}
