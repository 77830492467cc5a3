// Each reading is milliseconds and millimeters, and follows one of 1400 mm at 5000 ms.
fn verdicts(readings: [(Int, Int)]) -> List<Verdict> {
  var filter = Filter.new(Reading { time: 5000, height: 1400 }), all = List<Verdict>()
  for (time, height) in readings { all.push(filter.judge(Reading { time, height })) }
  all
}

test "a falling bar and a gap in the log are believed" {
  expect verdicts([(5010, 1330), (5020, 1260), (90_000, 200)]) == [:good, :good, :good]
}

test "a spike is left out" {
  expect verdicts([(5010, each(0, 1700, 9999)), (5020, 1405)]) == [:glitch, :good]
}

test "10 m/s is believed, with 5 cm of noise, and no more" {
  expect verdicts([(5010, each(1250, 1550))]) == [:good]
  expect verdicts([(5010, each(1249, 1551))]) == [:glitch]
}

test "a dropout is left out until the bar is seen again" {
  expect verdicts([(5010, 0), (5500, 0), (5900, 0), (5910, 1100)])
    == [:glitch, :glitch, :glitch, :good]
}

// A sensor that has lost the bar reads zero, or the top of its scale.
data Dropout { is_zero: Bool, count: Int, from_mm: Int, to_mm: Int }
  where 1 <= count <= 99 and 200 <= from_mm <= 2000 and 200 <= to_mm <= 2000

test "a dropout of under a second ends when the bar is seen, wherever it has gone" (
  dropout: Dropout,
) {
  // The bar moves at up to 5 m/s meanwhile.
  reach_mm = 50 * dropout.count
  seen_mm = dropout.to_mm.clamp(dropout.from_mm - reach_mm, dropout.from_mm + reach_mm)
  var filter = Filter.new(Reading { time: 0, height: dropout.from_mm })
  for at in 1..=dropout.count {
    wrong = Reading { time: 10 * at, height: if dropout.is_zero { 0 } else { 2200 } }
    expect filter.judge(wrong) is :glitch
  }

  expect filter.judge(Reading { time: 10 * (dropout.count + 1), height: seen_mm }) is :good
}

test "a dropout goes on through noise, and through a jump to another wrong height" {
  expect verdicts([(5010, 0), (5500, 0), (5510, each(100, -500))]) == [:glitch, :glitch, :glitch]
}

test "a time that repeats or goes back is left out" {
  expect verdicts([(5000, 1401), (10, 1402), (5010, 1402)]) == [:repeated_time, :glitch, :good]
}

test "a new zero or a new clock begins a new recording after a second" {
  expected: List<Verdict> = [:glitch, :glitch, :new_recording, :good]
  expect verdicts([(5010, 0), (6000, 0), (6010, 0), (6020, 0)]) == expected
  expect verdicts([(0, 1400), (990, 1400), (1000, 1400), (1010, 1400)]) == expected
}
