fn line_through(pairs: [(Weight, Speed)]) -> Profile? {
  fit(pairs.map(((load, speed)) => Point { load, speed }))
}

test "points on a line give that line exactly" {
  line = line_through([(60, 0.9), (20, 1.3), (40, 1.1)]) else panic("it slopes down")
  expect line.speed_at(100) == 0.5 and line.speed_at(160) == -0.1
  expect line.heaviest_at(0.5, 200) == 100
  expect line.heaviest_at(0.5, 90) == 90
  expect line.heaviest_at(1.6, 200) == 0
}

test "scattered points give the least-squares line" {
  // By hand, it's 1.45 m/s less 0.01 for each kilogram.
  line = line_through([(20, 1.2), (40, 1.15), (60, 0.8)]) else panic("it slopes down")
  expect line.speed_at(0) == 1.45 and line.heaviest_at(0.45, 200) == 100
}

test "there's no line unless heavier is slower" {
  expect line_through([]) is none
  expect line_through([(60, 0.9)]) is none
  expect line_through([(60, 0.9), (60, 0.7)]) is none
  expect line_through([(20, 0.9), (60, each(0.9, 1.0))]) is none
}

test "the most extreme points don't overflow" {
  line = line_through([(0.01, 20_000), (0.02, 0)]) else panic("it slopes down")
  expect line.speed_at(1000) < 0 and line.heaviest_at(0.5, 1000) == 0.01
}
