import ./steady { rise }

test "speed is distance over time" {
  expect rise(600, 800).speed() == 0.75
  expect rise(500, 1500).speed() == 0.333
}

test "speeds that round alike are still told apart" {
  expect rise(600, 2000).is_faster_than(rise(601, 2004))
  expect rise(600, 1999).speed() == rise(600, 2000).speed()
  expect rise(600, 1999).is_faster_than(rise(600, 2000))
  expect not rise(300, 500).is_faster_than(rise(600, 1000))
}
