import ./gym { named }

test "a reading is seconds and meters" {
  line = each("12.34 1.402", "12.34,1.402", " 12.34,\t1.402\r", "12.3401 1.40199 # racked")
  expect parse(line) == :reading(Reading { time: 12_340, height: 1402 })
}

test "the clock may count from 1970, and the bar may go below the sensor's zero" {
  expect parse("1799487780.125 -0.5") == :reading(Reading { time: 1_799_487_780_125, height: -500 })
}

test "a line can announce the next set" {
  expect parse("warmup 60") == :next_set(:warmup, 60)
  expect parse("work,102.5") == :next_set(:work, 102.5)
}

test "a line can say who's up" {
  line = each("lifter José", "lifter,José", " lifter \tJosé # again\r", "\u{feff}lifter José")
  expect parse(line) == :lifter(named("José"))
}

test "any other line whose first word is lifter has a bad name" {
  line = each("lifter", "lifter ?", "lifter Ana Maria", "lifter Maximiliano", "lifter #Ben")
  expect parse(line) fails :bad_name
  expect parse(concat(["lifter Jos", [0xe9]])) fails :bad_name
  expect parse(each("lifters Ben", "Lifter Ben")) fails :not_a_reading
}

expect parse(each("", "  \r", "# Tuesday")) == :comment
expect parse(each("1", "1 2 3", "time,height", "1 high")) fails :not_a_reading
expect parse(each("-1 1", "1e30 1")) fails :bad_time
expect parse(each("1 1402", "1 -10.001", "1 1e300")) fails :bad_height
expect parse(each("work 0", "warmup light")) fails :bad_load

test "any reading reads back as it was written" (reading: Reading) {
  seconds = (F64(reading.time) / 1000.0).to_fixed(3)
  meters = (F64(reading.height) / 1000.0).to_fixed(3)
  expect parse("{seconds} {meters}") == :reading(reading)
}

test "no bytes make it panic" (bytes: List<u8>) {
  _ = parse(bytes) catch _ { return }
}
