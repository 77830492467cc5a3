import ./log_line { Kind }
import ./motion { Reading, Rise }
import ./weight { Weight }
import ./workout { Plan }

// The list has this many columns inside its border.
const columns = 33

// Its best speed is 0.60 m/s, and its last repetition is called.
fn called_set(kind: Kind, load: Weight, count: Int) -> LiftSet {
  start = Reading { time: 0, height: 0 }
  heights = List.filled(count - 1, 600) + [480]
  reps = heights.map(height => Rise { start, end: Reading { time: 1000, height } })
  LiftSet { lifter: 0, plan: Plan { kind, load }, stop_percent: 20, reps }
}

test "a long row loses its padding, and then its unit" {
  expect row(0, called_set(:work, 102.5, 10), columns) == " 1 work    102.5 kg ×10 0.60 STOP"
  expect row(0, called_set(:work, 101.25, 10), columns) == " 1 work 101.25 kg ×10 0.60 STOP"
  expect row(0, called_set(:warmup, 101.25, 10), columns) == " 1 warm-up 101.25 ×10 0.60 STOP"
}

test "a row always fits, with its load, its count and its call" {
  (at, count) = (each(0, 9, 99, 9999), each(2, 10, 100, 1000))
  load: Weight = each(5, 102.5, 101.25, 1000)
  text = row(at, called_set(each(Kind.all), load, count), columns)
  expect unicode.display_width(text) <= columns and text.ends_with(" STOP")
  expect text.contains(" {weight.format(load)} ") and text.contains(" ×{count} ")
}
