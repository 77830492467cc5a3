import ./lift_set { Plan }
import ./log_line { Kind }
import ./steady
import ./weight { Weight }

// The list has this many columns inside its border.
const columns = 33

// Its best speed is 0.60 m/s, and its last repetition is called.
fn called_set(kind: Kind, load: Weight, count: Int) -> LiftSet {
  heights = List.filled(count - 1, 600) + [480]
  reps = heights.map(steady.rep)
  LiftSet { lifter: 0, plan: Plan { kind, load }, stop_percent: 20, reps }
}

test "a long row loses its padding, and then its unit" {
  expect row(0, called_set(:work, 102.5, 10), none, columns) == " 1 work    102.5 kg ×10 0.60 STOP"
  expect row(0, called_set(:work, 101.25, 10), none, columns) == " 1 work 101.25 kg ×10 0.60 STOP"
  expect row(0, called_set(:warmup, 101.25, 10), none, columns) == " 1 warm-up 101.25 ×10 0.60 STOP"
}

test "a name is only shortened once the unit has gone" {
  set = called_set(:work, 60, 5)
  expect row(0, set, "Ana", columns) == " 1 Ana work 60 kg ×5 0.60 STOP"
  expect row(0, set, "Alexandra", columns) == " 1 Alexandra work 60 ×5 0.60 STOP"
  expect row(0, set, "Alexandria", columns) == " 1 Alexandr… work 60 ×5 0.60 STOP"
}

test "the speed only goes if an initial wouldn't fit" {
  set = called_set(:warmup, 101.25, 10)
  expect row(98, set, "Ana", columns) == "99 A warm-up 101.25 ×10 0.60 STOP"
  expect row(99, set, "Ana", columns) == "100 Ana warm-up 101.25 ×10 STOP"
}

test "a row always fits, with its load, its count, its call and an initial" {
  (at, count) = (each(0, 9, 99, 9999), each(2, 10, 100, 1000))
  lifter: Text? = each(none, "?", "Alexandria", "李".repeat(10))
  load: Weight = each(5, 102.5, 101.25, 1000)
  text = row(at, called_set(each(Kind.all), load, count), lifter, columns)
  expect unicode.display_width(text) <= columns and text.ends_with(" STOP")
  expect text.contains(" {weight.format(load)} ") and text.contains(" ×{count} ")

  // After 10,000 sets, a set of 1,000 leaves one column for the name.
  if lifter is some(name) and (at < 9999 or count < 1000 or name.bytes.is_ascii()) {
    expect text.contains("{at + 1} {name.char_list()[0]}")
  }
}
