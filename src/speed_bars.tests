import ./lift_set { Plan }
import ./steady

// Speeds are in millimeters per second.
fn drawn(speeds: [Int], size: (Int, Int)) -> List<Text> {
  reps = speeds.map(steady.rep)
  var frame = Frame.new(size)
  draw(edit frame, LiftSet { lifter: 0, plan: Plan {}, stop_percent: 30, reps })
  frame.text().lines().map(line => line.trim_end())
}

test "each bar is measured against the best, with a line where the set is called" {
  expect drawn([600, 1000, 900, 700], (25, 7)) == [
    "     ████ ▄▄▄▄",
    "     ████─████─▄▄▄▄──────",
    "████▁████ ████ ████",
    "████ ████ ████ ████",
    "████ ████ ████ ████",
    "0.60 1.00 0.90 0.70",
    "     best -10% -30%",
  ]
}

test "a long set shows its latest repetitions" {
  expect drawn([1000, 990, 980, 970], (10, 4))[2..] == ["0.98 0.97", " -2%  -3%"]
}

expect [9, 10, 19, 20].map(lost => color_for(lost, 20)) == [:green, :yellow, :yellow, :red]
