import ./gym { squat_sets, usual }
import ./lifter { Lifter }
import ./rig { Rig }
import ./steady { Moves, press, pull }

// Each pair is seconds and millimeters.
fn by_the_second(log: [(Int, Int)]) -> List<Reading> {
  log.map(((second, height)) => Reading { time: 1000 * second, height })
}

test "a rest separates two sets, and a few breaths don't" {
  sets: List<List<Int>> = [[800, 800, 800], [900, 900]]
  expect Rig.after(squat_sets(sets)).rep_counts() == [3, 2]
  expect Rig.after(squat_sets(sets, rest_ms: 8000)).rep_counts() == [5]
}

test "a slow lift that begins within the rest is in the set, and calls it" {
  rig = Rig.after(steady.readings(1400, press + [(0, 15_000), (-360, 1000), (360, 3500)]))
  expect rig.rep_counts() == [2] and rig.sets()[0].stop_call() == 1
}

test "a short rest doesn't end the set while the bar is stuck" {
  below_mm = each(100, 310)
  way_up: Moves = [(below_mm, 600), (0, 5500), (360 - below_mm, 500)]
  rig = Rig.after(steady.readings(1400, press + [(-360, 1000)] + way_up), rest: 5s)
  expect rig.rep_counts() == [2] and rig.sets()[0].stop_call() == 1 and rig.is_set_open()
}

type RestSeconds = Int where 3 <= it <= 30
type Place = Int where 50 <= it <= 310
type StuckMs = Int where 0 <= it <= 9000

// The second press leaves the chest this long after the rest has run out, or before if negative.
type LateMs = Int where -1000 <= it <= 1000

test "how long a lift takes never decides its set, or ends the set under it" (
  rest_seconds: RestSeconds,
  late_ms: LateMs,
  stuck_at: Place,
  stuck_ms: StuckMs,
) {
  wait_ms = 1000 * rest_seconds + late_ms - 1800
  way_up: Moves = [(stuck_at, 2 * stuck_at), (0, stuck_ms), (360 - stuck_at, 720 - 2 * stuck_at)]
  var rig = Rig.with_empty_log(rest: Duration.from_seconds(rest_seconds))
  is_in_time = late_ms.round_up(10) < 0
  for reading in steady.readings(1400, press + [(0, wait_ms), (-360, 1000)] + way_up) {
    rig.read([reading])
    if is_in_time { expect rig.is_set_open() or rig.sets().is_empty() }
  }

  expect rig.rep_counts() == if is_in_time { [2] } else { [1, 1] }
}

test "a set ends during the rest, and a walk-out doesn't begin one" {
  expect Rig.after(squat_sets([[800]])).is_set_open()
  rig = Rig.after(squat_sets([[800], []]))
  expect rig.rep_counts() == [1] and not rig.is_set_open()
}

test "a set ends on time unless the bar is left partway up, and then within 20 s" {
  (raised_mm, open_ms) = each((0, 5000), (40, 5000), (80, 12_600), (200, 22_200))
  for (after_ms, is_open) in [(open_ms - 100, true), (open_ms + 100, false)] {
    readings = steady.readings(225, pull + [(raised_mm, 400), (0, 30_000)])
    rig = Rig.after(readings.filter(reading => reading.time <= 2000 + after_ms), rest: 5s)
    expect rig.is_set_open() == is_open
  }
}

test "each set is called against its own best" {
  rig = Rig.after(squat_sets([[600, 640, 800], [1000, 1060]]))
  expect rig.sets().map(set => set.stop_call()) == [2, none]
  expect rig.sets()[1].best() == rig.sets()[1].timed()[0]
}

test "a repetition that's paused past the range is still one" {
  var athlete = Lifter.new(200)
  athlete.wait(500)
  for _ in 0..2 {
    athlete.move_by(350, 600)
    athlete.wait(2000)
  }

  rig = Rig.after(athlete.readings)
  expect rig.rep_counts() == [1] and rig.sets()[0].timed()[0].distance() > 690
}

test "however and whenever a set is ended, the lifts that are over are in it" {
  readings = steady.readings(225, pull + pull)
  (lifts, lockout) = each((1, 200), (2, 520))
  cut = lockout + each(1..=40)
  var rig = Rig.after(readings[..cut])
  match each("the coach", "the log", "a new lifter", "a new recording") {
    "the coach" => rig.app.workout.end_set()
    "the log" => rig.log("work 100")
    "a new lifter" => rig.log("lifter Ben")
    else => rig.replace_log([])
  }

  expect rig.rep_counts() == [lifts] and not rig.is_set_open()
  rig.read(readings[cut..lockout + 150])
  expect rig.rep_counts() == [lifts]
}

test "a lift that sticks is measured again even if its set ends meanwhile" {
  // The rest waits 10 s for a stuck bar.
  (ending, stuck_ms) = each(("a short rest", 11_000), ("the coach", 5000), ("the log", 5000))
  readings = steady.readings(225, pull + pull + [(400, 700), (0, stuck_ms), (150, 300)])
  var rig = Rig.with_empty_log(rest: if ending == "a short rest" { 4s } else { 20s })
  for reading in readings {
    rig.read([reading])
    is_stuck = reading.time == 9000
    if is_stuck and ending == "the coach" { rig.app.workout.end_set() }
    if is_stuck and ending == "the log" { rig.log("work 100") }
  }

  expect not rig.is_set_open() and rig.rep_counts() == [3]
  expect rig.sets()[0].last_rep().timed.duration() == stuck_ms + 1000
    and rig.sets()[0].stop_call() == 2
}

fn speeds(from: Int, moves: Moves) -> Text { Rig.after(steady.readings(from, moves)).speeds() }

fn third_press(moves: Moves) -> Text { speeds(1200, press + press + [(-360, 1000)] + moves) }

fn third_pull(moves: Moves) -> Text { speeds(225, pull + pull + moves) }

test "a press that crawls just off the chest is called" {
  expect third_press([(50, 200), (40, 1000), (270, 600)]) == "0.45, 0.45, 0.20 STOP"
}

test "a pull that crawls to lockout is called" {
  expect third_pull([(470, 750), (80, 2000)]) == "0.55, 0.55, 0.20 STOP"
}

test "a press that sticks just off the chest is called" {
  expect third_press([(80, 200), (0, 1000), (280, 600)]) == "0.45, 0.45, 0.20 STOP"
}

test "a press that sticks just short of lockout is called" {
  expect third_press([(300, 650), (0, 1000), (60, 150)]) == "0.45, 0.45, 0.20 STOP"
}

test "a pull that sags and pauses twice is timed from the floor" {
  way_up: Moves = [(200, 400), (-30, 800), (120, 200), (0, 1000), (260, 400)]
  expect speeds(225, way_up) == "0.20"
}

test "and still counts if it only covers the range from there" {
  expect speeds(225, [(200, 400), (-30, 800), (120, 200), (0, 1000), (130, 400)]) == "0.15"
}

test "a press that sticks and then fails isn't counted" {
  expect third_press([(80, 200), (0, 1000), (210, 600), (-290, 500)]) == "0.45, 0.45"
}

test "a grip adjustment at the top or on the floor doesn't call the set" {
  expect third_press([(360, 800), (0, 500), (80, 300), (-80, 300)]) == "0.45, 0.45, 0.45"
  expect third_pull([(60, 200), (-60, 200), (0, 500), (550, 1000)]) == "0.55, 0.55, 0.55"
}

// The third pull takes up 2 cm of slack in half a second, and waits.
fn after_slack(wait_ms: Int) -> Text { third_pull([(20, 500), (0, wait_ms), (530, 960)]) }

test "slack is timed with the pull unless the bar then stands still for 0.4 s" {
  expect after_slack(300) == "0.55, 0.55, 0.31 STOP"
  expect after_slack(380) == "0.55, 0.55, 0.30 STOP"
  expect after_slack(each(400, 3000)) == "0.55, 0.55, 0.55"
}

test "after a brisk rise, a quarter of a second is a standstill" {
  expect third_pull([(30, 200), (0, 230), (520, 950)]) == "0.55, 0.55, 0.40 STOP"
  expect third_pull([(30, 200), (0, 250), (520, 950)]) == "0.55, 0.55, 0.55"
  expect third_press([(360, 800), (0, 230), (80, 200)]) == "0.45, 0.45, 0.36 STOP"
  expect third_press([(360, 800), (0, 250), (80, 200)]) == "0.45, 0.45, 0.45"
}

test "an overhead press is timed without its unrack" {
  expect speeds(1400, [(70, 400), (0, 1500), (500, 1000)]) == "0.50"
}

test "a load in the log ends the set, and stays for the sets after it" {
  var rig = Rig.after(squat_sets([[800]]))
  rig.log("work 100")
  expect not rig.is_set_open()

  rig.replace_log([])
  rig.read(squat_sets([[900], [900]]))
  heavy = Plan { kind: :work, load: 100 }
  expect rig.sets().map(set => set.plan) == [Plan {}, heavy, heavy]
}

test "a new percentage applies to the open set, and not to those that are over" {
  // In each set, the second repetition is a sixth slower than the first.
  log: List<(Int, Int)> = [(0, 1000), (1, 400), (2, 1000), (3, 500), (4, 1000), (5, 1000)]
  var rig = Rig.after(by_the_second(log + log.map(((second, height)) => (second + 60, height))))
  rig.app.workout.change_settings(rig.app.workout.up, Settings { ..usual, stop_percent: 10 })
  expect rig.sets().map(set => set.stop_call()) == [none, 1]
}

test "a repetition just before a long gap in the log stays in its set" {
  log: List<(Int, Int)> = [(0, 1000), (1, 400), (2, 1000), (3, 400), (4, 1000), (90, 1000)]
  rig = Rig.after(by_the_second(log))
  expect rig.rep_counts() == [2] and not rig.is_set_open()
}
