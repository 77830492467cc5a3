import ./lift_set { LiftSet }
import ./lifter { Lifter }
import ./motion { Reading }
import ./rig { Rig, line_for, lines_of }
import ./steady { pull }
import ./weight { Weight }

test "a header is passed over, and other bad lines are counted and skipped" {
  var rig = Rig.with_empty_log()
  rig.log("time,height; 0,1; 1,0.4; oops; 2,1000; 2,1; 3,1")
  expect rig.app.feed.bad_line_count == 2
  expect rig.app.feed.last_bad_line == BadLine { number: 5, problem: :bad_height }
  expect rig.rep_counts() == [1]
}

// The next load and the count of bad lines, after these lines.
fn after_lines(lines: [Text]) -> (Weight?, Size) {
  var rig = Rig.with_empty_log()
  rig.log_lines(lines)
  (rig.app.workout.settings().next.load, rig.app.feed.bad_line_count)
}

test "a load after a byte-order mark is read" {
  expect after_lines(["\u{feff}work 100"]) == (100, 0)
}

test "a mistyped load on the first line isn't passed over as a header" {
  expect after_lines(["work 100 kg"]) == (none, 1)
}

test "a line with a number in it means the same whether or not it comes first" {
  line = each("work", "Work", "1.5", "set 1") + each(" ", ",") + each("100", "100 kg", "1 2")
  expect after_lines([each("", "\u{feff}") + line]) == after_lines(["# a comment", line])
}

test "a header may have units and numbered names" {
  expect after_lines([each("time (s), height (m)", "t,sensor1", "\u{feff}t,h")]) == (none, 0)
}

test "a lifter line with no good name is a bad line, even if it comes first" {
  expect after_lines([each("lifter", "lifter Ana Maria")]) == (none, 1)
}

test "and it ends the set, so that nobody is credited wrongly" {
  var rig = Rig.with_empty_log()
  rig.log("lifter Ana; 0 1; 1 0.4; 2 1; lifter B?n; 3 0.4; 4 1; 5 1")
  expect rig.sets().map(set => set.lifter) == [1, roster.unnamed]
    and rig.app.feed.bad_line_count == 1
}

test "unless nobody was named anyway" {
  var rig = Rig.with_empty_log()
  rig.log("0 1; 1 0.4; 2 1; lifter B?n; 3 0.4; 4 1; 5 1")
  expect rig.rep_counts() == [2]
}

test "silence finishes the last repetition, and then the set" {
  var rig = Rig.with_empty_log()
  rig.log("0 1; 1 0.4; 2 1", 5s)
  rig.hear_nothing(6s)
  expect rig.app.feed.status is :live and rig.sets().is_empty()
  rig.hear_nothing(7s)
  expect rig.app.feed.status is :quiet and rig.rep_counts() == [1] and rig.is_set_open()
  rig.hear_nothing(25s)
  expect not rig.is_set_open()
}

test "a stroke ends after 2 s of silence and a set after the rest, and no sooner" {
  var rig = Rig.with_empty_log()
  rig.log("0 1; 1 0.4; 2 1")
  silence = each(1999ms, 2s, 19_999ms, 20s)
  rig.hear_nothing(silence)
  expect rig.rep_counts().sum() == if silence >= 2s { 1 } else { 0 }
  expect rig.is_set_open() == (2s <= silence < 20s)
}

type RestMs = Int where 1000 <= it <= 30_000

test "whatever the rest, a lift that silence brings is in an open set for 2 s" (rest_ms: RestMs) {
  var rig = Rig.with_empty_log(rest: Duration.from_ms(rest_ms)), shown_ms = 0
  rig.log("0 1; 1 0.4; 2 1")
  for ms in 0..=30_000 by 50 {
    rig.hear_nothing(Duration.from_ms(ms))
    if rig.is_set_open() { shown_ms += 50 }
  }

  expect shown_ms >= 2000 and not rig.is_set_open()
}

test "a log that has more to read isn't silent, even if no line has ended" {
  var rig = Rig.with_empty_log()
  rig.log("0 1; 1 0.4; 2 1")
  rig.app.receive(News { has_more: true }, 30s)
  expect rig.app.feed.status is :catching_up and rig.sets().is_empty()
}

test "a rewritten log keeps today's sets, and no lift spans the two logs" {
  var rig = Rig.with_empty_log()
  rig.log("0 1; 1 0.4; 2 1; 3 0.4")
  rig.replace_log(lines_of("4 1; 5 1"))
  expect rig.rep_counts() == [1] and not rig.is_set_open()
}

// The logger is silent for 3 s at each cut, and then writes what it had kept back.
fn in_batches(readings: [Reading], cuts: [Int]) -> List<LiftSet> {
  var rig = Rig.with_empty_log(), done = 0, now = 0s
  for cut in cuts + [readings.size] {
    rig.log_lines(readings[done..cut].map(line_for), now)
    (done, now) = (cut, now + 3s)
    rig.hear_nothing(now)
  }

  rig.sets()
}

test "a batch that ends near lockout doesn't make a lift look fast, and call the next" {
  readings = steady.readings(225, [(535, 700), (15, 250), (0, 600), (-550, 600), (0, 1000)] + pull)
  expect in_batches(readings, [])[0].stop_call() is none
  expect in_batches(readings, [171])[0].stop_call() is none
}

test "a batch that ends in a short rise after a lift doesn't join it to the lift" {
  var athlete = Lifter.new(225, interval_ms: 20)
  for (mm, ms) in [(0, 600), (504, 300), (0, 140), (46, 540), (0, 600)] { athlete.move_by(mm, ms) }
  readings = athlete.readings
  expect in_batches(readings, [each(1..readings.size)]) == in_batches(readings, [])
}

type Noise = Int where 0 <= it <= 3
type Part = Int where 0 <= it <= 550
type PartMs = Int where 300 <= it <= 2500
type StuckMs = Int where 0 <= it <= 1500
type Batch = Int where 1 <= it <= 120

data Pull { below_mm: Part, below_ms: PartMs, stuck_ms: StuckMs, above_ms: PartMs }

test "the sets depend on what's in the log, and not on when it was written" (
  pulls: [Pull; 3],
  batch: Batch,
  noise_mm: Noise,
  seed: u64,
) {
  var athlete = Lifter.new(225, interval_ms: 20, noise_mm: noise_mm, seed: seed)
  for lift in pulls {
    athlete.wait(600)
    athlete.move_by(lift.below_mm, lift.below_ms)
    athlete.wait(lift.stuck_ms)
    athlete.move_by(550 - lift.below_mm, lift.above_ms)
    athlete.wait(600)
    athlete.move_by(-550, 600)
  }

  cuts = List.filled_by(athlete.readings.size / batch, i => batch * (i + 1))
  expect in_batches(athlete.readings, cuts) == in_batches(athlete.readings, [])
}

test "no lines make it panic" (lines: List<Line>) {
  var feed = Feed.new(), workout = Rig.with_empty_log().app.workout
  for line in lines { feed.apply(line, edit workout) }
}

test "a new log's bad lines are counted afresh, and its glitches aren't" {
  var rig = Rig.working(lines_of("0 1; 0.01 1; 0.02 0; 0.03 1; oops"))
  rig.replace_log([])
  expect rig.app.feed.glitch_count == 1 and rig.app.feed.bad_line_count == 0
}
