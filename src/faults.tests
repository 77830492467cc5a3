// A sensor or a clock that fails during a set. These go from the log's lines to the speeds and
// the call.
import ./gym { squat_sets }
import ./lifter { Lifter }
import ./motion { Reading }
import ./rig { Rig, line_for, lines_of }
import ./steady { pull, squat }

fn squats(depths: [Int]) -> List<Reading> { steady.just(1400, depths.flat_map(squat)) }

// The speeds and the calls, once the coach has ended the last set.
fn shown(lines: [Text]) -> Text {
  var rig = Rig.with_empty_log()
  rig.log_lines(lines)
  rig.app.workout.end_set()
  rig.speeds()
}

// These are about one wrong reading.

test "a wild reading anywhere changes no count and calls no set" {
  var readings = squat_sets([[800, 800]])
  readings[each(1..readings.size / 7) * 7].height = each(0, 5000)
  rig = Rig.after(readings)
  expect rig.rep_counts() == [2] and rig.sets()[0].stop_call() is none
  expect rig.app.feed.glitch_count == 1
}

test "one wrong reading doesn't make a repetition of a bar that's still" {
  var athlete = Lifter.new(1400, interval_ms: 33)
  athlete.wait(2000)
  var readings = copy athlete.readings
  readings[30].height += 350
  expect Rig.after(readings).sets().is_empty()
}

test "nor of a movement that's 10 cm short" {
  var readings = steady.readings(1400, [(-200, 500), (200, 500)])
  readings[201].height += 120
  expect Rig.after(readings).sets().is_empty()
}

test "nor does it slow a pull down, and call the set" {
  var readings = steady.readings(225, pull + pull)
  readings[340].height -= 120
  expect Rig.after(readings).sets()[0].stop_call() is none
}

type QuickIntervalMs = Int where 5 <= it <= 34
type Share = Int where 0 <= it <= 1000

data Spike { share: Share, is_up: Bool, mm: Int } where 100 <= mm <= 500

test "the sets are the same with one wrong reading as with that reading left out" (
  interval_ms: QuickIntervalMs,
  spike: Spike,
  seed: u64,
) {
  var athlete = Lifter.new(1400, interval_ms, noise_mm: 2, seed: seed)
  athlete.walk_out()
  for (depth_mm, up_ms) in [(600, 800), (250, 400), (600, 1100)] { athlete.squat(depth_mm, up_ms) }

  var wrong = copy athlete.readings, without = copy athlete.readings
  at = 1 + (wrong.size - 3) * spike.share / 1000
  wrong[at].height += if spike.is_up { spike.mm } else { -spike.mm }
  _ = without.remove(at)
  expect Rig.after(wrong).sets() == Rig.after(without).sets()
    and Rig.after(wrong).rep_counts() == [2]
}

// These are about dropouts.

type Fault = zero | nan | garbage

// Every reading from one time through the other is lost.
fn with_dropout(readings: [Reading], from: Int, through: Int, fault: Fault = :zero) -> List<Text> {
  readings.map(reading => {
    if not (from <= reading.time <= through) { return line_for(reading) }
    match fault {
      :zero => line_for(Reading { ..reading, height: 0 })
      :nan => "{F64(reading.time) / 1000.0} nan"
      :garbage => "no signal"
    }
  })
}

test "a dropout over either end of a lift, or in its middle, doesn't call the set" {
  (from, through) = each((4910, 5300), (3860, 4300), (4310, 4700))
  expect shown(with_dropout(squats([600, 600]), from, through, each(Fault.all))) == "0.60, 0.60"
}

test "nor does it in a log with few readings" {
  wrong = each("0", "nan")
  log = "0 1.4; 1 0.8; 2 1.4; 3 1.4; 4 0.8; 4.9 1.34; 4.91 {wrong}; 5.3 {wrong}; 5.31 1.4; 6 1.4"
  expect shown(lines_of(log)) == "0.60, 0.60"
}

test "the part that was seen has to cover the range" {
  expect shown(with_dropout(squats([600, 600]), 4410, 5300)) == "0.60"
}

test "a dropout over the best lift doesn't hide the call" {
  log = with_dropout(squats([600, 460, 440]), 1910, 2300)
  expect shown(log) == "0.60, 0.46 STOP, 0.44"
  var rig = Rig.working(log)
  rig.shows("", ["STOP: rep 2 was 23% slower"])
}

// These are in tenths of a meter, and hundredths of a second.
type Depth = Int where 4 <= it <= 8

data Dropout { from: Int, count: Int, fault: Fault } where 50 <= from <= 790 and 26 <= count <= 99

// How much of a lift is seen, if it leaves the bottom at `start`.
fn Dropout.leaves_mm(self, depth_mm: Int, start: Int) -> Int {
  before_mm = depth_mm * (@from - 1 - start).clamp(0, 100) / 100
  after_mm = depth_mm * (@from + @count - start).clamp(0, 100) / 100
  if before_mm < 20 and depth_mm - after_mm < 20 { return 0 }
  if before_mm < 20 { return depth_mm - after_mm }
  if depth_mm - after_mm < 20 { before_mm } else { depth_mm }
}

test "wherever a dropout comes, the lifts that are seen have their true speeds and call" (
  depths: [Depth; 3],
  dropout: Dropout,
) {
  lifted = depths.map(depth => 100 * depth)
  var seen = List<Int>()
  for at, mm in lifted {
    if dropout.leaves_mm(mm, 300 * at + 100) >= 300 { seen.push(mm) }
  }

  through = dropout.from + dropout.count - 1
  expect shown(with_dropout(squats(lifted), 10 * dropout.from, 10 * through, dropout.fault))
    == shown(squats(seen).map(line_for))
}

test "a dropout of a quarter of a second is timed, and a longer one isn't" {
  (through, wanted) = each((5150, "0.60, 0.52"), (5160, "0.60, 0.60"))
  expect shown(with_dropout(squats([600, 600]), 4910, through, each(Fault.all))) == wanted
}

test "lines that are missing are timed, as for a slow logger" {
  log = squats([600, 600]).filter(reading => not (4910 <= reading.time <= 5300))
  expect shown(log.map(line_for)) == "0.60, 0.46 STOP"
}

test "a bad line that took no reading's place hides nothing" {
  expect shown(lines_of("0 1.4; 1 0.8; {each("oops", "2 nan", "work 90kg")}; 2 1.4")) == "0.60"
}

test "noise beside a dropout doesn't pass for the end of the lift" (seed: u64) {
  (from, through) = each((4910, 5300), (3860, 4300))
  readings = steady.just(1400, squat(600) + squat(600), noise_mm: 3, seed: seed)
  var rig = Rig.working(with_dropout(readings, from, through))
  rig.app.workout.end_set()
  [set] = rig.sets() else panic("one set")
  expect set.reps.size == 2 and set.timed().all(rise => 0.5 < rise.speed() < 0.63)
}

test "bad lines are noticed after a reading that had to wait for the next" {
  var readings = squats([600, 600])
  readings[490].height += 20
  expect shown(with_dropout(readings, 4910, 5300, :garbage)) == "0.60, 0.62"
}

test "sticking that was seen is timed, though a dropout hides the rest of the lift" {
  moves = squat(600) + [(-600, 1000), (360, 600), (0, 1000), (240, 400), (0, 1000)]
  expect shown(with_dropout(steady.just(1400, moves), 5510, 6300)) == "0.60, 0.24 STOP"
}

test "a lift whose top was hidden isn't short, and a grip adjustment doesn't extend it" {
  log = with_dropout(steady.just(1400, squat(600) + [(80, 300), (0, 1000)]), 1710, 2300)
  var rig = Rig.working(log)
  expect shown(log) == "0.60" and rig.suggested()[0] == "105 kg, up 5"
}

test "a short dropout while the bar is lowered doesn't end the set" {
  var readings = steady.readings(225, pull + pull + [(550, 1500)])
  for at in 590..630 { readings[at].height = 0 }
  rig = Rig.after(readings)
  expect rig.rep_counts() == [3] and rig.sets()[0].stop_call() == 2
}

// These are about the logger's clock.

test "a time that's logged twice changes nothing" {
  readings = squat_sets([[800, 1100]])
  expect Rig.after(readings.flat_map(reading => [reading, reading])).sets()
    == Rig.after(readings).sets()
}

test "the workout carries on when the logger starts its clock again" {
  expect Rig.after(squat_sets([[800, 800]]) + squat_sets([[900]])).rep_counts() == [2, 1]
}

// Takes `step_ms` off the time of every reading after the first `count`.
fn with_step(readings: [Reading], count: Int, step_ms: Int) -> List<Text> {
  later = readings[count..].map(reading => Reading { ..reading, time: reading.time - step_ms })
  (readings[..count] + later).map(line_for)
}

test "a clock that's set back during a lift doesn't call the set or add weight" {
  log = with_step(squats([500, 500, 500]), 151, each(300, 200, 500))
  var rig = Rig.working(log)
  expect shown(log) == "0.50, 0.50, 0.50" and rig.suggested()[0] == "100 kg, same again"
}

test "nor does one wrong time" {
  var readings = squats([500, 500, 500])
  readings[151].time = each(1210, 0, 1490, 1500, 1550, 1810)
  expect shown(readings.map(line_for)) == "0.50, 0.50, 0.50"
}

test "nor do readings that are sent again" {
  (readings, count) = (squats([500, 500, 500]), each(30, 1, 2, 3, 99))
  expect shown((readings[..151] + readings[151 - count..]).map(line_for)) == "0.50, 0.50, 0.50"
}

type IntervalMs = Int where 5 <= it <= 100
type Noise = Int where 1 <= it <= 3

// Three smooth squats after two hours, of which the last is called.
data Session { interval_ms: IntervalMs, noise_mm: Noise, seed: u64 }

fn Session.readings(self) -> List<Reading> {
  var athlete = Lifter.new(1400, @interval_ms, @noise_mm, @seed)
  athlete.wait(500)
  for up_ms in [900, 1000, 1500] { athlete.squat(600, up_ms) }
  athlete.readings.map(reading => Reading { ..reading, time: reading.time + 7_200_000 })
}

fn Session.shown(self) -> Text { shown(@readings().map(line_for)) }

// A position that has a few readings on each side of it.
fn place(share: Share, readings: [Reading]) -> Int { 3 + (readings.size - 6) * share / 1000 }

type StepMs = Int where 101 <= it <= 1999

test "wherever the clock is set back by under 2 s, the speeds and the call are the same" (
  session: Session,
  share: Share,
  step_ms: StepMs,
) {
  readings = session.readings()
  expect shown(with_step(readings, place(share, readings), step_ms)) == session.shown()
}

type LongStepMs = Int where 2000 <= it <= 7_200_000

test "and so they are for any longer step while the bar is rising" (
  session: Session,
  share: Share,
  step_ms: LongStepMs,
) {
  readings = session.readings()
  rising = List.filled_by(readings.size - 4, i => i + 4).filter(at => {
    850 < readings[at - 1].height < readings[at].height < 1390
      and readings[at - 4].height < readings[at - 1].height - 10
  })

  at = rising[(rising.size - 1) * share / 1000]
  expect shown(with_step(readings, at, step_ms)) == session.shown()
}

test "and if any part of the last second is sent again" (session: Session, shares: [Share; 3]) {
  readings = session.readings()
  at = place(shares[0], readings)
  from = max(at - 1 - 900 / session.interval_ms * shares[1] / 1000, 0)
  again = readings[from..from + 1 + (at - 1 - from) * shares[2] / 1000]
  expect shown((readings[..at] + again + readings[at..]).map(line_for)) == session.shown()
}

test "a reading that's stamped too early is only left out" (
  session: Session,
  share: Share,
  early_ms: StepMs,
) {
  var wrong = session.readings(), without = session.readings()
  at = place(share, wrong)
  wrong[at].time -= early_ms
  _ = without.remove(at)
  expect shown(wrong.map(line_for)) == shown(without.map(line_for))
}

test "two readings that are swapped aren't a step, and the earlier is only left out" (
  session: Session,
  share: Share,
) {
  var swapped = session.readings(), without = session.readings()
  at = place(share, swapped)
  swapped.swap(at, at + 1)
  _ = without.remove(at)
  expect shown(swapped.map(line_for)) == shown(without.map(line_for))
}

test "a step is found even if the bar stands so still that it begins like a repeat" {
  readings = steady.readings(225, [(0, 1000), (550, 1000)])
  expect shown(with_step(readings, each(160, 190, 199, 200), 500)) == "0.55"
}

test "a step of 2 s between lifts is a restart, and ends the set" {
  (step_ms, wanted) = each((2000, "0.50, 0.50"), (2010, "0.50 / 0.50"))
  moves = squat(500) + [(0, 2000)] + squat(500)
  var readings = steady.just(1400, moves)
  for edit reading in readings[280..] { reading.height += 1 }
  expect shown(with_step(readings, 280, step_ms)) == wanted
}

test "a few wrong times in a row aren't a step" {
  var readings = squats([500, 500])
  for edit reading in readings[151..151 + each(2, 10)] { reading.time -= 1000 }
  expect shown(readings.map(line_for)) == "0.50, 0.50"
}

test "a dropout that zeroes the time too isn't timed" {
  var readings = squats([600, 600])
  for edit reading in readings[491..531] { reading = Reading { time: 0, height: 0 } }
  expect shown(readings.map(line_for)) == "0.60, 0.60"
}

test "readings that are sent again hide nothing, however uneven the log is" {
  expect shown(lines_of("0 1.4; 1 0.9; 1.1 0.95; 1.5 1.15; 1.1 0.95; 1.5 1.15; 2 1.4")) == "0.50"
}

test "a step and then bad lines over the top leave one lift, at its true speed" {
  stepped = "0 1.4; 1 0.8; 1.1 0.86; 1.2 0.92; 1.3 0.98; 0.9 1.04; 1 1.1; 1.1 1.16; 1.2 1.22"
  var rig = Rig.working(lines_of("{stepped}; 1.3 nan; 1.4 nan; 1.5 nan; 1.6 nan; 1.7 1.4; 2.7 1.4"))
  expect rig.listed() == ["1 work      100 kg ×1  0.60"] and rig.suggested()[0] == "105 kg, up 5"

  // At 80 columns, the bad line leaves no room for the whole word.
  rig.shows("", ["1 glit…", "4 bad lines"])
}

test "after a step, a new log whose clock carries on is the same day" {
  var rig = Rig.working(with_step(squats([500]), 151, 300))
  rig.replace_log(lines_of("2.71 1.4; 2.72 1.4"))
  expect rig.suggested()[0] == "100 kg, same again"
}

// These are about a log's first reading.

const press = "0.1 0.9; 0.2 0.9; 2 0.9; 3 0.4; 4 0.9; 5 0.9"

test "a zero as the log's first reading isn't a repetition, in a new log too" {
  var rig = Rig.working([])
  if each(false, true) { rig.reach(1.4, 50_000) }
  rig.replace_log(lines_of("0 0; {press}"))
  expect rig.listed() == ["1 work      100 kg ×1  0.50"]
  expect rig.suggested()[0] == "100 kg, same again"
}

test "a log that begins at the bottom of a lift keeps it" {
  expect shown(lines_of("0 0.4; 1 0.9; 2 0.9")) == "0.50"
}

// How far it is from the bar.
data Wrong { mm: Int } where 250 <= mm.abs() <= 5000

test "whichever reading is wrong, from the log's first on, the speeds and the call are the same" (
  session: Session,
  wrong: Wrong,
) {
  var readings = session.readings()
  readings[each(0..3)].height += wrong.mm
  expect shown(readings.map(line_for)) == session.shown()
}

type UpMs = Int where 400 <= it <= 3000

test "a log that begins at the bottom has all of its first lift, at any rate" (
  interval_ms: IntervalMs,
  up_ms: UpMs,
) {
  var athlete = Lifter.new(225, interval_ms)
  athlete.wait(1000)
  bottom = athlete.readings.size - 1
  athlete.move_by(550, up_ms)
  whole = shown(athlete.readings.map(line_for))
  expect not whole.is_empty() and shown(athlete.readings[bottom..].map(line_for)) == whole
}

test "a first reading is left out if the next is over 2 m/s and 5 cm from it" {
  (first, wanted) = each(("0.35", "2.20, 0.50 STOP"), ("0.349", "0.50"))
  expect shown(lines_of("0 {first}; 0.25 0.9; 2 0.9; 3 0.4; 4 0.9; 5 0.9")) == wanted
}

test "it counts as a glitch, even if it's logged twice, and a lift just after it is kept" {
  log = ["0 0"] + with_dropout(steady.just(225, [(0, 100), (550, 1000), (0, 500)]), 0, 0)
  expect shown(log) == "0.55" and Rig.working(log).app.feed.glitch_count == 1
}

test "a dropout just after a good first reading loses no lift" {
  expect shown(with_dropout(squats([600, 600]), 10, each(20, 400, 900))) == "0.60, 0.60"
}
