import ./lifter { Lifter }
import ./steady { Moves }

fn repetitions(readings: [Reading], range: Range = 300) -> List<Rise> {
  var detector = Detector.new(range, readings[0]), reps = List<Rise>()
  for reading in readings[1..] { record(edit reps, detector.add(reading)) }
  record(edit reps, detector.judge_so_far())
  reps
}

fn record(edit reps: List<Rise>, finding: Finding?) {
  match finding else return {
    :counted(rep) => reps.push(rep.timed)
    :extended(rep) => reps[reps.size - 1] = rep.timed
  }
}

// Each move is millimeters and milliseconds.
fn after_moves(moves: [(Int, Int)], range: Range = 300) -> List<Rise> {
  var athlete = Lifter.new(1000)
  athlete.wait(500)
  for (mm, ms) in moves { athlete.move_by(mm, ms) }
  repetitions(athlete.readings, range)
}

// The readings are a second apart.
fn at_heights(heights: [Int], range: Range = 300) -> List<Rise> {
  repetitions(
    List.filled_by(heights.size, i => Reading { time: 1000 * i, height: heights[i] }),
    range,
  )
}

test "squats are counted and timed, at any rate of readings and through noise" {
  (interval_ms, noise_mm) = (each(1, 10, 33), each(0, 3))
  var athlete = Lifter.new(1400, interval_ms, noise_mm)
  up_times = [700, 900, 1400, 3000]
  athlete.walk_out()
  for up_ms in up_times { athlete.squat(600, up_ms) }
  athlete.walk_in()

  reps = repetitions(athlete.readings)
  expect reps.size == 4
  for i, rep in reps {
    // The slow moments at each end aren't timed, so it's a little faster than the whole movement.
    // Noise can make a reading at rest look like part of the lift, at either end.
    whole_ms = up_times[i].round_up(interval_ms)
    slack_ms = if noise_mm > 0 { 2 * interval_ms } else { 0 }
    expect 600_000 / (whole_ms + slack_ms) <= rep.speed().units <= 690_000 / whole_ms
  }
}

test "the slow moments at each end of an ordinary lift aren't timed, with noise or without" {
  (noise_mm, times) = each((0, [680, 880, 1320, 2640]), (3, [690, 860, 1340, 2740]))
  var athlete = Lifter.new(1400, noise_mm: noise_mm)
  for up_ms in [700, 900, 1400, 3000] { athlete.squat(600, up_ms) }
  expect repetitions(athlete.readings).map(rep => rep.duration()) == times
}

test "a deadlift is timed from when it leaves the floor" {
  pull = (550, 1000)
  [alone] = after_moves([pull]) else panic("one pull")
  [late] = after_moves([(0, 9000), (15, 200), (-15, 200), (0, 2000), pull]) else panic("one pull")
  expect late.duration() == alone.duration() and late.distance() == alone.distance()
}

test "a dropped bar's bounce isn't part of the next pull" {
  bounce = each(100, 105, 250)
  reps =
    after_moves([(550, 1000), (-550, 330), (bounce, 200), (-bounce, 200), (0, 900), (550, 1000)])
  expect reps.size == 2 and reps[0].speed() == reps[1].speed()
}

test "walking out and back isn't a repetition, even at the shortest range" {
  var athlete = Lifter.new(1400, noise_mm: 3)
  athlete.walk_out()
  athlete.walk_in()
  expect repetitions(athlete.readings, 100).is_empty()
}

test "a high unrack isn't part of the press that follows the walk-out" {
  unrack = [(140, 500), (0, 2500)]
  [alone] = after_moves([(500, 800)]) else panic("one press")
  [rep] = after_moves(unrack + [(500, 800)]) else panic("one press")
  expect rep.speed() == alone.speed()
  expect after_moves(unrack + [(250, 500)]).is_empty()
}

test "a bar that sticks low down is timed from the bottom" {
  [rep] = after_moves([(140, 500), (0, 1000), (460, 800)]) else panic("one lift")
  expect rep.duration() > 2000
}

test "after a lowering, a bar that sticks low down for as long as a walk-out is still timed" {
  [rep] =
    after_moves([(-600, 1000), (each(80, 140), 300), (0, 3000), (460, 800)]) else panic("one lift")
  expect rep.duration() > 4000
}

test "a bar that was lowered straight into the rack is unracked for the next set" {
  next_set = [(70, 400), (0, 1500), (500, 1000)]
  reps = after_moves(next_set + [(0, 500), (-570, 1000), (0, 11_000)] + next_set)
  expect reps.size == 2 and reps[0].speed() == reps[1].speed()
}

test "a bar that was lifted onto the hooks and left there isn't stuck" {
  press = [(500, 1000), (0, 500)]
  reps = after_moves(press + [(-580, 1000), (80, 400), (0, 11_000)] + press)
  expect reps.size == 2 and reps[0].speed() == reps[1].speed()
}

test "sticking is still found after a bounce, or a pause or a crawl on the way down" {
  way_down: Moves = each(
    [(-550, 330), (250, 250), (-250, 250)],
    [(-270, 500), (0, 1000), (-280, 500)],
    [(-470, 800), (-80, 2000)],
  )

  way_up: Moves = [(60, 200), (0, 1000), (430, 800), (0, 1000), (60, 200)]
  reps = repetitions(steady.readings(225, [(550, 1000), (0, 600)] + way_down + [(0, 900)] + way_up))
  expect reps.map(rep => rep.duration()) == [1000, 3200]
}

test "unracking again doesn't extend the repetition before" {
  squat = [(-600, 1000), (600, 900), (0, 700)]
  expect after_moves(squat + [(-90, 500), (0, 3000), (120, 500)]) == after_moves(squat)
}

test "a grip adjustment after a repetition doesn't change its speed" {
  squat = [(-600, 1000), (600, 900)]
  expect after_moves(squat + [(0, each(300, 3000)), (80, 300)]) == after_moves(squat)
}

test "a grip adjustment doesn't complete a short repetition" {
  expect after_moves([(-280, 700), (280, 700), (0, 400), (80, 300)]).is_empty()
}

test "the required range counts, and a millimeter less doesn't" {
  expect at_heights([1000, 700, 1000]).size == 1
  expect at_heights([1000, 701, 1000]).is_empty()
  expect at_heights([1000, 700, 1000, 701, 1000, 700, 1000]).size == 2
}

test "short movements don't add up" {
  expect after_moves([(250, 500), (-150, 500), (250, 500)]).is_empty()
  expect after_moves([(200, 500), (0, 60_000), (200, 500)]).is_empty()
}

test "a pause makes one repetition, which includes the pause" {
  (first, pause_ms, sag) = (each(160, 350, 550), each(300, 2000, 15_000), each(0, 40))
  reps = after_moves([(first, 600), (-sag, pause_ms), (700 - first + sag, 600)])
  expect reps.size == 1
  expect reps[0].distance() >= 690 and reps[0].duration() > pause_ms + 1000
}

test "nor does a very long pause or a deep sag make two" {
  expect after_moves([(400, 600), (each(0, -290), each(1000, 600_000)), (400, 600)]).size == 1
}

test "a crawl to lockout is timed even if the bar is dropped at once, and bounces" {
  moves: Moves = [(470, 750), (80, 2000), (-550, 330), (100, 150), (-100, 150)]
  [rep] = repetitions(steady.readings(225, moves)) else panic("one pull")
  expect rep.distance() == 550 and rep.duration() > 2700
}

test "touch-and-go repetitions are all counted" {
  expect after_moves([
    (-400, 400),
    (400, 400),
    (-400, 400),
    (400, 400),
    (-400, 400),
    (400, 400),
  ]).size == 3
}

test "a repetition is found a quarter of a second after it ends" {
  var athlete = Lifter.new(1400)
  athlete.squat(600, 900)
  var detector = Detector.new(300, athlete.readings[0]), delays = List<Int>()
  for reading in athlete.readings[1..] {
    if detector.add(reading) is some(:counted(rep)) {
      delays.push(reading.time - rep.timed.end.time)
    }
  }

  expect delays == [250]
}

type Depth = Int where 450 <= it <= 800
type ShortDepth = Int where 0 <= it <= 390
type Pace = Int where 300 <= it <= 3000
type Hop = Int where 0 <= it <= 90

type Move =
  | full(Depth, Pace)
  | paused(Depth, Pace)
  | short(ShortDepth, Pace)
  | regrip(Hop)
  | stand(Pace)

test "in any mix of movements, just the full ones are counted" (moves: List<Move>, seed: u64) {
  var athlete = Lifter.new(1400, interval_ms: 20, noise_mm: 2, seed: seed), full_count = 0
  athlete.walk_out()
  for move in moves {
    match move {
      :full(depth, ms) => athlete.squat(depth, ms)
      :short(depth, ms) => athlete.squat(depth, ms)
      :stand(ms) => athlete.wait(ms)
      :paused(depth, ms) => {
        athlete.move_by(-depth, 1000)
        athlete.move_by(depth / 2, 500)
        athlete.wait(ms)
        athlete.move_by(depth - depth / 2, 500)
        athlete.wait(700)
      }
      :regrip(mm) => {
        athlete.move_by(mm, 200)
        athlete.move_by(-mm, 200)
        athlete.wait(300)
      }
    }

    if move is :full(_, _) | :paused(_, _) { full_count += 1 }
  }

  athlete.walk_in()
  expect repetitions(athlete.readings, 400).size == full_count
}

table Lift    | earlier_reps: Int | height_mm: Int {
  first_press | 0                 | 360
  third_press | 2                 | 360
  first_pull  | 0                 | 550
  third_pull  | 2                 | 550
}

// All that happens before the bar leaves the bottom.
fn Lift.lead_up(self) -> Moves {
  match self {
    :first_press => [(-360, 1000)]
    :third_press => steady.press + steady.press + [(-360, 1000)]
    :first_pull => []
    :third_pull => steady.pull + steady.pull
  }
}

// A move at 0.5 m/s, which takes no time if it goes nowhere.
fn brisk(mm: Int) -> (Int, Int) { (mm, 2 * mm) }

// The lift has to count once, and take as long as `way_up` does.
fn expect_timed(lift: Lift, way_up: Moves, noise_mm: Size, seed: u64, slack_ms: Int) {
  reps = repetitions(steady.readings(1000, lift.lead_up() + way_up, noise_mm, seed))
  expect reps.size == lift.earlier_reps + 1
  true_ms = way_up.sum(((_, ms)) => ms.round_up(10))
  expect (reps[lift.earlier_reps].duration() - true_ms).abs() <= slack_ms
}

type Place = Int where 0 <= it <= 100
type Noise = Int where 0 <= it <= 2

data Crawl { mm: Int, mm_per_second: Int } where 30 <= mm <= 120 and 30 <= mm_per_second <= 45

test "a lift is timed from the bottom to the top wherever it crawls" (
  lift: Lift,
  crawl: Crawl,
  place: Place,
  noise_mm: Noise,
  seed: u64,
) {
  others_mm = lift.height_mm - crawl.mm
  below_mm = others_mm * place / 100
  slow = (crawl.mm, 1000 * crawl.mm / crawl.mm_per_second)

  // An end that's crawled is only as sharp as the readings. Each millimeter of doubt is worth 100
  // ms against the 0.02 m/s that counts as standing still.
  slack_ms = 50 + 200 * noise_mm
  expect_timed(lift, [brisk(below_mm), slow, brisk(others_mm - below_mm)], noise_mm, seed, slack_ms)
}

data Stick { place: Place, ms: Int } where 0 <= ms <= 4000

// A set's first pull has no lowering before it, so its short parts can't be told from an unrack.
type LoweredLift = Lift where it is not :first_pull

test "a lift is timed from the bottom to the top wherever it sticks" (
  lift: LoweredLift,
  sticks: [Stick; 2],
  noise_mm: Noise,
  seed: u64,
) {
  var way_up = Moves(), reached_mm = 0
  for stick in sticks.sorted_by(each_stick => each_stick.place) {
    // It sticks at least 5 cm from both ends.
    at_mm = 50 + (lift.height_mm - 100) * stick.place / 100
    way_up += [brisk(at_mm - reached_mm), (0, stick.ms)]
    reached_mm = at_mm
  }

  way_up.push(brisk(lift.height_mm - reached_mm))

  // At each end, a millimeter of noise is worth 40 ms against the 0.05 m/s of a push.
  expect_timed(lift, way_up, noise_mm, seed, 80 * noise_mm)
}

type Wait = Int where 300 <= it <= 3000

// The bar goes up and comes back down, after a wait.
data Regrip { wait_ms: Wait, mm: Hop }

fn Regrip.moves(self) -> Moves { [(0, @wait_ms), (@mm, 200), (-@mm, 200)] }

// One overhead press. Before it, the bar is put down on hooks this far below, and taken off again.
data Press { hooks_mm: Hop, settle_ms: Wait, at_bottom: Regrip, at_top: Regrip }

test "no mix of unracking, racking and adjusting the grip changes a speed" (presses: [Press; 4]) {
  var moves = Moves()
  for press in presses {
    moves += [(0, 500), (-press.hooks_mm, 300), (0, press.settle_ms), (press.hooks_mm, 300)]
    moves += press.at_bottom.moves() + [(0, press.settle_ms), (500, 1000)]
    moves += press.at_top.moves() + [(-500, 800)]
  }

  speeds = repetitions(steady.readings(1400, moves)).map(rep => rep.speed())
  expect speeds == [0.5, 0.5, 0.5, 0.5]
}

// A short rise at any speed, from a jerk to less than a crawl.
data Nudge { mm: Hop, ms: Int } where 50 <= ms <= 5000

type Standstill = Int where 800 <= it <= 3000
type HeavyNoise = Int where 0 <= it <= 3

test "a standstill of 0.8 s keeps a short rise out of a lift, at either end and through noise" (
  before: Nudge,
  after: Nudge,
  wait_ms: Standstill,
  noise_mm: HeavyNoise,
  seed: u64,
) {
  moves: Moves = [
    (before.mm, before.ms),
    (0, wait_ms),
    (550, 1000),
    (0, wait_ms),
    (after.mm, after.ms),
  ]
  [rep] = repetitions(steady.readings(225, moves, noise_mm, seed)) else panic("one pull")

  // At each end, a millimeter of noise is worth 40 ms against the 0.05 m/s of a push.
  expect (rep.duration() - 1000).abs() <= 80 * noise_mm
}

// The rest take each limit in README.md and NOTES.md, and try it from both sides.

// The milliseconds that each repetition took.
fn times(moves: Moves, range: Range = 300) -> List<Int> {
  repetitions(steady.readings(1000, moves), range).map(rep => rep.duration())
}

// A lift of 60 cm after a lowering, which takes 1 s apart from the time that it's stuck.
fn sticking(at_mm: Int, stuck_ms: Int = 1000, bottom_ms: Int = 0) -> List<Int> {
  (below_ms, above_ms) = if at_mm < 300 { (200, 800) } else { (800, 200) }
  times([(-600, 1000), (0, bottom_ms), (at_mm, below_ms), (0, stuck_ms), (600 - at_mm, above_ms)])
}

test "sticking is timed from 4.5 cm inside either end" {
  expect sticking(each(45, 555)) == [2000]
  expect sticking(each(44, 556)) == [800]
}

test "a bar is stuck for up to 10 s, after up to 10 s at the bottom" {
  expect sticking(80, stuck_ms: 10_000) == [11_000] and sticking(80, stuck_ms: 10_010) == [800]
  expect sticking(80, bottom_ms: 10_000) == [2000] and sticking(80, bottom_ms: 10_010) == [800]
}

test "a lowering is 15 cm, or half the range if that's less" {
  (range, least_mm) = each((400, 150), (200, 100))
  way_up: Moves = [(50, 200), (0, 1000), (400, 800)]
  expect times([(-least_mm, 400)] + way_up, range) == [2000]
  expect times([(1 - least_mm, 400)] + way_up, range) == [800]
}

test "the last repetition gives the top of a lowering for 10 s" {
  // Each pull is raised 8 cm more at the top, and the first is lowered from there.
  (wait_ms, second_ms) = each((8800, 1000), (8810, 2200))
  pull: Moves = [(550, 1000), (0, 1000), (80, 200)]
  expect times(pull + [(0, wait_ms), (-630, 600)] + pull) == [1000, second_ms]
}

test "with no lowering, each part of a paused lift has to be 10 cm" {
  expect times([(100, 200), (0, 1000), (400, 800)]) == [2000]
  expect times([(99, 200), (0, 1000), (400, 800)]) == [800]
  expect times([(400, 800), (0, 1000), (100, 200)]) == [2000]
  expect times([(400, 800), (0, 1000), (99, 200)]) == [800]
}

test "and one that mostly makes up a sag is ignored, unless it covers the range alone" {
  expect times([(200, 400), (-each(20, 21), 800), (120, 200), (0, 1000), (200, 400)]) == [2800]
  expect times([(200, 400), (-20, 800), (120, 200)]) == [1400]
  expect times([(210, 400), (-21, 800), (120, 200)]).is_empty()
  expect times([(140, 400), (-60, 800), (150, 200)], 150) == [200]
  expect times([(140, 400), (-60, 800), (149, 200)], 150).is_empty()
}

test "a short rise in the middle of a pause doesn't cut the lift in two" {
  expect times([(200, 400), (0, 1000), (30, 100), (0, 1000), (200, 400)]) == [2900]
}

test "an unrack is under 15 cm and half the range, and has a wait of 2 s" {
  expect times([(149, 200), (0, 2000), (400, 800)]) == [800]
  expect times([(150, 200), (0, 2000), (400, 800)]) == [3000]
  expect times([(149, 200), (0, 1990), (400, 800)]) == [2990]
  expect times([(119, 200), (0, 2000), (400, 800)], 240) == [800]
  expect times([(120, 200), (0, 2000), (400, 800)], 240) == [3000]
}

test "a pause may sag by under 10 cm, and under half of the rise" {
  (rise_mm, most_mm) = each((280, 99), (160, 79))
  expect times([(rise_mm, 400), (-most_mm, 1000), (400, 800)]) == [2200]
  expect times([(rise_mm, 400), (-most_mm - 1, 1000), (400, 800)]) == [800]
}

test "a paused lift may take 20 s" {
  expect times([(200, 500), (0, 19_000), (200, 500)]) == [20_000]
  expect times([(200, 500), (0, 19_010), (200, 500)]).is_empty()
}

test "a crawl at an end is timed if it covers 2 cm at over 0.02 m/s" {
  expect times([(22, 550), (400, 800)])[0] > 1300 and times([(18, 450), (400, 800)])[0] < 850
  expect times([(66, 3000), (400, 800)])[0] > 3700 and times([(54, 3000), (400, 800)])[0] < 850
}

test "a crawl to lockout is timed even if it's slow to begin" {
  expect times([(470, 750), (0, 150), (80, 2000)])[0] > 2850
}

test "the bar comes down from the highest that it has been since the last repetition" {
  (raised_mm, count) = each((60, 2), (59, 1))
  moves: Moves = [(400, 800), (0, 1000), (raised_mm, 200), (-240 - raised_mm, 600), (400, 800)]
  expect times(moves).size == count
}
