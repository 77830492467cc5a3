// Missed lifts and bounces, which end short of the top and so don't steer the next weight.
import ./motion { Reading }
import ./rig { Rig, line_for, lines_of }
import ./steady { Moves }

fn after_moves(from: Int, moves: Moves) -> Rig {
  Rig.working(steady.just(from, moves + [(0, 1000)]).map(line_for))
}

const miss: Moves = [(-600, 1000), (350, 550), (0, 500), (-350, 1000)]

test "a missed lift is listed, but suggests nothing, and a leaves the next load alone" {
  var rig = after_moves(1400, each(miss, [(-600, 1000), (350, 550), (-110, 500), (360, 3000)]))
  expect rig.listed() == ["1 work      100 kg ×1  0.64"]
  expect rig.suggested() == ["No full lift in set 1."]
  rig.shows("a", ["l next 100 kg"])
}

test "a miss doesn't fall back on an earlier work set or the line" {
  var rig = Rig.new(cap: 200)
  has_warmed_up = each(false, true)
  if has_warmed_up {
    rig.lift_set("warmup 60", [0.9])
    rig.lift_set("warmup 80", [0.8])
  } else {
    rig.lift_set("work 90", [0.62])
  }

  rig.log("work 100")
  for (meters, ms) in [(0.8, 1000), (1.15, 550), (1.15, 500), (0.8, 1000)] { rig.reach(meters, ms) }
  expect rig.suggested() == ["No full lift in set {if has_warmed_up { 3 } else { 2 }}."]
}

test "a repetition is short from 10 cm below the top, unless it goes on" {
  (way_up, wanted) = each<(Moves, Str)>(
    ([(510, 800)], "110 kg, up 10"),
    ([(501, 800)], "110 kg, up 10"),
    ([(500, 800)], "No full lift in set 1."),
    ([(350, 550), (0, 500), (250, 450)], "95 kg, down 5"),
  )

  var rig = after_moves(1400, [(-600, 1000)] + way_up)
  expect rig.suggested()[0] == wanted
}

test "a dropped deadlift's bounce is listed, but doesn't steer" {
  moves: Moves = [(0, 1000), (560, 1400), (0, 500), (-560, 340), (320, 260), (-320, 260)]
  var rig = after_moves(225, moves)
  expect rig.listed() == ["1 work      100 kg ×2  1.23"]
  expect rig.suggested()[..2] == ["95 kg, down 5", "set 1: 100 kg at 0.40 m/s"]
}

const stuck = "0 1.4; 1 0.8; 1.55 1.15; 2.05 1.15"

test "a lift that's stuck is short until it goes on" {
  var rig = Rig.working(lines_of(stuck))
  expect rig.suggested() == ["No full lift in set 1."]
  rig.log("2.5 1.4; 3.5 1.4")
  expect rig.listed() == ["1 work      100 kg ×1  0.40"] and rig.suggested()[0] == "95 kg, down 5"
}

test "with no cap, the panel asks for one first" {
  var rig = Rig.with_empty_log()
  rig.log("work 100; {stuck}")
  expect rig.suggested() == ["Press c to set a cap first."]
}

test "a slow miss is still judged for STOP, and doesn't steer" {
  var rig = Rig.working(lines_of("0 1.4; 1 0.8; 2 1.4; 3 1.4; 4 0.8; 5 1.15; 6 0.8"))
  rig.shows("", ["STOP: rep 2 was 41% slower"])
  expect rig.suggested()[..2] == ["105 kg, up 5", "set 1: 100 kg at 0.60 m/s"]
}

test "a short warm-up is still in the line" {
  var rig = Rig.with_empty_log(cap: 200)
  log = "warmup 40; 0 1.4; 1 0.7; 2 1.4; 3 1.4; warmup 60; 4 0.7; 5 1.2; 6 1.2"
  rig.log(log)
  expect rig.suggested()[0] == "60 kg at about 0.50 m/s"
}

test "once a miss is made a warm-up, the work set before it steers" {
  var rig = Rig.with_empty_log(cap: 200)
  log = "work 90; 0 1.4; 1 0.78; 2 1.4; 3 1.4; work 100; 4 0.8; 4.55 1.15; 5.05 1.15"
  rig.log(log)
  expect rig.suggested() == ["No full lift in set 2."]
  expect rig.suggested("W")[..2] == ["100 kg, up 10", "set 1: 90 kg at 0.62 m/s"]
  expect rig.listed()[1] == "2 warm-up   100 kg ×1  0.64"
}

test "a miss gives the next attempt its top end" {
  var rig = Rig.working(lines_of("{stuck}; 3.05 0.8; 3.6 1.15; 4.1 1.15"))
  expect rig.sets()[0].timed().map(rise => motion.format(rise.speed())) == ["0.64", "0.64"]
  expect rig.suggested()[0] == "110 kg, up 10"
}

// It leaves the bottom, takes this many tenths of a second to rise, and comes back down.
data Attempt { mm: Int, tenths: Int } where 300 <= mm <= 700 and 3 <= tenths <= 20

test "however far each attempt gets, only the best that isn't short steers" (
  is_pull: Bool,
  attempts: [Attempt; 3],
) {
  // A squat is first lowered by 60 cm, and a first pull has no top end.
  var moves: Moves = if is_pull { [] } else { [(-600, 1000)] }
  var top_mm: Int? = if is_pull { none } else { 600 }, full = List<Attempt>()
  count = each(1..=3)
  for attempt in attempts[..count] {
    moves += [(attempt.mm, 100 * attempt.tenths), (0, 500), (-attempt.mm, 1000)]
    is_short = top_mm is some(top) and attempt.mm <= top - 100
    if not is_short { full.push(attempt) }
    top_mm = attempt.mm
  }

  var rig = after_moves(1400, moves)
  rows = rig.suggested()
  expect rig.rep_counts().sum() == count
  best = full.map(attempt => 10 * attempt.mm / attempt.tenths).max() else {
    expect rows == ["No full lift in set 1."]
    return
  }

  expect rows[1] == "set 1: 100 kg at {(F64(best) / 1000.0).to_fixed(2)} m/s"
  expect rows[0].contains(", up ") == (best >= 560)
}

test "a lift has a top end for 10 s after its lowering" {
  (bottom_ms, is_short) = each((10_000, true), (10_010, false))
  expect Rig.after(steady.readings(1400, [(-600, 1000), (0, bottom_ms), (350, 550)])).shorts()
    == [is_short]
}

test "a bounce is short however soon it's over" {
  log = [(0, 225), (1400, 785), (1900, 785), (2240, 225), (2450, 545), (2660, 225)]
  expect Rig.after(log.map(((time, height)) => Reading { time, height })).shorts() == [false, true]
}
