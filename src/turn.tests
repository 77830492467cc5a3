// What a change of lifter does to the lifts on each side of it.
import ./rig { Rig }
import ./steady { Moves, pull }

const squat = steady.squat(600)

// The log names Ben this long after it starts, and its first move is 1 s in.
fn handed_over(from: Int, moves: Moves, at_ms: Int) -> Rig {
  var rig = Rig.with_empty_log()
  rig.log("lifter Ana")
  for reading in steady.readings(from, moves) {
    rig.read([reading])
    if reading.time == at_ms { rig.log("lifter Ben") }
  }

  rig
}

// How many milliseconds each repetition took, in each set.
fn Rig.durations(self) -> List<List<Int>> {
  @sets().map(set => set.timed().map(rise => rise.duration()))
}

test "a taller lifter's unrack isn't timed with the last lifter's repetition" {
  changeover: Moves = [(-50, 300), (0, 4000), (180, 600), (0, 2000)]
  rig = handed_over(1400, squat + squat + changeover + squat, each(5900, 6000, 6100, 9000))
  expect rig.durations() == [[1000, 1000], [1000]] and rig.sets()[0].stop_call() is none
}

test "a shorter lifter's lockout doesn't hide my sticking, and call my next repetition" {
  sticking: Moves = [(-600, 1000), (520, 600), (0, 1000), (80, 200), (0, 1000)]
  rig = handed_over(1400, squat + [(90, 400), (0, 2000)] + sticking + squat, each(2900, 4000))
  expect rig.durations() == [[1000], [1800, 1000]] and rig.sets()[1].stop_call() is none
}

test "nor does a taller one's make my racking look like sticking" {
  rig = handed_over(1400, squat + [(-90, 400), (0, 2000)] + squat + [(60, 300)], 4000)
  expect rig.durations() == [[1000], [1000]]
}

test "a lift that's stuck when the lifter changes is still one, and is timed in full" {
  (before, at_ms) = each<(Moves, Int)>(([], 3000), (pull, 6000))
  rig = handed_over(225, before + [(400, 700), (0, 3000), (150, 300)], at_ms)
  expect rig.sets().size == 1 and rig.sets()[0].last_rep().timed.duration() == 4000
}

test "a taller lifter's pull doesn't make mine short, if they put the bar down first" {
  mine: Moves = [(440, 800), (0, 600), (-440, 600), (330, 600)]
  expect handed_over(225, pull + mine, each(2700, 3200, 4000)).shorts() == [false, false, true]
}

test "my miss is short whether the lifter changed before I lowered the bar, or late" {
  (wait_ms, at_ms) = each((0, 4000), (12_000, 16_500), (12_000, 17_300))
  moves = squat + [(0, wait_ms), (-600, 1000), (350, 550)]
  expect handed_over(1400, moves, at_ms).shorts() == [false, true]
}
