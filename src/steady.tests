// Logs in which each move is at a steady speed, so that every lift's true time is known.
import random
import ./motion { Reading, Rep, Rise }

// Each move is millimeters and milliseconds.
pub type Moves = List<(Int, Int)>

pub const press: Moves = [(-360, 1000), (360, 800), (0, 800)]
pub const pull: Moves = [(550, 1000), (0, 600), (-550, 600), (0, 1000)]

// It rises in 1 s, so its depth is also its speed.
pub fn squat(mm: Int) -> Moves { [(-mm, 1000), (mm, 1000), (0, 1000)] }

// There are 100 a second, and the bar is still for 1 s at the start and 1.5 s at the end.
pub fn readings(from: Int, moves: Moves, noise_mm: Size = 0, seed: u64 = 1) -> List<Reading> {
  just(from, [(0, 1000)] + moves + [(0, 1500)], noise_mm, seed)
}

// The same, with nothing before the moves or after them.
pub fn just(from: Int, moves: Moves, noise_mm: Size = 0, seed: u64 = 1) -> List<Reading> {
  var rng = random.new(seed), height = from, log: List<Reading> = [Reading { time: 0, height }]
  for (mm, ms) in moves {
    steps = ms.ceil_div(10)
    for step in 1..=steps {
      moved = mm.mul_div(step, steps, :half_even) else panic("a share of an Int is an Int")
      noise = rng.below(2 * noise_mm + 1) - noise_mm
      log.push(Reading { time: 10 * log.size, height: height + moved + noise })
    }

    height += mm
  }

  log
}

pub fn rise(mm: Int, ms: Int) -> Rise {
  Rise { start: Reading { time: 0, height: 0 }, end: Reading { time: ms, height: mm } }
}

// It takes a second, so its height is also its speed.
pub fn rep(mm: Int) -> Rep { Rep { whole: rise(mm, 1000), timed: rise(mm, 1000) } }
