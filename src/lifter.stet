// A simulated lifter, who makes the readings that a sensor on the bar would.
import math { pi }
import random
import ./motion { Height, Reading, Time }

pub type Lifter {
  pub readonly readings: List<Reading> = [],
  pub readonly height: Height,
  time: Time = 0,
  interval_ms: Int,
  noise_mm: Size,
  rng: random.Rng,
}

pub fn Lifter.new(
  height: Height,
  interval_ms: Int = 10,
  noise_mm: Size = 0,
  seed: u64 = 1,
) -> Lifter {
  Lifter { height, interval_ms, noise_mm, rng: random.new(seed) }
}

// Moves the bar smoothly from rest to rest.
pub fn Lifter.move_by(edit self, mm: Int, ms: Int) {
  steps = ms.ceil_div(@interval_ms)
  for step in 1..=steps {
    share = (1.0 - (pi * F64(step) / F64(steps)).cos()) / 2.0
    moved = (F64(mm) * share).round().to_int() else panic("a share of an Int is an Int")
    noise = @rng.below(2 * @noise_mm + 1) - @noise_mm
    @time += @interval_ms
    @readings.push(Reading { time: @time, height: @height + moved + noise })
  }

  @height += mm
}

pub fn Lifter.wait(edit self, ms: Int) { @move_by(0, ms) }

// Lifts the bar off the hooks and takes two steps back.
pub fn Lifter.walk_out(edit self) {
  @wait(500)
  @move_by(70, 400)
  @step_twice()
}

pub fn Lifter.walk_in(edit self) {
  @step_twice()
  @move_by(30, 300)
  @move_by(-100, 500)
  @wait(500)
}

fn Lifter.step_twice(edit self) {
  for _ in 0..2 {
    @move_by(-25, 250)
    @move_by(25, 250)
  }

  @wait(400)
}

pub fn Lifter.squat(edit self, depth_mm: Int, up_ms: Int) {
  @move_by(-depth_mm, 1000)
  @move_by(depth_mm, up_ms)
  @wait(700)
}
