// How far a work set was from the target, and the change of load that it calls for. Speeds are
// compared as exact fractions, so rounding never makes or loses a step.
import ./advice { Target }
import ./motion { Rise, Speed }
import ./weight { Kg, Weight }

const step: Speed = 0.06
const percent_per_step = 5
const increment: Kg = 2.5

// speed(rise) >= target + count * 0.06 m/s, with both sides multiplied out.
pub spec fn is_too_fast_by(rise: Rise, target: Target, count: Int) -> Bool {
  1000 * (rise.end.height - rise.start.height)
    >= (target.units + 60 * count) * (rise.end.time - rise.start.time)
}

// speed(rise) <= target - count * 0.06 m/s, likewise.
pub spec fn is_too_slow_by(rise: Rise, target: Target, count: Int) -> Bool {
  1000 * (rise.end.height - rise.start.height)
    <= (target.units - 60 * count) * (rise.end.time - rise.start.time)
}

// The whole steps by which `rise` was faster than the target. It's negative if it was slower.
pub fn steps_from(rise: Rise, target: Target) -> Int {
  claim if result >= 0 { not is_too_fast_by(rise, target, result + 1) }
  claim if result <= 0 { not is_too_slow_by(rise, target, -result + 1) }
  claim if result > 0 { is_too_fast_by(rise, target, result) }
  claim if result < 0 { is_too_slow_by(rise, target, -result) }

  (1000 * rise.distance() - target.units * rise.duration()) / (step.units * rise.duration())
}

// What to add to `load`, before the jump, the cap and the plates limit it.
pub fn change_for(load: Weight, steps: Int) -> Kg {
  claim result.units.sign() == steps.sign()

  // It's the multiple of 2.5 kg that's nearest to 5% a step, or the larger of two, unless that's 0.
  // These are in ten-thousandths of a kilogram.
  spec exact = 5 * load.units * steps.abs()
  spec rounded = 100 * result.units.abs()
  claim rounded % 25_000 == 0 and exact < rounded + 12_500
  claim rounded - 12_500 <= exact or rounded == 25_000

  percent = percent_per_step * steps.abs()
  increments = (load.units * percent + 50 * increment.units) / (100 * increment.units)
  increment * (steps.sign() * max(increments, 1))
}
