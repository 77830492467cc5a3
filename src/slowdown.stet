// How much a lifter has slowed down over a set, and when to call it. Speeds are compared as exact
// fractions, so rounding never moves the call.
//
// Each `Rise` here is the part of a repetition that was timed.
import ./motion { Rise }

pub type Percent = Int where 1 <= it <= 99

// speed(rise) <= speed(other) * (100 - percent) / 100, with both sides multiplied out.
pub spec fn is_slower_by(rise: Rise, other: Rise, percent: Int) -> Bool {
  100 * (rise.end.height - rise.start.height) * (other.end.time - other.start.time)
    <= (100 - percent) * (other.end.height - other.start.height) * (rise.end.time - rise.start.time)
}

pub spec fn has_slowed(rises: [Rise], at: Int, percent: Int) -> Bool {
  any earlier in 0..at { is_slower_by(rises[at], rises[earlier], percent) }
}

// The whole percentage by which `rise` is slower than `best`. It's rounded down, so the figure on
// the screen reaches the coach's exactly when the set is called.
pub fn percent_lost(rise: Rise, best: Rise) -> Int {
  claim 0 <= result < 100
  claim every percent: Percent { (result >= percent) == is_slower_by(rise, best, percent) }

  if not best.is_faster_than(rise) { return 0 }
  whole = i128(best.distance() * rise.duration())
  kept = i128(rise.distance() * best.duration())
  Int((whole - kept) * 100 / whole)
}

// For each repetition, the fastest of the set up to and including it.
pub fn running_best(rises: [Rise]) -> List<Rise> {
  claim result.size == rises.size
  claim every at, best in result { is_fastest(best, rises, at) }

  var bests = List<Rise>()
  for at, rise in rises {
    invariant bests.size == at
    invariant every i, best in bests { is_fastest(best, rises, i) }

    bests.push(
      if bests.last() is some(best) and not rise.is_faster_than(best) { best } else { rise }
    )
  }

  bests
}

spec fn is_fastest(best: Rise, rises: [Rise], through: Int) -> Bool {
  (any i in 0..=through { rises[i] == best })
    and every i in 0..=through { is_slower_by(rises[i], best, 0) }
}

// The position of the repetition at which the set is called.
pub fn stop_call(rises: [Rise], percent: Percent) -> Size? {
  // It's never called too soon.
  claim if result is some(at) { at < rises.size and has_slowed(rises, at, percent) }

  // Nobody lifts on without a call once they've slowed that much.
  claim every at in 0..rises.size {
    if has_slowed(rises, at, percent) { result is some(called) and called <= at }
  }

  bests = running_best(rises)
  for at, rise in rises {
    invariant every i in 0..at { not has_slowed(rises, i, percent) }

    if percent_lost(rise, bests[at]) >= percent { return at }
  }

  none
}

// A call is never taken back or moved by what's lifted after it, and none is made in hindsight.
pub proof fn later_reps_change_nothing(rises: [Rise], count: Size, percent: Percent) {
  require count <= rises.size
  claim stop_call(rises[..count], percent)
    == if stop_call(rises, percent) is some(at) and at < count { some(at) } else { none }
}
