// How much a lifter has slowed down over a set, and when to call it. Speeds are compared as exact
// fractions, so rounding never moves the call.
import ./motion { Rise }

pub type Percent = Int where 1 <= it <= 99

// speed(rep) <= speed(other) * (100 - percent) / 100, with both sides multiplied out.
pub spec fn is_slower_by(rep: Rise, other: Rise, percent: Int) -> Bool {
  100 * (rep.end.height - rep.start.height) * (other.end.time - other.start.time)
    <= (100 - percent) * (other.end.height - other.start.height) * (rep.end.time - rep.start.time)
}

pub spec fn has_slowed(reps: [Rise], at: Int, percent: Int) -> Bool {
  any earlier in 0..at { is_slower_by(reps[at], reps[earlier], percent) }
}

// The whole percentage by which `rep` is slower than `best`. It's rounded down, so the figure on
// the screen reaches the coach's exactly when the set is called.
pub fn percent_lost(rep: Rise, best: Rise) -> Int {
  claim 0 <= result < 100
  claim every percent: Percent { (result >= percent) == is_slower_by(rep, best, percent) }

  if not best.is_faster_than(rep) { return 0 }
  whole = i128(best.distance() * rep.duration())
  kept = i128(rep.distance() * best.duration())
  Int((whole - kept) * 100 / whole)
}

// For each repetition, the fastest of the set up to and including it.
pub fn running_best(reps: [Rise]) -> List<Rise> {
  claim result.size == reps.size
  claim every at, best in result { is_fastest(best, reps, at) }

  var bests = List<Rise>()
  for at, rep in reps {
    invariant bests.size == at
    invariant every i, best in bests { is_fastest(best, reps, i) }

    bests.push(if bests.last() is some(best) and not rep.is_faster_than(best) { best } else { rep })
  }

  bests
}

spec fn is_fastest(best: Rise, reps: [Rise], through: Int) -> Bool {
  (any i in 0..=through { reps[i] == best })
    and every i in 0..=through { is_slower_by(reps[i], best, 0) }
}

// The position of the repetition at which the set is called.
pub fn stop_call(reps: [Rise], percent: Percent) -> Size? {
  // It's never called too soon.
  claim if result is some(at) { at < reps.size and has_slowed(reps, at, percent) }

  // Nobody lifts on without a call once they've slowed that much.
  claim every at in 0..reps.size {
    if has_slowed(reps, at, percent) { result is some(called) and called <= at }
  }

  bests = running_best(reps)
  for at, rep in reps {
    invariant every i in 0..at { not has_slowed(reps, i, percent) }

    if percent_lost(rep, bests[at]) >= percent { return at }
  }

  none
}

// A call is never taken back or moved by what's lifted after it, and none is made in hindsight.
pub proof fn later_reps_change_nothing(reps: [Rise], count: Size, percent: Percent) {
  require count <= reps.size
  claim stop_call(reps[..count], percent)
    == if stop_call(reps, percent) is some(at) and at < count { some(at) } else { none }
}
