// A *turn* lasts from one change of lifter to the next. People differ in height, so one lifter's
// top end says nothing about another's. The bar and its readings carry on, though, so the detector
// isn't started afresh. It asks the turn three things:
//
// - Is the last repetition this lifter's? If not, it's followed to the top and no further.
// - Where was the top of a lowering? Only their own repetition is a guide to that.
// - Was the lowering theirs? If not, it gives their lift no top end.
import ./motion { Height, Reading, Time }

// A lowering that begins this soon after a repetition is putting that repetition down.
const put_down_within_ms = 10_000

pub type Turn {
  // Where the last repetition ended, if it was counted in this turn.
  pub readonly lockout: Reading? = none,
  // A lowering that began before this put down somebody else's lift.
  began_at: Int = 0,
}

pub fn Turn.first() -> Turn { Turn {} }

pub fn Turn.hand_over(edit self, now: Time) {
  // A lifter who did no repetition leaves nothing to put down.
  lockout = @lockout.take() else return

  // The coach may be late. A lowering that's too long after the last repetition to be putting it
  // down is the new lifter's, even if it began before the change.
  @began_at = min(now, lockout.time + put_down_within_ms)
}

pub fn Turn.count_rep(edit self, end: Reading) { @lockout = end }

// A repetition stays in the turn that it was counted in, however late it finishes.
pub fn Turn.extend_rep(edit self, end: Reading) {
  if @owns_last_rep() { @lockout = end }
}

pub fn Turn.owns_last_rep(self) -> Bool { @lockout is not none }

// A drop may begin from a grip adjustment, a bounce or a pause on the way down, so a repetition
// just before it is a better guide to the top of the lift.
pub fn Turn.top_before(self, drop_start: Reading) -> Height {
  lockout = @lockout else return drop_start.height
  if drop_start.time - lockout.time <= put_down_within_ms {
    lockout.height
  } else {
    drop_start.height
  }
}

pub fn Turn.owns_lowering(self, began_at: Time) -> Bool { began_at >= @began_at }
