// Keeps time running on when the logger's clock is set back. Leaving out readings until the clock
// caught up would lose that much of a lift's time, and make it look fast.
//
// Whatever else goes back in time is passed on as it is, for glitches.stet to leave out.
import ./glitches
import ./motion { Reading, Time }

// A clock that goes back this far has been restarted, unless a lift goes straight on across it.
const restart_ms = 2000

// Across a step, noise may move a lift this much further than its speed accounts for.
const step_slack_mm = 20

// At least this many readings are known if they're sent again.
const remembered = 4096

pub data Outcome {
  // The reading before, which turned out to be right after all, with its corrected time.
  earlier: Reading? = none,
  latest: Reading,
  // It's one of several with wrong times, and isn't a repeat.
  is_lost: Bool = false,
}

// The readings since the time went back.
data Behind { first: Reading, latest: Reading }

// A step that the clock hasn't yet made up. `from` is the time that it went back from.
data Step { from: Time, shift_before: Int }

// All of these readings have their times as they were logged.
pub type LogClock {
  // The latest that didn't go back, and the one before it that had an earlier time.
  pub readonly last: Reading,
  before: Reading? = none,
  recent: List<Reading>,
  behind: Behind? = none,
  step: Step? = none,
  shift_ms: Int = 0,
}

pub fn LogClock.new(first: Reading) -> LogClock { LogClock { last: first, recent: [first] } }

// Whether the time has gone back, and it isn't yet known why.
pub fn LogClock.is_behind(self) -> Bool { @behind is not none }

pub fn LogClock.add(edit self, reading: Reading, is_lifting: Bool) -> Outcome {
  @review_step(reading)
  run = @behind.take() else {
    if reading.time < @last.time {
      @behind = Behind { first: reading, latest: reading }
    } else {
      @accept(reading)
    }

    return Outcome { latest: @corrected(reading) }
  }

  is_behind = reading.time <= @last.time
  is_repeat = @has_seen(if is_behind { reading } else { run.latest })
  if not is_repeat and @set_back_by(run, reading, is_lifting) is some(step_ms) {
    @step = Step { from: @last.time, shift_before: @shift_ms }
    @shift_ms += step_ms
    @accept(run.latest)
    @accept(reading)
    return Outcome { earlier: @corrected(run.latest), latest: @corrected(reading) }
  }

  if is_behind and (reading.time - run.first.time).abs() < glitches.longest_glitch_ms {
    @behind = Behind { ..run, latest: reading }
  } else {
    @accept(reading)
  }

  Outcome { latest: @corrected(reading), is_lost: is_behind and not is_repeat }
}

// How far the clock was set back, if `reading` shows that it was.
fn LogClock.set_back_by(self, run: Behind, reading: Reading, is_lifting: Bool) -> Int? {
  before = try @before
  (old_pace, new_pace) = (@last.time - before.time, reading.time - run.latest.time)
  if new_pace <= 0 { return none }

  // If leaving out one reading would put the times in order, only an even pace shows a step.
  may_be_one_wrong = reading.time > @last.time or run.first.time > before.time
  if may_be_one_wrong and not @has_kept_pace(new_pace) { return none }

  reach_mm = step_slack_mm + 2 * (@last.height - before.height).abs()
  lift_goes_on = is_lifting
    and (run.first.height - @last.height).abs() <= reach_mm
    and reading.height > @last.height
  back_ms = @last.time - run.first.time
  if back_ms < restart_ms or lift_goes_on { back_ms + min(old_pace, new_pace) } else { none }
}

// It takes two gaps to tell, since readings that are swapped leave equal ones on each side of them.
fn LogClock.has_kept_pace(self, pace_ms: Int) -> Bool {
  [a, b, c] = @recent.last_items(3) else return false
  [b.time - a.time, c.time - b.time].all(gap_ms => 4 * (gap_ms - pace_ms).abs() <= pace_ms)
}

// If the time jumps back to where it would have been, a few times were wrong and there was no step.
fn LogClock.review_step(edit self, reading: Reading) {
  step = @step else return
  if reading.time <= step.from { return }

  if reading.time + step.shift_before > @last.time + @shift_ms { @shift_ms = step.shift_before }
  @step = none
}

fn LogClock.accept(edit self, reading: Reading) {
  if reading.time != @last.time {
    @before = if reading.time > @last.time { @last } else { none }
  }

  @last = reading
  if @recent.size == 2 * remembered { @recent.remove_range(0, remembered) }
  @recent.push(reading)
}

// What's sent again is usually the latest, so this looks there first.
fn LogClock.has_seen(self, reading: Reading) -> Bool {
  @recent.find_last_where(seen => seen == reading) is not none
}

// A time that can't be moved any later stays as it is, and so goes back.
pub fn LogClock.corrected_time(self, time: Time) -> Time { Time.of(time + @shift_ms) else time }

fn LogClock.corrected(self, reading: Reading) -> Reading {
  Reading { ..reading, time: @corrected_time(reading.time) }
}
