// Which sets are today's, and so reach the suggestion and the plot.
//
// A set is today's until 6 hours after it ended, by the log's clock. That clock can only go back
// when a recording begins, and old sets would then look recent again. So that's when the sets that
// are over are marked `is_past`, which is for good:
//
// - A new log that begins earlier than the old one ended is a new day, and every set is past.
// - Otherwise the day goes on, and only the sets that had already grown old are past.
import ./lift_set { LiftSet }
import ./motion { Time }

// A log may hold earlier days. Midnight wouldn't do to part them, since its clock needn't give the
// time of day, and a session can run past it.
const longest_day = 6h

// It's the same for everyone, and outlasts each log.
pub type Day {
  // The time of the latest good reading.
  pub readonly now: Time = 0,
  // Two readings in a row have reached this, so it isn't one wrong time.
  surely_now: Time = 0,
  // Where the old log's clock stopped, until the new one has a reading.
  old_log_end: Time? = none,
}

pub fn Day.new() -> Day { Day {} }

pub fn Day.has(self, set: LiftSet) -> Bool { is_today(set, @now) }

fn is_today(set: LiftSet, now: Time) -> Bool {
  not set.is_past and Duration.from_ms(now - set.ended_at()) < longest_day
}

pub fn Day.set_time(edit self, time: Time) { (@surely_now, @now) = (min(@now, time), time) }

// `end` is as it was logged, since the new log's times won't have the old one's corrections.
pub fn Day.end_log(edit self, end: Time) { @old_log_end = end }

pub fn Day.begin_recording(edit self, time: Time, edit sets: [LiftSet]) {
  // A new day leaves no earlier set among today's.
  claim if old @old_log_end is some(end) and time < end {
    every set in sets { set.is_past }
  }

  is_new_day = @old_log_end.take() is some(end) and time < end
  for edit set in sets { set.is_past = is_new_day or not is_today(set, @surely_now) }
  @set_time(time)
}
