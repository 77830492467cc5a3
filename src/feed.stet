// Passes the log's lines to the workout, and keeps track of how the log is doing.
import ./clock { LogClock }
import ./follower { News }
import ./log_line { Problem }
import ./motion { Reading, Time }
import ./roster
import ./workout { Workout }

// Some loggers write nothing while the bar is still, so silence has to bring a repetition too. This
// is long enough that half a lift is seldom shown just because the logger writes in batches.
const quiet_after = 2s

// However short the rest is, the lifter has this long to see a call that silence brings.
const time_to_see = 2s

pub type Status = quiet | live | catching_up | unreadable(Text)

pub data BadLine { number: Size, problem: Problem }

pub type Feed {
  pub readonly status: Status = :quiet,
  pub readonly bad_line_count: Size = 0,
  pub readonly last_bad_line: BadLine? = none,
  line_number: Size = 0,
  heard_at: Duration = 0s,
  // Where the clock of the log before this one stopped.
  old_log_end: Time? = none,
  clock: LogClock? = none,
}

pub fn Feed.new() -> Feed { Feed {} }

// `now` is how long the program has been running.
pub fn Feed.receive(edit self, news: News, now: Duration, edit workout: Workout) {
  claim not (old workout).reopens(workout)

  if news.is_rewritten {
    self = Feed { old_log_end: @clock?.last.time else @old_log_end }
    workout.end_recording()
  }

  for line in news.lines { @read_line(line, edit workout) }

  if news.has_more or not news.lines.is_empty() {
    @heard_at = now
    @status = if news.has_more { :catching_up } else { :live }
    return
  }

  silence = now - @heard_at
  @status = if @line_number > 0 and silence < quiet_after { :live } else { :quiet }
  if silence >= quiet_after { workout.judge_so_far() }
  if silence >= max(workout.rest, quiet_after + time_to_see) { workout.end_set() }
}

pub fn Feed.report_failure(edit self, reason: Str) { @status = :unreadable(reason) }

fn Feed.read_line(edit self, bytes: [u8], edit workout: Workout) {
  @line_number += 1
  line = log_line.parse(bytes) catch problem {
    is_header = @line_number == 1 and problem is :not_a_reading and log_line.may_be_header(bytes)
    if not is_header {
      @bad_line_count += 1
      @last_bad_line = BadLine { number: @line_number, problem }
    }

    match problem {
      :not_a_reading | :bad_time | :bad_height => workout.lose_reading(@time_of(bytes))
      // Somebody else is probably lifting, so the last lifter mustn't be given the sets.
      :bad_name => workout.bring_up(roster.unnamed)
      :bad_load => {}
    }

    return
  }

  if line is :reading(reading) { @pass_on(reading, edit workout) } else { workout.apply(line) }
}

fn Feed.pass_on(edit self, reading: Reading, edit workout: Workout) {
  edit log_clock = @clock else {
    if @old_log_end is some(end) and reading.time < end { workout.begin_day() }
    @clock = LogClock.new(reading)
    return workout.apply(:reading(reading))
  }

  outcome = log_clock.add(reading, () => workout.is_lifting())
  if outcome.is_lost { workout.lose_reading(none) }
  if outcome.earlier is some(earlier) { workout.apply(:reading(earlier)) }
  workout.apply(:reading(outcome.latest))
}

fn Feed.time_of(self, bad_line: [u8]) -> Time? {
  (try @clock).corrected_time(try log_line.time_of(bad_line))
}
