// Passes the log's lines to the workout, with the readings going through sensor.stet, and keeps
// track of how the log is doing.
import ./follower { News }
import ./lift_set { Plan }
import ./log_line { Line, Problem }
import ./motion { Reading }
import ./roster
import ./sensor { Sensor }
import ./workout { Workout }

// Some loggers write nothing while the bar is still, so silence has to bring a repetition too. This
// is long enough that half a lift is seldom shown just because the logger writes in batches.
const quiet_after = 2s

// However short the rest is, the lifter has this long to see a call that silence brings.
const time_to_see = 2s

pub type Status = quiet | live | catching_up | unreadable(Text)

pub data BadLine { number: Size, problem: Problem }

pub type Feed {
  pub readonly status: Status = :quiet,
  pub readonly bad_line_count: Size = 0,
  pub readonly last_bad_line: BadLine? = none,
  // Unlike the bad lines, these are counted across logs.
  pub readonly glitch_count: Size = 0,
  line_number: Size = 0,
  heard_at: Duration = 0s,
  // It's none until the log's first reading.
  sensor: Sensor? = none,
}

pub fn Feed.new() -> Feed { Feed {} }

// `now` is how long the program has been running.
pub fn Feed.receive(edit self, news: News, now: Duration, edit workout: Workout) {
  claim not (old workout).reopens(workout)

  if news.is_rewritten {
    if @sensor is some(filters) { workout.end_log(filters.logged_time()) }
    self = Feed { glitch_count: @glitch_count }
  }

  for line in news.lines { @read_line(line, edit workout) }

  if news.has_more or not news.lines.is_empty() {
    @heard_at = now
    @status = if news.has_more { :catching_up } else { :live }
    return
  }

  silence = now - @heard_at
  @status = if @line_number > 0 and silence < quiet_after { :live } else { :quiet }
  if silence >= quiet_after { workout.judge_so_far() }
  if silence >= max(workout.rest, quiet_after + time_to_see) { workout.end_set() }
}

pub fn Feed.report_failure(edit self, reason: Str) { @status = :unreadable(reason) }

fn Feed.read_line(edit self, bytes: [u8], edit workout: Workout) {
  @line_number += 1
  line = log_line.parse(bytes) catch problem {
    is_header = @line_number == 1 and problem is :not_a_reading and log_line.may_be_header(bytes)
    if not is_header {
      @bad_line_count += 1
      @last_bad_line = BadLine { number: @line_number, problem }
    }

    match problem {
      :not_a_reading | :bad_time | :bad_height => if edit @sensor is some(filters) {
        filters.add_unreadable(log_line.time_of(bytes))
      }
      // Somebody else is probably lifting, so the last lifter mustn't be given the sets.
      :bad_name => workout.bring_up(roster.unnamed)
      :bad_load => {}
    }

    return
  }

  @apply(line, edit workout)
}

fn Feed.apply(edit self, line: Line, edit workout: Workout) {
  match line {
    :reading(reading) => @add_reading(reading, edit workout)
    :next_set(kind, load) => workout.announce(Plan { kind, load })
    :lifter(name) => workout.bring_up_named(name)
    :comment => {}
  }
}

fn Feed.add_reading(edit self, reading: Reading, edit workout: Workout) {
  edit filters = @sensor else {
    @sensor = Sensor.new(reading)
    return workout.begin_recording(reading)
  }

  is_lifting = filters.is_clock_behind() and workout.is_lifting()
  filters.add(reading, is_lifting, event => match event {
    :good(good, ends_dropout) => workout.add_reading(good, ends_dropout)
    :new_recording(first) => workout.begin_recording(first)
    :glitch => @glitch_count += 1
  })
}
