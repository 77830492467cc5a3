// Leaves the sensor's faults out of one log's readings. Each reading goes through four filters, in
// this order:
//
// 1. clock.stet moves its time up, if the logger's clock has been set back.
// 2. spikes.stet leaves it out if it's far from both of its neighbors.
// 3. glitches.stet leaves it out if the bar can't have got there, or begins a new recording.
// 4. dropouts.stet hears of the good readings and the lost ones, and says when the bar was hidden.
//
// The first two can keep a reading back until the next shows that it was right, so one line of the
// log may bring no events, or several.
import ./clock { LogClock }
import ./dropouts
import ./glitches
import ./motion { Reading, Time }
import ./spikes

pub type Event =
  | good(Reading, ends_dropout: Bool)
  | new_recording(Reading)  // The clock or the zero was reset, and this is the first reading since.
  | glitch

// It lasts as long as its log. Only `dropouts` starts afresh with each recording.
pub type Sensor {
  clock: LogClock,
  spikes: spikes.Filter,
  glitches: glitches.Filter,
  dropouts: dropouts.Watcher,
}

// A log's first reading begins a recording, with nothing to check it against.
pub fn Sensor.new(first: Reading) -> Sensor {
  Sensor {
    clock: LogClock.new(first),
    spikes: spikes.Filter.new(first),
    glitches: glitches.Filter.at_start_of_log(first),
    dropouts: dropouts.Watcher.new(first.time),
  }
}

// Where the logger's own clock has got to, with no correction.
pub fn Sensor.logged_time(self) -> Time { @clock.last.time }

pub fn Sensor.is_clock_behind(self) -> Bool { @clock.is_behind() }

// `is_lifting` tells a long step of the clock from a restart, so it only matters while the clock is
// behind.
pub fn Sensor.add(edit self, logged: Reading, is_lifting: Bool, report: fn(Event)) {
  outcome = @clock.add(logged, is_lifting)
  if outcome.is_lost { @lose(none) }
  if outcome.earlier is some(earlier) { @check_for_spike(earlier, report) }
  @check_for_spike(outcome.latest, report)
}

// Call it for a bad line that should have been a reading, with its time if that can be read.
pub fn Sensor.add_unreadable(edit self, logged: Time?) {
  @lose(logged.map(time => @clock.corrected_time(time)))
}

fn Sensor.check_for_spike(edit self, reading: Reading, report: fn(Event)) {
  outcome = @spikes.add(reading)
  if outcome.is_spike {
    report(:glitch)
    @lose(none)
  }

  if outcome.earlier is some(earlier) { @check_for_glitch(earlier, report) }
  if outcome.latest is some(latest) { @check_for_glitch(latest, report) }
}

fn Sensor.check_for_glitch(edit self, reading: Reading, report: fn(Event)) {
  match @glitches.judge(reading) {
    :good => report(:good(reading, @dropouts.add(reading.time)))
    :glitch => {
      report(:glitch)

      // One that goes back in time may have been sent again, and so hide nothing.
      if reading.time > @glitches.last_good.time { @lose(reading.time) }
    }
    :repeated_time => {}
    :new_recording => @begin_recording(reading, report)
    :false_start => {
      report(:glitch)
      @begin_recording(reading, report)
    }
  }
}

fn Sensor.begin_recording(edit self, first: Reading, report: fn(Event)) {
  @dropouts = dropouts.Watcher.new(first.time)
  report(:new_recording(first))
}

// Every lost reading comes here, with its time if that's known. It goes straight to the last
// filter, and so can overtake a good one that's still waiting at the second.
fn Sensor.lose(edit self, time: Time?) { @dropouts.lose(time, @spikes.waiting_since()) }
