// Keeps a sensor's faults away from the detector. One wild reading would look like a very fast
// repetition, and every real one after it would seem slow.
import ./motion { Reading }

// Even a bar that's dropped from overhead stays under 10 m/s.
const fastest_mm_per_ms = 10
const noise_mm = 50

// Readings that disagree with the old ones for this long aren't a glitch. The logger was restarted,
// or the sensor was zeroed somewhere else.
const longest_glitch_ms = 1000

pub type Verdict = good | glitch | repeated_time | new_recording

pub type Filter {
  pub readonly last_good: Reading,
  // The first reading of the glitch that's under way.
  stray: Reading? = none,
}

pub fn Filter.new(first: Reading) -> Filter { Filter { last_good: first } }

pub fn Filter.judge(edit self, reading: Reading) -> Verdict {
  if reading.time == @last_good.time { return :repeated_time }
  if @is_believable(reading) {
    self = Filter.new(reading)
    return :good
  }

  stray = @stray else reading
  if (reading.time - stray.time).abs() >= longest_glitch_ms {
    self = Filter.new(reading)
    return :new_recording
  }

  @stray = stray
  :glitch
}

fn Filter.is_believable(self, reading: Reading) -> Bool {
  elapsed = reading.time - @last_good.time
  moved = (reading.height - @last_good.height).abs()
  if elapsed <= 0 or moved > noise_mm + fastest_mm_per_ms * elapsed { return false }

  // Any height is in reach after long enough, so a jump lasts until the readings come back from it.
  stray = @stray else return true
  stray.time < @last_good.time or moved < (reading.height - stray.height).abs()
}
