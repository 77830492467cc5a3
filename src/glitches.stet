// Keeps a sensor's faults away from the detector. One wild reading would look like a very fast
// repetition, and every real one after it would seem slow.
import ./motion { Reading }

// Even a bar that's dropped from overhead stays under 10 m/s.
const fastest_mm_per_ms = 10

// Noise may put a reading this far beyond where the bar could have got to.
const reach_slack_mm = 50

// No lift leaves the bottom at over 2 m/s.
const fastest_start_mm_per_ms = 2

// Readings that disagree with the old ones for this long aren't a glitch. The logger was restarted,
// or the sensor was zeroed somewhere else.
pub const longest_glitch_ms = 1000

pub type Verdict = good | glitch | repeated_time | new_recording | false_start

// The readings of the glitch that's under way.
data Stray { first: Reading, latest: Reading }

pub type Filter {
  pub readonly last_good: Reading,
  stray: Stray? = none,
  // Readings up to this time may be wrong themselves, with nothing earlier to check them against.
  doubted_until: Int? = none,
}

pub fn Filter.new(first: Reading) -> Filter { Filter { last_good: first } }

pub fn Filter.at_start_of_log(first: Reading) -> Filter {
  Filter { last_good: first, doubted_until: first.time }
}

pub fn Filter.judge(edit self, reading: Reading) -> Verdict {
  if reading.time == @last_good.time { return :repeated_time }

  is_doubted = @doubted_until is some(until) and @last_good.time <= until
  if is_doubted and not is_in_reach(@last_good, reading, fastest_start_mm_per_ms) {
    // It may be this one that begins a dropout, and then the readings will jump back.
    self = Filter { last_good: reading, doubted_until: reading.time + longest_glitch_ms }
    return :false_start
  }

  if @is_believable(reading) {
    (@last_good, @stray) = (reading, none)
    return :good
  }

  first = @stray?.first else reading
  if (reading.time - first.time).abs() >= longest_glitch_ms {
    self = Filter.new(reading)
    return :new_recording
  }

  @stray = Stray { first, latest: reading }
  :glitch
}

fn Filter.is_believable(self, reading: Reading) -> Bool {
  if reading.time <= @last_good.time or not is_in_reach(@last_good, reading) { return false }

  // Any height is in reach after long enough, so a jump lasts until the readings come back from it.
  Stray { first, latest } = @stray else return true
  moved = gap(@last_good, reading)

  // The bar may have moved most of the way to the wrong height meanwhile.
  has_jumped_back = not is_in_reach(latest, reading) and moved < gap(@last_good, first)
  first.time < @last_good.time or moved < gap(first, reading) or has_jumped_back
}

fn is_in_reach(from: Reading, to: Reading, mm_per_ms: Int = fastest_mm_per_ms) -> Bool {
  gap(from, to) <= reach_slack_mm + mm_per_ms * (to.time - from.time).abs()
}

fn gap(a: Reading, b: Reading) -> Int { (a.height - b.height).abs() }
