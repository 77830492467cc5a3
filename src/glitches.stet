// Keeps a sensor's faults away from the detector. One wild reading would look like a very fast
// repetition, and every real one after it would seem slow.
import ./motion { Reading }

// Even a bar that's dropped from overhead stays under 10 m/s.
const fastest_mm_per_ms = 10
const noise_mm = 50

// Readings that disagree with the old ones for this long aren't a glitch. The logger was restarted,
// or the sensor was zeroed somewhere else.
pub const longest_glitch_ms = 1000

pub type Verdict = good | glitch | repeated_time | new_recording

// The readings of the glitch that's under way.
data Stray { first: Reading, latest: Reading }

pub type Filter { pub readonly last_good: Reading, stray: Stray? = none }

pub fn Filter.new(first: Reading) -> Filter { Filter { last_good: first } }

pub fn Filter.judge(edit self, reading: Reading) -> Verdict {
  if reading.time == @last_good.time { return :repeated_time }
  if @is_believable(reading) {
    self = Filter.new(reading)
    return :good
  }

  first = @stray?.first else reading
  if (reading.time - first.time).abs() >= longest_glitch_ms {
    self = Filter.new(reading)
    return :new_recording
  }

  @stray = Stray { first, latest: reading }
  :glitch
}

fn Filter.is_believable(self, reading: Reading) -> Bool {
  if reading.time <= @last_good.time or not is_in_reach(@last_good, reading) { return false }

  // Any height is in reach after long enough, so a jump lasts until the readings come back from it.
  Stray { first, latest } = @stray else return true
  moved = gap(@last_good, reading)

  // The bar may have moved most of the way to the wrong height meanwhile.
  has_jumped_back = not is_in_reach(latest, reading) and moved < gap(@last_good, first)
  first.time < @last_good.time or moved < gap(first, reading) or has_jumped_back
}

fn is_in_reach(from: Reading, to: Reading) -> Bool {
  gap(from, to) <= noise_mm + fastest_mm_per_ms * (to.time - from.time).abs()
}

fn gap(a: Reading, b: Reading) -> Int { (a.height - b.height).abs() }
