// Leaves out a lone reading that's far from both of its neighbors. Such a *spike* can be slow
// enough for a falling bar, so glitches.stet would believe it, but no bar turns around that
// sharply.
import ./motion { Reading, Time }

// Noise may part two neighbors by this much, however close in time they are.
const jitter_mm = 20

// At 4 g, a bar at rest moves 1 mm in the square root of this many milliseconds.
const squared_ms_per_mm = 50

// What one reading showed. `earlier` was held back, and comes before `latest`.
pub data Outcome { earlier: Reading? = none, latest: Reading? = none, is_spike: Bool = false }

pub type Filter {
  last: Reading,
  // Only the next reading can show whether a sudden one was real, so it waits here.
  held: Reading? = none,
}

pub fn Filter.new(first: Reading) -> Filter { Filter { last: first } }

// The time of the reading that's being held back, if there is one.
pub fn Filter.waiting_since(self) -> Time? { @held?.time }

pub fn Filter.add(edit self, reading: Reading) -> Outcome {
  var outcome = Outcome {}
  if @held is some(held) {
    // A line that's logged twice doesn't confirm itself.
    if reading == held { return outcome }

    outcome.is_spike = jump(held, reading) == -jump(@last, held)
    if not outcome.is_spike { (outcome.earlier, @last) = (held, held) }
    @held = none
  }

  if jump(@last, reading) == 0 {
    (outcome.latest, @last) = (reading, reading)
  } else {
    @held = reading
  }

  outcome
}

// 1 for a sudden step up, -1 for a sudden step down, and otherwise 0.
fn jump(from: Reading, to: Reading) -> Int {
  elapsed = i128(to.time - from.time)
  moved = to.height - from.height
  if moved.abs() > jitter_mm + elapsed * elapsed / squared_ms_per_mm { moved.sign() } else { 0 }
}
