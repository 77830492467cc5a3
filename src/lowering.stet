// Follows the bar's last *lowering*, which tells the detector two things about the lift after it:
//
// - Whether the bar has stuck, as opposed to being unracked or regripped. Each is a standstill with
//   a short rise beside it, but only a lift goes back up through heights that the bar has just come
//   down.
// - Its *top end*, which it should come back up to. A repetition that ends well below is short.
import ./motion { Height, Reading, Rise, Time }
import ./strokes
import ./turn { Turn }

// A lift's ends vary a little from one repetition to the next.
pub const margin_mm = 45

// A bar that stands still for longer has been put down, and its next rise may be an unrack.
const longest_stop_ms = 10_000

data Lowering { top: Height, began_at: Time, bottom: Reading }

pub type Watcher {
  // A lowering is a stroke upside down, so this is given each reading with its height negated.
  drops: strokes.Finder,
  // A shorter drop may be the bar going into the rack, or coming back from a bounce.
  shortest_mm: Int,
  last: Lowering? = none,
}

pub fn Watcher.new(first: Reading, shortest_mm: Int) -> Watcher {
  Watcher { drops: strokes.Finder.new(flip(first)), shortest_mm }
}

pub fn Watcher.add(edit self, reading: Reading, turn: Turn) {
  if @drops.add(flip(reading)) is some(drop) { @note(drop, turn) }
}

fn Watcher.note(edit self, drop: Rise, turn: Turn) {
  (start, end) = (flip(drop.start), flip(drop.end))
  if edit @last is some(last) and last.bottom == start {
    last.bottom = end
  } else if drop.distance() >= @shortest_mm {
    @last = Lowering { top: turn.top_before(start), began_at: start.time, bottom: end }
  }
}

// The top end of a lift that left the bottom at `start`, if its lifter had just lowered the bar.
pub fn Watcher.top_for(self, start: Reading, turn: Turn) -> Height? {
  // A quick bounce can be over before the drop that caused it is reported.
  var ended = copy self
  if ended.drops.report_so_far() is some(drop) and drop.end.time <= start.time {
    ended.note(drop, turn)
  }

  last = try ended.last
  is_recent = start.time - last.bottom.time <= longest_stop_ms
  if is_recent and turn.owns_lowering(last.began_at) { last.top } else { none }
}

// Whether `height` is one that the last lowering came down through, at least 4.5 cm from both ends.
pub spec fn Watcher.is_midway(self, height: Int) -> Bool {
  @last is some(last) and height - last.bottom.height >= 45 and last.top - height >= 45
}

// The same, for a bar that stood no more than 10 s at the bottom and no more than 10 s there.
pub spec fn Watcher.is_stuck_midway(self, paused: Rise, resumed: Reading) -> Bool {
  @is_midway(paused.end.height)
    and @last is some(last)
    and paused.start.time - last.bottom.time <= 10_000
    and resumed.time - paused.end.time <= 10_000
}

// Whether the bar was stuck from the end of `paused` until it went on at `resumed`.
pub fn Watcher.was_stuck(self, paused: Rise, resumed: Reading) -> Bool {
  last = @last else return false
  last.bottom.height + margin_mm <= paused.end.height <= last.top - margin_mm
    and paused.start.time - last.bottom.time <= longest_stop_ms
    and resumed.time - paused.end.time <= longest_stop_ms
}

// Whether `lift` came back up to within 4.5 cm of the top of the lowering just before it.
pub fn Watcher.has_reached_top(self, lift: Rise) -> Bool {
  claim result == @is_back_at_top(lift)

  last = @last else return false
  lift.end.height > last.top - margin_mm and lift.start.time - last.bottom.time <= longest_stop_ms
}

pub spec fn Watcher.is_back_at_top(self, lift: Rise) -> Bool {
  @last is some(last)
    and last.top - lift.end.height < 45
    and lift.start.time - last.bottom.time <= 10_000
}

fn flip(reading: Reading) -> Reading { Reading { ..reading, height: -reading.height } }
