// Notices when wrong readings or bad lines have hidden the bar. If a lift began or ended meanwhile,
// there's no knowing when, so that time mustn't be taken for lifting.
import ./motion { Reading, Rise, Time }

const longest_ignored_ms = 250

// Noise can carry a lift on by less than this, past where it really began or ended.
const overrun_mm = 20

// The good readings on each side of it.
pub data Dropout { from: Reading, to: Reading } where from.time < to.time

pub type Watcher {
  last_good: Time,
  // The shortest time between two lines, which is as long as the bar usually goes unseen.
  pace_ms: Int? = none,
  // A reading was lost just after the one that had this time.
  lost_after: Time? = none,
}

pub fn Watcher.new(first: Time) -> Watcher { Watcher { last_good: first } }

// `time` is the lost reading's, if it's known. `overtaken` is that of a reading that came before
// it, but hasn't been added yet.
pub fn Watcher.lose(edit self, time: Time?, overtaken: Time?) {
  @lost_after = max(@last_good, overtaken else @last_good)
  if time is some(lost) and lost > @last_good { @note_gap(lost - @last_good) }
}

// Returns whether this good reading ends a dropout.
pub fn Watcher.add(edit self, time: Time) -> Bool {
  gap_ms = time - @last_good
  has_lost = @lost_after is some(after) and after >= @last_good
  @note_gap(gap_ms)
  @last_good = time
  has_lost and @pace_ms is some(pace) and gap_ms - pace > longest_ignored_ms
}

fn Watcher.note_gap(edit self, gap_ms: Int) { @pace_ms = min(gap_ms, @pace_ms else gap_ms) }

pub fn Dropout.is_during(self, lift: Rise) -> Bool {
  lift.start.time <= @from.time and @to.time <= lift.end.time
}

// Leaves off each end of a lift that a dropout hid. One in the middle costs no time, and stays.
pub fn seen_part(lift: Rise, dropouts: [Dropout]) -> Rise? {
  over_start = dropouts.last_where(
    gap => gap.is_during(lift) and gap.from.height - lift.start.height < overrun_mm
  )
  over_end = dropouts.first_where(
    gap => gap.is_during(lift) and lift.end.height - gap.to.height < overrun_mm
  )
  (start, end) = (over_start?.to else lift.start, over_end?.from else lift.end)
  if start.time < end.time and start.height < end.height { Rise { start, end } } else { none }
}
