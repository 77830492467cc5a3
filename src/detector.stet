// Finds repetitions in a stream of readings, in three steps.
//
// 1. A *stroke* is the bar rising without a stop. Those under 10 cm are ignored, which takes care
//    of unracking, steps, grip adjustments and noise.
// 2. An *ascent* is one stroke, or several with only a pause between them.
// 3. An ascent is a repetition if it covers the required range, and the bar has come down by that
//    range since the repetition before.
import ./motion { Reading, Rise }

// A bar that rises more slowly than 1 mm in this many milliseconds (0.05 m/s) is standing still.
const slowest_ms_per_mm = 20

// A stroke is over once the bar has made no progress for this long.
const stall_ms = 250

const shortest_stroke_mm = 100
const highest_unrack_mm = 150
const quickest_walk_out_ms = 2000

// Strokes aren't joined into an ascent that would last longer than this.
const longest_ascent_ms = 20_000

// The required range of motion, in millimeters.
pub type Range = Int where shortest_stroke_mm <= it <= 10_000

pub type Finding =
  | counted(Rise)
  | extended(Rise)  // The latest repetition went on after a pause, and this is all of it.

type Ascent {
  rise: Rise,
  // What `Detector.peak` was when this ascent began.
  peak_before: Reading?,
  is_counted: Bool = false,
}

pub type Detector {
  pub readonly range: Range,
  // Where the stroke that's under way began, and the furthest that it has got.
  low: Reading,
  high: Reading,
  pub readonly latest: Reading,
  ascent: Ascent? = none,
  // The highest reading between the end of the last repetition and `low`. It's none until there
  // has been a repetition.
  peak: Reading? = none,
  // Every reading that was given, and every repetition that was reported, as it was last extended.
  seen: ProofOnly<List<Reading>>,
  reps: ProofOnly<List<Rise>> = proof_only([]),
}
  // A movement short of the required range never counts.
  claim every rep in @reps {
    @seen.has(rep.start) and @seen.has(rep.end) and rep.end.height - rep.start.height >= @range
  }

  // A pause never makes two: between one repetition and the next, the bar came down by the range.
  claim every i in 1..@reps.size { was_lowered(@seen, @reps[i - 1], @reps[i].start, @range) }

  // The rest are what the proofs of those two need.
  claim @seen.has(@low) and @seen.has(@high) and @seen.has(@latest)
  claim @low.time <= @high.time <= @latest.time
  claim is_peak_since(@peak, @reps, @low, @seen)
  claim if @ascent is some(ascent) {
    @seen.has(ascent.rise.start)
      and ascent.rise.end.time <= @low.time
      and if ascent.is_counted {
        @reps.last() == ascent.rise
      } else {
        is_peak_since(ascent.peak_before, @reps, ascent.rise.start, @seen)
      }
  }

spec fn was_lowered(seen: [Reading], rep: Rise, bottom: Reading, range: Int) -> Bool {
  any top in seen {
    rep.end.time <= top.time <= bottom.time and top.height - bottom.height >= range
  }
}

spec fn is_peak_since(peak: Reading?, reps: [Rise], until: Reading, seen: [Reading]) -> Bool {
  top = peak else return reps.size == 0
  reps.size > 0 and seen.has(top) and reps[reps.size - 1].end.time <= top.time <= until.time
}

// Whether `finding` tells a caller exactly how the repetitions changed.
spec fn reports(finding: Finding?, before: [Rise], after: [Rise]) -> Bool {
  change = finding else return after == before
  match change {
    :counted(rep) => after == before + [rep]
    :extended(rep) => before.size > 0 and after == before[..before.size - 1] + [rep]
  }
}

pub fn Detector.new(range: Range, first: Reading) -> Detector {
  claim result.range == range and result.latest == first
  claim result.seen == [first] and result.reps.size == 0

  Detector { range, low: first, high: first, latest: first, seen: proof_only([first]) }
}

// Height, less what a bar at the slowest speed would have gained. It falls while the bar rests, so
// its minimum is where a stroke begins and its maximum is where it ends, however noisy the rest is.
fn progress(reading: Reading) -> Int { reading.height * slowest_ms_per_mm - reading.time }

pub fn Detector.add(edit self, reading: Reading) -> Finding? {
  require reading.time > @latest.time
  claim @range == old @range and @latest == reading and @seen == old @seen + [reading]
  claim reports(result, old @reps, @reps)

  @latest = reading
  @seen = proof_only(@seen + [reading])
  if progress(reading) > progress(@high) {
    @high = reading
    return none
  }

  has_stalled = reading.time - @high.time >= stall_ms
  if has_stalled or progress(reading) <= progress(@low) { @end_stroke() } else { none }
}

// Ends the stroke that's under way. Call it when the readings stop, so that the last one is judged.
pub fn Detector.end_stroke(edit self) -> Finding? {
  claim @range == old @range and @latest == old @latest and @seen == old @seen
  claim reports(result, old @reps, @reps)

  var finding: Finding? = none
  if @high.height - @low.height >= shortest_stroke_mm {
    var ascent = join(@ascent, Rise { start: @low, end: @high }, @peak, @range)
    if ascent.is_counted {
      finding = :extended(ascent.rise)
      @reps = proof_only(@reps[..@reps.size - 1] + [ascent.rise])
    } else if ascent.is_repetition(@range) {
      finding = :counted(ascent.rise)
      @reps = proof_only(@reps + [ascent.rise])
      ascent.is_counted = true
    }

    if ascent.is_counted { @peak = @high }
    @ascent = ascent
  }

  if @peak is some(peak) { @peak = higher(higher(peak, @high), @latest) }
  (@low, @high) = (@latest, @latest)
  finding
}

// Returns the ascent that a stroke belongs to.
fn join(previous: Ascent?, stroke: Rise, peak: Reading?, range: Range) -> Ascent {
  if previous is some(paused) and resumes(paused.rise, stroke, range) {
    Ascent { ..paused, rise: Rise { start: paused.rise.start, end: stroke.end } }
  } else {
    Ascent { rise: stroke, peak_before: peak }
  }
}

fn resumes(paused: Rise, stroke: Rise, range: Range) -> Bool {
  // The bar may sag a little in a pause. If it fell most of the way back, as after a bounce on the
  // floor, the stroke is a new attempt.
  sag = paused.end.height - stroke.start.height
  was_held = sag < shortest_stroke_mm and 2 * sag < paused.distance()

  // A press goes on up from where the unrack ended, so only the wait tells those apart.
  was_unrack = paused.distance() < min(highest_unrack_mm, range / 2)
    and stroke.start.time - paused.end.time >= quickest_walk_out_ms

  was_held
    and not was_unrack
    and stroke.end.height - paused.end.height >= shortest_stroke_mm
    and stroke.end.time - paused.start.time <= longest_ascent_ms
}

fn Ascent.is_repetition(self, range: Range) -> Bool {
  if @rise.distance() < range { return false }
  peak = @peak_before else return true
  peak.height - @rise.start.height >= range
}

fn higher(a: Reading, b: Reading) -> Reading {
  if b.height > a.height { b } else { a }
}
