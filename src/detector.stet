// Finds repetitions in a stream of readings, in three steps.
//
// 1. A *stroke* is the bar rising without a stop (strokes.stet).
// 2. An *ascent* is one stroke, or several with only a crawl or a pause between them. A stroke
//    under 10 cm isn't joined across a pause unless the bar was stuck (lowering.stet), which takes
//    care of unracking, steps and grip adjustments.
// 3. An ascent is a repetition if it covers the required range, and the bar has come down by that
//    range since the repetition before. If a dropout hid an end, the rest has to cover the range.
import ./dropouts { Dropout }
import ./lowering
import ./motion { Height, Reading, Rep, Rise }
import ./strokes
import ./turn { Turn }

// Steps and grip adjustments are shorter than this.
const fidget_mm = 100
const highest_unrack_mm = 150
const quickest_walk_out_ms = 2000

// Strokes aren't joined into an ascent that would last longer than this.
const longest_ascent_ms = 20_000

// The required range of motion, in millimeters.
pub type Range = Int where fidget_mm <= it <= 10_000

pub type Finding =
  | counted(Rep)
  | extended(Rep)  // The latest repetition went further, and this is all of it.

// How a stroke relates to the ascent before it.
type Link = resumes | fidgets | starts_again

type Ascent {
  whole: Rise,
  // The part of it that was seen, once that has covered the range.
  timed: Rise?,
  top: Height?,
  // What `Detector.peak` was when this ascent began.
  peak_before: Reading?,
  is_counted: Bool = false,
}

pub type Detector {
  pub readonly range: Range,
  finder: strokes.Finder,
  lowerings: lowering.Watcher,
  turn: Turn = Turn.first(),
  ascent: Ascent? = none,
  // Those that are recent enough to be in a lift that's still to be measured.
  dropouts: List<Dropout> = [],
  // The highest reading since the end of the last repetition.
  highest: Reading,
  // What `highest` was before the stroke that's under way. It's none until there has been a
  // repetition.
  peak: Reading? = none,
  // Every reading that was given, and every repetition that was reported, as it was last extended.
  pub readonly seen: ProofOnly<List<Reading>>,
  pub readonly reps: ProofOnly<List<Rep>> = proof_only([]),
}
  // A movement short of the required range never counts.
  claim every rep in @reps {
    @seen.has(rep.timed.start)
      and @seen.has(rep.timed.end)
      and rep.timed.end.height - rep.timed.start.height >= @range
  }

  // Nothing outside a lift is timed with it.
  claim every rep in @reps { is_part_of(rep.timed, rep.whole) }

  // A pause never makes two: between one repetition and the next, the bar came down by the range.
  claim every i in 1..@reps.size {
    was_lowered(@seen, @reps[i - 1].whole, @reps[i].whole.start, @range)
  }

  // An ascent that was seen to cover the range is counted, unless the bar hasn't come down since
  // the last.
  claim if @ascent is some(ascent) and ascent.timed is not none {
    @reps.last() == ascent.rep()
      or (ascent.peak_before is some(peak) and peak.height - ascent.whole.start.height < @range)
  }

  // The rest are what the proofs need.
  claim @finder.is_within(@seen) and @finder.heeds_standstills() and @seen.has(@highest)
  claim every gap in @dropouts { @seen.has(gap.from) and @seen.has(gap.to) }
  claim if @ascent is some(ascent) and ascent.timed is some(part) {
    is_part_of(part, ascent.whole)
      and @seen.has(part.start)
      and @seen.has(part.end)
      and part.end.height - part.start.height >= @range
  }

  claim if @reps.last() is some(rep) { rep.whole.end.time <= @highest.time }
  claim is_peak_since(@peak, @reps, @finder.earliest_start(), @seen)
  claim if @ascent is some(ascent) {
    @seen.has(ascent.whole.start)
      and ascent.whole.end.time <= @finder.earliest_start().time
      and if ascent.is_counted {
        ascent.timed is not none and @reps.last() == ascent.rep()
      } else {
        is_peak_since(ascent.peak_before, @reps, ascent.whole.start, @seen)
      }
  }

spec fn is_part_of(part: Rise, whole: Rise) -> Bool {
  whole.start.time <= part.start.time and part.end.time <= whole.end.time
}

pub spec fn was_lowered(seen: [Reading], lift: Rise, bottom: Reading, range: Int) -> Bool {
  any top in seen {
    lift.end.time <= top.time <= bottom.time and top.height - bottom.height >= range
  }
}

spec fn is_peak_since(peak: Reading?, reps: [Rep], until: Reading, seen: [Reading]) -> Bool {
  top = peak else return reps.size == 0
  reps.size > 0 and seen.has(top) and reps[reps.size - 1].whole.end.time <= top.time <= until.time
}

// Whether `finding` tells a caller exactly how the repetitions changed.
spec fn reports(finding: Finding?, before: [Rep], after: [Rep]) -> Bool {
  change = finding else return after == before
  match change {
    :counted(rep) => after == before + [rep]
    :extended(rep) => is_remeasured(before, rep, after)
  }
}

// Only the last repetition changes, and it's the same lift: it starts where it did, and goes on
// for longer.
spec fn is_remeasured(before: [Rep], rep: Rep, after: [Rep]) -> Bool {
  last = before.last() else return false
  rep.whole.start == last.whole.start
    and rep.whole.end.time > last.whole.end.time
    and rep.top == last.top
    and after == before[..before.size - 1] + [rep]
}

// A walk-out or a grip adjustment isn't timed. A lift only reaches back across a standstill if it
// has 10 cm on each side of it, or if it stood midway up the last lowering and went 4.5 cm further.
spec fn leaves_out_fidgets(before: Detector, after: Detector) -> Bool {
  lift = after.ascent?.whole else return true
  stood_at = before.finder.stood_at
  if lift.start.time >= stood_at or before.ascent?.whole == lift { return true }

  paused = before.ascent?.whole else return false
  (below, above) = (paused.end.height - paused.start.height, lift.end.height - paused.end.height)
  lift.start == paused.start
    and if paused.end.time < stood_at {
      (below >= 100 and above >= 100)
        or (before.lowerings.is_midway(paused.end.height) and above >= 45)
    }
}

// Whether `stroke` is the rest of a lift that crawled, stuck or paused, within the limits that
// README.md and NOTES.md give.
spec fn goes_on(paused: Rise, stroke: Rise, detector: Detector) -> Bool {
  below = paused.end.height - paused.start.height
  above = stroke.end.height - paused.end.height
  sag = paused.end.height - stroke.start.height
  has_crawled = stroke.start == paused.end
  has_stuck = detector.lowerings.is_stuck_midway(paused, stroke.start) and above >= 45
  was_unrack = below < min(150, detector.range / 2) and stroke.start.time - paused.end.time >= 2000
  has_paused = below >= 100 and above >= 100 and above + sag >= 100 and not was_unrack
  sag < 100
    and 2 * sag < below
    and stroke.end.time - paused.start.time <= 20_000
    and (has_crawled or has_stuck or has_paused)
}

// Whether a lift that's too high to be an unrack is still held when `stroke` comes, and that isn't
// a lift by itself.
spec fn is_still_up(paused: Rise, stroke: Rise, range: Int) -> Bool {
  below = paused.end.height - paused.start.height
  sag = paused.end.height - stroke.start.height
  below >= 150
    and sag < 100
    and 2 * sag < below
    and stroke.end.time - paused.start.time <= 20_000
    and stroke.end.height - stroke.start.height < range
}

// Once the last lifter's repetition is back at the top and has stopped, the next rise isn't theirs.
spec fn is_left_behind(paused: Ascent, stroke: Rise, detector: Detector) -> Bool {
  paused.is_counted
    and detector.turn.lockout is none
    and detector.lowerings.is_back_at_top(paused.whole)
    and stroke.start != paused.whole.end
}

// Whatever is reported is the ascent that those rules are about.
spec fn is_ascent(finding: Finding?, detector: Detector) -> Bool {
  if finding is some(:counted(rep) | :extended(rep)) { detector.ascent?.whole == rep.whole }
}

pub fn Detector.new(range: Range, first: Reading) -> Detector {
  claim result.range == range and result.latest() == first
  claim result.seen == [first] and result.reps.size == 0

  Detector {
    range,
    finder: strokes.Finder.new(first),
    lowerings: lowering.Watcher.new(first, unrack_limit_mm(range)),
    highest: first,
    seen: proof_only([first]),
  }
}

pub fn Detector.latest(self) -> Reading { @finder.latest }

// Where the lift that may be under way began. Between lifts, it's a recent reading.
pub fn Detector.lift_start(self) -> Reading {
  next = @finder.earliest_start()
  Ascent { whole: paused, is_counted, .. } = @ascent else return next
  if is_too_long(paused, next) or not is_held(paused, next) { return next }

  is_unfinished = next == paused.end
    or @lowerings.was_stuck(paused, next)
    or (not is_counted and paused.distance() >= fidget_mm)
  if is_unfinished { paused.start } else { next }
}

pub fn Detector.is_lifting(self) -> Bool {
  @latest().height - @lift_start().height >= strokes.shortest_mm
}

pub fn Detector.add(edit self, reading: Reading, ends_dropout: Bool = false) -> Finding? {
  require reading.time > @latest().time
  claim @range == old @range and @latest() == reading and @seen == old @seen + [reading]
  claim reports(result, old @reps, @reps)
  claim leaves_out_fidgets(old self, self) and is_ascent(result, self)

  @seen = proof_only(@seen + [reading])
  @highest = higher(@highest, reading)
  if ends_dropout {
    oldest = @finder.earliest_start().time - longest_ascent_ms
    @dropouts.retain(gap => gap.from.time >= oldest)
    @dropouts.push(Dropout { from: @finder.latest, to: reading })
  }

  var finder = copy @finder
  stroke = finder.add(reading)
  finding = @advance(finder, stroke)

  // This comes last, so that a stroke is judged by the lowering before it and not the one after.
  @lowerings.add(reading, @turn)
  finding
}

// Call it when the readings stop, so that a repetition needn't wait for more. If they go on after
// all, the lift is measured as if they had never stopped.
pub fn Detector.judge_so_far(edit self) -> Finding? {
  claim @range == old @range and @latest() == old @latest() and @seen == old @seen
  claim reports(result, old @reps, @reps)
  claim leaves_out_fidgets(old self, self) and is_ascent(result, self)

  var finder = copy @finder
  stroke = try finder.report_so_far()
  ascent = try @ascent_with(stroke)

  // Anything less is left to be judged whole, since a part of it could pass for a fidget.
  if ascent.is_counted or ascent.is_repetition(@range) { @advance(finder, stroke) } else { none }
}

// Call it when the lifter changes. A lift that's still under way is followed to its end.
pub fn Detector.hand_over(edit self) {
  claim @range == old @range and @latest() == old @latest() and @seen == old @seen
  claim @reps == old @reps and @turn.lockout is none

  @turn.hand_over(@latest().time)
}

// Moves on to the finder's next state, with the stroke that it found on the way there.
fn Detector.advance(edit self, finder: strokes.Finder, found: Rise?) -> Finding? {
  proved require finder.is_within(@seen) and strokes.is_step(@finder, found, finder, @seen)
  proved require finder.heeds_standstills()
  claim @range == old @range and @latest() == finder.latest and @seen == old @seen
  claim reports(result, old @reps, @reps)
  claim leaves_out_fidgets(old self, self) and is_ascent(result, self)

  // A lift that crawls or sticks is timed from where it began, with all the time that it lost.
  claim if found is some(stroke)
      and old @ascent is some(paused)
      and not is_left_behind(paused, stroke, old self)
      and goes_on(paused.whole, stroke, old self) {
    @ascent is some(joined)
      and joined.whole.start == paused.whole.start
      and joined.whole.end == stroke.end
  }

  // Nor does a short rise make it lose what it has done so far.
  claim if found is some(stroke)
      and old @ascent is some(paused)
      and not is_left_behind(paused, stroke, old self)
      and is_still_up(paused.whole, stroke, @range) {
    @ascent is some(kept) and kept.whole.start == paused.whole.start
  }

  // With no dropout in it, all of an ascent is timed once it covers the range.
  claim if @ascent is some(ascent)
      and (old @ascent)?.whole != ascent.whole
      and ascent.whole.end.height - ascent.whole.start.height >= @range
      and not @dropouts.any(gap => gap.is_during(ascent.whole)) {
    ascent.timed == ascent.whole
  }

  // The next lifter can't make a finished repetition slower.
  claim if found is some(stroke)
      and old @ascent is some(paused)
      and is_left_behind(paused, stroke, old self) {
    result is not some(:extended(_))
  }

  // A repetition is only left behind by a change of lifter, and is never taken over again.
  claim (@turn.lockout is none) == (old @turn.lockout is none and result is not some(:counted(_)))

  var finding: Finding? = none
  if found is some(stroke) and @ascent_with(stroke) is some(joined) {
    var ascent = joined
    if ascent.rep() is some(rep) {
      if ascent.is_counted {
        finding = :extended(rep)
        @reps = proof_only(@reps[..@reps.size - 1] + [rep])
        @turn.extend_rep(stroke.end)
      } else if ascent.is_repetition(@range) {
        finding = :counted(rep)
        @reps = proof_only(@reps + [rep])
        @turn.count_rep(stroke.end)
        ascent.is_counted = true
      }
    }

    if ascent.is_counted {
      (@peak, @highest) = (stroke.end, higher(stroke.end, finder.latest))
    }

    @ascent = ascent
  }

  @finder = finder
  if @peak is not none and @highest.time <= finder.earliest_start().time { @peak = @highest }
  finding
}

// Returns the ascent that a stroke belongs to, or none if it's to be ignored.
fn Detector.ascent_with(self, stroke: Rise) -> Ascent? {
  top = @lowerings.top_for(stroke.start, @turn)
  fresh = Ascent { whole: stroke, timed: @part_to_time(stroke), top, peak_before: @peak }
  paused = @ascent else return fresh

  // After a finished repetition, a rise that doesn't run straight on from it is the next lifter's.
  is_finished =
    paused.is_counted and not @turn.owns_last_rep() and @lowerings.has_reached_top(paused.whole)
  if is_finished and stroke.start != paused.whole.end { return fresh }

  match @link(paused.whole, stroke) {
    :resumes => {
      whole = Rise { start: paused.whole.start, end: stroke.end }
      Ascent { ..paused, whole, timed: @part_to_time(whole) else paused.timed }
    }
    :fidgets => none
    :starts_again => fresh
  }
}

fn Detector.part_to_time(self, whole: Rise) -> Rise? {
  part = try dropouts.seen_part(whole, @dropouts)
  if part.distance() >= @range { part } else { none }
}

fn Detector.link(self, paused: Rise, stroke: Rise) -> Link {
  if is_too_long(paused, stroke.end) or not is_held(paused, stroke.start) { return :starts_again }

  // The bar only slowed to a crawl, so there was no pause.
  if stroke.start == paused.end { return :resumes }

  gain = stroke.end.height - paused.end.height
  if @lowerings.was_stuck(paused, stroke.start) {
    return if gain >= lowering.margin_mm { :resumes } else { :fidgets }
  }

  // A press goes on up from where the unrack ended, so only the wait tells those apart.
  was_unrack = paused.distance() < unrack_limit_mm(@range)
    and stroke.start.time - paused.end.time >= quickest_walk_out_ms
  if was_unrack or paused.distance() < fidget_mm { return :starts_again }
  if min(gain, stroke.distance()) >= fidget_mm { return :resumes }

  // A rise that mostly makes up a sag is ignored too, unless it's enough for a lift by itself.
  if stroke.distance() >= @range { :starts_again } else { :fidgets }
}

// The bar may sag a little in a pause. If it fell most of the way back, as after a bounce on the
// floor, what follows is a new attempt.
fn is_held(paused: Rise, now: Reading) -> Bool {
  sag = paused.end.height - now.height
  sag < fidget_mm and 2 * sag < paused.distance()
}

fn is_too_long(paused: Rise, now: Reading) -> Bool {
  now.time - paused.start.time > longest_ascent_ms
}

fn unrack_limit_mm(range: Range) -> Int { min(highest_unrack_mm, range / 2) }

fn Ascent.rep(self) -> Rep? { Rep { whole: @whole, timed: try @timed, top: @top } }

fn Ascent.is_repetition(self, range: Range) -> Bool {
  if @timed is none { return false }
  peak = @peak_before else return true
  peak.height - @whole.start.height >= range
}

fn higher(a: Reading, b: Reading) -> Reading {
  if b.height > a.height { b } else { a }
}
