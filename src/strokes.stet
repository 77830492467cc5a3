// Finds *strokes*, which are the bar rising without a stop, in a stream of readings.
//
// Most strokes are just a *push*, at 0.05 m/s or more. Anything slower is a *crawl*, which takes
// longer to tell from noise, and so is followed separately. That way a push is reported as soon as
// it ends, and is timed between two sharp ends unless the bar really crawled.
//
// A stroke ends with its push. If the bar crawls on, the next begins at that very reading.
import ./motion { Reading, Rise, Time }

// The bar keeps a pace if it rises 1 mm in `ms_per_mm`, and has lost it after `stall_ms` of less.
table Pace | ms_per_mm: Int | stall_ms: Int {
  push     | 20             | 250
  crawl    | 50             | 400
}

// Anything shorter may be noise, or the slow moment at either end of an ordinary lift.
pub const shortest_mm = 20

// However the bar rose before, and however far apart the readings are, this long without rising is
// a standstill. A crawl's `stall_ms` can begin late, after a push that tails off.
const sure_standstill_ms = 800

// Where a rise that's under way began, and the furthest that it has got.
data Run { low: Reading, high: Reading }

pub type Finder {
  pub readonly latest: Reading,
  push: Run,
  // This is only brought up to date between pushes.
  crawl: Run,
  // Whether the crawl began at the end of a push.
  is_after_push: Bool = false,
  // The end of the last stroke that was reported early, by `report_so_far`.
  reported: Reading,
  // When a reading was last higher than the one before it.
  risen_at: ProofOnly<Time>,
  // When the bar had last gone for `sure_standstill_ms` without that.
  pub readonly stood_at: ProofOnly<Time> = proof_only(0),
}
  claim @crawl.low.time <= @crawl.high.time <= @push.low.time <= @push.high.time <= @latest.time
  claim @reported.time <= @latest.time

// Whether every reading that the finder holds is one of `seen`.
pub spec fn Finder.is_within(self, seen: [Reading]) -> Bool {
  seen.has(@latest) and seen.has(@reported) and @push.is_within(seen) and @crawl.is_within(seen)
}

spec fn Run.is_within(self, seen: [Reading]) -> Bool { seen.has(@low) and seen.has(@high) }

// No stroke that's still to be reported reaches back across a standstill. The rest says why: once
// the bar stops rising, a push gets no further, and a crawl is only credited for a little longer.
pub spec fn Finder.heeds_standstills(self) -> Bool {
  (push, crawl, latest) = (@push, @crawl, @latest)
  is_pushing = push != Run.at(latest)
  is_idle = not is_pushing and crawl == Run.at(latest) and not @is_after_push
  @stood_at <= crawl.low.time
    and @risen_at <= latest.time
    and (is_idle or crawl.high.time <= @risen_at + sure_standstill_ms - Pace.crawl.stall_ms)
    and if is_pushing {
      not push.has_stalled(latest, :push)
        and push.high.time <= @risen_at
        and not is_ahead(Reading { ..latest, time: @risen_at }, push.high, :push)
    } else {
      not is_ahead(latest, crawl.high, :crawl)
    }
}

// Strokes run between readings, and are found in order without overlapping.
pub spec fn is_step(before: Finder, found: Rise?, after: Finder, seen: [Reading]) -> Bool {
  (from, until) = (before.earliest_start().time, after.earliest_start().time)
  stroke = found else return from <= until
  seen.has(stroke.start)
    and seen.has(stroke.end)
    and from <= stroke.start.time
    and stroke.end.time <= until
}

pub fn Finder.new(first: Reading) -> Finder {
  claim result.heeds_standstills()

  Finder {
    latest: first,
    push: Run.at(first),
    crawl: Run.at(first),
    reported: first,
    risen_at: proof_only(first.time),
  }
}

// No stroke that's still to be reported begins before this.
pub fn Finder.earliest_start(self) -> Reading {
  if @reported.time > @crawl.low.time { @reported } else { @crawl.low }
}

pub fn Finder.add(edit self, reading: Reading) -> Rise? {
  require reading.time > @latest.time
  claim if (old self).heeds_standstills() { @heeds_standstills() }

  // Every standstill of 0.8 s is noticed.
  claim @risen_at == if reading.height > old @latest.height { reading.time } else { old @risen_at }
  claim @stood_at == if reading.time - @risen_at >= 800 { reading.time } else { old @stood_at }

  @risen_at = proof_only(if reading.height > @latest.height { reading.time } else { @risen_at })
  @stood_at = proof_only(
    if reading.time - @risen_at >= sure_standstill_ms { reading.time } else { @stood_at }
  )
  @latest = reading
  @push.reach(reading, :push)
  has_ended = @push.has_stalled(reading, :push) or not is_ahead(reading, @push.low, :push)
  if not has_ended { return none }

  pushed = @end_push()
  @crawl.reach(reading, :crawl)

  // A push tends to end on a reading that noise made high, so a crawl may begin by falling behind.
  may_lag = @is_after_push and @crawl.rise() is none
  has_stopped =
    @crawl.has_stalled(reading, :crawl) or not (may_lag or is_ahead(reading, @crawl.low, :crawl))
  crawled = if has_stopped { @end_crawl() } else { none }
  @unreported(try (pushed else crawled))
}

// Reports the stroke that's under way as far as it has got. The stroke isn't ended, since the
// logger may only be keeping its readings back. Whatever it adds is reported later, however short.
pub fn Finder.report_so_far(edit self) -> Rise? {
  claim if (old self).heeds_standstills() { @heeds_standstills() }

  // Until one of these is true, later readings could move the stroke's start.
  if @push.rise() is none and not @has_crawled() { return none }

  var ended = copy self
  pushed = ended.end_push()
  crawled = ended.end_crawl()
  stroke = try @unreported(try (pushed else crawled))
  @reported = stroke.end
  stroke
}

fn Finder.unreported(self, stroke: Rise) -> Rise? {
  if stroke.start.time >= @reported.time { return stroke }
  if stroke.end.time <= @reported.time or stroke.end.height <= @reported.height { return none }
  Rise { start: @reported, end: stroke.end }
}

fn Finder.end_push(edit self) -> Rise? {
  start = if @has_crawled() { @crawl.low } else { @push.low }
  run = replace(edit @push, Run.at(@latest))
  push = run.rise() else {
    @crawl.reach(run.high, :crawl)
    return none
  }

  (@crawl, @is_after_push) = (Run.at(push.end), true)
  Rise { start, end: push.end }
}

// Whether a crawl led up to the push that's under way. One that links two pushes counts however
// short it is, since it can't be an end of the lift.
fn Finder.has_crawled(self) -> Bool {
  max(@crawl.high.height, @push.low.height) - @crawl.low.height >= shortest_mm
    or (@is_after_push and is_ahead(@push.low, @crawl.low, :crawl))
}

fn Finder.end_crawl(edit self) -> Rise? {
  proved require @push.low == @latest

  @is_after_push = false
  replace(edit @crawl, Run.at(@latest)).rise()
}

fn Run.at(reading: Reading) -> Run { Run { low: reading, high: reading } }

fn Run.reach(edit self, reading: Reading, pace: Pace) {
  if is_ahead(reading, @high, pace) { @high = reading }
}

fn Run.has_stalled(self, now: Reading, pace: Pace) -> Bool {
  now.time - @high.time >= pace.stall_ms
}

fn Run.rise(self) -> Rise? {
  if @high.height - @low.height < shortest_mm { return none }
  Rise { start: @low, end: @high }
}

// Whether the bar is higher than it would be if it had only kept the pace since `earlier`. A bar at
// rest falls ever further behind, so a run has clear ends however noisy the rest is.
fn is_ahead(reading: Reading, earlier: Reading, pace: Pace) -> Bool {
  (reading.height - earlier.height) * pace.ms_per_mm > reading.time - earlier.time
}
