// Today's sets, built up from the lines of the log.
import ./detector { Detector, Finding, Range }
import ./glitches
import ./log_line { Kind, Line }
import ./motion { Height, Reading, Rise }
import ./slowdown { Percent }
import ./weight { Weight }

// What's on the bar. The load is none until the coach or the log gives one.
pub data Plan { kind: Kind = :warmup, load: Weight? = none }

pub fn Plan.load_text(self) -> Text {
  if @load is some(load) { "{weight.format(load)} kg" } else { "? kg" }
}

pub data LiftSet { plan: Plan, stop_percent: Percent, reps: List<Rise> } where reps.size > 0

pub fn LiftSet.stop_call(self) -> Size? { slowdown.stop_call(@reps, @stop_percent) }

pub fn LiftSet.best(self) -> Rise { slowdown.running_best(@reps)[@reps.size - 1] }

pub fn LiftSet.last_rep(self) -> Rise { @reps[@reps.size - 1] }

// A run of readings that share a clock and a zero.
type Recording { filter: glitches.Filter, detector: Detector }

pub type Workout {
  pub readonly range: Range,
  // A set ends after this long without a repetition.
  pub readonly rest: Duration,
  pub readonly stop_percent: Percent,
  // Each set begins with this plan, so a load stays until it's changed.
  pub next: Plan = Plan {},
  pub readonly sets: List<LiftSet> = [],
  // Whether the next repetition would join the last set.
  pub readonly is_set_open: Bool = false,
  pub readonly glitch_count: Size = 0,
  recording: Recording? = none,
}
  // No set holds a movement that's short of the required range.
  claim every set in @sets {
    every rep in set.reps { rep.end.height - rep.start.height >= @range }
  }

  claim if @is_set_open { @sets.size > 0 }
  claim if @recording is some(recording) { recording.detector.range == @range }

pub fn Workout.new(range: Range, rest: Duration, stop_percent: Percent) -> Workout {
  Workout { range, rest, stop_percent }
}

pub fn Workout.bar_height(self) -> Height? { @recording?.detector.latest().height }

pub fn Workout.rep_count(self) -> Int { @sets.sum(set => set.reps.size) }

pub fn Workout.apply(edit self, line: Line) {
  match line {
    :reading(reading) => @add_reading(reading)
    :next_set(kind, load) => {
      @end_stroke()
      @end_set()
      @next = Plan { kind, load }
    }
    :comment => {}
  }
}

fn Workout.add_reading(edit self, reading: Reading) {
  edit recording = @recording else return @begin_recording(reading)
  match recording.filter.judge(reading) {
    :good => {
      if recording.detector.add(reading) is some(finding) { @record(finding) }
      @end_set_if_rested(reading)
    }
    :glitch => @glitch_count += 1
    :repeated_time => {}
    :new_recording => @begin_recording(reading)
  }
}

fn Workout.begin_recording(edit self, first: Reading) {
  @end_recording()
  @recording = Recording {
    filter: glitches.Filter.new(first),
    detector: Detector.new(@range, first),
  }
}

// Says that later readings have nothing to do with the ones so far.
pub fn Workout.end_recording(edit self) {
  @end_stroke()
  @end_set()
  @recording = none
}

// Judges the movement that's under way, without waiting for more readings.
pub fn Workout.end_stroke(edit self) {
  edit recording = @recording else return
  if recording.detector.end_stroke() is some(finding) { @record(finding) }
}

fn Workout.record(edit self, finding: Finding) {
  proved require finding is :counted(rise) | :extended(rise) and rise.distance() >= @range

  match finding {
    :counted(rep) => {
      @end_set_if_rested(rep.end)
      if @is_set_open {
        @sets[@sets.size - 1].reps.push(rep)
      } else {
        @sets.push(LiftSet { plan: @next, stop_percent: @stop_percent, reps: [rep] })
        @is_set_open = true
      }
    }
    // Its set may have ended while the bar was stuck.
    :extended(rep) => {
      edit reps = @sets[@sets.size - 1].reps
      reps[reps.size - 1] = rep
    }
  }
}

fn Workout.end_set_if_rested(edit self, now: Reading) {
  if not @is_set_open { return }
  since_ms = now.time - @sets[@sets.size - 1].last_rep().end.time
  if Duration.from_ms(since_ms) >= @rest { @end_set() }
}

pub fn Workout.end_set(edit self) { @is_set_open = false }

// Sets that are over keep the percentage that they were lifted under.
pub fn Workout.set_stop_percent(edit self, percent: Percent) {
  @stop_percent = percent
  if @is_set_open { @sets[@sets.size - 1].stop_percent = percent }
}

pub fn Workout.correct_plan(edit self, set: Size, plan: Plan) {
  require set < @sets.size

  @sets[set].plan = plan
}
