// The sets and whose they are, built up from the readings that sensor.stet has passed as good.
import ./day { Day }
import ./detector { Detector, Finding, Range }
import ./lift_set { LiftSet, Plan }
import ./motion { Height, Reading, Rep, Time }
import ./name { Name }
import ./roster { Roster, Settings, Who }
import ./slowdown

pub type Workout {
  pub readonly range: Range,
  // A set ends if no lift begins for this long after a repetition.
  pub readonly rest: Duration,
  pub readonly roster: Roster,
  // The next set to begin is this lifter's.
  pub readonly up: Who,
  // Everyone's, in the order that they were lifted.
  pub readonly sets: List<LiftSet> = [],
  // Whether the next repetition would join the last set.
  pub readonly is_set_open: Bool = false,
  pub readonly day: Day = Day.new(),
  // That of the recording under way.
  detector: Detector? = none,
  // The detectors of the recordings that have ended.
  ended: ProofOnly<List<Detector>> = proof_only([]),
}
  // Each repetition that was found is in the sets just once, in order and as it was last measured.
  // They hold nothing else.
  claim all_reps(@sets) == found_by(@ended) + found_in(@detector)

  // No set holds a movement that's short of the required range.
  claim every set in @sets {
    every rep in set.reps { rep.timed.end.height - rep.timed.start.height >= @range }
  }

  // Each set belongs to one of the lifters.
  claim @up < @roster.members.size and every set in @sets { set.lifter < @roster.members.size }

  // The set that's under way belongs to whoever is up, and is judged by their percentage as it
  // stands.
  claim if @is_set_open {
    @sets.last() is some(set)
      and set.lifter == @up
      and set.stop_percent == @roster.members[@up].settings.stop_percent
  }

  // No set is dropped, and only the last can gain a repetition or have one measured again.
  claim every method {
    @sets.size >= (old @sets).size
      and every i in 0..(old @sets).size - 1 { @sets[i].reps == (old @sets)[i].reps }
  }

  // A set that's from an earlier day stays so.
  claim every method {
    every i, set in old @sets {
      if set.is_past { @sets[i].is_past }
    }
  }

  // A set that has ended never opens again.
  claim every method {
    if @is_set_open and not old @is_set_open { @sets.size > (old @sets).size }
  }

  claim every used in @ended { used.range == @range }
  claim if @detector is some(current) { current.range == @range }

spec fn all_reps(sets: [LiftSet]) -> [Rep] { sets.flat_map(set => set.reps) }

spec fn found_by(all: [Detector]) -> [Rep] { all.flat_map(used => used.reps) }

spec fn found_in(current: Detector?) -> [Rep] {
  if current is some(used) { used.reps } else { [] }
}

// A pause never makes two of the repetitions that are shown, whether in one set or in two. Before
// each, the bar came down by the range, unless it's the first of a recording.
pub proof fn no_pause_makes_two(workout: Workout) {
  spec shown = all_reps(workout.sets)
  spec all = workout.ended + if workout.detector is some(last) { [last] } else { [] }
  claim every at in 1..shown.size {
    any used in all { may_follow(used, shown[at - 1], shown[at], workout.range) }
  } by {
    follows_in_a_recording(all, at)
  }
}

spec fn may_follow(used: Detector, before: Rep, rep: Rep, range: Int) -> Bool {
  used.reps.first() == rep
    or (used.reps.has(rep)
      and detector.was_lowered(used.seen, before.whole, rep.whole.start, range))
}

proof fn follows_in_a_recording(all: [Detector], at: Int) {
  require 1 <= at < found_by(all).size
  claim any used in all {
    may_follow(used, found_by(all)[at - 1], found_by(all)[at], used.range)
  }

  earlier = all[..all.size - 1]
  if at < found_by(earlier).size { follows_in_a_recording(earlier, at) }
}

// The first lifter is up, if there is one.
pub fn Workout.new(range: Range, rest: Duration, take lifters: Roster) -> Workout {
  Workout { range, rest, up: lifters.after(roster.unnamed), roster: lifters }
}

pub fn Workout.settings_of(self, who: Who) -> Settings { @roster.members[who].settings }

// Those of whoever is up.
pub fn Workout.settings(self) -> Settings { @settings_of(@up) }

pub spec fn Workout.reopens(self, later: Workout) -> Bool {
  not @is_set_open and later.is_set_open and later.sets.size <= @sets.size
}

// Whether the set that's under way has slowed by its lifter's percentage.
pub spec fn Workout.must_stop(self) -> Bool {
  @is_set_open and @sets.last() is some(set) and any at in 0..set.reps.size {
    slowdown.has_slowed(set.timed(), at, @settings_of(set.lifter).stop_percent)
  }
}

pub fn Workout.bar_height(self) -> Height? { @detector?.latest().height }

pub fn Workout.is_lifting(self) -> Bool { @detector is some(current) and current.is_lifting() }

// Where today's sets of whoever is up are, among everyone's sets.
pub fn Workout.todays_places(self) -> List<Size> {
  claim every at in result { at < @sets.size }
  claim result.map(at => @sets[at]) == own_today(@sets, @up, @day)

  var places = List<Size>()
  for at, set in @sets {
    if set.lifter == @up and @day.has(set) { places.push(at) }
  }

  places
}

spec fn own_today(sets: [LiftSet], who: Who, today: Day) -> [LiftSet] {
  sets.filter(set => set.lifter == who).filter(set => today.has(set))
}

pub fn Workout.todays_sets(self) -> List<LiftSet> {
  claim result == own_today(@sets, @up, @day)
  claim every set in result { not set.is_past }

  @todays_places().map(at => @sets[at])
}

// A load in the log ends the set, and is for the next one of whoever is up.
pub fn Workout.announce(edit self, next: Plan) {
  @end_set()
  @change_settings(@up, Settings { ..@settings(), next })
}

// A *recording* is a run of good readings that share a clock and a zero. No lift or set spans two.
pub fn Workout.begin_recording(edit self, first: Reading) {
  @end_recording()
  @day.begin_recording(first.time, edit @sets)
  @detector = Detector.new(@range, first)
}

// It has to be later than the recording's last.
pub fn Workout.add_reading(edit self, reading: Reading, ends_dropout: Bool) {
  @day.set_time(reading.time)
  @detect(reading, ends_dropout)
  if @is_set_open and @is_rest_over() { @is_set_open = false }
}

// The log was emptied or replaced, when its own clock had got to `logged_time`.
pub fn Workout.end_log(edit self, logged_time: Time) {
  @end_recording()
  @day.end_log(logged_time)
}

fn Workout.end_recording(edit self) {
  @end_set()
  if @detector is some(used) { @ended = proof_only(@ended + [used]) }
  @detector = none
}

// Judges the movement that's under way, without waiting for more readings.
pub fn Workout.judge_so_far(edit self) { @detect(none) }

// Gives the detector a reading, or says that there's none, and puts what it finds into the sets.
fn Workout.detect(edit self, reading: Reading?, ends_dropout: Bool = false) {
  claim if found_in(@detector).size > found_in(old @detector).size {
    is_in_right_set(old self, self)
  } else {
    @sets.size == (old @sets).size and @is_set_open == old @is_set_open
  }

  edit current = @detector else return
  finding = if reading is some(next) {
    current.add(next, ends_dropout)
  } else {
    current.judge_so_far()
  }

  match finding else return {
    :counted(rep) => if @is_set_open and not has_rested(@sets, rep.whole.start, @rest) {
      @sets[@sets.size - 1].reps.push(rep)
    } else {
      Settings { next, stop_percent, .. } = @roster.members[@up].settings
      @sets.push(LiftSet { lifter: @up, plan: next, stop_percent, reps: [rep] })
      @is_set_open = true
    }
    // Its set may have ended while the bar was stuck.
    :extended(rep) => {
      edit reps = @sets[@sets.size - 1].reps
      reps[reps.size - 1] = rep
    }
  }
}

// A new repetition joins the set that's under way if it began within the rest, however long it
// took. If not, it begins a set for whoever is up, with their next plan.
spec fn is_in_right_set(before: Workout, after: Workout) -> Bool {
  (some(set), some(rep)) = (after.sets.last(), found_in(after.detector).last()) else return false
  if not after.is_set_open or set.lifter != before.up { return false }
  if before.is_set_open
      and before.sets.last() is some(open)
      and Duration.from_ms(rep.whole.start.time - open.reps[open.reps.size - 1].whole.end.time)
        < before.rest {
    after.sets.size == before.sets.size and set.plan == open.plan and set.reps == open.reps + [rep]
  } else {
    after.sets == before.sets + [set] and set.plan == before.settings().next and set.reps == [rep]
  }
}

// A lift that began in time keeps its set open, however long it takes.
fn Workout.is_rest_over(self) -> Bool {
  @detector is some(current) and has_rested(@sets, current.lift_start(), @rest)
}

fn has_rested(sets: [LiftSet], now: Reading, rest: Duration) -> Bool {
  sets.last() is some(set) and Duration.from_ms(now.time - set.ended_at()) >= rest
}

// A lift that has only just finished hasn't been found yet, and belongs in the set.
pub fn Workout.end_set(edit self) {
  @judge_so_far()
  @is_set_open = false
}

// Sets that are over keep the percentage that they were lifted under.
pub fn Workout.change_settings(edit self, who: Who, settings: Settings) {
  require who < @roster.members.size
  claim @settings_of(who) == settings and @up == old @up

  // Nobody else's settings or sets change.
  claim every other, member in old @roster.members {
    other == who or @roster.members[other] == member
  }

  claim every at, set in old @sets {
    (@is_set_open and at == @sets.size - 1 and set.lifter == who) or @sets[at] == set
  }

  @roster.change(who, settings)
  if @is_set_open and who == @up { @sets[@sets.size - 1].stop_percent = settings.stop_percent }
}

pub fn Workout.enroll(edit self, name: Name) -> Who { @roster.enroll(name) }

pub fn Workout.bring_up_named(edit self, name: Name) { @bring_up(@enroll(name)) }

// Changing lifter ends the set under way.
pub fn Workout.bring_up(edit self, who: Who) {
  require who < @roster.members.size
  claim @up == who and @roster == old @roster
  claim if who == old @up { identical(self, old self) } else { not @is_set_open }

  if who == @up { return }
  @end_set()
  if edit @detector is some(current) { current.hand_over() }
  @up = who
}

pub fn Workout.correct_plan(edit self, set: Size, plan: Plan) {
  require set < @sets.size

  @sets[set].plan = plan
}

// A set that's under way stays open, so its new lifter comes up, and their percentage judges it.
pub fn Workout.correct_lifter(edit self, set: Size, who: Who) {
  require set < @sets.size and who < @roster.members.size
  spec before = (old @sets)[set]
  claim if old @is_set_open and set == (old @sets).size - 1 {
    @up == who
      and @sets[set]
        == LiftSet { ..before, lifter: who, stop_percent: @settings_of(who).stop_percent }
  } else {
    @up == old @up and @sets[set] == LiftSet { ..before, lifter: who }
  }

  // Nothing else changes.
  claim @roster == old @roster
    and @is_set_open == old @is_set_open
    and @sets.size == (old @sets).size
  claim every at, other in old @sets { at == set or @sets[at] == other }

  is_under_way = @is_under_way(set)
  @sets[set].lifter = who
  if is_under_way {
    @up = who
    @sets[set].stop_percent = @roster.members[who].settings.stop_percent
  }
}

pub fn Workout.is_under_way(self, set: Size) -> Bool { @is_set_open and set == @sets.size - 1 }
