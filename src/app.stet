// Everything that the screen shows, and what the coach can do to it. There are no ports here.
import ./advice { Advice, Goal, Target }
import ./feed { Feed }
import ./follower { News }
import ./lift_set { Plan }
import ./log_line { Kind }
import ./motion { Speed }
import ./name
import ./plates { Loading, Rack }
import ./roster { Settings, Who }
import ./slowdown { Percent }
import ./weight { Weight }
import ./workout { Workout }

// What a lifter has of their own, and the coach types in.
pub type Setting = next_load | stop_percent | cap | target

// A question names its lifter or its set, because the log may move on while the coach is typing.
pub type Question = setting(Who, Setting) | load_of(Size) | lifter_of(Size) | who_is_up

pub data Prompt { question: Question, typed: Text = "", is_refused: Bool = false }

pub data App {
  workout: Workout,
  // The state is copied for each event, and a rack can be large.
  rack: Frozen<Rack>,
  jump: Weight,
  feed: Feed = Feed.new(),
  // An earlier set that the coach is looking at.
  browsed: Size? = none,
  prompt: Prompt? = none,
}

// A new call is never hidden behind an earlier set.
spec fn shows_new_call(before: App, after: App) -> Bool {
  if after.workout.must_stop() and not before.workout.must_stop() { after.browsed is none }
}

// A new repetition brings the screen back to its set.
pub fn App.receive(edit self, news: News, now: Duration) {
  claim shows_new_call(old self, self)

  (count, last) = (@workout.sets.size, copy @workout.sets.last())
  @feed.receive(news, now, edit @workout)
  if @workout.sets.size != count or @workout.sets.last() != last { @browsed = none }
}

pub fn App.receive_failure(edit self, reason: Str, now: Duration) {
  @receive(News {}, now)
  @feed.report_failure(reason)
}

// The goal and the advice are for whoever is up.
pub fn App.goal(self) -> Goal {
  Settings { target, cap, .. } = @workout.settings()
  Goal { target, cap, jump: @jump }
}

pub fn App.advice(self) -> Advice { advice.advise(@workout.todays_sets(), @rack, @goal()) }

// The advice names a set by its place among today's own, so that it depends on nobody else's. The
// screen's numbers count everyone's.
pub fn App.number_of(self, todays_set: Size) -> Int {
  proved require todays_set < @workout.todays_sets().size
  claim @workout.sets[result - 1] == @workout.todays_sets()[todays_set]

  @workout.todays_places()[todays_set] + 1
}

// Nobody else's sets or settings change my suggestion. With the same rack at the same time, it only
// depends on mine.
pub proof fn others_change_no_advice(a: App, b: App) {
  require identical(a.rack, b.rack) and a.jump == b.jump and a.workout.day.now == b.workout.day.now

  spec me = a.workout.up

  require b.workout.up == me and a.workout.roster.members[me] == b.workout.roster.members[me]
  require a.workout.sets.filter(set => set.lifter == me)
    == b.workout.sets.filter(set => set.lifter == me)

  claim if a.advice() returns mine { b.advice() == mine }
}

// Whether it can be loaded evenly from the rack, and is within the cap of whoever is up.
pub spec fn App.may_suggest(self, loading: Loading) -> Bool {
  plates.is_even(loading, @rack.bar, @rack.stock)
    and @workout.roster.members[@workout.up].settings.cap is some(most)
    and loading.total <= most
}

pub fn App.accept_advice(edit self) {
  claim if (old self).advice() is :load(shown) {
    @workout.settings().next.load == shown.loading.total and @may_suggest(shown.loading)
  } else {
    @workout.settings().next.load == (old @workout).settings().next.load
  }

  claim @goal() == (old self).goal()

  :load(suggestion) = @advice() else return
  var settings = @workout.settings()
  settings.next.load = suggestion.loading.total
  @workout.change_settings(@workout.up, settings)
}

// The position of the set whose bars are on the screen.
pub fn App.shown(self) -> Size? { @browsed else Size.of(@workout.sets.size - 1) }

pub fn App.show_earlier(edit self) {
  if @shown() is some(at) and at > 0 { @browsed = at - 1 }
}

pub fn App.show_later(edit self) {
  at = @browsed else return
  @browsed = if at + 2 < @workout.sets.size { at + 1 } else { none }
}

pub fn App.bring_up_next(edit self) { @workout.bring_up(@workout.roster.after(@workout.up)) }

pub fn App.switch_next_kind(edit self) {
  var settings = @workout.settings()
  settings.next.kind = other_kind(settings.next.kind)
  @workout.change_settings(@workout.up, settings)
}

pub fn App.switch_shown_kind(edit self) {
  at = @shown() else return
  plan = @workout.sets[at].plan
  @workout.correct_plan(at, Plan { ..plan, kind: other_kind(plan.kind) })
}

fn other_kind(kind: Kind) -> Kind {
  match kind {
    :warmup => :work
    :work => :warmup
  }
}

pub fn App.ask(edit self, question: Question) { @prompt = Prompt { question } }

pub fn App.ask_for(edit self, setting: Setting) { @ask(:setting(@workout.up, setting)) }

// An answer that's refused stays on the screen, to be corrected.
pub fn App.submit(edit self) {
  claim shows_new_call(old self, self)

  prompt = @prompt else return
  is_accepted = @answer(prompt.question, prompt.typed.trim())
  @prompt = if is_accepted { none } else { Prompt { ..prompt, is_refused: true } }
}

fn App.answer(edit self, question: Question, text: Str) -> Bool {
  claim shows_new_call(old self, self)

  // An answer changes the settings of the lifter that it was asked for, and nobody else's.
  claim every who, member in old @workout.roster.members {
    if question is :setting(asked, setting) and asked == who and result {
      with_answer(member.settings, setting, text) == @workout.settings_of(who)
    } else {
      member.settings == @workout.settings_of(who)
    }
  }

  match question {
    :setting(who, setting) => {
      settings = with_answer(@workout.settings_of(who), setting, text) else return false
      @workout.change_settings(who, settings)

      // It may call the set that's under way.
      if setting is :stop_percent { @browsed = none }
    }
    :load_of(at) => {
      load: Weight = weight.parse(text) else return false
      @workout.correct_plan(at, Plan { ..@workout.sets[at].plan, load })
    }
    :lifter_of(at) => {
      who = @workout.enroll(name.parse(text) else return false)
      @workout.correct_lifter(at, who)

      // Their percentage may call it.
      if @workout.is_under_way(at) { @browsed = none }
    }
    :who_is_up => @workout.bring_up_named(name.parse(text) else return false)
  }

  true
}

fn with_answer(before: Settings, setting: Setting, text: Str) -> Settings? {
  // The cap and the percentage become what the coach typed, and no other answer changes them.
  claim if result is some(after) {
    after.cap == if setting is :cap { weight.parse(text) } else { before.cap }
  }

  claim if result is some(after) {
    if setting is :stop_percent {
      parse_percent(text) == after.stop_percent
    } else {
      after.stop_percent == before.stop_percent
    }
  }

  var after = before
  match setting {
    :next_load => after.next.load = try weight.parse(text)
    :stop_percent => after.stop_percent = try parse_percent(text)
    :cap => after.cap = try weight.parse(text)
    :target => after.target = try parse_target(text)
  }

  after
}

fn parse_percent(text: Str) -> Percent? { Percent.of(try text.trim_suffix("%").to_int()) }

fn parse_target(text: Str) -> Target? { Target.of(try Speed.read(text)) }
