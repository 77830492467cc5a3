// Several lifters share the rack. These go through the whole screen, at 80 by 24.
import ./advice { Advice }
import ./gym { squat_sets, usual }
import ./lift_set { Plan }
import ./rig { Rig, left, right, tab }
import ./roster { Settings }
import ./set_list
import ./weight

fn Rig.warm_up(edit self) {
  for (lifter, load, up_ms) in [
    ("Ana", 60, 600),
    ("Ben", 40, 750),
    ("Ana", 100, 750),
    ("Ben", 60, 1000),
  ] {
    @log("lifter {lifter}")
    @log("warmup {load}")
    @squat(up_ms)
  }
}

test "the list and the arrows go through everyone's sets, and the suggestion stays" {
  var rig = Rig.new(cap: 200)
  rig.warm_up()
  expect rig.listed() == [
    "1 Ana warm-up 60 kg ×1 1.00",
    "2 Ben warm-up 40 kg ×1 0.80",
    "3 Ana warm-up 100 kg ×1 0.80",
    "4 Ben warm-up 60 kg ×1 0.60",
  ]
  expect rig.text().starts_with("Ben ") and rig.press(left).starts_with("Ana ")
  rig.shows("", ["Set 3 · warm-up · 100 kg", "Suggested: Ben ", "│70 kg at about 0.50 m/s"])
}

test "no names are shown until somebody is named, and earlier sets are then nobody's" {
  var rig = Rig.new()
  rig.log("warmup 60")
  rig.squat(1000)
  rig.log("lifter Ana Maria")
  expect not rig.text().contains("?") and rig.text().starts_with("Set 1 ")
  rig.log("lifter Ana")
  expect rig.text().starts_with("? ") and rig.listed() == ["1 ? warm-up 60 kg ×1 0.60"]
}

test "a lifter line straight after lockout ends the set, unless they're already up" {
  (line, sets) = each(
    ("lifter BEN", "1 Ana warm-up ? kg ×1 0.60, 2 Ben warm-up ? kg ×1 0.48"),
    ("lifter ana", "1 Ana warm-up ? kg ×2 0.60 STOP"),
  )

  var rig = Rig.new("Ana,Ben")
  rig.reach(0.8, 1000)
  rig.reach(1.4, 1000)
  rig.log(line)
  rig.reach(1.4, 1000)
  rig.squat(1250)
  expect rig.listed().join(", ") == sets
  expect rig.text().contains("STOP: rep 2") == (line == "lifter ana")
}

test "a long name is whole over the bars and with the suggestion, and gives way in the list" {
  (name, shortened) = each(("Alexandria", "Ale…"), ("李娜李娜李娜李娜李娜", "李…"))
  var rig = Rig.new("{name},Ben")
  rig.log("work 101.25")
  for up_ms in List.filled(9, 1000) + [1250] { rig.squat(up_ms) }
  expect rig.text().starts_with("{name} ")
  rig.shows("", ["Suggested: {name}", "Set 1 · work · 101.25 kg", "stop at -20%", "STOP: rep 10"])
  expect rig.listed() == ["1 {shortened} work 101.25 ×10 0.60 STOP"]
}

test "an answer that's being typed stays with the lifter it was asked for" {
  var rig = Rig.new(cap: 200)
  rig.warm_up()
  _ = rig.press(tab + "c90")
  rig.log("lifter Ben")
  rig.shows("", ["Ben is up  This answer is for Ana"])
  rig.shows("\r", ["Suggested: Ben ", "c cap 200 kg", "│70 kg at about"])
  rig.shows(tab, ["Suggested: Ana ", "c cap 90 kg", "│90 kg at about 0.85"])
}

test "so a percentage that was meant for somebody else can't call my set" {
  var rig = Rig.new(each(none, some("Ana")))
  asked_for = rig.app.workout.up
  _ = rig.press("s5")
  rig.log("lifter Ben")
  for up_ms in [1000, 1100] { rig.squat(up_ms) }
  expect not rig.press("\r").contains("STOP") and rig.app.workout.settings().stop_percent == 20
  expect rig.app.workout.settings_of(asked_for).stop_percent == 5
}

test "each lifter has their own suggestion and their own next set" {
  var rig = Rig.new(cap: 200)
  rig.warm_up()
  rig.shows("", [
    "Ben is up",
    "│70 kg at about 0.50",
    "held to the 0.50 m/s target",
    "each side: 25 ",
  ])
  rig.shows(tab, ["Ana is up", "│120 kg at about 0.70", "held to a 20 kg jump"])
  rig.shows("aw", ["l next 120 kg  w work"])
  rig.shows(tab, ["Ben is up", "l next 60 kg  w warm-up"])
  rig.shows(tab, ["Ana is up", "l next 120 kg  w work"])
}

test "each lifter has their own cap" {
  var rig = Rig.new("Ana:111,Ben")
  rig.warm_up()
  rig.shows("", ["Suggested: Ben ", "Press c to set a cap"])
  rig.shows("c65\r", ["│65 kg at about 0.55"])
  rig.shows(tab, ["Suggested: Ana ", "│110 kg at about 0.75", "held to the cap"])
}

test "a new lifter has the command line's settings, and joins the end of the order" {
  var rig = Rig.new(cap: 200)
  rig.warm_up()
  rig.log("lifter Ana Maria; warmup 80")
  rig.squat(500)
  rig.shows("s30\rt0.7\rc90\rw", ["? is up", "l next 80 kg  w work  s stop at 30%  t target 0.70"])
  rig.log("lifter José")
  rig.shows("", ["1 bad line", "5 ? warm-up 80 kg ×1 1.20", "José is up"])
  rig.shows("", ["l next ? kg  w warm-up  s stop at 20%  t target 0.50 m/s  c cap 200 kg"])
  rig.shows(tab, ["Ana is up", "│120 kg at about"])
  rig.shows(tab, ["Ben is up", "│70 kg at about"])
  rig.shows(tab, ["José is up"])
  rig.log("lifter ?")
  rig.shows("", ["? is up", "l next 80 kg  w work"])
  rig.shows(tab, ["Ana is up"])
}

test "n asks who's up, and refuses a bad name" {
  var rig = Rig.new("Ana,Ben")
  rig.shows("", ["Ana is up  tab next lifter  n name lifter  N fix lifter"])
  rig.shows("nBEN\r", ["Ben is up"])
  rig.shows("nJosé\r", ["José is up"])
  bad = each("", "?", "Ana Maria", "Maximiliano")
  rig.shows("n{bad}\r", ["José is up", "Type 1 to 10 letters or digits."])
  expect rig.app.workout.roster.members.size == 4
}

test "choosing whoever is already up doesn't end their set" {
  (lifters, keys) = each<(Str?, Str)>((none, tab), ("Ana", tab), ("Ana,Ben", "nana\r"))
  var rig = Rig.new(lifters)
  rig.squat(1000)
  _ = rig.press(keys)
  rig.squat(1250)
  rig.shows("", ["STOP: rep 2"])
}

test "Tab waits while the coach is typing" {
  var rig = Rig.new("Ana,Ben")
  rig.shows("l6{tab}0\r", ["Ana is up", "l next 60 kg"])
}

// Ben stops at 30%, and has slowed by Ana's 20%.
fn under_the_wrong_name() -> Rig {
  var rig = Rig.new("Ana,Ben")
  _ = rig.press(tab + "s30\rl80\rw")
  for up_ms in [1000, 1250] { rig.squat(up_ms) }
  expect not rig.text().contains("STOP")
  rig
}

test "a set under way that's corrected stays open, and is judged by its new lifter" {
  var rig = under_the_wrong_name()
  rig.shows("NAna\r", ["STOP: rep 2", "stop at -20%", "Ana is up", "l next ? kg  w warm-up"])
  rig.squat(1000)
  expect rig.listed() == ["1 Ana work 80 kg ×3 0.60 STOP"]
}

test "a finished set that's corrected keeps its percentage and its call" {
  var rig = under_the_wrong_name()
  rig.shows(" NAna\r", ["stop at -30%", "Ben is up"])
  expect rig.listed() == ["1 Ana work 80 kg ×2 0.60"]
}

test "a correction stays with its set, even if another has begun" {
  var rig = under_the_wrong_name()
  _ = rig.press("NAna")
  rig.log("work 90")
  rig.squat(1000)
  rig.shows("\r", ["Ben is up"])
  expect rig.listed() == ["1 Ana work 80 kg ×2 0.60", "2 Ben work 90 kg ×1 0.60"]
}

test "both suggestions follow a correction" {
  var rig = Rig.new(cap: 200)
  rig.warm_up()
  rig.shows(" NAna\r", ["4 Ana warm-up 60 kg", "Ben is up", "Warm up at two different loads"])
  rig.shows(tab, ["Ana is up", "│120 kg at about"])
  rig.shows(tab + "NBen\r", ["Ben is up", "│70 kg at about"])
}

test "N takes names as n does, for whichever set is shown" {
  var rig = Rig.new(cap: 200)
  expect not rig.press("N").contains("Lifter of set")
  rig.warm_up()
  rig.shows(left + "N?\r", ["Lifter of set 3:", "Type 1 to 10 letters or digits."])
  rig.shows("\x7fJosé\r", ["3 José warm-up 100 kg", "Set 3 ", "Ben is up"])
  rig.shows(tab, ["José is up"])
}

test "a set belongs to whoever is up, and only their own are today's" {
  var rig = Rig.with_empty_log()
  for text in ["Ana", "Ben", "ANA"] {
    rig.log("lifter {text}")
    rig.read(squat_sets([[800]]))
  }

  expect rig.sets().map(set => set.lifter) == [1, 2, 1]
  expect rig.app.workout.todays_sets() == [rig.sets()[0], rig.sets()[2]]
}

test "a new lifter starts afresh, and a percentage only judges its own lifter's set" {
  var rig = Rig.with_empty_log(cap: usual.cap)
  rig.log("lifter Ana")
  rig.log("work 100")
  rig.log("lifter Ben")
  rig.read(squat_sets([[800, 950]]))
  rig.app.workout.change_settings(1, Settings {
    ..rig.app.workout.settings_of(1),
    stop_percent: 10,
  })

  expect rig.app.workout.settings() == usual and rig.app.workout.settings_of(1).next.load == 100
  expect rig.is_set_open() and rig.sets()[0].stop_call() is none
}

table Person | typed: Str {
  ana        | "Ana"
  ben        | "Ben"
  cy         | "Cy"
}

type Tens = Int where 1 <= it <= 12
type Pace = Int where 5 <= it <= 12

type Turn =
  | squat(Pace)
  | announce(is_work: Bool, load: Tens)
  | set_percent(Tens)
  | set_cap(Tens)
  | space
  | next_lifter
  | type_name(Person)
  | log_name(Person)
  | log_bad_name
  | correct(sets_back: u8, Person)

data Own { kind: Text = "warmup", load: Int? = none, percent: Int = 20, cap: Int = 200 }
data Lifted { lifter: Text, under: Own, up_times: List<Int> }

// The rules for taking turns, with no code in common.
data TurnModel {
  order: List<Text> = [],
  own: Map<Text, Own> = Map.of_pairs([("?", Own {})]),
  up: Text = "?",
  sets: List<Lifted> = [],
  is_open: Bool = false,
}

fn TurnModel.join(edit self, lifter: Str) {
  if @own.has(lifter) { return }
  @own[lifter] = Own {}
  @order.push(lifter)
}

fn TurnModel.choose(edit self, lifter: Str) {
  @join(lifter)
  if lifter != @up { (@up, @is_open) = (lifter, false) }
}

// Takes the turn on the rig and in the model.
fn TurnModel.play(edit self, turn: Turn, edit rig: Rig) {
  match turn {
    :squat(pace) => {
      rig.squat(100 * pace)
      if not @is_open {
        @sets.push(Lifted { lifter: @up, under: @own[@up], up_times: [] })
      }

      @sets[@sets.size - 1].up_times.push(100 * pace)
      @is_open = true
    }
    :announce(is_work, tens) => {
      kind = if is_work { "work" } else { "warmup" }
      rig.log("{kind} {10 * tens}")
      @own[@up] = Own { ..@own[@up], kind, load: 10 * tens }
      @is_open = false
    }
    :set_percent(tens) => {
      _ = rig.press("s{5 * tens}\r")
      @own[@up].percent = 5 * tens
    }
    :set_cap(tens) => {
      _ = rig.press("c{10 * tens}\r")
      @own[@up].cap = 10 * tens
    }
    :space => {
      _ = rig.press(" ")
      @is_open = false
    }
    :next_lifter => {
      _ = rig.press(tab)
      at = if @order.find(@up) is some(place) { place + 1 } else { 0 }
      if not @order.is_empty() { @choose(@order[at % @order.size]) }
    }
    :type_name(person) => {
      _ = rig.press("n{person.typed}\r")
      @choose(person.typed)
    }
    :log_name(person) => {
      rig.log("lifter {person.typed}")
      @choose(person.typed)
    }
    :log_bad_name => {
      rig.log("lifter")
      @choose("?")
    }
    :correct(sets_back, person) => {
      if @sets.is_empty() { return }
      back = Int(sets_back) % @sets.size
      _ = rig.press(left.repeat(back) + "N{person.typed}\r" + right.repeat(back))
      @join(person.typed)
      @sets[@sets.size - 1 - back].lifter = person.typed
      if @is_open and back == 0 { @up = person.typed }
    }
  }

  if @is_open { @sets[@sets.size - 1].under.percent = @own[@up].percent }
}

fn Lifted.is_called(self) -> Bool {
  var quickest = @up_times[0]
  for up_ms in @up_times {
    quickest = min(quickest, up_ms)
    if 100 * quickest <= (100 - @under.percent) * up_ms { return true }
  }

  false
}

// What whoever is up would be told if they had had the rack to themselves.
fn TurnModel.advice_alone(self) -> Advice {
  var alone = Rig.new(cap: weight.parse("{@own[@up].cap}"))
  for set in @sets {
    if set.lifter != @up { continue }
    alone.log("{set.under.kind} {set.under.load else 20}")
    for up_ms in set.up_times { alone.squat(up_ms) }

    // The log can't take a load away.
    if set.under.load is none {
      alone.app.workout.correct_plan(alone.sets().size - 1, Plan {})
    }
  }

  alone.app.advice()
}

// The printed record, with each set as its number, its count and any call.
fn TurnModel.record(self) -> List<Text> {
  var lines = List<Text>()
  for lifter in @order + ["?"] {
    if not @order.is_empty() and @sets.any(set => set.lifter == lifter) { lines.push(lifter) }
    for at, set in @sets {
      if set.lifter == lifter {
        lines.push("{at + 1} ×{set.up_times.size} {set.is_called()}")
      }
    }
  }

  lines
}

fn Rig.record(self) -> List<Text> {
  set_list.record(@app.workout).map(line => match line.words().list() {
    [number, _, _, _, count, ..] => "{number} {count} {line.ends_with("STOP")}"
    else => line
  })
}

test "however we take turns, each has their own sets, calls and suggestion" (
  is_warmed_up: Bool,
  turns: List<Turn>,
) {
  var rig = Rig.new(cap: 200), model = TurnModel {}, opening = List<Turn>()
  if is_warmed_up {
    for (person, tens, pace) in [(Person.ana, 6, 6), (:ben, 4, 8), (:ana, 10, 8), (:ben, 6, 10)] {
      opening.extend([:log_name(person), :announce(false, tens), :squat(pace)])
    }
  }

  for turn in opening + turns {
    model.play(turn, edit rig)
    screen = rig.text()
    expect rig.record() == model.record()
    expect rig.app.advice() == model.advice_alone()
    expect screen.contains("\n{model.up} is up") == not model.order.is_empty()
    expect screen.contains("STOP: rep")
      == (model.is_open and model.sets.last()?.is_called() == true)
  }
}
