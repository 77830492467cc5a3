// The whole app on a screen of 80 by 24, for the tests of several modules.
import extra/term_ui as ui
import extra/tui { Frame }
import ./app { App }
import ./follower { News }
import ./gym { usual }
import ./lift_set { LiftSet }
import ./motion { Reading }
import ./plates { Rack }
import ./roster { Roster, Settings }
import ./view
import ./weight { Weight }
import ./workout { Workout }

const usual_rack =
  Rack.new(20, plates.parse_stock("25x4,20x4,15x2,10x2,5x2,2.5x2,1.25x2") else panic("it's valid"))

// A running app, with a log that the test adds to.
pub data Rig { app: App, session: ui.Session, ms: Int = 0 }

// The bar has been seen at 1.40 m.
pub fn Rig.new(lifters: Str? = none, cap: Weight? = none, jump: Weight = 20) -> Rig {
  var rig = Rig.with_empty_log(lifters, cap, jump)
  rig.reach(1.4, 0)
  rig
}

// The other settings are the command line's defaults.
pub fn Rig.with_empty_log(
  lifters: Str? = none,
  cap: Weight? = none,
  jump: Weight = 20,
  rest: Duration = 20s,
) -> Rig {
  starting = Settings { ..usual, cap }
  listed = if lifters is some(list) { Roster.parse(list, starting) } else { Roster.new(starting) }
  app = App {
    workout: Workout.new(300, rest, listed else panic("the list is good")),
    rack: Frozen.of(usual_rack),
    jump,
  }

  Rig { app, session: ui.Session.new((80, 24)) }
}

// The log has `work 100` and then these lines, and the cap is 200 kg.
pub fn Rig.working(lines: [Text]) -> Rig {
  var rig = Rig.with_empty_log(cap: 200)
  rig.log("work 100")
  rig.log_lines(lines)
  rig
}

// The log has just these readings.
pub fn Rig.after(readings: [Reading], rest: Duration = 20s) -> Rig {
  var rig = Rig.with_empty_log(rest: rest)
  rig.read(readings)
  rig
}

// A semicolon stands for a line break.
pub fn lines_of(log: Str) -> List<Text> { log.split(';').map(line => copy line) }

pub fn line_for(reading: Reading) -> Text {
  "{F64(reading.time) / 1000.0} {F64(reading.height) / 1000.0}"
}

fn news_of(lines: [Text]) -> News { News { lines: lines.map(line => copy line.bytes) } }

// `now` is how long the program has been running.
pub fn Rig.log(edit self, log: Str, now: Duration = 0s) { @log_lines(lines_of(log), now) }

pub fn Rig.log_lines(edit self, lines: [Text], now: Duration = 0s) {
  @app.receive(news_of(lines), now)
}

pub fn Rig.read(edit self, readings: [Reading]) { @log_lines(readings.map(line_for)) }

// The log has had nothing new by this time.
pub fn Rig.hear_nothing(edit self, now: Duration) { @app.receive(News {}, now) }

// How many repetitions each set has.
pub fn Rig.rep_counts(self) -> List<Int> { @app.workout.sets.map(set => set.reps.size) }

// Whether each repetition is short, across all of the sets.
pub fn Rig.shorts(self) -> List<Bool> {
  @sets().flat_map(set => set.reps.map(rep => rep.is_short()))
}

// The speeds as they're shown, with the call after the repetition that brought it, and a slash
// between sets.
pub fn Rig.speeds(self) -> Text {
  sets = @app.workout.sets.map(set => {
    var words = set.timed().map(rise => motion.format(rise.speed()))
    if set.stop_call() is some(at) { words[at].add(" STOP") }
    words.join(", ")
  })

  sets.join(" / ")
}

pub fn Rig.sets(self) -> [LiftSet] { @app.workout.sets }

pub fn Rig.is_set_open(self) -> Bool { @app.workout.is_set_open }

// Puts a new log in the old one's place. With no lines, that empties it.
pub fn Rig.replace_log(edit self, lines: [Text]) {
  @app.receive(News { ..news_of(lines), is_rewritten: true }, 0s)
}

pub fn Rig.reach(edit self, meters: F64, ms: Int) {
  @ms += ms
  @log("{F64(@ms) / 1000.0} {meters}")
}

// A rise of 500, 600, 750, 1000 or 1250 ms gives 1.20, 1.00, 0.80, 0.60 or 0.48 m/s.
pub fn Rig.squat(edit self, up_ms: Int) {
  @reach(0.8, 1000)
  @reach(1.4, up_ms)
  @reach(1.4, 1000)
}

// Each squat takes a second to come up, so its depth in meters is also its speed.
pub fn Rig.lift(edit self, speeds: [F64]) {
  for speed in speeds {
    @reach(1.4 - speed, 1000)
    @reach(1.4, 1000)
    @reach(1.4, 1000)
  }
}

// The log announces it with a line such as `work 100`.
pub fn Rig.lift_set(edit self, announcement: Str, speeds: [F64]) {
  @log(announcement)
  @lift(speeds)
}

pub fn Rig.frame(edit self) -> Frame {
  @session.render((edit provider) => with ui.View = edit provider { view.show(edit @app) })
}

pub fn Rig.text(edit self) -> Text { @frame().text() }

// Returns the text on the screen afterward.
pub fn Rig.press(edit self, keys: Str) -> Text {
  @session.send_keys(keys)
  @text()
}

// Checks that each of `wanted` is on the screen after these keys.
pub fn Rig.shows(edit self, keys: Str, wanted: [Str]) {
  screen = @press(keys)
  for text in wanted { expect screen.contains(text) }
}

// The rows in the list of sets.
pub fn Rig.listed(edit self) -> List<Text> {
  screen = @text()
  rows = (screen.cut_text("╭ Sets").1 else "").lines()
  rows
    .filter_map(row => row.split_text("│").get(1).map(cell => copy cell.trim()))
    .filter(row => not row.is_empty())
}

// The rows that aren't blank in the panel with this title, after these keys.
pub fn Rig.panel(edit self, title: Str, keys: Str) -> List<Text> {
  screen = @press(keys)
  rows = (screen.cut_text("╭ {title}").1 else panic("no {title} panel")).cut_text("╰").0.lines()
  rows
    .filter_map(row => row.cut_text("│").1.map(cell => copy cell.trim_suffix("│").trim()))
    .filter(row => not row.is_empty())
}

pub fn Rig.suggested(edit self, keys: Str = "") -> List<Text> { @panel("Suggested", keys) }

pub const tab = "\t"
pub const left = "\x1b[D"
pub const right = "\x1b[C"
pub const escape = "\x1b"
