// A Session runs the view with no terminal.
import ./follower { News }
import ./gym { nobody }
import ./plates { Rack }
import ./workout { Workout }

// A running app, with a log that the test adds to.
type Display { app: App, session: ui.Session, second: Int = 0 }

fn Display.new(size: (Int, Int) = (80, 24)) -> Display {
  stock = plates.parse_stock("20x4,10x2,5x2,2.5x2") else panic("it's valid")
  app = App {
    workout: Workout.new(300, 20s, nobody),
    rack: Frozen.of(Rack.new(20, stock)),
    jump: 40,
  }

  Display { app, session: ui.Session.new(size) }
}

fn Display.log(edit self, text: Str) {
  @app.receive(News { lines: text.lines().map(line => copy line.bytes) }, 0s)
}

// Each repetition takes a second to come up, so its depth in meters is also its speed.
fn Display.lift(edit self, speeds: [Str]) {
  for speed in speeds {
    @log("{@second} 0\n{@second + 1} -{speed}\n{@second + 2} 0\n{@second + 3} 0")
    @second += 4
  }
}

fn Display.frame(edit self) -> tui.Frame {
  @session.render((edit provider) => with ui.View = edit provider { show(edit @app) })
}

fn Display.text(edit self) -> Text { @frame().text() }

test "each set is listed with its load, its count and its best speed" {
  var display = Display.new()
  display.lift(["1.2", "1.3"])
  display.log("work 102.5")
  display.lift(["0.5", "0.45", "0.4"])
  expect display.text().contains(" 1 warm-up     ? kg ×2  1.30  ")
  expect display.text().contains(" 2 work    102.5 kg ×3  0.50 STOP")
}

test "a long load doesn't cut STOP short in the list" {
  var display = Display.new()
  display.log("work 101.25")
  display.lift(["0.5", "0.4"])
  expect display.text().contains("│ 1 work 101.25 kg ×2 0.50 STOP")
}

test "the status line says how the log is doing" {
  var display = Display.new()
  expect display.text().contains("no new readings")
  display.log("0 1.42\n1 1420")
  expect display.text()
    .contains("live  bar at 1.42 m  1 bad line (line 2: the height isn't within 10 meters)")
}

test "the banner follows a set from its first repetition to the rest after it" {
  var display = Display.new()
  expect display.text().contains("waiting for the first repetition")
  display.lift(["1", "0.801"])
  expect display.text().contains("rep 2 · 19% slower") and not display.text().contains("STOP")
  display.lift(["0.8"])
  expect display.text().contains("STOP: rep 3 was 20% slower")
  display.lift(["0.95"])
  expect display.text().contains("STOP: rep 3 was 20% slower")
  display.log("60 0")
  expect display.text().contains("4 reps · best 1.00 m/s · called at rep 3")
}

test "the call keeps its figure after a new best" {
  var display = Display.new()
  display.lift(["1", "0.8", "1.6"])
  expect display.text().contains("STOP: rep 2 was 20% slower")
}

test "the large figure is the speed of the latest repetition" {
  var display = Display.new(), alone = Display.new()
  display.lift(["1", "0.9"])
  alone.lift(["0.9"])
  expect display.large_figure() == alone.large_figure()
  alone.lift(["1"])
  expect display.large_figure() != alone.large_figure()
}

fn Display.large_figure(edit self) -> List<Text> {
  @text().lines()[1..7].map(line => copy line.cut_text("│").0.cut_text("╰").0)
}

test "the last repetition is called even if the log can no longer be read" {
  var display = Display.new()
  display.log("0 1\n1 0.5\n2 1\n3 0.6\n4 1")
  display.app.receive_failure("the log", 2s)
  expect display.text().contains("STOP: rep 2") and display.text().contains("waiting for the log")
}

test "a call that silence brings is shown even if the rest is short" {
  var display = Display.new()
  display.app.workout = Workout.new(300, 2s, nobody)
  display.log("0 1\n1 0.5\n2 1\n3 0.6\n4 1")
  display.app.receive(News {}, 2s)
  expect display.text().contains("STOP: rep 2")
}

test "a screen of any size can be drawn" (columns: u8, rows: u8) {
  var display = Display.new((Int(columns), Int(rows)))
  _ = display.frame()
  for (load, speed) in [(20, "1.3"), (60, "0.9")] {
    display.log("warmup {load}")
    display.lift([speed, "0.4"])
    _ = display.frame()
  }
}

// These warm-ups are on a line that reaches 0.5 m/s at 100 kg.
fn warmed_up() -> Display {
  var display = Display.new()
  display.log("warmup 20")
  display.lift(["1.3"])
  display.log("warmup 60")
  display.lift(["0.9"])
  display
}

test "two warm-ups bring a suggestion, with its plates" {
  var fresh = Display.new(), display = warmed_up()
  expect fresh.text().contains("Warm up at two different loads")
  expect display.text().contains("100 kg at about 0.50 m/s")
  expect display.text().contains("each side: 20×2 ")
  _ = display.press("c89\r")
  expect display.text().contains("85 kg at about 0.65 m/s")
  expect display.text().contains("held to the cap")
  expect display.text().contains("each side: 20 10 2.5 ")
  _ = display.press("c24\r")
  expect display.text().contains("20 kg at about") and display.text().contains("the empty bar")
}

test "it says so when the plates have run out" {
  var display = warmed_up()
  display.app.rack = Frozen.of(Rack.new(20, [plates.Plates { weight: 20, count: 2 }]))
  expect display.text().contains("60 kg at about") and display.text().contains("held to the plates")
}

test "a work set takes over from the line, and the panel names it" {
  var display = warmed_up()
  display.log("work 100")
  display.lift(["0.35"])
  expect display.plan()[1..4].map(row => row.trim_suffix("│").trim())
    == ["90 kg, down 10", "set 3: 100 kg at 0.35 m/s", "each side: 20 10 5"]
}

test "yesterday's sets in the same log don't raise today's suggestion" {
  var display = Display.new()
  for (announcement, speed) in [("warmup 20", "1.6"), ("warmup 60", "1.3"), ("work 140", "0.5")] {
    display.log(announcement)
    display.lift([speed])
  }

  display.second += 24 * 3600
  for (announcement, speed) in [("warmup 20", "1.1"), ("warmup 60", "0.7")] {
    display.log(announcement)
    display.lift([speed])
  }

  expect display.text().contains("80 kg at about 0.50 m/s")
}

const left = "\x1b[D"
const right = "\x1b[C"
const escape = "\x1b"

// Returns the text on the screen afterward.
fn Display.press(edit self, keys: Str) -> Text {
  @session.send_keys(keys)
  @text()
}

test "the coach enters the loads, and accepts the suggestion" {
  var display = Display.new()
  _ = display.press("l20\r")
  display.lift(["1.3"])
  expect display.press("l60\r").contains("Set 1 · warm-up · 20 kg")
  _ = display.press(" ")
  display.lift(["0.9"])
  expect display.press(" aw").contains("l next 100 kg  w work")
  display.lift(["0.5"])
  expect display.text().contains("Set 3 · work · 100 kg")
}

test "Space at lockout leaves the last repetition in its set, at its load" {
  var display = warmed_up()
  display.log("8 -0.7\n9 0")
  text = display.press("l80\r ")
  display.log("10 0")
  expect text.contains("60 kg ×2  0.90 STOP") and display.app.workout.sets.size == 2
}

test "a new percentage, target or cap takes effect at once" {
  var display = warmed_up()
  display.lift(["0.81"])
  expect not display.text().contains("STOP")
  expect display.press("s10\r").contains("STOP: rep 2 was 10% slower")
  expect display.press("t0.7\r").contains("80 kg at about 0.70 m/s")
  expect display.press("c72.5\r").contains("70 kg at about 0.80 m/s")
}

test "a bad answer changes nothing, and Esc gives up" {
  var display = warmed_up()
  before = display.app
  expect display.press(each("l0\r", "Lq\r", "s100\r", "s12.5\r", "c\r", "t-1\r"))
    .contains("Type a ")
  _ = display.press(escape)
  expect display.app.prompt is none and not display.session.has_quit()
  expect display.app.workout.sets == before.workout.sets
  expect display.app.workout.roster == before.workout.roster and display.app.goal() == before.goal()
}

test "an earlier set can be looked at and corrected" {
  var display = warmed_up()
  expect display.press(left + left).contains("Set 1 · warm-up · 20 kg")
  expect display.press("L40\r").contains("80 kg at about 0.50 m/s")
  expect display.press("W").contains("65 kg, up 25")
  expect display.press(right + right).contains("Set 2 · warm-up · 60 kg")
}

test "each set is shown with its own bars and its own percentage" {
  var display = warmed_up()
  display.log("work 100")
  display.lift(["0.5", "0.45"])
  text = display.press("s30\r")
  expect text.contains("stop at -30%") and text.contains(" 0.50   0.45 ")
  earlier = display.press(left + left + right)
  expect earlier.starts_with("Set 2 ") and earlier.contains("stop at -20%")
  expect earlier.contains("\n 0.90 ") and not earlier.contains("0.45")
}

test "a call shows while the coach is typing about an earlier set" {
  var display = warmed_up()
  _ = display.press(left + "L3")
  display.lift(["0.5"])
  expect display.text().contains("STOP: rep 2")
  _ = display.press("0\r")
  expect display.app.workout.sets.map(set => set.plan.load) == [30, 60]
}

test "a call that a new percentage brings isn't hidden behind an earlier set" {
  var display = warmed_up()
  display.lift(["0.81"])
  expect display.press(left + "s10\r").contains("STOP: rep 2 was 10% slower")
}

test "nor is a call in a rewritten log, even if its set looks just like the last" {
  var display = Display.new()
  log = "0 1\n1 0.5\n2 1\n3 0.6\n4 1\n5 1"
  display.log("0 0\n1 1\nwork 100")
  for _ in 0..2 {
    _ = display.press(left)
    news = News { lines: log.lines().map(line => copy line.bytes), is_rewritten: true }
    display.app.receive(news, 0s)
    expect display.text().contains("STOP: rep 2")
  }
}

type Step = key(u8) | lift | slow_lift

test "no keys or lifts make it panic" (steps: List<Step>) {
  keys = [
    "l",
    "w",
    "s",
    "t",
    "c",
    "a",
    " ",
    "L",
    "W",
    "1",
    "50",
    ".",
    "\r",
    left,
    right,
    escape,
    "\t",
    "n",
    "N",
  ]
  var display = Display.new()
  for step in steps {
    match step {
      :key(choice) => display.session.send_keys(keys[choice % keys.size])
      :lift => display.lift(["1"])
      :slow_lift => display.lift(["0.5"])
    }

    _ = display.frame()
  }
}

// All that's written on a red background.
fn Display.on_red(edit self) -> List<Text> {
  var rows = List<Text>()
  for row in @frame().runs() {
    text = row.filter(run => run.style.background == :red).map(run => run.text).join("")
    if not text.is_blank() { rows.push(text.trim()) }
  }

  rows
}

test "STOP is in large letters on red" {
  var display = Display.new()
  display.lift(["1", "0.8"])
  expect display.on_red() == [
    "▄▄▄▄▄▄  ▄▄▄▄▄▄  ▄▄▄▄▄▄  ▄▄▄▄▄▄",
    "██▀▀▀▀  ▀▀██▀▀  ██▀▀██  ██▀▀██",
    "██▄▄▄▄    ██    ██  ██  ██▄▄██",
    "▀▀▀▀██    ██    ██  ██  ██▀▀▀▀",
    "▄▄▄▄██    ██    ██▄▄██  ██",
    "▀▀▀▀▀▀    ▀▀    ▀▀▀▀▀▀  ▀▀",
    "STOP: rep 2 was 20% slower",
  ]
}

// These are in steps, so that a loss is often exactly the percentage.
type Tenths = Int where 3 <= it <= 10
type Tens = Int where 1 <= it <= 5

type SetEvent = lift(Tenths) | type_percent(Tens) | end_set | look_back | look_forward

// The screen's rules for a call, with no code in common. Each set is a list of speeds.
data CallModel {
  sets: List<List<Int>> = [],
  is_open: Bool = false,
  percent: Int = 20,
  sets_back: Int = 0,
}

fn CallModel.caption(self) -> Text? {
  if not @is_open or @sets_back > 0 { return none }
  var best = 0
  for at, speed in try @sets.last() {
    best = max(best, speed)
    lost = 100 * (best - speed) / best
    if lost >= @percent { return "STOP: rep {at + 1} was {lost}% slower" }
  }

  none
}

test "STOP is on the screen just when a plain model says so" (events: List<SetEvent>) {
  var display = Display.new(), model = CallModel {}
  for event in events {
    match event {
      :lift(tenths) => {
        display.lift(["{F64(tenths) / 10.0}"])
        if not model.is_open { model.sets.push([]) }
        model.sets[model.sets.size - 1].push(tenths)
        (model.is_open, model.sets_back) = (true, 0)
      }
      :type_percent(tens) => {
        display.session.send_keys("s{10 * tens}\r")
        (model.percent, model.sets_back) = (10 * tens, 0)
      }
      :end_set => {
        display.session.send_keys(" ")
        model.is_open = false
      }
      :look_back => {
        display.session.send_keys(left)
        if model.sets_back < model.sets.size - 1 { model.sets_back += 1 }
      }
      :look_forward => {
        display.session.send_keys(right)
        model.sets_back = max(model.sets_back - 1, 0)
      }
    }

    text = display.text()
    expect display.app.workout.sets.map(set => set.reps.size) == model.sets.map(set => set.size)
    expect model.sets.is_empty() or text.starts_with("Set {model.sets.size - model.sets_back} ·")
    expect display.on_red().last() == model.caption()
  }
}

// The row of a panel on the right that has these words.
fn panel_row(text: Str, words: Str) -> Text? {
  row = try text.lines().first_where(line => line.contains(words))
  (try row.split_text("│").get(1)).trim()
}

// Reads "each side: 20×2 5" from the screen.
fn shown_plates(text: Str) -> List<F64> {
  var side = List<F64>()
  row = panel_row(text, "each side:") else return side
  for word in row.trim_prefix("each side:").words() {
    (plate, count) = word.cut_text("×")
    side.grow_by(
      (count else "1").to_int() else panic("a count"),
      plate.to_float() else panic("a weight"),
    )
  }

  side
}

type Halves = Int where 1 <= it <= 260

test "the weight on the screen is the heaviest under each new cap, and is what a accepts" (
  caps: [Halves; 3],
) {
  var display = warmed_up(), accepted = 60.0
  for halves in caps {
    cap = F64(halves) / 2.0
    text = display.press("c{cap}\r")
    if cap < 20.0 {
      expect text.contains("Even the empty bar is too heavy") and not text.contains("kg at about")
    } else {
      // The plates make every multiple of 5 kg, and the target is reached at 100 kg.
      accepted = min((cap / 5.0).floor() * 5.0, 100.0)
      side = shown_plates(text)
      expect text.contains("│{accepted} kg at about")
      expect 20.0 + 2.0 * side.sum() == accepted
      expect text.contains("the empty bar") == side.is_empty()
      expect side.all(
        plate => side.count(other => other == plate) <= if plate == 20.0 { 2 } else { 1 }
      )
    }

    expect display.press("a").contains("l next {accepted} kg")
  }
}

data Logged { is_work: Bool, load: Halves, speed: Tenths }

fn Display.lift_all(edit self, sets: [Logged]) {
  for set in sets {
    @log("{if set.is_work { "work" } else { "warmup" }} {set.load}")
    @lift(["{F64(set.speed) / 10.0}"])
  }
}

// The suggestion and the plot, which are above the list of sets.
fn Display.plan(edit self) -> List<Text> {
  @text().cut_text("╭ Sets").0.lines().map(line => copy (line.cut_text("│").1 else ""))
}

type HoursAgo = Int where 6 <= it <= 200

test "an earlier day changes neither the suggestion nor the plot" (
  earlier: [Logged; 3],
  hours: HoursAgo,
  today: [Logged; 3],
) {
  var both = Display.new(), alone = Display.new()
  both.lift_all(earlier)
  both.second += 3600 * hours
  for set in today {
    both.lift_all([set])
    alone.lift_all([set])

    // A work set is named by its number in the list, which has the earlier day's three sets too.
    renumbered = alone.plan().map(
      row => row.replace("set 1:", "set 4:").replace("set 2:", "set 5:").replace("set 3:", "set 6:")
    )
    expect both.app.advice() == alone.app.advice() and both.plan() == renumbered
  }
}

test "a load that was accepted is highlighted once the cap is below it" {
  (cap, color) = each((100, tui.Color.usual), (99, tui.Color.yellow))
  var display = warmed_up()
  _ = display.press("ac{cap}\r")
  runs = display.frame().runs().flat_map(row => row)
  expect runs.first_where(run => run.text.contains("next 100 kg"))?.style.color == color
}
