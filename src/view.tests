// A Session runs the view with no terminal.
import ./advice { Goal }
import ./follower { News }
import ./plates { Rack }
import ./workout { Workout }

// A running app, with a log that the test adds to.
type Display { app: App, session: ui.Session, second: Int = 0 }

fn Display.new(size: (Int, Int) = (80, 24)) -> Display {
  stock = plates.parse_stock("20x4,10x2,5x2,2.5x2") else panic("it's valid")
  app = App {
    workout: Workout.new(300, 20s, 20),
    rack: Frozen.of(Rack.new(20, stock)),
    goal: Goal { target: 0.5, cap: 120, jump: 40 },
  }

  Display { app, session: ui.Session.new(size) }
}

fn Display.log(edit self, text: Str) {
  @app.receive(News { lines: text.lines().map(line => copy line.bytes) }, 0s)
}

// Each repetition takes a second to come up, so its depth in meters is also its speed.
fn Display.lift(edit self, speeds: [Str]) {
  for speed in speeds {
    @log("{@second} 0\n{@second + 1} -{speed}\n{@second + 2} 0\n{@second + 3} 0")
    @second += 4
  }
}

fn Display.frame(edit self) -> tui.Frame {
  @session.render((edit provider) => with ui.View = edit provider { show(edit @app) })
}

fn Display.text(edit self) -> Text { @frame().text() }

test "each set is listed with its load, its count and its best speed" {
  var display = Display.new()
  display.lift(["1.2", "1.3"])
  display.log("work 102.5")
  display.lift(["0.5", "0.45", "0.4"])
  expect display.text().contains(" 1 warm-up     ? kg ×2  1.30  ")
  expect display.text().contains(" 2 work    102.5 kg ×3  0.50 STOP")
}

test "the status line says how the log is doing" {
  var display = Display.new()
  expect display.text().contains("no new readings")
  display.log("0 1.42\n1 1420")
  expect display.text()
    .contains("live  bar at 1.42 m  1 bad line (line 2: the height isn't within 10 meters)")
}

test "the banner follows a set from its first repetition to the rest after it" {
  var display = Display.new()
  expect display.text().contains("waiting for the first repetition")
  display.lift(["1", "0.801"])
  expect display.text().contains("rep 2 · 19% slower") and not display.text().contains("STOP")
  display.lift(["0.8"])
  expect display.text().contains("STOP: rep 3 was 20% slower")
  display.lift(["0.95"])
  expect display.text().contains("STOP: rep 3 was 20% slower")
  display.log("60 0")
  expect display.text().contains("4 reps · best 1.00 m/s · called at rep 3")
}

test "a screen of any size can be drawn" (columns: u8, rows: u8) {
  var display = Display.new((Int(columns), Int(rows)))
  _ = display.frame()
  for (load, speed) in [(20, "1.3"), (60, "0.9")] {
    display.log("warmup {load}")
    display.lift([speed, "0.4"])
    _ = display.frame()
  }
}

// These warm-ups are on a line that reaches 0.5 m/s at 100 kg.
fn warmed_up() -> Display {
  var display = Display.new()
  display.log("warmup 20")
  display.lift(["1.3"])
  display.log("warmup 60")
  display.lift(["0.9"])
  display
}

test "two warm-ups bring a suggestion, with its plates" {
  var fresh = Display.new(), display = warmed_up()
  expect fresh.text().contains("Warm up at two different loads")
  expect display.text().contains("100 kg at about 0.50 m/s")
  expect display.text().contains("each side: 20×2 ")
  display.app.goal.cap = 89
  expect display.text().contains("85 kg at about 0.65 m/s")
  expect display.text().contains("held to the cap")
  expect display.text().contains("each side: 20 10 2.5 ")
}

const left = "\x1b[D"
const right = "\x1b[C"
const escape = "\x1b"

// Returns the text on the screen afterward.
fn Display.press(edit self, keys: Str) -> Text {
  @session.send_keys(keys)
  @text()
}

test "the coach enters the loads, and accepts the suggestion" {
  var display = Display.new()
  _ = display.press("l20\r")
  display.lift(["1.3"])
  expect display.press("l60\r").contains("Set 1 · warm-up · 20 kg")
  _ = display.press(" ")
  display.lift(["0.9"])
  expect display.press(" aw").contains("l next 100 kg  w work")
  display.lift(["0.5"])
  expect display.text().contains("Set 3 · work · 100 kg")
}

test "a new percentage, target or cap takes effect at once" {
  var display = warmed_up()
  display.lift(["0.81"])
  expect not display.text().contains("STOP")
  expect display.press("s10\r").contains("STOP: rep 2 was 10% slower")
  expect display.press("t0.7\r").contains("80 kg at about 0.70 m/s")
  expect display.press("c72.5\r").contains("70 kg at about 0.80 m/s")
}

test "a bad answer changes nothing, and Esc gives up" {
  var display = warmed_up()
  before = display.app
  expect display.press(each("l0\r", "Lq\r", "s100\r", "s12.5\r", "c\r", "t-1\r"))
    .contains("Type a ")
  _ = display.press(escape)
  expect display.app.prompt is none and not display.session.has_quit()
  expect display.app.workout.sets == before.workout.sets
    and display.app.workout.next == before.workout.next
  expect display.app.workout.stop_percent == 20 and display.app.goal == before.goal
}

test "an earlier set can be looked at and corrected" {
  var display = warmed_up()
  expect display.press(left + left).contains("Set 1 · warm-up · 20 kg")
  expect display.press("L40\r").contains("80 kg at about 0.50 m/s")
  expect display.press("W").contains("Warm up at two different loads")
  expect display.press(right + right).contains("Set 2 · warm-up · 60 kg")
}

test "a call shows while the coach is typing about an earlier set" {
  var display = warmed_up()
  _ = display.press(left + "L3")
  display.lift(["0.5"])
  expect display.text().contains("STOP: rep 2")
  _ = display.press("0\r")
  expect display.app.workout.sets.map(set => set.plan.load) == [30, 60]
}

test "a call that a new percentage brings isn't hidden behind an earlier set" {
  var display = warmed_up()
  display.lift(["0.81"])
  expect display.press(left + "s10\r").contains("STOP: rep 2 was 10% slower")
}

test "nor is a call in a rewritten log, even if its set looks just like the last" {
  var display = Display.new()
  log = "0 1\n1 0.5\n2 1\n3 0.6\n4 1\n5 1"
  display.log("0 0\n1 1\nwork 100")
  for _ in 0..2 {
    _ = display.press(left)
    news = News { lines: log.lines().map(line => copy line.bytes), is_rewritten: true }
    display.app.receive(news, 0s)
    expect display.text().contains("STOP: rep 2")
  }
}

type Step = key(u8) | lift | slow_lift

test "no keys or lifts make it panic" (steps: List<Step>) {
  keys = ["l", "w", "s", "t", "c", "a", " ", "L", "W", "1", "50", ".", "\r", left, right, escape]
  var display = Display.new()
  for step in steps {
    match step {
      :key(choice) => display.session.send_keys(keys[choice % keys.size])
      :lift => display.lift(["1"])
      :slow_lift => display.lift(["0.5"])
    }

    _ = display.frame()
  }
}
