// These go through the whole screen.
import ./plates { Rack }
import ./rig { Rig, escape, left, lines_of, right }

test "each set is listed with its load, its count and its best speed" {
  var rig = Rig.new()
  rig.lift([1.2, 1.3])
  rig.lift_set("work 102.5", [0.5, 0.45, 0.4])
  expect rig.text().contains(" 1 warm-up     ? kg ×2  1.30  ")
  expect rig.text().contains(" 2 work    102.5 kg ×3  0.50 STOP")
}

test "a long load doesn't cut STOP short in the list" {
  var rig = Rig.new()
  rig.lift_set("work 101.25", [0.5, 0.4])
  expect rig.text().contains("│ 1 work 101.25 kg ×2 0.50 STOP")
}

test "the status line says how the log is doing" {
  var rig = Rig.with_empty_log()
  expect rig.text().contains("no new readings")
  rig.log("0 1.42; 1 1420")
  expect rig.text()
    .contains("live  bar at 1.42 m  1 bad line (line 2: the height isn't within 10 meters)")
}

test "the banner follows a set from its first repetition to the rest after it" {
  var rig = Rig.new()
  expect rig.text().contains("waiting for the first repetition")
  rig.lift([1.0, 0.801])
  expect rig.text().contains("rep 2 · 19% slower") and not rig.text().contains("STOP")
  rig.lift([0.8])
  expect rig.text().contains("STOP: rep 3 was 20% slower")
  rig.lift([0.95])
  expect rig.text().contains("STOP: rep 3 was 20% slower")
  rig.reach(1.4, 45_000)
  expect rig.text().contains("4 reps · best 1.00 m/s · called at rep 3")
}

test "the call keeps its figure after a new best" {
  var rig = Rig.new()
  rig.lift([1.0, 0.8, 1.6])
  expect rig.text().contains("STOP: rep 2 was 20% slower")
}

test "the large figure is the speed of the latest repetition" {
  var rig = Rig.new(), alone = Rig.new()
  rig.lift([1.0, 0.9])
  alone.lift([0.9])
  expect rig.large_figure() == alone.large_figure()
  alone.lift([1.0])
  expect rig.large_figure() != alone.large_figure()
}

fn Rig.large_figure(edit self) -> List<Text> {
  @text().lines()[1..7].map(line => copy line.cut_text("│").0.cut_text("╰").0)
}

test "the last repetition is called even if the log can no longer be read" {
  var rig = Rig.with_empty_log()
  rig.log("0 1; 1 0.5; 2 1; 3 0.6; 4 1")
  rig.app.receive_failure("the log", 2s)
  expect rig.text().contains("STOP: rep 2") and rig.text().contains("waiting for the log")
}

test "a call that silence brings is shown even if the rest is short" {
  var rig = Rig.with_empty_log(rest: 2s)
  rig.log("0 1; 1 0.5; 2 1; 3 0.6; 4 1")
  rig.hear_nothing(2s)
  expect rig.text().contains("STOP: rep 2")
}

test "a screen of any size can be drawn" (columns: u8, rows: u8) {
  var rig = Rig {
    ..Rig.with_empty_log(cap: 120),
    session: ui.Session.new((Int(columns), Int(rows))),
  }

  _ = rig.frame()
  rig.reach(1.4, 0)
  for (load, speed) in [(20, 1.3), (60, 0.9)] {
    rig.lift_set("warmup {load}", [speed, 0.4])
    _ = rig.frame()
  }
}

// These warm-ups are on a line that reaches 0.5 m/s at 100 kg.
fn warmed_up() -> Rig {
  var rig = Rig.new(cap: 120, jump: 40)
  rig.lift_set("warmup 20", [1.3])
  rig.lift_set("warmup 60", [0.9])
  rig
}

test "two warm-ups bring a suggestion, with its plates" {
  var fresh = Rig.with_empty_log(cap: 120), rig = warmed_up()
  expect fresh.text().contains("Warm up at two different loads")
  expect rig.text().contains("100 kg at about 0.50 m/s")
  expect rig.text().contains("each side: 20×2 ")
  _ = rig.press("c87\r")
  expect rig.text().contains("85 kg at about 0.65 m/s")
  expect rig.text().contains("held to the cap")
  expect rig.text().contains("each side: 20 10 2.5 ")
  _ = rig.press("c22\r")
  expect rig.text().contains("20 kg at about") and rig.text().contains("the empty bar")
}

test "it says so when the plates have run out" {
  var rig = warmed_up()
  rig.app.rack = Frozen.of(Rack.new(20, [plates.Plates { weight: 20, count: 2 }]))
  expect rig.text().contains("60 kg at about") and rig.text().contains("held to the plates")
}

test "a work set takes over from the line, and the panel names it" {
  var rig = warmed_up()
  rig.lift_set("work 100", [0.35])
  expect rig.suggested() == ["90 kg, down 10", "set 3: 100 kg at 0.35 m/s", "each side: 20 15"]
}

test "the coach enters the loads, and accepts the suggestion" {
  var rig = Rig.new(cap: 120, jump: 40)
  _ = rig.press("l20\r")
  rig.lift([1.3])
  expect rig.press("l60\r").contains("Set 1 · warm-up · 20 kg")
  _ = rig.press(" ")
  rig.lift([0.9])
  expect rig.press(" aw").contains("l next 100 kg  w work")
  rig.lift([0.5])
  expect rig.text().contains("Set 3 · work · 100 kg")
}

test "Space at lockout leaves the last repetition in its set, at its load" {
  var rig = warmed_up()
  rig.log("7 0.7; 8 1.4")
  text = rig.press("l80\r ")
  rig.log("9 1.4")
  expect text.contains("60 kg ×2  0.90 STOP") and rig.sets().size == 2
}

test "a new percentage, target or cap takes effect at once" {
  var rig = warmed_up()
  rig.lift([0.81])
  expect not rig.text().contains("STOP")
  expect rig.press("s10\r").contains("STOP: rep 2 was 10% slower")
  expect rig.press("t0.7\r").contains("80 kg at about 0.70 m/s")
  expect rig.press("c72.25\r").contains("70 kg at about 0.80 m/s")
}

test "a bad answer changes nothing, and Esc gives up" {
  var rig = warmed_up()
  before = rig.app
  expect rig.press(each("l0\r", "Lq\r", "s100\r", "s12.5\r", "c\r", "t-1\r")).contains("Type a ")
  _ = rig.press(escape)
  expect rig.app.prompt is none and not rig.session.has_quit()
  expect rig.sets() == before.workout.sets
  expect rig.app.workout.roster == before.workout.roster and rig.app.goal() == before.goal()
}

test "an earlier set can be looked at and corrected" {
  var rig = warmed_up()
  expect rig.press(left + left).contains("Set 1 · warm-up · 20 kg")
  expect rig.press("L40\r").contains("80 kg at about 0.50 m/s")
  expect rig.press("W").contains("65 kg, up 25")
  expect rig.press(right + right).contains("Set 2 · warm-up · 60 kg")
}

test "each set is shown with its own bars and its own percentage" {
  var rig = warmed_up()
  rig.lift_set("work 100", [0.5, 0.45])
  text = rig.press("s30\r")
  expect text.contains("stop at -30%") and text.contains(" 0.50   0.45 ")
  earlier = rig.press(left + left + right)
  expect earlier.starts_with("Set 2 ") and earlier.contains("stop at -20%")
  expect earlier.contains("\n 0.90 ") and not earlier.contains("0.45")
}

test "a call shows while the coach is typing about an earlier set" {
  var rig = warmed_up()
  _ = rig.press(left + "L3")
  rig.lift([0.5])
  expect rig.text().contains("STOP: rep 2")
  _ = rig.press("0\r")
  expect rig.sets().map(set => set.plan.load) == [30, 60]
}

test "a call that a new percentage brings isn't hidden behind an earlier set" {
  var rig = warmed_up()
  rig.lift([0.81])
  expect rig.press(left + "s10\r").contains("STOP: rep 2 was 10% slower")
}

test "nor is a call in a rewritten log, even if its set looks just like the last" {
  var rig = Rig.with_empty_log()
  log = "0 1; 1 0.5; 2 1; 3 0.6; 4 1; 5 1"
  rig.log("0 0; 1 1; work 100")
  for _ in 0..2 {
    _ = rig.press(left)
    rig.replace_log(lines_of(log))
    expect rig.text().contains("STOP: rep 2")
  }
}

type Step = key(u8) | lift | slow_lift

test "no keys or lifts make it panic" (steps: List<Step>) {
  keys = [
    "l",
    "w",
    "s",
    "t",
    "c",
    "a",
    " ",
    "L",
    "W",
    "1",
    "50",
    ".",
    "\r",
    left,
    right,
    escape,
    "\t",
    "n",
    "N",
  ]
  var rig = Rig.new(cap: 120)
  for step in steps {
    match step {
      :key(choice) => rig.session.send_keys(keys[choice % keys.size])
      :lift => rig.lift([1.0])
      :slow_lift => rig.lift([0.5])
    }

    _ = rig.frame()
  }
}

// All that's written on a red background.
fn Rig.on_red(edit self) -> List<Text> {
  var rows = List<Text>()
  for row in @frame().runs() {
    text = row.filter(run => run.style.background == :red).map(run => run.text).join("")
    if not text.is_blank() { rows.push(text.trim()) }
  }

  rows
}

test "STOP is in large letters on red" {
  var rig = Rig.new()
  rig.lift([1.0, 0.8])
  expect rig.on_red() == [
    "▄▄▄▄▄▄  ▄▄▄▄▄▄  ▄▄▄▄▄▄  ▄▄▄▄▄▄",
    "██▀▀▀▀  ▀▀██▀▀  ██▀▀██  ██▀▀██",
    "██▄▄▄▄    ██    ██  ██  ██▄▄██",
    "▀▀▀▀██    ██    ██  ██  ██▀▀▀▀",
    "▄▄▄▄██    ██    ██▄▄██  ██",
    "▀▀▀▀▀▀    ▀▀    ▀▀▀▀▀▀  ▀▀",
    "STOP: rep 2 was 20% slower",
  ]
}

// These are in steps, so that a loss is often exactly the percentage.
type Tenths = Int where 3 <= it <= 10
type Tens = Int where 1 <= it <= 5

type SetEvent = lift(Tenths) | type_percent(Tens) | end_set | look_back | look_forward

// The screen's rules for a call, with no code in common. Each set is a list of speeds.
data CallModel {
  sets: List<List<Int>> = [],
  is_open: Bool = false,
  percent: Int = 20,
  sets_back: Int = 0,
}

fn CallModel.caption(self) -> Text? {
  if not @is_open or @sets_back > 0 { return none }
  var best = 0
  for at, speed in try @sets.last() {
    best = max(best, speed)
    lost = 100 * (best - speed) / best
    if lost >= @percent { return "STOP: rep {at + 1} was {lost}% slower" }
  }

  none
}

test "STOP is on the screen just when a plain model says so" (events: List<SetEvent>) {
  var rig = Rig.new(), model = CallModel {}
  for event in events {
    match event {
      :lift(tenths) => {
        rig.lift([F64(tenths) / 10.0])
        if not model.is_open { model.sets.push([]) }
        model.sets[model.sets.size - 1].push(tenths)
        (model.is_open, model.sets_back) = (true, 0)
      }
      :type_percent(tens) => {
        rig.session.send_keys("s{10 * tens}\r")
        (model.percent, model.sets_back) = (10 * tens, 0)
      }
      :end_set => {
        rig.session.send_keys(" ")
        model.is_open = false
      }
      :look_back => {
        rig.session.send_keys(left)
        if model.sets_back < model.sets.size - 1 { model.sets_back += 1 }
      }
      :look_forward => {
        rig.session.send_keys(right)
        model.sets_back = max(model.sets_back - 1, 0)
      }
    }

    text = rig.text()
    expect rig.rep_counts() == model.sets.map(set => set.size)
    expect model.sets.is_empty() or text.starts_with("Set {model.sets.size - model.sets_back} ·")
    expect rig.on_red().last() == model.caption()
  }
}

// The row of a panel on the right that has these words.
fn panel_row(text: Str, words: Str) -> Text? {
  row = try text.lines().first_where(line => line.contains(words))
  (try row.split_text("│").get(1)).trim()
}

// Reads "each side: 20×2 5" from the screen.
fn shown_plates(text: Str) -> List<F64> {
  var side = List<F64>()
  row = panel_row(text, "each side:") else return side
  for word in row.trim_prefix("each side:").words() {
    (plate, count) = word.cut_text("×")
    side.grow_by(
      (count else "1").to_int() else panic("a count"),
      plate.to_float() else panic("a weight"),
    )
  }

  side
}

type Halves = Int where 1 <= it <= 260

test "the weight on the screen is the heaviest under each new cap, and is what a accepts" (
  caps: [Halves; 3],
) {
  var rig = warmed_up(), accepted = 60.0
  for halves in caps {
    cap = F64(halves) / 2.0
    text = rig.press("c{cap}\r")
    if cap < 20.0 {
      expect text.contains("Even the empty bar is too heavy") and not text.contains("kg at about")
    } else {
      // The plates make every multiple of 2.5 kg, and the target is reached at 100 kg.
      accepted = min((cap / 2.5).floor() * 2.5, 100.0)
      side = shown_plates(text)
      expect text.contains("│{accepted} kg at about")
      expect 20.0 + 2.0 * side.sum() == accepted
      expect text.contains("the empty bar") == side.is_empty()
      expect side.all(
        plate => side.count(other => other == plate) <= if plate >= 20.0 { 2 } else { 1 }
      )
    }

    expect rig.press("a").contains("l next {accepted} kg")
  }
}

test "a load that was accepted is highlighted once the cap is below it" {
  (cap, color) = each((100, tui.Color.usual), (99, tui.Color.yellow))
  var rig = warmed_up()
  _ = rig.press("ac{cap}\r")
  runs = rig.frame().runs().flat_map(row => row)
  expect runs.first_where(run => run.text.contains("next 100 kg"))?.style.color == color
}
