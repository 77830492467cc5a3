// The last work set steers the next weight. These go through the whole screen, at 80 by 24.
import ./rig { Rig, left, lines_of, tab }

fn Rig.do_warmups(edit self) {
  @lift_set("warmup 60", [0.9])
  @lift_set("warmup 80", [0.8])
}

fn Rig.grind(edit self) { @lift_set("work 100", [0.33, 0.35, 0.31]) }

fn after_grinding() -> Rig {
  var rig = Rig.new(cap: 200)
  rig.do_warmups()
  rig.grind()
  rig
}

test "a slow work set brings the weight down, finished or not, and a accepts it" {
  var rig = Rig.new(cap: 200)
  rig.do_warmups()
  expect rig.suggested()[0] == "100 kg at about 0.70 m/s"
  rig.grind()
  for keys in ["", " "] {
    expect rig.suggested(keys)
      == ["90 kg, down 10", "set 3: 100 kg at 0.35 m/s", "each side: 20 15"]
  }

  rig.shows("a", ["l next 90 kg"])
}

test "one work set is enough, with no warm-ups" {
  (load, speed, wanted) = each(
    ("100", 0.559, "100 kg, same again"),
    ("100", 0.441, "100 kg, same again"),
    ("100", 0.56, "105 kg, up 5"),
    ("100", 0.44, "95 kg, down 5"),
    ("100", 0.62, "110 kg, up 10"),
    ("70", 0.56, "72.5 kg, up 2.5"),
    ("75", 0.56, "80 kg, up 5"),
    ("22.5", 0.56, "25 kg, up 2.5"),
    ("75", 0.44, "70 kg, down 5"),
    ("100", 0.8, "120 kg, up 20"),
  )

  var rig = Rig.new(cap: 200)
  rig.lift_set("work {load}", [speed])
  expect rig.suggested()[0] == wanted
}

test "the jump limits a change upward, and not one downward" {
  var fast = Rig.new(cap: 200), slow = after_grinding()
  fast.lift_set("work 100", [0.8])
  (fast.app.jump, slow.app.jump) = (5, 5)
  expect fast.suggested()[0] == "105 kg, up 5" and slow.suggested()[0] == "90 kg, down 10"
}

test "a later warm-up doesn't change it, and a new target does" {
  var rig = after_grinding()
  rig.lift_set("work 90", [0.5])
  rig.lift_set("warmup 40", [0.95])
  expect rig.suggested()[..2] == ["90 kg, same again", "set 4: 90 kg at 0.50 m/s"]
  expect rig.suggested("t0.7\r")[0] == "77.5 kg, down 12.5"
}

test "a keeps the next set a warm-up, so that set doesn't steer" {
  var rig = Rig.working(lines_of("0 1.4; 1 0.9; 2 1.4; 3 1.4; warmup 40; 4 0.5; 5 1.4; 6 1.4"))
  for keys in ["", " ", "a"] { expect rig.suggested(keys)[0] == "100 kg, same again" }
  for line in lines_of("7 1.05; 8 1.4; 9 1.4") {
    rig.log(line)
    expect rig.suggested()[0] == "100 kg, same again"
  }

  expect rig.listed()[2] == "3 warm-up   100 kg ×1  0.35"
}

test "it follows a correction of the set's load or kind" {
  var rig = after_grinding()
  expect rig.suggested("L110\r")[..2] == ["100 kg, down 10", "set 3: 110 kg at 0.35 m/s"]
  expect rig.suggested("W")[0] == "97.5 kg at about 0.52 m/s"
}

test "a work set only steers its own lifter, and follows a correction of whose it is" {
  var rig = Rig.new("Ana,Ben", cap: 200)
  rig.do_warmups()
  _ = rig.press(tab)
  rig.lift_set("work 100", [0.35])
  expect rig.suggested(" ")[..2] == ["90 kg, down 10", "set 3: 100 kg at 0.35 m/s"]
  expect rig.suggested(tab)[0] == "100 kg at about 0.70 m/s"
  expect rig.suggested("NAna\r")[0] == "90 kg, down 10"
  rig.shows(tab, ["Suggested: Ben", "Warm up at two different loads"])
}

test "a work set with no load doesn't steer it, until it's given one" {
  var rig = Rig.new(cap: 200)
  _ = rig.press("w")
  rig.squat(1000)
  rig.do_warmups()
  expect rig.suggested()[0] == "100 kg at about 0.70 m/s"
  expect rig.suggested(left + left + "L50\r")[..2]
    == ["52.5 kg, up 2.5", "set 1: 50 kg at 0.60 m/s"]
}

test "the change on the screen is what's left after the cap and the plates" {
  var rig = Rig.new(cap: 200)
  rig.lift_set("work 100", [0.62])
  expect rig.suggested("c104\r")[0] == "102.5 kg, up 2.5"
  expect rig.suggested("c100\r")[0] == "100 kg, same again"
  expect rig.suggested("c90\r")[0] == "90 kg, down 10"
  expect rig.suggested("c200\rt0.62\rL101\r")[0] == "100 kg, down 1"
}

test "the plot keeps the warm-ups and their line, and nothing else" {
  var rig = after_grinding(), uncapped = Rig.new()
  uncapped.do_warmups()
  plot = rig.panel("Load and speed", "").join("\n")
  expect plot.count("●") == 2 and not plot.contains("◆")
  expect plot == uncapped.panel("Load and speed", "").join("\n")
}

test "a late set, a long load and every plate all fit" {
  var rig = Rig.new("Alexandria", cap: 1000)
  for _ in 0..100 { rig.lift_set("work 281.25", [0.44]) }
  expect rig.suggested()
    == ["265 kg, down 16.25", "set 100: 281.25 kg at 0.44 m/s", "each side: 25×2 20×2 15 10 5 2.5"]
  expect rig.suggested("t0.44\r") == [
    "267.5 kg, down 13.75",
    "set 100: 281.25 kg at 0.44 m/s",
    "each side: 25×2 20×2 15 10 5 2.5",
    "1.25",
  ]
}

// Loads are in quarters of a kilogram, and speeds in centimeters a second, so ties are common.
type Quarters = Int where 60 <= it <= 1200
type Pace = Int where 31 <= it <= 120
type Jump = Int where 1 <= it <= 120

data Lifted { is_work: Bool, load: Quarters, paces: [Pace; 2] }

fn kg(quarters: Int) -> Text { "{F64(quarters) / 4.0}" }

// The rule for the next weight, with no code in common. The plates make each multiple of
// 2.5 kg to 267.5 kg.
fn modeled(set: Lifted, target: Pace, cap: Quarters, jump: Jump) -> Text {
  best = max(set.paces[0], set.paces[1])
  var steps = 0, change = 0
  while 6 * (steps + 1) <= (best - target).abs() { steps += 1 }
  if steps > 0 {
    exact = 5 * steps * set.load
    change = 10
    while (exact - 100 * (change + 10)).abs() <= (exact - 100 * change).abs() { change += 10 }
  }

  wanted = if best > target { set.load + min(change, jump) } else { set.load - change }
  var total = 1070
  while total > wanted or total > cap { total -= 10 }
  if total < 80 { return "Even the empty bar is too heavy" }
  if total == set.load { return "{kg(total)} kg, same again" }
  "{kg(total)} kg, {if total > set.load { "up" } else { "down" }} {kg((total - set.load).abs())}"
}

test "after any sets, the panel says what a plain model does" (
  sets: [Lifted; 4],
  target: Pace,
  cap: Quarters,
  jump: Jump,
) {
  var rig = Rig.new(), latest: (Int, Lifted)? = none
  rig.app.jump = Kg.units(25 * jump)
  _ = rig.press("c{kg(cap)}\rt{F64(target) / 100.0}\r")
  for at, set in sets {
    kind = if set.is_work { "work" } else { "warmup" }
    rig.lift_set("{kind} {kg(set.load)}", set.paces.map(pace => F64(pace) / 100.0))
    if set.is_work { latest = (at + 1, set) }

    rows = rig.suggested()
    (number, work) = latest else {
      expect not rows.any(row => row.starts_with("set "))
      continue
    }

    expect rows[0] == modeled(work, target, cap, jump)
    if rows[0].cut_text(" kg, ") is (total, some(_)) {
      best = F64(max(work.paces[0], work.paces[1])) / 100.0
      expect rows[1] == "set {number}: {kg(work.load)} kg at {best.to_fixed(2)} m/s"
      rig.shows("a", ["l next {total} kg"])
    }
  }
}
