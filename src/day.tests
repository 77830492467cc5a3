// Which sets are today's, as time passes and logs are replaced.
import ./motion { Reading }
import ./rig { Rig, lines_of, tab }
import ./set_list

test "a set is today's for 6 hours, and through a restart of the logger's clock" {
  (second, count) = each((102 + 6 * 3600 - 1, 1), (102 + 6 * 3600, 0), (5, 1))
  var rig = Rig.working(lines_of("100 1; 101 0.4; 102 1; 103 1")), workout = copy rig.app.workout
  rig.replace_log([])
  expect rig.app.workout.todays_sets().size == 1
  workout.begin_recording(Reading { time: 1000 * second, height: 1000 })
  expect workout.todays_sets().size == count and workout.sets.size == 1
}

test "a work set from 7 hours ago doesn't steer the next weight" {
  var rig = Rig.new(cap: 200)
  rig.lift_set("work 100", [0.35])
  rig.reach(1.4, 7 * 3600 * 1000)
  rig.lift_set("warmup 60", [0.9])
  rig.lift_set("warmup 80", [0.8])
  expect rig.suggested()[0] == "100 kg at about 0.70 m/s"
}

test "yesterday's sets in the same log don't raise today's suggestion" {
  var rig = Rig.new(cap: 120, jump: 40)
  rig.lift_set("warmup 20", [1.6])
  rig.lift_set("warmup 60", [1.3])
  rig.lift_set("work 140", [0.5])
  rig.reach(1.4, 24 * 3_600_000)
  rig.lift_set("warmup 20", [1.1])
  rig.lift_set("warmup 60", [0.7])
  expect rig.text().contains("80 kg at about 0.50 m/s")
}

data Logged { is_work: Bool, load: Int, tenths: Int } where 1 <= load <= 260 and 3 <= tenths <= 10

fn Rig.lift_all(edit self, sets: [Logged]) {
  for set in sets {
    @lift_set("{if set.is_work { "work" } else { "warmup" }} {set.load}", [F64(set.tenths) / 10.0])
  }
}

// The suggestion and the plot, which are above the list of sets.
fn Rig.plan(edit self) -> List<Text> {
  @text().cut_text("╭ Sets").0.lines().map(line => copy (line.cut_text("│").1 else ""))
}

type HoursAgo = Int where 6 <= it <= 200

test "an earlier day changes neither the suggestion nor the plot" (
  earlier: [Logged; 3],
  hours: HoursAgo,
  today: [Logged; 3],
) {
  var both = Rig.new(cap: 120, jump: 40), alone = Rig.new(cap: 120, jump: 40)
  both.lift_all(earlier)
  both.reach(1.4, 3_600_000 * hours)
  for set in today {
    both.lift_all([set])
    alone.lift_all([set])

    // A work set is named by its number in the list, which has the earlier day's three sets too.
    renumbered = alone.plan().map(
      row => row.replace("set 1:", "set 4:").replace("set 2:", "set 5:").replace("set 3:", "set 6:")
    )
    expect both.app.advice() == alone.app.advice() and both.plan() == renumbered
  }
}

// These are about a log that's emptied or replaced.

const fast_squat = "0 1.4; 1 0.78; 2 1.4; 3 1.4"
const asks_for_warmups = "Warm up at two different loads"

fn new_warmups(from: Int) -> List<Text> {
  lines_of("warmup 40; {from} 1.4; {from + 1} 0.7; {from + 2} 1.4; {from + 3} 1.4")
    + lines_of("warmup 60; {from + 4} 0.9; {from + 5} 1.4; {from + 6} 1.4")
}

test "emptying the log changes no suggestion" {
  (log, wanted) =
    each((fast_squat + "; 86400 1.4", asks_for_warmups), (fast_squat, "110 kg, up 10"))
  var rig = Rig.working(lines_of(log))
  for _ in 0..3 {
    expect rig.suggested()[0] == wanted
    rig.replace_log([])
  }
}

test "a new log with an earlier clock begins a new day, and the old sets are still listed" {
  var rig = Rig.working(lines_of(fast_squat + each("; 86400 1.4", "")))
  if each(false, true) { rig.replace_log([]) }
  rig.replace_log(new_warmups(0))
  expect rig.suggested()[0] == "60 kg at about 0.50 m/s"
  expect rig.listed().size == 3 and set_list.record(rig.app.workout).size == 3
}

test "if its clock carries on, so does the day" {
  var rig = Rig.working(lines_of(fast_squat))
  rig.replace_log(new_warmups(each(3, 100)))
  expect rig.suggested()[0] == "110 kg, up 10"
}

test "a new day is everyone's, and keeps who's up and their next loads" {
  var rig = Rig.with_empty_log("Ana,Ben", cap: 200)
  log = "work 100; {fast_squat}; lifter Ben; work 60; 4 0.9; 5 1.4; 6 1.4"
  rig.log(log)
  expect rig.suggested()[0] == "60 kg, same again"
  rig.replace_log(lines_of("0 1.4; 1 1.4"))
  rig.shows("", ["Ben is up", asks_for_warmups])
  rig.shows(tab, ["Ana is up", asks_for_warmups])
  rig.log("2 1; 3 1.4; 4 1.4")
  expect rig.listed()[2] == "3 Ana work 100 kg ×1 0.40" and rig.suggested()[0] == "95 kg, down 5"
}

type Hour = Int where 0 <= it <= 14

// The clock may be set to any hour in the same log, or in a new one.
type Event = lift | empty | set_clock(Hour) | replace(Hour)

// The bar stands for 2 s.
fn standing(from: Int) -> Text { "{from} 1; {from + 1} 1; {from + 2} 1" }

test "whatever happens to the log and its clock, a set stops being today's once, and for good" (
  events: List<Event>,
) {
  var rig = Rig.with_empty_log()
  rig.log(standing(0))

  // The model has the second at which each of today's sets ended.
  var today = List<Int>(), now = 2, is_empty = false, count = 0
  for event in events {
    is_rewritten = event is :empty | :replace(_)
    var log = ""
    match event {
      :empty => {}
      :lift => {
        log = "work 100; {now} 1; {now + 1} 0.4; " + standing(now + 2)
        today.push(now + 2)
        (now, count) = (now + 4, count + 1)
      }
      :set_clock(hour) | :replace(hour) => {
        if (is_rewritten or is_empty) and 3600 * hour < now { today.clear() }
        log = standing(3600 * hour)
        now = 3600 * hour + 2
      }
    }

    is_empty = log.is_empty()
    today.retain(ended => now - ended < 6 * 3600)
    if is_rewritten {
      rig.replace_log(if is_empty { [] } else { lines_of(log) })
    } else {
      rig.log(log)
    }

    expect rig.app.workout.todays_sets().map(set => set.last_rep().timed.end.time / 1000) == today
    expect rig.sets().size == count
  }
}

test "one time that jumps a day ahead doesn't end the day" {
  var rig = Rig.with_empty_log()
  log = "0 1; 1 0.4; " + standing(2) + "; 86400 1; " + standing(6)
  rig.log(log)
  expect rig.app.workout.todays_sets().size == 1
}
