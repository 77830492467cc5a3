// A sensor or a clock that fails during a set. These go from the log's lines to the speeds and
// the call.
import ./feed { Feed }
import ./follower { News }
import ./gym { nobody }
import ./motion { Reading }
import ./rig { Rig, line_for, lines_of }
import ./steady { Moves }
import ./workout { Workout }

// It rises in 1 s, so its depth is also its speed.
fn squat(mm: Int) -> Moves { [(-mm, 1000), (mm, 1000), (0, 1000)] }

fn squats(depths: [Int]) -> List<Reading> { steady.just(1400, depths.flat_map(squat)) }

fn after(lines: [Text]) -> Workout {
  var feed = Feed.new(), workout = Workout.new(300, 20s, nobody)
  feed.receive(News { lines: lines.map(line => copy line.bytes) }, 0s, edit workout)
  workout.end_set()
  workout
}

// The speeds as they're shown, with the call after the repetition that brought it, and a slash
// between sets.
fn shown(lines: [Text]) -> Text {
  sets = after(lines).sets.map(set => {
    var words = set.timed().map(rep => motion.format(rep.speed()))
    if set.stop_call() is some(at) { words[at].add(" STOP") }
    words.join(", ")
  })

  sets.join(" / ")
}

type Fault = zero | nan | garbage

// Every reading from one time through the other is lost.
fn with_dropout(readings: [Reading], from: Int, through: Int, fault: Fault = :zero) -> List<Text> {
  readings.map(reading => {
    if not (from <= reading.time <= through) { return line_for(reading) }
    match fault {
      :zero => line_for(Reading { ..reading, height: 0 })
      :nan => "{F64(reading.time) / 1000.0} nan"
      :garbage => "no signal"
    }
  })
}

test "a dropout over either end of a lift, or in its middle, doesn't call the set" {
  (from, through) = each((4910, 5300), (3860, 4300), (4310, 4700))
  expect shown(with_dropout(squats([600, 600]), from, through, each(Fault.all))) == "0.60, 0.60"
}

test "nor does it in a log with few readings" {
  wrong = each("0", "nan")
  log = "0 1.4; 1 0.8; 2 1.4; 3 1.4; 4 0.8; 4.9 1.34; 4.91 {wrong}; 5.3 {wrong}; 5.31 1.4; 6 1.4"
  expect shown(lines_of(log)) == "0.60, 0.60"
}

test "the part that was seen has to cover the range" {
  expect shown(with_dropout(squats([600, 600]), 4410, 5300)) == "0.60"
}

test "a dropout over the best lift doesn't hide the call" {
  log = with_dropout(squats([600, 460, 440]), 1910, 2300)
  expect shown(log) == "0.60, 0.46 STOP, 0.44"
  var rig = Rig.working(log)
  rig.shows("", ["STOP: rep 2 was 23% slower"])
}
