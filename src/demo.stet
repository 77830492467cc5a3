// A made-up squat session, for trying the program without a sensor.
import ./follower { News }
import ./lifter { Lifter }
import ./weight { Weight }

// The demo's coach has this cap, unless the command line gives one.
pub const cap: Weight = 120

data TimedLine { due: Duration, text: Text }

pub type Demo { script: Frozen<List<TimedLine>>, played: Size = 0 }

pub fn Demo.new() -> Demo {
  var athlete = Lifter.new(1400, noise_mm: 1), script = List<TimedLine>()
  perform(edit script, edit athlete, "warmup 40", [660, 630, 670])
  perform(edit script, edit athlete, "warmup 60", [760, 790])
  perform(edit script, edit athlete, "warmup 80", [940, 980])
  perform(edit script, edit athlete, "work 100", [1290, 1230, 1310, 1400, 1480, 1720])
  Demo { script: Frozen.of(script) }
}

// Adds a set whose squats take these many milliseconds to come up.
fn perform(edit script: List<TimedLine>, edit athlete: Lifter, announcement: Str, up_times: [Int]) {
  script.push(TimedLine { due: script.last()?.due else 0s, text: announcement })
  first = athlete.readings.size
  athlete.wait(1500)
  athlete.walk_out()

  // This one is too shallow to count.
  if first == 0 { athlete.squat(150, 400) }
  for up_ms in up_times { athlete.squat(600, up_ms) }
  athlete.walk_in()

  for reading in athlete.readings[first..] {
    text = "{F64(reading.time) / 1000.0} {F64(reading.height) / 1000.0}"
    script.push(TimedLine { due: Duration.from_ms(reading.time), text })
  }
}

// Returns the lines that a logger would have written since the last call.
pub fn Demo.poll(edit self, now: Duration) -> News {
  first = @played
  @played = @script.partition_point(line => line.due <= now)
  News { lines: @script[first..@played].map(line => copy line.text.bytes) }
}
