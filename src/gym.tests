// What the tests of several modules share about the lifters.
import ./lifter { Lifter }
import ./motion { Reading }
import ./name { Name }
import ./roster { Roster, Settings }

pub const usual = Settings { stop_percent: 20, target: 0.5, cap: 120 }
pub const nobody = Roster.new(usual)

pub fn named(text: Str) -> Name { name.parse(text) else panic("{text} is a name") }

// Each set is the milliseconds that its squats take to come up.
pub fn squat_sets(sets: [List<Int>], rest_ms: Int = 30_000) -> List<Reading> {
  var athlete = Lifter.new(1400, interval_ms: 20)
  for i, up_times in sets {
    if i > 0 { athlete.wait(rest_ms) }
    athlete.walk_out()
    for up_ms in up_times { athlete.squat(600, up_ms) }
    athlete.walk_in()
  }

  athlete.readings
}
