// What the tests of several modules share about the lifters.
import ./name { Name }
import ./roster { Roster, Settings }

pub const usual = Settings { stop_percent: 20, target: 0.5, cap: 120 }
pub const nobody = Roster.new(usual)

pub fn named(text: Str) -> Name { name.parse(text) else panic("{text} is a name") }
