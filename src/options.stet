// The command line.
import cli
import ./advice { Target }
import ./app { App }
import ./demo
import ./plates { Rack }
import ./roster { Roster, Settings }
import ./slowdown { Percent }
import ./weight { Weight }
import ./workout { Workout }

type Centimeters = Int where 10 <= it <= 1000
type Rest = Duration where it >= 1s, "has to be a second or more"

// Follows a log of bar height, and calls the set when the bar has slowed.
pub data Options {
  log: cli.File?,  // has a line for each reading, with seconds and meters
  demo: Bool,  // watch a made-up session in place of a log
  lifters: Text?,  // their names in turn order, each with any cap of their own, as in Ana:140,Ben
  stop: Percent = 20,  // call the set at this loss of speed
  range: Centimeters = 30,  // how far the bar has to rise for a repetition
  rest: Rest = 20s,  // a set ends after this long with no repetition
  cap: Weight?,  // never suggest more than this
  target: Target = 0.5,  // suggest a weight that should move at this speed
  jump: Weight = 20,  // the most to add to the last work set, or to the heaviest warm-up
  bar: Weight = 20,  // what the empty bar weighs
  plates: Text = "25x4,20x4,15x2,10x2,5x2,2.5x2,1.25x2",  // each weight of plate, and how many
} where demo == (log is none), "give either a LOG or --demo"

pub Options is cli.Cli {
  log as "LOG",
  lifters as "--lifters LIST",
  stop as "--stop PERCENT",
  range as "--range CM",
  cap as "--cap KG",
  target as "--target M/S",
  jump as "--jump KG",
  bar as "--bar KG",
  plates as "--plates LIST"
}

pub fn Options.new_app(self) -> App {
  // The rules are kept with the coach's own settings.
  claim if succeeds {
    result.workout.range == 10 * @range
      and result.workout.roster.starting.stop_percent == @stop
      and result.workout.rest == @rest
      and (result.workout.roster.starting.cap == @cap or (@demo and @cap is none))
      and result.workout.roster == @roster(result.workout.roster.starting)
      and result.jump == @jump
      and result.rack.bar == @bar
      and plates.parse_stock(@plates) == result.rack.stock
  }

  // Everyone begins with them, apart from a cap of their own.
  claim if succeeds {
    every member in result.workout.roster.members {
      member.settings.stop_percent == @stop
        and (@lifters is not none or member.settings == result.workout.roster.starting)
    }
  }

  stock = plates.parse_stock(@plates)
    else fail cli.invalid("barslows", "--plates takes weights and counts, such as 20x4,10x2,2.5x2")
  cap = @cap else if @demo { some(demo.cap) } else { none }
  lifters = @roster(Settings { stop_percent: @stop, target: @target, cap }) else fail cli.invalid(
    "barslows",
    "--lifters takes different names of 1 to 10 letters or digits, each with an optional cap from 0.01 to 1000, such as Ana:140,Ben",
  )
  App {
    workout: Workout.new(10 * @range, @rest, lifters),
    rack: Frozen.of(Rack.new(@bar, stock)),
    jump: @jump,
  }
}

fn Options.roster(self, starting: Settings) -> Roster? {
  if @lifters is some(list) { Roster.parse(list, starting) } else { Roster.new(starting) }
}
