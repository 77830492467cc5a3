// The sets as rows of text, for the list on the screen and for the record that's printed.
import unicode
import ./lift_set { LiftSet }
import ./motion
import ./roster
import ./workout { Workout }

// Each lifter's sets under their name, in turn order, with `?` last.
pub fn record(workout: Workout) -> List<Text> {
  var rows = List.filled(workout.roster.members.size, List<Text>())
  for at, set in workout.sets { rows[set.lifter].push(full_row(at, set)) }

  var lines = List<Text>()
  for who in workout.roster.turn_order() + [roster.unnamed] {
    if rows[who].is_empty() { continue }
    if workout.roster.label(who) is some(lifter) { lines.push(lifter) }
    lines.extend(rows[who])
  }

  lines
}

// Its columns line up with those of the other sets.
fn full_row(at: Int, set: LiftSet) -> Text {
  plan = "{set.plan.kind.title.pad_end(7)} {set.plan.load_text().pad_start(8)}"
  reps = "×{set.reps.size}".pad_end(3)
  "{number(at)} {plan} {reps} {motion.format(set.best().speed())}{call(set)}"
}

// The fullest row that fits. The lifter's name gives way, so that the load, the count and the call
// are never cut off.
pub fn row(at: Int, set: LiftSet, lifter: Str?, columns: Int) -> Text {
  room = columns - number(at).size - 1
  name = lifter else {
    full = full_row(at, set)
    return if width(full) <= columns { full } else { "{number(at)} {details(set, room, room)}" }
  }

  rest = details(set, room - width(name) - 1, room - width(initial(name)) - 1)
  "{number(at)} {shorten(name, room - width(rest) - 1)} {rest}"
}

// An initial says more than an ellipsis, if there's only room for one of them.
fn shorten(name: Str, columns: Int) -> Text {
  unicode.truncate(name, columns, if columns > width(initial(name)) { "…" } else { "" })
}

fn initial(name: Str) -> Str { unicode.first_graphemes(name, 1) }

// The unit is left out to fit `wanted` columns, and the speed only to fit the `most` there can be.
fn details(set: LiftSet, wanted: Int, most: Int) -> Text {
  (kind, load, reps) = (set.plan.kind.title, set.plan.load_text(), "×{set.reps.size}")
  speed = motion.format(set.best().speed())
  with_unit = "{kind} {load} {reps} {speed}{call(set)}"
  if width(with_unit) <= wanted { return with_unit }

  lifted = "{kind} {load.trim_suffix(" kg")} {reps}"
  with_speed = "{lifted} {speed}{call(set)}"
  if width(with_speed) <= most { with_speed } else { lifted + call(set) }
}

fn width(text: Str) -> Int { unicode.display_width(text) }

fn number(at: Int) -> Text { "{at + 1}".pad_start(2) }

fn call(set: LiftSet) -> Str {
  if set.stop_call() is none { "" } else { " STOP" }
}
