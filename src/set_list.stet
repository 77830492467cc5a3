// The sets as rows of text, for the list on the screen and for the record that's printed.
import unicode
import ./motion
import ./workout { LiftSet }

// Its columns line up with those of the other sets.
pub fn full_row(at: Int, set: LiftSet) -> Text {
  plan = "{set.plan.kind.title.pad_end(7)} {set.plan.load_text().pad_start(8)}"
  reps = "×{set.reps.size}".pad_end(3)
  "{number(at)} {plan} {reps} {motion.format(set.best().speed())}{call(set)}"
}

// The fullest row that fits, so that the load, the count and the call are never cut off.
pub fn row(at: Int, set: LiftSet, columns: Int) -> Text {
  full = full_row(at, set)
  if unicode.display_width(full) <= columns { return full }

  "{number(at)} {details(set, columns - number(at).size - 1)}"
}

// If they don't fit, the unit is the first to go, and then the speed.
fn details(set: LiftSet, columns: Int) -> Text {
  (kind, load, reps) = (set.plan.kind.title, set.plan.load_text(), "×{set.reps.size}")
  speed = motion.format(set.best().speed())
  for shown in [load[..], load.trim_suffix(" kg")] {
    text = "{kind} {shown} {reps} {speed}{call(set)}"
    if unicode.display_width(text) <= columns { return text }
  }

  "{kind} {load.trim_suffix(" kg")} {reps}{call(set)}"
}

fn number(at: Int) -> Text { "{at + 1}".pad_start(2) }

fn call(set: LiftSet) -> Str {
  if set.stop_call() is none { "" } else { " STOP" }
}
