// What the screen shows, and what each key does.
import extra/term_ui as ui
import extra/tui { Style }
import ./app { App }
import ./motion
import ./weight
import ./workout { LiftSet, Plan }

const muted = Style { dim: true }
const warning = Style { color: :yellow, bold: true }

// This runs again after every key or timer, so it only changes the state inside a handler.
pub fn show(edit app: App) {
  set_list(app)
  log_status(app)
  if ui.is_pressed(:char('q'), help: "quit") { ui.quit() }
  ui.key_help()
}

fn set_list(app: App) {
  sets = app.workout.sets
  ui.panel("Sets", height: :fill, () => ui.with_size((_, rows) => {
    for at in max(sets.size - rows, 0)..sets.size { ui.label(set_row(at, sets[at])) }
  }))
}

fn set_row(at: Int, set: LiftSet) -> Text {
  number = "{at + 1}".pad_start(2)
  reps = "×{set.reps.size}".pad_end(3)
  call = if set.stop_call() is none { "" } else { "STOP" }
  "{number} {set.plan.kind.title.pad_end(7)} {load_text(set.plan).pad_start(8)} {reps} {motion.format(set.best().speed())} {call}"
}

fn load_text(plan: Plan) -> Text { "{plan.load.map(load => weight.format(load)) else "?"} kg" }

fn log_status(app: App) {
  ui.row(gap: 2, () => {
    match app.feed.status {
      :live => ui.label("● live", style: Style { color: :green })
      :catching_up => ui.label("● reading the log", style: warning)
      :quiet => ui.label("○ no new readings", style: warning)
      :unreadable(reason) => ui.label("○ waiting for {reason}", style: warning)
    }

    if app.workout.bar_height() is some(height) {
      ui.label("bar at {(F64(height) / 1000.0).to_fixed(2)} m", style: muted)
    }

    if app.workout.glitch_count > 0 {
      ui.label("{app.workout.glitch_count.with_noun("glitch", "glitches")}", style: muted)
    }

    if app.feed.last_bad_line is some(bad) {
      count = app.feed.bad_line_count.with_noun("bad line", "bad lines")
      ui.label("{count} (line {bad.number}: {bad.problem.message})", style: warning)
    }
  })
}
