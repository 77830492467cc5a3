// The screen: the set that's being lifted on the left, the plan on the right, and the keys below.
import extra/term_ui as ui
import extra/tui { Style }
import ./app { App }
import ./controls
import ./large_text
import ./lift_set { LiftSet }
import ./motion
import ./plan_panels
import ./slowdown
import ./speed_bars
import ./styles { muted, warning }

const side_columns = 35

// This runs again after every key or timer, so it only changes the state inside a handler.
pub fn show(edit app: App) {
  // STOP is up exactly when the set that's under way has slowed by its lifter's percentage, unless
  // the coach has turned to an earlier set.
  spec workout = old app.workout
  spec is_due = workout.must_stop() and (old app).browsed is none
  claim (stop_banner called) == is_due
  claim banner.calls.size == 1
  claim before banner(headline, _, _) {
    if is_due { headline == "STOP" }
  }

  // It names the first repetition that was that slow.
  claim before stop_banner(at, _) {
    workout.sets.last() is some(set) and at < set.reps.size and every i in 0..=at {
      slowdown.has_slowed(set.timed(), i, workout.settings().stop_percent) == (i == at)
    }
  }

  // The suggestion is worked out from the cap and the sets as they stand.
  claim plan_panels.show called
  claim before plan_panels.show(given) { identical(given, old app) }

  ui.row(height: :fill, gap: 1, () => {
    ui.column(width: :fill, () => lifting(app))
    ui.column(width: :fixed(side_columns), () => plan_panels.show(app))
  })

  log_status(app)
  controls.show(edit app)
}

fn lifting(app: App) {
  at = app.shown() else return welcome(app)
  set = app.workout.sets[at]
  if app.workout.roster.label(set.lifter) is some(lifter) {
    ui.label(lifter, style: Style { color: :cyan, bold: true })
  }

  ui.row(() => {
    ui.label("Set {at + 1} · {set.plan.kind.title} · {set.plan.load_text()}", style: Style {
      bold: true,
    })

    ui.spacer()
    ui.label("stop at -{set.stop_percent}%", style: Style { color: :red })
  })

  if app.browsed is not none {
    banner(motion.format(set.best().speed()), summary(set), muted)
  } else if app.workout.is_set_open {
    live_banner(set)
  } else {
    banner("REST", summary(set), Style { color: :cyan })
  }

  ui.canvas((edit frame) => speed_bars.draw(edit frame, set))
}

fn welcome(app: App) {
  ui.label("When the Bar Slows", style: Style { bold: true })
  banner("0.00", "waiting for the first repetition", muted)
  ui.text(
    "A repetition has to rise {app.workout.range / 10} cm. The set is called when one is {app.workout.settings().stop_percent}% slower than the best before it."
  )
}

fn live_banner(set: LiftSet) {
  if set.stop_call() is some(at) {
    timed = set.timed()
    lost = slowdown.percent_lost(timed[at], slowdown.running_best(timed)[at])
    return stop_banner(at, lost)
  }

  lost = slowdown.percent_lost(set.last_rep().timed, set.best())
  caption = "m/s · rep {set.reps.size}" + if lost > 0 { " · {lost}% slower" } else { "" }
  banner(motion.format(set.last_rep().timed.speed()), caption, Style {
    color: speed_bars.color_for(lost, set.stop_percent),
  })
}

fn stop_banner(at: Size, percent_lost: Int) {
  style = Style { color: :numbered(231), background: :red, bold: true }
  banner("STOP", "STOP: rep {at + 1} was {percent_lost}% slower", style)
}

fn summary(set: LiftSet) -> Text {
  call = if set.stop_call() is some(at) { " · called at rep {at + 1}" } else { "" }
  "{set.reps.size.with_noun("rep", "reps")} · best {motion.format(set.best().speed())} m/s{call}"
}

fn banner(headline: Str, caption: Str, style: Style) {
  ui.column(height: :percent(36), style: style, () => {
    ui.canvas((edit frame) => {
      for row in 0..frame.rows { frame.put(0, row, " ".repeat(frame.columns), style) }
      large_text.draw(edit frame, headline, style)
    })

    ui.label(caption, style: style, align: :center)
  })

  ui.label("")
}

fn log_status(app: App) {
  ui.row(gap: 2, () => {
    match app.feed.status {
      :live => ui.label("● live", style: Style { color: :green })
      :catching_up => ui.label("● reading the log", style: warning)
      :quiet => ui.label("○ no new readings", style: warning)
      :unreadable(reason) => ui.label("○ waiting for {reason}", style: warning)
    }

    if app.workout.bar_height() is some(height) {
      ui.label("bar at {(F64(height) / 1000.0).to_fixed(2)} m", style: muted)
    }

    if app.feed.glitch_count > 0 {
      ui.label("{app.feed.glitch_count.with_noun("glitch", "glitches")}", style: muted)
    }

    if app.feed.last_bad_line is some(bad) {
      count = app.feed.bad_line_count.with_noun("bad line", "bad lines")
      ui.label("{count} (line {bad.number}: {bad.problem.message})", style: warning)
    }
  })
}
