// The panels beside the bars: what to lift next, why, and what's been lifted.
import extra/term_ui as ui
import extra/tui { Color, Run, Style }
import ./advice { Advice, Goal, Limit, Suggestion }
import ./app { App }
import ./motion
import ./plates { Loading }
import ./profile { Point }
import ./profile_plot
import ./set_list
import ./styles { muted }
import ./weight { Kg, Weight }

pub fn show(app: App) {
  // The weight and the plates that are shown are the suggestion, which is what `a` accepts.
  claim (suggested_weight called) == (app.advice() is :load(_))
  claim before suggested_weight(shown, _) {
    app.advice() == :load(shown) and app.may_suggest(shown.loading)
  }

  next = app.advice()
  lifters = app.workout.roster
  title = if lifters.label(app.workout.up) is some(up) {
    "Suggested: {up}"
  } else {
    "Suggested weight"
  }

  ui.panel(title, height: :fixed(6), () => match next {
    :load(suggestion) => suggested_weight(suggestion, app)
    :needs_cap => ui.text("Press c to set a cap first.", style: muted)
    :needs_warmups => ui.text("Warm up at two different loads first.", style: muted)
    :no_slowing =>
      ui.text("The heavier warm-ups weren't slower. Try another, at full effort.", style: muted)
    :no_full_lift(at) => ui.text("No full lift in set {app.number_of(at)}.")
    :bar_is_too_heavy(limit) =>
      ui.text("Even the empty bar is too heavy for {limit_text(limit, app.goal())}.")
  })

  ui.panel("Load and speed", height: :fill, () => ui.canvas((edit frame) => {
    warmups = profile.warmup_points(app.workout.todays_sets())
    profile_plot.draw(edit frame, warmups, suggested_point(next))
  }))

  ui.panel("Sets", height: :fill, () => ui.with_size((columns, rows) => {
    sets = app.workout.sets
    shown = app.shown() else return
    first = max(shown + 1 - rows, 0)
    for at in first..min(first + rows, sets.size) {
      row = set_list.row(at, sets[at], lifters.label(sets[at].lifter), columns)
      ui.label(row, style: Style { reverse: at == shown })
    }
  }))
}

fn suggested_point(next: Advice) -> Point? {
  :load(suggestion) = next else return none
  :line(speed, _) = suggestion.basis else return none
  Point { load: suggestion.loading.total, speed }
}

fn suggested_weight(suggestion: Suggestion, app: App) {
  proved require if suggestion.basis is :work_set(at, _, _) { at < app.workout.todays_sets().size }
  claim weight_run called and plate_runs called
  claim before weight_run(total) { total == suggestion.loading.total }
  claim before plate_runs(loading) { loading == suggestion.loading }

  (remark, reason) = match suggestion.basis {
    :line(speed, limit) =>
      (" at about {motion.format(speed)} m/s", "held to {limit_text(limit, app.goal())}")
    :work_set(at, load, best) => {
      lifted = "set {app.number_of(at)}: {weight.format(load)} kg at {motion.format(best)} m/s"
      (", {change_text(suggestion.loading.total - load)}", lifted)
    }
  }

  ui.styled_text([weight_run(suggestion.loading.total), Run { text: remark }])
  ui.label(reason, style: muted)
  ui.styled_text(plate_runs(suggestion.loading))
}

fn change_text(change: Kg) -> Text {
  if change == 0 { return "same again" }
  "{if change > 0 { "up" } else { "down" }} {weight.format(change.abs())}"
}

fn weight_run(total: Weight) -> Run {
  Run { text: "{weight.format(total)} kg", style: Style { color: :cyan, bold: true } }
}

fn limit_text(limit: Limit, goal: Goal) -> Text {
  match limit {
    :target => "the {motion.format(goal.target)} m/s target"
    :cap => "the cap"
    :jump => "a {weight.format(goal.jump)} kg jump"
    :plates => "the plates"
  }
}

fn plate_runs(loading: Loading) -> List<Run> {
  if loading.side.is_empty() { return [Run { text: "the empty bar" }] }

  var runs: List<Run> = [Run { text: "each side:" }]
  for same in loading.side.chunks_by(plate => plate) {
    count = if same.size > 1 { "×{same.size}" } else { "" }
    runs.push(Run { text: " " })
    runs.push(Run {
      text: weight.format(same[0]) + count,
      style: Style { color: plate_color(same[0]), bold: true, reverse: true },
    })
  }

  runs
}

// These are the colors of competition plates.
fn plate_color(plate: Weight) -> Color {
  if plate == 25 or plate == 2.5 { return :red }
  if plate == 20 or plate == 2 { return :blue }
  if plate == 15 or plate == 1.5 { return :yellow }
  if plate == 10 or plate == 1 { return :green }
  :usual
}
