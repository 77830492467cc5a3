// The rows at the bottom of the screen: the coach's settings, and the keys that change them.
import extra/term_ui as ui
import extra/tui { Run, Style }
import ./app { App, Question }
import ./motion
import ./styles { muted, warning }
import ./weight

// A letter can be two columns wide, and the cursor needs one more.
const name_columns = 21
const number_columns = 9

const key_style = Style { color: :cyan, bold: true }

pub fn show(edit app: App) {
  ui.column(height: :fixed(3), () => {
    settings(app)
    lifter_row(app)
    if app.prompt is none { keys(edit app) } else { prompt_row(edit app) }
  })
}

fn settings(app: App) {
  (own, goal) = (app.workout.settings(), app.goal())
  next = own.next
  cap = if goal.cap is some(most) { "{weight.format(most)} kg" } else { "none" }
  is_over_cap = next.load is some(load) and goal.cap is some(most) and load > most
  ui.row(gap: 2, () => {
    hint(
      "l",
      "next {next.load_text()}",
      if next.load is none or is_over_cap { warning } else { Style {} },
    )
    hint("w", next.kind.title)
    hint("s", "stop at {own.stop_percent}%")
    hint("t", "target {motion.format(goal.target)} m/s")
    hint("c", "cap {cap}", if goal.cap is none or is_over_cap { warning } else { Style {} })
  })
}

// While the coach is typing, it says who the answer is for, since somebody else may have come up.
fn lifter_row(app: App) {
  lifters = app.workout.roster
  ui.row(gap: 2, () => {
    if lifters.label(app.workout.up) is some(up) {
      ui.label("{up} is up", style: Style { bold: true })
    }

    if app.prompt is none {
      for (key, title) in [("tab", "next lifter"), ("n", "name lifter"), ("N", "fix lifter")] {
        hint(key, title, muted)
      }
    } else if app.prompt?.question is some(:setting(who, _)) and lifters.label(who) is some(asked) {
      ui.label("This answer is for {asked}", style: key_style)
    }
  })
}

fn keys(edit app: App) {
  claim ui.is_pressed(:char('a')) called
  claim (App.accept_advice called) == (ui.is_pressed(:char('a')) returned true)

  ui.row(gap: 2, () => {
    for (key, title) in [
      ("a", "accept"),
      ("space", "end set"),
      ("←→", "sets"),
      ("L", "fix load"),
      ("W", "fix warm-up/work"),
      ("q", "quit"),
    ] {
      hint(key, title, muted)
    }
  })

  if ui.is_pressed(:char('l')) { app.ask_for(:next_load) }
  if ui.is_pressed(:char('w')) { app.switch_next_kind() }
  if ui.is_pressed(:char('s')) { app.ask_for(:stop_percent) }
  if ui.is_pressed(:char('t')) { app.ask_for(:target) }
  if ui.is_pressed(:char('c')) { app.ask_for(:cap) }
  if ui.is_pressed(:char('a')) { app.accept_advice() }
  if ui.is_pressed(:char(' ')) { app.workout.end_set() }
  if ui.is_pressed(:tab) { app.bring_up_next() }
  if ui.is_pressed(:char('n')) { app.ask(:who_is_up) }
  if ui.is_pressed(:left) { app.show_earlier() }
  if ui.is_pressed(:right) { app.show_later() }
  if ui.is_pressed(:char('L')) and app.shown() is some(at) { app.ask(:load_of(at)) }
  if ui.is_pressed(:char('W')) { app.switch_shown_kind() }
  if ui.is_pressed(:char('N')) and app.shown() is some(at) { app.ask(:lifter_of(at)) }
  if ui.is_pressed(:char('q')) { ui.quit() }
}

fn hint(key: Str, title: Str, style: Style = Style {}) {
  ui.styled_text(
    [Run { text: key, style: key_style }, Run { text: " {title}", style }],
    wraps: false,
  )
}

// This is a row and not a dialog, so that it can't cover a stop call.
fn prompt_row(edit app: App) {
  edit prompt = app.prompt else return
  var is_submitted = false
  ui.row(gap: 1, () => {
    ui.label(wording(prompt.question), style: key_style)
    columns = if prompt.question is :who_is_up | :lifter_of(_) {
      name_columns
    } else {
      number_columns
    }

    is_submitted = ui.text_input("answer", edit prompt.typed, width: :fixed(columns))
    if prompt.is_refused {
      ui.label(expected(prompt.question), style: warning)
    } else {
      ui.label("Enter sets it, Esc cancels", style: muted)
    }
  })

  if is_submitted { app.submit() }
  if ui.is_pressed(:escape) { app.prompt = none }
}

fn wording(question: Question) -> Text {
  match question {
    :setting(_, :next_load) => "Load for the next set (kg):"
    :load_of(at) => "Load of set {at + 1} (kg):"
    :setting(_, :stop_percent) => "Stop when this much slower (%):"
    :setting(_, :cap) => "Never suggest more than (kg):"
    :setting(_, :target) => "Target speed (m/s):"
    :lifter_of(at) => "Lifter of set {at + 1}:"
    :who_is_up => "Lifter who's up:"
  }
}

fn expected(question: Question) -> Str {
  match question {
    :setting(_, :next_load | :cap) | :load_of(_) => "Type a weight from 0.01 to 1000."
    :setting(_, :stop_percent) => "Type a whole number from 1 to 99."
    :setting(_, :target) => "Type a speed from 0.001 to 10."
    :who_is_up | :lifter_of(_) => "Type 1 to 10 letters or digits."
  }
}
