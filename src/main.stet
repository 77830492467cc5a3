// barslows LOG
//
// Follows a log of bar height on a full screen, until the coach quits.
import cli
import io
import screen_io { ScreenIo }
import terminal
import extra/term_ui as ui
import ./app { App }
import ./demo { Demo }
import ./follower { Follower }
import ./options { Options }
import ./set_list
import ./view

const poll_interval = 50ms

// How long the program has to finish after a signal such as SIGTERM.
const time_to_stop = 5s

type Source = log(Path, Follower) | demo(Demo)
type State { app: App, source: Source }

// A log that can't be read is tried again, since the logger may not have started yet.
fn follow(edit state: State) {
  period = if state.app.feed.status is :catching_up { 1ms } else { poll_interval }
  if not ui.every("log", period) { return }

  now = ui.elapsed()
  news = match edit state.source {
    :log(path, log) => log.poll(path) catch e { return state.app.receive_failure("{e}", now) }
    :demo(session) => session.poll(now)
  }

  state.app.receive(news, now)
}

// Takes over the terminal, runs the view until it ends, and then puts the terminal back.
fn run_on_screen(edit state: State) -> ui.Ending {
  (ending, received) = terminal.full_screen(time_to_stop, screen => with ScreenIo = screen.io() {
    ui.run(
      edit state,
      ui.Options { uses_mouse: false },
      (edit draft, edit provider) => with ui.View = edit provider {
        follow(edit draft)
        view.show(edit draft.app)
      },
    )
  })

  // If a signal stopped the program, it exits by that signal once main has returned.
  if received is some(signal) { Signals.exit_with_signal(signal) }
  ending
}

fn main() -> u8 {
  given = cli.read<Options>("barslows") catch e { return cli.report(e) }
  source: Source = if given.log is some(file) {
    :log(file.path(), Follower.new())
  } else {
    :demo(Demo.new())
  }

  var state = State { app: given.new_app() catch e { return cli.report(e) }, source }
  ending = run_on_screen(edit state) catch e {
    return io.report(1, "barslows: can't use the terminal: {e}")
  }

  // Nothing is saved, so this leaves the coach a record of the day.
  state.app.workout.end_set()
  for line in set_list.record(state.app.workout) { Console.print(line) }

  match ending {
    :quit => 0
    :interrupted => 130  // as a shell reports Ctrl-C
  }
}
