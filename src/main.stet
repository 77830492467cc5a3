// barslows LOG
//
// Follows a log of bar height on a full screen, until the coach quits.
import cli
import io
import screen_io { ScreenIo }
import terminal
import extra/term_ui as ui
import ./app { App }
import ./follower { Follower }
import ./options { Options }
import ./view

const poll_interval = 50ms

// How long the program has to finish after a signal such as SIGTERM.
const time_to_stop = 5s

type State { app: App, follower: Follower = Follower.new() }

// A log that can't be read is tried again, since the logger may not have started yet.
fn follow(log: Path, edit state: State) {
  if not ui.every("log", if state.app.feed.status is :catching_up { 1ms } else { poll_interval }) {
    return
  }

  news = state.follower.poll(log) catch e { return state.app.receive_failure("{e}", ui.elapsed()) }
  state.app.receive(news, ui.elapsed())
}

// Takes over the terminal, runs the view until it ends, and then puts the terminal back.
fn run_on_screen(log: Path, edit state: State) -> ui.Ending {
  (ending, received) = terminal.full_screen(time_to_stop, screen => with ScreenIo = screen.io() {
    ui.run(
      edit state,
      ui.Options { uses_mouse: false },
      (edit draft, edit provider) => with ui.View = edit provider {
        follow(log, edit draft)
        view.show(edit draft.app)
      },
    )
  })

  // If a signal stopped the program, it exits by that signal once main has returned.
  if received is some(signal) { Signals.exit_with_signal(signal) }
  ending
}

fn main() -> u8 {
  given = cli.read<Options>("barslows") catch e { return cli.report(e) }
  var state = State { app: given.new_app() catch e { return cli.report(e) } }
  ending = run_on_screen(given.log.path(), edit state) catch e {
    return io.report(1, "barslows: can't use the terminal: {e}")
  }

  match ending {
    :quit => 0
    :interrupted => 130  // as a shell reports Ctrl-C
  }
}
