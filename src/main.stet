// logwatch [--settle TIME] FILE
//
// Follows a log, and shows its lines as message templates until the operator quits.
import cli
import io
import screen_io { ScreenIo }
import terminal
import extra/term_ui as ui
import ./app { App }
import ./follow { Follower }
import ./view

// Collapses a growing log into message templates, and highlights the unfamiliar ones.
data Options {
  file: cli.File,
  settle: Duration = 30s,  // how long to learn what's normal before anything lights up
}

Options is cli.Cli { file as "FILE" }

// How long the program has to finish after a signal such as SIGTERM.
const time_to_stop = 5s

// How often the log is looked at, once all of it has been read.
const poll_interval = 200ms

// How long to read before the keys and the screen get a turn.
const reading_turn = 50ms

// Reads for one turn. Returns true if there may be more to read already.
fn read_log(edit follower: Follower, edit app: App, start: MonotonicTime) -> Bool {
  deadline = Clock.monotonic() + reading_turn
  app.problem = none
  follower.check_name() catch e { app.problem = "Waiting for the log: {e}" }
  while Clock.monotonic() < deadline {
    batch = follower.next() catch e {
      app.problem = "Can't read the log, still trying: {e}"
      return false
    }

    app.take_in(batch else return false, Clock.monotonic() - start)
  }

  true
}

fn watch(edit follower: Follower, edit app: App) -> ui.Ending {
  start = Clock.monotonic()
  var is_behind = true

  // The mouse is left to the terminal, so that lines can be selected and copied.
  options = ui.Options { uses_mouse: false }
  (ending, received) = terminal.full_screen(time_to_stop, screen => with ScreenIo = screen.io() {
    // `ui.run` would copy the whole state at each event.
    ui.run_without_undo(options, (edit provider) => with ui.View = edit provider {
      view.show(edit app)
      if ui.every("read", if is_behind { 1ms } else { poll_interval }) {
        is_behind = read_log(edit follower, edit app, start)
        app.refresh(Clock.monotonic() - start)
      }
    })
  })

  // This takes effect when main returns.
  if received is some(signal) { Signals.exit_with_signal(signal) }
  ending
}

fn main() -> u8 {
  options = cli.read<Options>("logwatch") catch e { return cli.report(e) }
  var follower = Follower.open(options.file.path()) catch e { return io.report(1, "logwatch: {e}") }
  var app = App.new(options.file.text(), options.settle)
  ending = watch(edit follower, edit app) catch e {
    return io.report(1, "logwatch: can't use the terminal: {e}")
  }

  match ending {
    :quit => 0
    :interrupted => 130  // as a shell reports Ctrl-C
  }
}
