// logwatch [--settle TIME] [--surge N] [--tail] FILE
// logwatch [--settle TIME] [--surge N] --practice
//
// Follows a log, and shows its lines as message templates until the operator quits.
must only panic explicitly

import cli
import io
import screen_io { ScreenIo }
import terminal
import extra/term_ui as ui
import ./app { App }
import ./follow { Follower }
import ./practice { Practice }
import ./source { Source }
import ./surge { Factor, default_factor }
import ./view

// A factor, or "off".
type SurgeOption { factor: Factor? = default_factor }

SurgeOption is Shown {
  fn text(self) -> Text {
    if @factor is some(factor) { "{factor}" } else { "off" }
  }
}

SurgeOption is FromText {
  misfit = "must be a whole number from 2 to 1000, or off"

  fn read(text: Str) -> SurgeOption? {
    if text == "off" { return SurgeOption { factor: none } }
    SurgeOption { factor: try Factor.of(try text.parse_digits(10)) }
  }
}

// Collapses a growing log into message templates, and highlights the unfamiliar and surging ones.
data Options {
  file: cli.File?,
  practice: Bool,                       // watch a made-up log that has occasional incidents
  tail: Bool,                           // skip the lines that are already in FILE
  settle: Duration = 30s,               // how long to learn what's normal before anything lights up
  surge: SurgeOption = SurgeOption {},  // light up a row at N times its usual rate, or "off"
} where (file is none) == practice, "give either a FILE or --practice"

Options is cli.Cli { file as "FILE", surge as "--surge N" }

// How long the program has to finish after a signal such as SIGTERM.
const time_to_stop = 5s

// How often the log is looked at, once all of it has been read.
const poll_interval = 200ms

fn watch(edit source: Source, edit app: App) -> ui.Ending {
  start = Clock.monotonic()
  var is_behind = true

  // The mouse is left to the terminal, so that lines can be selected and copied.
  options = ui.Options { uses_mouse: false }
  (ending, received) = terminal.full_screen(time_to_stop, screen => with ScreenIo = screen.io() {
    // `ui.run` would copy the whole state at each event.
    ui.run_without_undo(options, (edit provider) => with ui.View = edit provider {
      view.show(edit app)
      if ui.every("read", if is_behind { 1ms } else { poll_interval }) {
        is_behind = source.read_into(edit app, start)
        app.refresh(Clock.monotonic() - start)
      }
    })
  })

  // This takes effect when main returns.
  if received is some(signal) { Signals.exit_with_signal(signal) }
  ending
}

fn open_source(options: Options) -> Source {
  if options.file is some(log) { return :file(Follower.open(log.path(), options.tail)) }
  :practice(Practice.new(Random.below(1 << 32), Clock.now()))
}

fn main() -> u8 {
  options = cli.read<Options>("logwatch") catch e { return cli.report(e) }
  var source = open_source(options) catch e { return io.report(1, "logwatch: {e}") }
  var app = App.new(options.file?.text() else "practice log", options.settle, options.surge.factor)
  ending = watch(edit source, edit app) catch e {
    return io.report(1, "logwatch: can't use the terminal: {e}")
  }

  match ending {
    :quit => 0
    :interrupted => 130  // as a shell reports Ctrl-C
  }
}
