// A Session runs the view with no terminal.
import ./follow { Batch }

type Monitor { app: App = App.new("app.log"), session: ui.Session = ui.Session.new((80, 12)) }

fn Monitor.frame(edit self) -> tui.Frame {
  @session.render((edit provider) => with ui.View = edit provider { show(@app) })
}

// The screen's lines that have something on them, without their padding.
fn Monitor.screen(edit self) -> List<Text> {
  @frame()
    .text()
    .lines()
    .filter(line => not line.is_blank())
    .map(line => line.words().list().join(" "))
}

fn Monitor.log(edit self, lines: [u8]) {
  @app.take_in(Batch { lines })
  @app.refresh()
}

test "the commonest template is at the top" {
  var monitor = Monitor {}
  monitor.log("backup failed\ntook 5ms\r\ntook 1.2s\n\n")
  expect monitor.screen()[..5] == [
    "app.log 4 lines 3 templates",
    "COUNT TEMPLATE",
    "2 took ___",
    "1 backup failed",
    "1 (blank line)",
  ]
}

test "no bytes in the log reach the terminal as controls" (bytes: List<u8>) {
  var monitor = Monitor {}
  monitor.log(concat(["\x1b]0;title\x07\u{9b}2J", bytes, "\n"]))
  expect monitor.frame().text().chars.all(char => char == '\n' or not char.is_unsafe_to_print())
}
