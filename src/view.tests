// A Session runs the view with no terminal.
import ./follow { Batch }

type Monitor {
  app: App = App.new("app.log"),
  session: ui.Session = ui.Session.new((80, 12)),
  elapsed: Duration = 0s,
}

fn Monitor.frame(edit self) -> tui.Frame {
  @session.render((edit provider) => with ui.View = edit provider { show(edit @app) })
}

fn squeezed(line: Str) -> Text { line.words().list().join(" ") }

// The screen's lines that have something on them, without their padding.
fn Monitor.screen(edit self) -> List<Text> {
  @frame().text().lines().filter(line => not line.is_blank()).map(line => squeezed(line))
}

fn Monitor.templates(self) -> List<Text> {
  @app.ranking.map(id => @app.rows().row(id).pattern.text())
}

fn Monitor.wait(edit self, time: Duration) {
  @elapsed += time
  @app.refresh(@elapsed)
}

// The lines take one second to arrive.
fn Monitor.log(edit self, lines: [u8], is_backlog: Bool = false) {
  @app.take_in(Batch { lines, is_backlog }, @elapsed)
  @wait(1s)
}

fn Monitor.press(edit self, keys: Str) {
  @session.send_keys(keys)
  _ = @frame()
}

test "each row has a count and a rate, and the backlog isn't in the rate" {
  var monitor = Monitor {}
  monitor.log("backup failed\ntook 1 ms\n\n", is_backlog: true)
  monitor.log("took 5ms\r\ntook 1.2s\ntook 1m\n")
  expect monitor.screen()[..5] == [
    "app.log 6 lines 1.5/s 3 templates",
    "COUNT RATE 1 MIN TEMPLATE, by count",
    "4 1.5/s █ took ___",
    "1 0.0/s backup failed",
    "1 0.0/s (blank line)",
  ]
}

test "s sorts by rate, then by what's newest, then by count again" {
  var monitor = Monitor {}
  monitor.log("common\n".repeat(9))
  monitor.wait(30s)
  monitor.log("lively\nlively\nlatest\n")
  expect monitor.templates() == ["common", "lively", "latest"]
  monitor.press("s")
  expect monitor.templates() == ["lively", "latest", "common"]
  monitor.press("s")
  expect monitor.templates() == ["latest", "lively", "common"]
  monitor.press("s")
  expect monitor.templates() == ["common", "lively", "latest"]
}

test "no bytes in the log reach the terminal as controls" (bytes: List<u8>) {
  var monitor = Monitor {}
  monitor.log(concat(["\x1b]0;title\x07\u{9b}2J", bytes, "\n"]))
  expect monitor.frame().text().chars.all(char => char == '\n' or not char.is_unsafe_to_print())
}
