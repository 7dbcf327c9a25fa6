// The helpers that the tests in src/view/ share. A Session runs the view with no terminal.
import ./follow { Batch }
import ./surge { Factor }

pub const settling_time = 100s
pub const up = "\x1b[A"
pub const down = "\x1b[B"
pub const right = "\x1b[C"
pub const left = "\x1b[D"
pub const escape = "\x1b"

// ---- Starting a monitor ----

pub data Monitor {
  app: App,
  session: ui.Session = ui.Session.new((80, 12)),
  elapsed: Duration = 0s,
}

// A watch that's just beginning, on a log that has these lines.
pub fn watching(backlog: Str = "", factor: Factor? = 5, settle: Duration = 0s) -> Monitor {
  var monitor = Monitor { app: App.new("app.log", settle, factor) }
  monitor.app.take_in(Batch { lines: backlog.bytes, is_backlog: true }, 0s)
  monitor.wait(0s)
  monitor
}

pub const miss = "cache miss\n"

// It's 35 s, and `cache miss` has been lit since 31 s.
pub fn lit_by_misses(count: Size) -> Monitor {
  var monitor = watching(miss)
  monitor.log_in(30, miss.repeat(count))
  expect monitor.badges() == ["SURGE"]
  monitor.wait_until(35s)
  monitor
}

pub fn aisle(name: Str, count: Size = 1) -> Text {
  "restocked 5 units in the {name} aisle\n".repeat(count)
}

// A line for one more aisle will merge these three.
pub fn watching_aisles() -> Monitor {
  watching(miss + aisle("garden") + aisle("kitchen") + aisle("toys"))
}

pub fn watching_shop(first_line: Str = "") -> Monitor {
  watching(
    first_line
      + "cache hit\n".repeat(5)
      + "GET /cart 200\n".repeat(4)
      + miss.repeat(3)
      + "GET /cart 502\n".repeat(2)
      + "backup failed\n"
  )
}

// One line each of "x", "xx" and so on, which have nothing in common.
pub fn distinct_lines(count: Size) -> Text {
  List.filled_by(count, at => "x".repeat(at + 1) + "\n").join("")
}

// ---- Driving it ----

pub fn Monitor.wait(edit self, time: Duration) {
  @elapsed += time
  @app.refresh(@elapsed)
}

pub fn Monitor.wait_until(edit self, time: Duration) { @wait(time - @elapsed) }

// The lines take one second to arrive.
pub fn Monitor.log(edit self, lines: [u8], is_backlog: Bool = false) {
  @app.take_in(Batch { lines, is_backlog }, @elapsed)
  @wait(1s)
}

// The lines come in this second, which is then over.
pub fn Monitor.log_in(edit self, second: Size, lines: Str) {
  @wait_until(1s * second)
  @log(lines)
}

pub fn Monitor.press(edit self, keys: Str) {
  @session.send_keys(keys)
  _ = @frame()
}

pub fn Monitor.filter_by(edit self, text: Str) { @press("/{text}\r") }

// ---- Reading its screen ----

pub fn Monitor.frame(edit self) -> tui.Frame {
  @session.render((edit provider) => with ui.View = edit provider { show(edit @app) })
}

fn squeezed(line: Str) -> Text { line.words().list().join(" ") }

// The screen's lines that have something on them, without their padding.
pub fn Monitor.screen(edit self) -> List<Text> {
  @frame().text().lines().filter(line => not line.is_blank()).map(line => squeezed(line))
}

// All that's drawn, apart from the notice that counts the lines behind a frozen view.
pub fn Monitor.still_parts(edit self) -> List<Text> {
  @screen().filter(line => not line.starts_with("FROZEN")) + [@highlighted()]
}

pub fn Monitor.templates(self) -> List<Text> {
  @app.ranking.map(id => @app.rows().row(id).pattern.text())
}

// The rows on the screen, each as its badge, its count and its template.
pub fn Monitor.listed_rows(edit self) -> List<Text> {
  @screen()[2..].filter(line => line.contains("/s ")).map(line => {
    words = line.words().filter(word => not word.ends_with("/s") and word[0] != "█"[0])
    words.join(" ")
  })
}

pub fn Monitor.lit_rows(edit self) -> List<Text> {
  @screen().filter(line => line.starts_with("NEW"))
}

// Each row's badge, from the top of the screen down.
pub fn Monitor.badges(edit self) -> List<Text> {
  @screen()[2..2 + @app.ranking.size]
    .map(line => if line[0].is_digit() { "" } else { "{line.cut(' ').0}" })
}

pub fn Monitor.highlighted(edit self) -> Text { squeezed(ui.highlighted_text(@frame())) }

pub fn Monitor.filter_line(edit self) -> Text? {
  @screen().first_where(line => line.starts_with("filter "))
}

// What Enter tells of the row's surge.
pub fn Monitor.story(edit self) -> Text {
  @press("\r")
  line = @screen()[2]
  @press("\r")
  line
}

// Whether nothing that's drawn could be a command to the terminal, before Enter or after it.
pub fn Monitor.is_safe_to_print(edit self) -> Bool {
  before = @frame().text()
  @press("\r")
  (before + @frame().text()).chars.all(char => char == '\n' or not char.is_unsafe_to_print())
}

// A slow model of the filter, which tries it at each place in the runs that are drawn.
pub fn Monitor.is_wanted(self, id: Id) -> Bool {
  text = @app.filter?.text else ""
  drawn = template_runs(@app.rows().row(id).pattern).map(run => run.text).join("")
  for at in 0..=drawn.size {
    if drawn.bytes[at..].first_items(text.size).equals_no_case_ascii(text) { return true }
  }

  false
}

// ---- Generated steps ----

pub type Step =
  | key(u8)          // one of `step_keys`
  | offered_key(u8)  // any that the screen takes just now, including / and q
  | line(u8)
  | pause
  | resize(u8, u8)

// These leave the screen readable, and the prompt closed.
pub type PlainStep = Step where it is :key(_) | :line(_) | :pause

const step_keys = ["a", "A", "m", "f", "s", "j", "k", "g", "G", "\r", escape, right, left]

const step_lines = [
  "copied db to tape",
  "copied web to tape",
  "copied mail to tape",
  "copied wiki to tape",
  "copied db2 to tape",
  "copied db to tape failed",
  "user ann left",
  "user bob left",
  "",
]

pub fn key_for(choice: u8) -> Str { step_keys[choice % step_keys.size] }

pub fn Monitor.take_step(edit self, step: Step) {
  match step {
    :key(choice) => @press(key_for(choice))
    :offered_key(choice) => {
      events = @session.active_events()
      if not events.is_empty() { @session.send_event(events[choice % events.size]) }
    }
    :line(choice) => @log("{step_lines[choice % step_lines.size]}\n")
    :pause => @wait(20s)
    :resize(columns, rows) => @session.resize((Int(columns), Int(rows % 16)))
  }
}

// ---- The view's private functions ----

expect [59, 60, 3599, 3600, 93_605].map(age_text)
  == ["59s", "1m 0s", "59m 59s", "1h 0m 0s", "26h 0m 5s"]
