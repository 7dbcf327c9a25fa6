// The helpers that the tests in src/view/ share. A Session runs the view with no terminal.
import ./follow { Batch }
import ./surge { Factor }

pub const settling_time = 100s
pub const up = "\x1b[A"
pub const down = "\x1b[B"
pub const right = "\x1b[C"
pub const left = "\x1b[D"
pub const escape = "\x1b"

// ---- Starting a monitor ----

pub data Monitor {
  app: App,
  session: ui.Session = ui.Session.new((80, 12)),
  elapsed: Duration = 0s,
}

// A watch that's just beginning, on a log that has these lines.
pub fn watching(backlog: Str = "", factor: Factor? = 5, settle: Duration = 0s) -> Monitor {
  var monitor = Monitor { app: App.new("app.log", settle, factor) }
  monitor.app.take_in(Batch { lines: backlog.bytes, is_backlog: true }, 0s)
  monitor.wait(0s)
  monitor
}

pub const miss = "cache miss\n"

// It's 35 s, and `cache miss` has been lit since 31 s.
pub fn lit_by_misses(count: Size) -> Monitor {
  var monitor = watching(miss)
  monitor.log_in(30, miss.repeat(count))
  expect monitor.badges() == ["SURGE"]
  monitor.wait_until(35s)
  monitor
}

pub fn aisle(name: Str, count: Size = 1) -> Text {
  "restocked 5 units in the {name} aisle\n".repeat(count)
}

// A line for one more aisle will merge these three.
pub fn watching_aisles() -> Monitor {
  watching(miss + aisle("garden") + aisle("kitchen") + aisle("toys"))
}

pub fn watching_shop(first_line: Str = "") -> Monitor {
  watching(
    first_line
      + "cache hit\n".repeat(5)
      + "GET /cart 200\n".repeat(4)
      + miss.repeat(3)
      + "GET /cart 502\n".repeat(2)
      + "backup failed\n"
  )
}

// One line each of "x", "xx" and so on, which have nothing in common.
pub fn distinct_lines(count: Size) -> Text {
  List.filled_by(count, at => "x".repeat(at + 1) + "\n").join("")
}

// ---- Driving it ----

pub fn Monitor.wait(edit self, time: Duration) {
  @elapsed += time
  @app.refresh(@elapsed)
}

pub fn Monitor.wait_until(edit self, time: Duration) { @wait(time - @elapsed) }

// The lines take one second to arrive.
pub fn Monitor.log(edit self, lines: [u8], is_backlog: Bool = false) {
  @app.take_in(Batch { lines, is_backlog }, @elapsed)
  @wait(1s)
}

// The lines come in this second, which is then over.
pub fn Monitor.log_in(edit self, second: Size, lines: Str) {
  @wait_until(1s * second)
  @log(lines)
}

pub fn Monitor.press(edit self, keys: Str) {
  @session.send_keys(keys)
  _ = @frame()
}

pub fn Monitor.filter_by(edit self, text: Str) { @press("/{text}\r") }

// ---- Reading its screen ----

pub fn Monitor.frame(edit self) -> tui.Frame {
  @session.render((edit provider) => with ui.View = edit provider { show(edit @app) })
}

fn squeezed(line: Str) -> Text { line.words().list().join(" ") }

// The screen's lines that have something on them, without their padding.
pub fn Monitor.screen(edit self) -> List<Text> {
  @frame().text().lines().filter(line => not line.is_blank()).map(line => squeezed(line))
}

// All that's drawn, apart from the notice that counts the lines behind a frozen view.
pub fn Monitor.still_parts(edit self) -> List<Text> {
  @screen().filter(line => not line.starts_with("FROZEN")) + [@highlighted()]
}

pub fn Monitor.templates(self) -> List<Text> {
  @app.ranking.map(id => @app.rows().row(id).pattern.text())
}

// The rows on the screen, each as its badge, its count and its template.
pub fn Monitor.listed_rows(edit self) -> List<Text> {
  @screen()[2..].filter(line => line.contains("/s ")).map(line => {
    words = line.words().filter(word => not word.ends_with("/s") and word[0] != "█"[0])
    words.join(" ")
  })
}

pub fn Monitor.lit_rows(edit self) -> List<Text> {
  @screen().filter(line => line.starts_with("NEW"))
}

// Each row's badge, from the top of the screen down.
pub fn Monitor.badges(edit self) -> List<Text> {
  @screen()[2..2 + @app.ranking.size]
    .map(line => if line[0].is_digit() { "" } else { "{line.cut(' ').0}" })
}

pub fn Monitor.highlighted(edit self) -> Text { squeezed(ui.highlighted_text(@frame())) }

pub fn Monitor.filter_line(edit self) -> Text? {
  @screen().first_where(line => line.starts_with("filter "))
}

// What Enter tells of the row's surge.
pub fn Monitor.story(edit self) -> Text {
  @press("\r")
  line = @screen()[2]
  @press("\r")
  line
}

// Whether nothing that's drawn could be a command to the terminal, before Enter or after it.
pub fn Monitor.is_safe_to_print(edit self) -> Bool {
  before = @frame().text()
  @press("\r")
  (before + @frame().text()).chars.all(char => char == '\n' or not char.is_unsafe_to_print())
}

// A slow model of the filter, which tries it at each place in the runs that are drawn.
pub fn Monitor.is_wanted(self, id: Id) -> Bool {
  text = @app.filter?.text else ""
  drawn = template_runs(@app.rows().row(id).pattern).map(run => run.text).join("")
  for at in 0..=drawn.size {
    if drawn.bytes[at..].first_items(text.size).equals_no_case_ascii(text) { return true }
  }

  false
}

// ---- Generated steps ----

pub type Step =
  | key(u8)          // one of `step_keys`
  | offered_key(u8)  // any that the screen takes just now, including / and q
  | line(u8)
  | pause
  | resize(u8, u8)

// These leave the screen readable, and the prompt closed.
pub type PlainStep = Step where it is :key(_) | :line(_) | :pause

const step_keys = ["a", "A", "m", "f", "s", "j", "k", "g", "G", "\r", escape, right, left]

const step_lines = [
  "copied db to tape",
  "copied web to tape",
  "copied mail to tape",
  "copied wiki to tape",
  "copied db2 to tape",
  "copied db to tape failed",
  "user ann left",
  "user bob left",
  "",
]

pub fn key_for(choice: u8) -> Str { step_keys[choice % step_keys.size] }

pub fn Monitor.take_step(edit self, step: Step) {
  match step {
    :key(choice) => @press(key_for(choice))
    :offered_key(choice) => {
      events = @session.active_events()
      if not events.is_empty() { @session.send_event(events[choice % events.size]) }
    }
    :line(choice) => @log("{step_lines[choice % step_lines.size]}\n")
    :pause => @wait(20s)
    :resize(columns, rows) => @session.resize((Int(columns), Int(rows % 16)))
  }
}

// ---- The view's private functions ----

expect [59, 60, 3599, 3600, 93_605].map(age_text)
  == ["59s", "1m 0s", "59m 59s", "1h 0m 0s", "26h 0m 5s"]

const shop_rows: List<Text> = [
  "5 cache hit", "4 GET ___ 200", "3 cache miss", "2 GET ___ 502", "1 backup failed",
]

test "a filter narrows the list in either case, and an empty one brings it all back" {
  var monitor = watching_shop()
  before = monitor.screen()
  monitor.filter_by("CACHE")
  expect monitor.listed_rows() == ["5 cache hit", "3 cache miss"]
  expect monitor.screen()[4] == `filter "CACHE": 2 of 5 rows`
  expect monitor.screen()[0] == "app.log 15 lines 0.0/s 5 templates"
  monitor.filter_by("")
  expect monitor.screen() == before and monitor.listed_rows() == shop_rows
}

test "a filter finds a blank as it's drawn, and not the value that it stands for" {
  var monitor = watching_shop()
  monitor.filter_by("___ 502")
  expect monitor.listed_rows() == ["2 GET ___ 502"]

  text = each("c.che", "c*", "cart", "hit ")
  monitor.filter_by(text)
  expect monitor.screen()[2] == "filter \"{text}\": 0 of 5 rows"
  before = monitor.screen()
  monitor.press(each("\r", "m", "a", "G"))
  expect monitor.screen() == before
  monitor.filter_by("")
  expect monitor.listed_rows() == shop_rows and monitor.highlighted() == ""
}

test "only what can be drawn is found, and only A to Z match in either case" {
  (line, text, count) = each(
    ("", "(Blank", 1),
    ("one \u{9b}!", "one �!", 1),
    ("took   1 ms 10.0.0.1 in all", "took ___ in", 1),
    ("took 1 ms 10.0.0.1 in all", "___ ___", 0),
    ("École closed", "ÉCOLE", 1),
    ("École closed", "école", 0),
    ("{"very ".repeat(400)}long", "long", 1),
    ("{"very ".repeat(410)}long", "long", 0),
  )
  var monitor = watching("{line}\n")
  monitor.filter_by(text)
  expect monitor.filter_line() == "filter \"{text}\": {count} of 1 row"
}

test "a filtered list keeps up, and the rows that it hides are still counted" {
  var monitor = watching_shop()
  monitor.filter_by("cache")
  monitor.log("cache miss\nbackup failed\n".repeat(10))
  expect monitor.listed_rows() == ["13 cache miss", "5 cache hit"]
  expect monitor.screen()[0].contains(" 35 lines ")
  monitor.filter_by("")
  expect monitor.listed_rows()[1] == "11 backup failed"
}

test "a new row that matches is listed, and one that doesn't still shows on the top line" {
  var monitor = watching_shop()
  monitor.filter_by("cache")
  monitor.log("cache server refused the connection\n")
  expect monitor.listed_rows()[0] == "NEW 1 cache server refused the connection"
  expect monitor.filter_line() == `filter "cache": 3 of 6 rows`

  monitor.log("disk full\n")
  expect monitor.lit_rows().size == 1 and monitor.screen()[0].contains(" 2 NEW ")
  monitor.press("aa")
  expect monitor.lit_rows().is_empty() and monitor.screen()[0].contains(" 1 NEW ")
  monitor.press("A")
  expect monitor.screen()[0].contains(" 1 NEW ")
}

test "A leaves the light of a row that the filter hides" {
  (before, after) = each(("", ""), ("f", ""), ("f", "f"), ("\r", escape))
  var monitor = watching("cache hit\n")
  monitor.filter_by("cache")
  monitor.log("backup failed\ncache server refused the connection\n")
  expect monitor.screen()[0].contains(" 2 NEW ")
  monitor.press("{before}A{after}")
  expect monitor.screen()[0].contains(" 1 NEW ")
  monitor.filter_by("")
  expect monitor.lit_rows().size == 1 and monitor.listed_rows()[0] == "NEW 1 backup failed"
  monitor.press("A")
  expect not monitor.screen()[0].contains("NEW")
}

test "it puts out the lights that are scrolled off the screen, and that of the open row" {
  var monitor = watching_aisles()
  monitor.filter_by("x")
  monitor.log(distinct_lines(30) + "backup failed\n")
  monitor.press("A")
  expect monitor.screen()[0].contains(" 1 NEW ")

  monitor.filter_by("toys")
  monitor.press("\r")
  monitor.log(aisle("books"))
  expect monitor.screen()[0].contains(" 2 NEW ") and monitor.app.listed.is_empty()
  monitor.press("A{escape}")
  monitor.filter_by("")
  expect monitor.lit_rows().size == 1 and monitor.listed_rows()[0] == "NEW 1 backup failed"
}

test "with nothing selected, m mutes the top row that's listed, which stays listed" {
  var monitor = watching_shop()
  monitor.filter_by("get")
  monitor.press("m")
  expect monitor.listed_rows() == ["2 GET ___ 502", "muted 4 GET ___ 200"]
  monitor.filter_by("")
  expect monitor.listed_rows()[0] == "5 cache hit"
}

test "the selection moves and scrolls among the rows that are listed" {
  var monitor = watching(distinct_lines(30))
  monitor.press("G")
  monitor.filter_by("x".repeat(11))
  expect monitor.highlighted().ends_with(" {"x".repeat(30)}") and monitor.app.top == 12
  monitor.press("gj")
  expect monitor.highlighted().ends_with(" {"x".repeat(12)}") and monitor.app.top == 0
  monitor.press(escape)
  expect monitor.highlighted() == "" and monitor.filter_line() is not none
}

test "a selected row that's hidden stays selected, and keys leave it alone" {
  var monitor = watching_shop()
  monitor.press("G")
  monitor.filter_by("nothing")
  monitor.press("\rmj")
  monitor.filter_by("cache")
  monitor.press("m")
  expect monitor.listed_rows() == ["3 cache miss", "muted 5 cache hit"]
  expect monitor.highlighted() == ""
  monitor.filter_by("")
  expect monitor.highlighted() == "1 0.0/s backup failed"
}

test "a merge can take a row out of the list or bring it in, and it stays selected" {
  var monitor = watching_aisles()
  monitor.filter_by("toys")
  monitor.press("j")
  monitor.log(aisle("books"))
  expect monitor.filter_line() == `filter "toys": 0 of 2 rows`
  monitor.press("a")
  monitor.filter_by("")
  expect monitor.highlighted().starts_with("NEW 4 ")

  var other = watching_aisles()
  other.filter_by("___ aisle")
  expect other.listed_rows().is_empty()
  other.log(aisle("books"))
  expect other.listed_rows() == ["NEW 4 restocked ___ units in the ___ aisle"]
}

test "keys act on an open row, even once it no longer matches" {
  var monitor = watching_aisles()
  monitor.log("toys sold out\n")
  monitor.filter_by("toys")
  monitor.press("G\r")
  monitor.log(aisle("books"))
  monitor.press("m\r")
  expect monitor.listed_rows() == ["NEW 1 toys sold out"]
  expect monitor.screen()[0].ends_with("1 muted")
}

test "a frozen view is filtered by the templates that it shows" {
  var monitor = watching_aisles()
  monitor.press("f")
  monitor.log(aisle("books") + "toys sold out\n")
  monitor.filter_by("toys")
  expect monitor.listed_rows() == ["1 restocked ___ units in the toys aisle"]
  expect monitor.filter_line() == `filter "toys": 1 of 4 rows`
  monitor.press("f")
  expect monitor.listed_rows() == ["NEW 1 toys sold out"]
}

test "a long filter leaves room for its numbers" {
  var monitor = watching_shop()
  monitor.filter_by("x".repeat(100))
  expect monitor.filter_line() == "filter \"{"x".repeat(57)}…\": 0 of 5 rows"
}

test "commands are text at the prompt, and Esc there changes nothing" {
  var monitor = watching_shop()
  monitor.press("/qmfs")
  expect monitor.screen().last() == "/qmfs"
  monitor.press("\x7f".repeat(5) + "backup failed\r")
  expect monitor.listed_rows() == ["1 backup failed"] and not monitor.session.has_quit()
  expect not monitor.app.is_frozen() and monitor.app.order == :count

  monitor.press("j")
  before = monitor.still_parts()
  monitor.press("/")
  expect monitor.screen().last() == "/"
  monitor.press("cache" + escape)
  expect monitor.still_parts() == before
  expect monitor.filter_line() == `filter "backup failed": 1 of 5 rows`
}

const printable_ascii: Text = List.filled_by(95, at => "{Char(u8(32 + at))}").join("")

test "whatever is typed at the prompt becomes the filter, and does nothing else" (more: Text) {
  set_time_limit(120s)
  var monitor = watching_shop()
  monitor.log("disk full\n")
  monitor.press("jj")
  before = monitor.still_parts()
  text = printable_ascii + printf.replace_control_chars(more)
  monitor.filter_by(text)
  expect monitor.app.filter?.text == text and not monitor.session.has_quit()
  monitor.filter_by("")
  expect monitor.still_parts() == before
}

test "other keys at the prompt move nothing, and Backspace removes the last character" {
  key = each(up, down, left, right, "\t", "\x1b[H", "\x1b[F", "\x1b[6~", "\x01", "\x02", "\x1bb")
  var monitor = watching_shop()
  monitor.press("jj/")
  before = monitor.screen()
  monitor.press("café{key}\x7f!")
  expect monitor.screen() == before[..7] + ["/caf!"] and monitor.app.position() == 1
}

test "a paste is text, even its line breaks and controls" {
  var monitor = watching_shop()
  monitor.press("/\x1b[200~cache\rmiss\r\x1b[201~\r")
  expect monitor.listed_rows() == ["3 cache miss"]
  monitor.press("/\x1b[200~\rq\x03\x1b]0;title\x07\u{9b}\u{202e}\x1b[201~")
  expect monitor.is_safe_to_print()
  expect not monitor.session.has_quit()
}

test "a word that's off the screen is found, and / does nothing in the opened row" {
  line =
    `{"time":"2027-01-06T10:00:00Z","level":"error","service":"checkout","msg":"payment declined"}`
  var monitor = watching_shop("{line}\n")
  monitor.filter_by("payment")
  list = monitor.screen()
  expect list[2].starts_with(`1 0.0/s {"time"`) and not list[2].contains("payment")
  expect list[3] == `filter "payment": 1 of 6 rows`
  expect list[4].contains("/ filter") and list[4].ends_with("q quit")

  monitor.press("\r")
  opened = monitor.screen()
  expect opened.any(shown => shown.starts_with("1 {line.first_bytes(60)}"))
  monitor.press("/")
  expect monitor.screen() == opened
  monitor.press(escape)
  expect monitor.screen() == list
}

const filter_texts = ["", "COPIED", "db", "d ___ to", "user ann", "___ left", "failed"]

type FilterStep = filter(u8) | other(PlainStep)

// Each row's count and template, whatever the order.
fn Monitor.tally(self) -> List<(Size, Text)> {
  @app.rows().ids().map(id => (@app.rows().row(id).count, @app.rows().row(id).pattern.text()))
}

test "a filter lists what the model does, and changes no count or template" (
  steps: List<FilterStep>,
) {
  set_time_limit(120s)
  var monitor = watching("user ann left\ncopied db to tape\ncopied web to tape\n")
  var unfiltered = watching("user ann left\ncopied db to tape\ncopied web to tape\n")
  monitor.filter_by(each("db", "___"))
  for step in steps {
    selected = monitor.app.selected
    match step {
      // In an opened row, the text would be taken for commands.
      :filter(choice) => if monitor.app.opened is none {
        monitor.filter_by(filter_texts[choice % filter_texts.size])
      }
      :other(other) => {
        monitor.take_step(other)
        unfiltered.take_step(other)
      }
    }

    expect monitor.app.listed == monitor.app.ranking.filter(id => monitor.is_wanted(id))
    expect monitor.tally() == unfiltered.tally()
    expect step is :other(:key(_)) or monitor.app.selected == selected
  }
}

test "no key puts out the light of a row that's hidden and isn't open" (steps: List<PlainStep>) {
  set_time_limit(120s)
  var monitor = watching("copied db to tape\n")
  monitor.log("copied web to tape\ncopied mail to tape\nuser ann left\n")
  monitor.filter_by(each("web", "___", "user"))
  for step in steps {
    open = monitor.app.opened.map(id => monitor.app.rows().current(id))
    hidden_lights = monitor.app.ranking.filter(id => {
      monitor.app.rows().row(id).attention.is_lit and not monitor.is_wanted(id) and open != id
    })

    monitor.take_step(step)
    expect hidden_lights.all(id => monitor.app.rows().row(id).attention.is_lit)
  }
}
