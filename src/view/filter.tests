// Which rows a filter lists, and what keys do to them.
import ../view {
  Monitor, PlainStep, aisle, distinct_lines, escape, watching, watching_aisles, watching_shop,
}

const shop_rows: List<Text> = [
  "5 cache hit", "4 GET ___ 200", "3 cache miss", "2 GET ___ 502", "1 backup failed",
]

// ---- What is listed ----

test "a filter narrows the list in either case, and an empty one brings it all back" {
  var monitor = watching_shop()
  before = monitor.screen()
  monitor.filter_by("CACHE")
  expect monitor.listed_rows() == ["5 cache hit", "3 cache miss"]
  expect monitor.screen()[4] == `filter "CACHE": 2 of 5 rows`
  expect monitor.screen()[0] == "app.log 15 lines 0.0/s 5 templates"
  monitor.filter_by("")
  expect monitor.screen() == before and monitor.listed_rows() == shop_rows
}

test "a filter finds a blank as it's drawn, and not the value that it stands for" {
  var monitor = watching_shop()
  monitor.filter_by("___ 502")
  expect monitor.listed_rows() == ["2 GET ___ 502"]

  text = each("c.che", "c*", "cart", "hit ")
  monitor.filter_by(text)
  expect monitor.screen()[2] == "filter \"{text}\": 0 of 5 rows"
  before = monitor.screen()
  monitor.press(each("\r", "m", "a", "G"))
  expect monitor.screen() == before
  monitor.filter_by("")
  expect monitor.listed_rows() == shop_rows and monitor.highlighted() == ""
}

test "only what can be drawn is found, and only A to Z match in either case" {
  (line, text, count) = each(
    ("", "(Blank", 1),
    ("one \u{9b}!", "one �!", 1),
    ("took   1 ms 10.0.0.1 in all", "took ___ in", 1),
    ("took 1 ms 10.0.0.1 in all", "___ ___", 0),
    ("École closed", "ÉCOLE", 1),
    ("École closed", "école", 0),
    ("{"very ".repeat(400)}long", "long", 1),
    ("{"very ".repeat(410)}long", "long", 0),
  )
  var monitor = watching("{line}\n")
  monitor.filter_by(text)
  expect monitor.filter_line() == "filter \"{text}\": {count} of 1 row"
}

test "a word that's off the screen is found, and / does nothing in the opened row" {
  line =
    `{"time":"2027-01-06T10:00:00Z","level":"error","service":"checkout","msg":"payment declined"}`
  var monitor = watching_shop("{line}\n")
  monitor.filter_by("payment")
  list = monitor.screen()
  expect list[2].starts_with(`1 0.0/s {"time"`) and not list[2].contains("payment")
  expect list[3] == `filter "payment": 1 of 6 rows`
  expect list[4].contains("/ filter") and list[4].ends_with("q quit")

  monitor.press("\r")
  opened = monitor.screen()
  expect opened.any(shown => shown.starts_with("1 {line.first_bytes(60)}"))
  monitor.press("/")
  expect monitor.screen() == opened
  monitor.press(escape)
  expect monitor.screen() == list
}

test "a long filter leaves room for its numbers" {
  var monitor = watching_shop()
  monitor.filter_by("x".repeat(100))
  expect monitor.filter_line() == "filter \"{"x".repeat(57)}…\": 0 of 5 rows"
}

test "a filtered list keeps up, and the rows that it hides are still counted" {
  var monitor = watching_shop()
  monitor.filter_by("cache")
  monitor.log("cache miss\nbackup failed\n".repeat(10))
  expect monitor.listed_rows() == ["13 cache miss", "5 cache hit"]
  expect monitor.screen()[0].contains(" 35 lines ")
  monitor.filter_by("")
  expect monitor.listed_rows()[1] == "11 backup failed"
}

test "a new row that matches is listed, and one that doesn't still shows on the top line" {
  var monitor = watching_shop()
  monitor.filter_by("cache")
  monitor.log("cache server refused the connection\n")
  expect monitor.listed_rows()[0] == "NEW 1 cache server refused the connection"
  expect monitor.filter_line() == `filter "cache": 3 of 6 rows`

  monitor.log("disk full\n")
  expect monitor.lit_rows().size == 1 and monitor.screen()[0].contains(" 2 NEW ")
  monitor.press("aa")
  expect monitor.lit_rows().is_empty() and monitor.screen()[0].contains(" 1 NEW ")
  monitor.press("A")
  expect monitor.screen()[0].contains(" 1 NEW ")
}

test "a merge can take a row out of the list or bring it in, and it stays selected" {
  var monitor = watching_aisles()
  monitor.filter_by("toys")
  monitor.press("j")
  monitor.log(aisle("books"))
  expect monitor.filter_line() == `filter "toys": 0 of 2 rows`
  monitor.press("a")
  monitor.filter_by("")
  expect monitor.highlighted().starts_with("NEW 4 ")

  var other = watching_aisles()
  other.filter_by("___ aisle")
  expect other.listed_rows().is_empty()
  other.log(aisle("books"))
  expect other.listed_rows() == ["NEW 4 restocked ___ units in the ___ aisle"]
}

test "a frozen view is filtered by the templates that it shows" {
  var monitor = watching_aisles()
  monitor.press("f")
  monitor.log(aisle("books") + "toys sold out\n")
  monitor.filter_by("toys")
  expect monitor.listed_rows() == ["1 restocked ___ units in the toys aisle"]
  expect monitor.filter_line() == `filter "toys": 1 of 4 rows`
  monitor.press("f")
  expect monitor.listed_rows() == ["NEW 1 toys sold out"]
}

const filter_texts = ["", "COPIED", "db", "d ___ to", "user ann", "___ left", "failed"]

type FilterStep = filter(u8) | other(PlainStep)

// Each row's count and template, whatever the order.
fn Monitor.tally(self) -> List<(Size, Text)> {
  @app.rows().ids().map(id => (@app.rows().row(id).count, @app.rows().row(id).pattern.text()))
}

test "a filter lists what the model does, and changes no count or template" (
  steps: List<FilterStep>,
) {
  set_time_limit(120s)
  var monitor = watching("user ann left\ncopied db to tape\ncopied web to tape\n")
  var unfiltered = watching("user ann left\ncopied db to tape\ncopied web to tape\n")
  monitor.filter_by(each("db", "___"))
  for step in steps {
    selected = monitor.app.selected
    match step {
      // In an opened row, the text would be taken for commands.
      :filter(choice) => if monitor.app.opened is none {
        monitor.filter_by(filter_texts[choice % filter_texts.size])
      }
      :other(other) => {
        monitor.take_step(other)
        unfiltered.take_step(other)
      }
    }

    expect monitor.app.listed == monitor.app.ranking.filter(id => monitor.is_wanted(id))
    expect monitor.tally() == unfiltered.tally()
    expect step is :other(:key(_)) or monitor.app.selected == selected
  }
}

// ---- Keys and the selection ----

test "A leaves the light of a row that the filter hides" {
  (before, after) = each(("", ""), ("f", ""), ("f", "f"), ("\r", escape))
  var monitor = watching("cache hit\n")
  monitor.filter_by("cache")
  monitor.log("backup failed\ncache server refused the connection\n")
  expect monitor.screen()[0].contains(" 2 NEW ")
  monitor.press("{before}A{after}")
  expect monitor.screen()[0].contains(" 1 NEW ")
  monitor.filter_by("")
  expect monitor.lit_rows().size == 1 and monitor.listed_rows()[0] == "NEW 1 backup failed"
  monitor.press("A")
  expect not monitor.screen()[0].contains("NEW")
}

test "A puts out the lights that are scrolled off the screen, and that of the open row" {
  var monitor = watching_aisles()
  monitor.filter_by("x")
  monitor.log(distinct_lines(30) + "backup failed\n")
  monitor.press("A")
  expect monitor.screen()[0].contains(" 1 NEW ")

  monitor.filter_by("toys")
  monitor.press("\r")
  monitor.log(aisle("books"))
  expect monitor.screen()[0].contains(" 2 NEW ") and monitor.app.listed.is_empty()
  monitor.press("A{escape}")
  monitor.filter_by("")
  expect monitor.lit_rows().size == 1 and monitor.listed_rows()[0] == "NEW 1 backup failed"
}

test "no key puts out the light of a row that's hidden and isn't open" (steps: List<PlainStep>) {
  set_time_limit(120s)
  var monitor = watching("copied db to tape\n")
  monitor.log("copied web to tape\ncopied mail to tape\nuser ann left\n")
  monitor.filter_by(each("web", "___", "user"))
  for step in steps {
    open = monitor.app.opened.map(id => monitor.app.rows().current(id))
    hidden_lights = monitor.app.ranking.filter(id => {
      monitor.app.rows().row(id).attention.is_lit and not monitor.is_wanted(id) and open != id
    })

    monitor.take_step(step)
    expect hidden_lights.all(id => monitor.app.rows().row(id).attention.is_lit)
  }
}

test "with nothing selected, m mutes the top row that's listed, which stays listed" {
  var monitor = watching_shop()
  monitor.filter_by("get")
  monitor.press("m")
  expect monitor.listed_rows() == ["2 GET ___ 502", "muted 4 GET ___ 200"]
  monitor.filter_by("")
  expect monitor.listed_rows()[0] == "5 cache hit"
}

test "the selection moves and scrolls among the rows that are listed" {
  var monitor = watching(distinct_lines(30))
  monitor.press("G")
  monitor.filter_by("x".repeat(11))
  expect monitor.highlighted().ends_with(" {"x".repeat(30)}") and monitor.app.top == 12
  monitor.press("gj")
  expect monitor.highlighted().ends_with(" {"x".repeat(12)}") and monitor.app.top == 0
  monitor.press(escape)
  expect monitor.highlighted() == "" and monitor.filter_line() is not none
}

test "a selected row that's hidden stays selected, and keys leave it alone" {
  var monitor = watching_shop()
  monitor.press("G")
  monitor.filter_by("nothing")
  monitor.press("\rmj")
  monitor.filter_by("cache")
  monitor.press("m")
  expect monitor.listed_rows() == ["3 cache miss", "muted 5 cache hit"]
  expect monitor.highlighted() == ""
  monitor.filter_by("")
  expect monitor.highlighted() == "1 0.0/s backup failed"
}

test "keys act on an open row, even once it no longer matches" {
  var monitor = watching_aisles()
  monitor.log("toys sold out\n")
  monitor.filter_by("toys")
  monitor.press("G\r")
  monitor.log(aisle("books"))
  monitor.press("m\r")
  expect monitor.listed_rows() == ["NEW 1 toys sold out"]
  expect monitor.screen()[0].ends_with("1 muted")
}
