// The list of rows: what it shows, its order and the selection.
import ../follow { Batch }
import ../view { Step, distinct_lines, down, escape, left, right, settling_time, up, watching }

test "each row has a count and a rate, and the backlog isn't in the rate" {
  var monitor = watching(settle: settling_time)
  monitor.log("backup failed\ntook 1 ms\n\n", is_backlog: true)
  monitor.log("took 5ms\r\ntook 1.2s\ntook 1m\n")
  expect monitor.screen()[..5] == [
    "app.log settling in, 98s 6 lines 1.5/s 3 templates",
    "COUNT RATE 1 MIN TEMPLATE, by count",
    "4 1.5/s █ took ___",
    "1 0.0/s backup failed",
    "1 0.0/s (blank line)",
  ]
}

test "the screen says when the monitor is behind the log" {
  var monitor = watching(settle: settling_time)
  monitor.app.unread_bytes = 1_200_500_000
  expect monitor.screen().has("Catching up, 1,200 MB to go")
}

test "the help fits on a narrow terminal" {
  (columns, start) = each((80, ""), (87, ""), (88, "down select "))
  var monitor = watching(settle: settling_time)
  monitor.session.resize((columns, 12))
  expect monitor.screen().last()
    == "{start}enter lines / filter a ack shift+a all m mute f freeze s sort q quit"
}

test "a long template can be scrolled sideways" {
  var monitor = watching(settle: settling_time)
  monitor.log("{"very ".repeat(12)}long\n")
  expect monitor.screen()[2].ends_with("…")
  monitor.press(left + right)
  expect monitor.screen()[2].ends_with("long")
}

test "s sorts by rate, then by what's newest, then by count again" {
  var monitor = watching(settle: settling_time)
  monitor.log("common\n".repeat(9))
  monitor.wait(30s)
  monitor.log("lively\nlively\nlatest\n")
  expect monitor.templates() == ["common", "lively", "latest"]
  monitor.press("s")
  expect monitor.templates() == ["lively", "latest", "common"]
  monitor.press("s")
  expect monitor.templates() == ["latest", "lively", "common"]
  monitor.press("s")
  expect monitor.templates() == ["common", "lively", "latest"]
}

test "equal rates go to the commoner row, and a second counts once it's over" {
  var monitor = watching(settle: settling_time)
  monitor.log("rare\ncommon\ncommon\n", is_backlog: true)
  monitor.press("s")
  monitor.app.take_in(Batch { lines: copy "just now\n".bytes }, monitor.elapsed)
  monitor.wait(500ms)
  expect monitor.templates() == ["common", "rare", "just now"]
  monitor.wait(500ms)
  expect monitor.templates() == ["just now", "common", "rare"]
}

test "the selection stays on its row, and in sight, as the ranking shifts" {
  var monitor = watching(settle: settling_time)
  monitor.log("mine\nother\n")
  expect monitor.highlighted() == ""
  monitor.press(down)
  monitor.log(distinct_lines(30).repeat(2))
  expect monitor.app.position() == 30 and monitor.highlighted().ends_with("mine")
  monitor.press("ss")
  expect monitor.app.position() == 31 and monitor.highlighted().ends_with("mine")
}

test "the selection follows its row into a merge" {
  var monitor = watching(settle: settling_time)
  monitor.log("copied db to tape\ncopied web to tape\nother\n")
  monitor.press(down + down)
  expect monitor.highlighted().ends_with("copied web to tape")
  monitor.log("copied mail to tape\ncopied wiki to tape\n")
  expect monitor.highlighted().ends_with("copied ___ to tape")
}

test "the selection stops at the ends, and Esc goes back to the top" {
  var monitor = watching(settle: settling_time)
  monitor.press(down)
  monitor.log(distinct_lines(30))
  monitor.press(up + up)
  expect monitor.app.position() == 0
  monitor.press("\x1b[6~")
  expect monitor.app.position() == 9
  monitor.press("Gj")
  expect monitor.app.position() == 29 and monitor.app.top == 21
  monitor.press(escape)
  expect monitor.highlighted() == "" and monitor.app.top == 0
}

test "Page Up goes back a page, and Enter selects the top row if there's no selection" {
  var monitor = watching(settle: settling_time)
  monitor.log(distinct_lines(30))
  monitor.press("\r")
  monitor.press(escape)
  expect monitor.app.position() == 0
  monitor.press("G\x1b[5~")
  expect monitor.app.position() == 20
}

test "whatever is pressed, the rows on the screen hold every line once" (steps: List<Step>) {
  var monitor = watching(), logged = 0
  _ = monitor.frame()
  for step in steps {
    selected = monitor.app.selected
    monitor.take_step(step)
    if step is :line(_) { logged += 1 }
    _ = monitor.frame()
    shown = monitor.app.ranking.sum(id => monitor.app.rows().row(id).count)
    expect shown + monitor.app.unshown_lines() == logged
    expect step is :key(_) | :offered_key(_) or monitor.app.selected == selected
    expect monitor.app.listed == monitor.app.ranking.filter(id => monitor.is_wanted(id))
    expect (monitor.app.position() is not none)
      == (monitor.app.selected is some(id) and monitor.is_wanted(id))
  }
}
