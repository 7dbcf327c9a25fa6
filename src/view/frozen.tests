// A frozen view, and what keys do to the rows behind it.
import ../follow { Batch }
import ../view {
  Monitor, PlainStep, aisle, lit_by_misses, miss, settling_time, watching, watching_aisles,
}

test "a frozen view stands still while lines are counted and rows merge behind it" {
  var monitor = watching(settle: settling_time)
  monitor.log("copied db to tape\ncopied web to tape\n")
  monitor.press("f")
  before = monitor.screen()
  monitor.log("copied db2 to tape\nother\n")
  monitor.wait(1h)
  expect monitor.screen()[..4] == before[..4]
  expect monitor.screen()[4] == "FROZEN, with 2 more lines counted since"

  monitor.press("Gf")
  expect monitor.screen()[0] == "app.log 4 lines 0.0/s 2 templates"
  expect monitor.highlighted() == "3 0.0/s copied ___ to tape"
}

test "a frozen screen is the one that was there, until a key is pressed" (steps: List<PlainStep>) {
  var monitor = watching("user ann left\n")
  for step in steps {
    (before, was_frozen) = (monitor.still_parts(), monitor.app.is_frozen())
    monitor.take_step(step)
    if was_frozen and step is not :key(_) { expect monitor.still_parts() == before }
  }

  if not monitor.app.is_frozen() and monitor.app.opened is none {
    before = monitor.screen()
    monitor.press("f")
    expect monitor.screen()[..before.size - 1] == before[..before.size - 1]
  }
}

test "in a frozen view, keys act on what's shown and leave unseen lights on" {
  var monitor = watching("copied db to tape\n")
  monitor.log("seen\n")
  monitor.press("f")
  monitor.log("unseen\ncopied web to tape\ncopied db2 to tape\n")
  monitor.press("Agm")
  expect monitor.lit_rows().is_empty() and monitor.highlighted().starts_with("muted 1 0.0/s copied")
  monitor.press("f")
  expect monitor.templates() == ["copied ___ to tape", "unseen", "seen"]
  expect monitor.lit_rows().size == 2
}

test "acknowledging a frozen row leaves a light that has joined it behind the view" {
  var monitor = watching("copied db to tape\n")
  monitor.log("copied web to tape\n")
  monitor.press("f")
  monitor.log("copied mail to tape\n")
  monitor.log(each("copied wiki to tape\n", "copied db2 to tape\n"))
  monitor.press(each("a", "A", "m"))
  expect monitor.lit_rows().is_empty()
  monitor.press("f")
  expect monitor.templates() == ["copied ___ to tape"] and monitor.lit_rows().size == 1
}

// The view is frozen on two rows, which have since become one.
fn merged_behind_the_view(take monitor: Monitor) -> Monitor {
  monitor.log("copied db to tape\ncopied web to tape\n")
  monitor.press("f")
  monitor.log("copied db2 to tape\n")
  monitor
}

test "rows that merged behind a frozen view stay lit until each is acknowledged" {
  (keys, lit) = each(("a", 1), ("m", 1), ("Ga", 1), ("aa", 0), ("am", 0), ("A", 0))
  var monitor = merged_behind_the_view(watching())
  for key in "{keys}f".chars { monitor.press("{key}") }
  expect monitor.templates() == ["copied ___ to tape"] and monitor.lit_rows().size == lit
}

test "rows that merged behind a frozen view aren't muted until each is" {
  (keys, muted) = each(("m", 0), ("mm", 1), ("mmm", 0))
  var monitor = merged_behind_the_view(watching(settle: settling_time))
  for key in "{keys}f".chars { monitor.press("{key}") }
  expect monitor.templates() == ["copied ___ to tape"] and monitor.app.count_rows(:muted) == muted
}

test "a row that merged with an unseen one behind a frozen view isn't muted with it" {
  var monitor = watching(settle: settling_time)
  monitor.log("copied db to tape\n")
  monitor.press("f")
  monitor.log("copied web to tape\ncopied db2 to tape\n")
  monitor.press("mf")
  expect monitor.templates() == ["copied ___ to tape"] and monitor.app.count_rows(:muted) == 0
}

// ---- Surges behind the view ----

test "a key in a frozen view puts out the surge that's shown, and not one that began behind it" {
  (count, badge, peak) = each((0, "", "2.0"), (500, "SURGE", "50.0"))
  var monitor = lit_by_misses(20)
  monitor.wait_until(50s)
  monitor.press("f")
  before = monitor.still_parts()
  monitor.log_in(100, miss.repeat(count))
  monitor.wait_until(110s)
  expect monitor.still_parts() == before
  expect monitor.story() == "surged 19s ago, peak 2.0/s, usually 0.0/s"
  monitor.press(each("A", "a", "mm"))
  expect monitor.badges() == [""]
  monitor.press("f")
  expect monitor.badges() == [badge] and monitor.story().contains("peak {peak}/s")
}

test "a surge behind a frozen view outlasts a key, even if all of its lines are shown" {
  var monitor = watching(each(miss, ""))
  monitor.app.take_in(Batch { lines: miss.repeat(20).into_bytes() }, 30s)
  monitor.wait_until(30.5s)
  monitor.press("f")
  monitor.wait(1s)
  monitor.press(each("A", "a", "m"))
  monitor.press("f")
  expect monitor.badges() == ["SURGE"]
}

test "surging rows that merged behind a frozen view stay lit until each is acknowledged" {
  (keys, badge) = each(("a", "SURGE"), ("m", "SURGE"), ("aa", ""), ("am", ""), ("A", ""))
  var monitor = watching_aisles()
  monitor.log_in(30, aisle("garden", 20) + aisle("toys", 20))
  monitor.press("f")
  monitor.log(aisle("b7"))
  monitor.press("{keys}f")
  expect monitor.badges() == [badge, ""]
}

test "a light that came on behind a frozen view outlasts a merge there, and then a key" {
  var monitor = watching_aisles()
  monitor.press("f")
  monitor.log_in(30, aisle(each("garden", "toys"), 20))
  monitor.log(aisle("b7"))
  monitor.press(each("Af", "Gmf"))
  expect monitor.badges() == ["SURGE", ""]
}

test "unmuting in a frozen view doesn't light a row that has surged behind it" {
  var monitor = watching(miss)
  monitor.press("mf")
  monitor.log_in(30, miss.repeat(20))
  monitor.press("mf")
  expect monitor.badges() == [""] and monitor.story().starts_with("surged 0s ago")
}
