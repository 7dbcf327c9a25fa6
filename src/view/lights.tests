// NEW lights, and acknowledging and muting rows.
import ../view { PlainStep, distinct_lines, down, key_for, settling_time, watching }

test "after settling in, an unfamiliar message is lit at the top until it's acknowledged" {
  var monitor = watching(settle: settling_time)
  monitor.log("backup 1 succeeded\nuser ann left\n")
  monitor.wait(settling_time)
  monitor.log("backup 2 succeeded\nuser bob left\n")
  expect monitor.lit_rows().is_empty()

  monitor.log("backup 3 failed\n")
  monitor.wait(24h)
  monitor.press("s" + down + down + "a")
  expect monitor.screen()[0].contains("1 NEW")
  expect monitor.screen()[2] == "NEW 1 0.0/s backup ___ failed"

  monitor.press("ga")
  monitor.log("backup 4 failed\n")
  expect monitor.lit_rows().is_empty() and monitor.highlighted().ends_with("backup ___ failed")
}

test "settling in ends on time, and a backlog that's read later is still familiar" {
  var monitor = watching(settle: settling_time)
  monitor.wait(settling_time - 1s)
  monitor.log("just in time\n")
  monitor.log("late\n")
  monitor.log("from the backlog\n", is_backlog: true)
  expect monitor.lit_rows() == ["NEW 1 0.1/s █ late"]
}

test "a lit row stays lit when it merges with a familiar one" {
  var monitor = watching("copied db to tape\n")
  monitor.log("copied web to tape\n")
  monitor.log("copied db2 to tape\n")
  expect monitor.templates() == ["copied ___ to tape"] and monitor.lit_rows().size == 1
}

test "a new word lights up even if it makes familiar rows merge" {
  var monitor = watching("the cache is warm\nthe cache is cold\nthe cache is stale\n")
  monitor.log("the cache is kaput\n")
  expect monitor.templates() == ["the cache is ___"] and monitor.lit_rows().size == 1
}

test "with nothing selected a acknowledges the top row, and A acknowledges them all" {
  var monitor = watching()
  monitor.press("aA")
  monitor.log(distinct_lines(3))
  monitor.press("a")
  expect monitor.templates() == ["xx", "xxx", "x"] and monitor.lit_rows().size == 2
  monitor.press("A")
  expect monitor.lit_rows().is_empty()
}

test "only a, A and m put out a light, whatever else happens" (steps: List<PlainStep>) {
  var monitor = watching("copied db to tape\n")
  _ = monitor.frame()
  for step in steps {
    lit = monitor.app.ranking.filter(id => monitor.app.rows().row(id).attention is :new)
    monitor.take_step(step)
    key = if step is :key(choice) { key_for(choice) } else { "" }
    put_out = lit.count(id => monitor.app.rows().row(id).attention is not :new)
    expect put_out <= if key == "A" { lit.size } else if key is "a" | "m" { 1 } else { 0 }
    expect monitor.screen()[0].contains("NEW") == (monitor.app.count_rows(:new) > 0)
  }
}

test "a muted row sinks, is still counted, and can be unmuted" {
  var monitor = watching("user ann left\nuser ann left\nquiet\n")
  monitor.press(down + "m")
  monitor.log("user bob left\n")
  expect monitor.templates() == ["quiet", "user ___ left"]
  expect monitor.highlighted().starts_with("muted 3 ") and monitor.screen()[0].ends_with("1 muted")
  monitor.press("m")
  expect monitor.templates() == ["user ___ left", "quiet"]
}

test "muting hides neither a failure nor a row that merges with the muted one" {
  var monitor = watching("copied db to tape\ncopied web to tape\n")
  monitor.press("m")
  monitor.log("copied db to tape failed\ncopied db2 to tape\n")
  expect monitor.templates() == ["copied db to tape failed", "copied ___ to tape"]
  expect monitor.lit_rows().size == 1 and monitor.app.count_rows(:muted) == 0
}
