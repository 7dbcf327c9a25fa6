// SURGE lights, and what a row tells of its surge.
import ../follow { Batch }
import ../view { aisle, lit_by_misses, miss, up, watching, watching_aisles }

fn bad_gateways(second: Size) -> Text {
  "GET /cart 502\n".repeat(if 30 <= second <= 39 { 21 } else { 1 })
}

// ---- When a row lights up ----

test "a familiar message lights up when it reaches so many times its usual rate, and stays lit" {
  (factor, lit_from) = each((some(5), 32), (some(3), 31), (some(22), 999), (none, 999))
  var monitor = watching("GET /cart 502\n", factor)
  for second in 0..200 {
    monitor.log(bad_gateways(second))
    expect monitor.badges() == [if second + 1 >= lit_from { "SURGE" } else { "" }]
  }
}

test "a surge takes 20 lines, whatever was already in the file" {
  set_time_limit(120s)
  var monitor = watching("cache hit\ncache miss\n".repeat(each(1, 100_000)))
  monitor.wait_until(25s)
  monitor.app.take_in(Batch { lines: concat(["cache hit\n".repeat(19), miss.repeat(20)]) }, 25s)
  monitor.wait(999ms)
  expect monitor.badges() == ["", ""]
  monitor.wait(1ms)
  expect monitor.templates() == ["cache miss", "cache hit"] and monitor.badges() == ["SURGE", ""]
}

test "nothing is tested until settling in is over and the watch is 20 seconds old" {
  (second, settle, badge) = each(
    (5, 0s, ""),
    (9, 0s, ""),
    (10, 0s, "SURGE"),
    (25, 1m, ""),
    (25, 35s, "SURGE"),
    (25, 35.001s, ""),
  )
  var monitor = watching(miss, settle: settle)
  monitor.log_in(second, miss.repeat(20))
  monitor.wait(24h)
  expect monitor.badges() == [badge]
}

test "an acknowledged row stays dark until its next surge" {
  var monitor = watching(miss)
  for second in 30..410 {
    monitor.log_in(second, miss.repeat(if second < 400 { 30 } else { 300 }))
    if monitor.elapsed == 35s { monitor.press("a") }
    expect monitor.badges() == [if 35s <= monitor.elapsed < 405s { "" } else { "SURGE" }]
  }
}

test "a surge is over once its row has failed 30 tests running" {
  (second, badge, age, usual) = each((69, "", "39s", "0.0"), (70, "SURGE", "0s", "0.3"))
  var monitor = lit_by_misses(20)
  monitor.press(each("a", "A", "mm"))
  monitor.log_in(second, miss.repeat(500))
  expect monitor.badges() == [badge]
  expect monitor.story() == "surged {age} ago, peak 50.0/s, usually {usual}/s"
}

test "a job that runs each minute lights up again only if it doubles" {
  (count, badge) = each((199, ""), (200, "SURGE"))
  var monitor = lit_by_misses(100)
  monitor.press("a")
  for second in [90, 150] { monitor.log_in(second, miss.repeat(100)) }
  monitor.wait_until(210s)
  expect monitor.badges() == [""]
  monitor.log(miss.repeat(count))
  expect monitor.badges() == [badge]
}

test "a surge that begins while its row is muted never lights it" {
  var monitor = watching(miss)
  monitor.press("m")
  monitor.log_in(30, miss.repeat(20))
  expect monitor.badges() == ["muted"] and monitor.story().contains("peak 2.0/s")
  monitor.wait_until(35s)
  monitor.press("m")
  monitor.wait_until(100s)
  expect monitor.badges() == [""]
  monitor.log(miss.repeat(500))
  expect monitor.badges() == ["SURGE"]
}

// ---- Beside NEW lights ----

test "a row that's lit for both reasons is NEW, and one acknowledgment clears both" {
  var monitor = watching()
  monitor.log_in(30, miss.repeat(20))
  expect monitor.badges() == ["NEW"] and monitor.screen()[0].starts_with("app.log 1 NEW 20 lines")
  monitor.press(each("a", "A", "mm"))
  monitor.wait(5s)
  expect monitor.badges() == [""]
}

test "NEW comes before SURGE in every sort, and they're counted and colored apart" {
  var monitor = watching(miss + "cache hit\n".repeat(50))
  monitor.log_in(0, "cache hit\n".repeat(50))
  monitor.log_in(30, miss.repeat(20) + "cache hit\n".repeat(50) + "other\n")
  monitor.press(each("", "s", "ss"))
  expect monitor.badges() == ["NEW", "SURGE", ""] and monitor.screen()[0].contains("1 NEW 1 SURGE")
  lines = monitor.frame().runs()
  expect lines[2][0].style.color == :yellow and lines[3][0].style.color == :magenta
}

test "both counts can be read, however crowded the top line is" {
  var monitor = watching(miss + "cache hit\n")
  monitor.press("Gm")
  monitor.log_in(30, miss.repeat(1000) + "other\n")
  monitor.session.resize((each(80, 50, 40), 12))
  expect monitor.screen()[0].contains("1 NEW 1 SURGE")
}

// ---- In an opened row ----

test "an opened row tells of its surge, and Tab shows the lines from when that began" {
  var monitor = watching("GET /cart 502\n")
  for second in 0..200 { monitor.log(bad_gateways(second)) }
  monitor.session.resize((80, 110))
  monitor.press("\r")
  latest = monitor.screen()
  expect latest[2] == "surged 2m 48s ago, peak 21.0/s, usually 1.0/s"
  expect latest[3] == "the last 100 of 401 lines, 1.0/s SURGE"
  expect latest[5..105] == List.filled_by(100, at => "{302 + at} GET /cart 502")
  expect latest[105] == "tab surge escape back a ack shift+a all m mute f freeze s sort q quit"

  monitor.press("\t")
  kept = monitor.screen()
  expect kept[2] == latest[2]
  expect kept[3] == "the last 73 when the surge began, of 401 lines, 1.0/s SURGE"
  expect kept[5..78] == List.filled_by(73, at => "{1 + at} GET /cart 502")
  expect kept[78] == "tab latest escape back a ack shift+a all m mute f freeze s sort q quit"

  monitor.press(each("\t", "\r\r"))
  expect monitor.screen() == latest
}

test "Tab starts at the end of the other lines, which can be scrolled too" {
  var monitor = lit_by_misses(20)
  monitor.log(miss.repeat(20))
  monitor.press("\rkkk\t")
  expect monitor.screen()[10].starts_with("21 cache miss")
  monitor.press(up + "k")
  expect monitor.screen()[10].starts_with("19 cache miss")
  monitor.press("\t")
  expect monitor.screen()[10].starts_with("41 cache miss")
}

test "Tab does nothing on a row that hasn't surged, even if it has behind a frozen view" {
  var monitor = watching(miss)
  monitor.press("\rf")
  monitor.log_in(30, miss.repeat(20))
  before = monitor.screen()
  monitor.press("\t")
  expect monitor.screen() == before and not before.any(line => line.contains("surge"))
  monitor.press("f")
  expect monitor.screen()[3] == "the last 21 of 21 lines, 2.0/s SURGE"
}

// ---- In a merge ----

test "a surging row that merges is still selected, and still tells of its surge" {
  var monitor = watching_aisles()
  monitor.log_in(30, miss.repeat(50) + aisle(each("garden", "toys"), 20))
  expect monitor.screen()[0].starts_with("app.log 2 SURGE")
  monitor.press("jj")
  monitor.log_in(33, aisle("books"))
  monitor.press(each("", "s", "ss"))
  expect monitor.templates() == ["restocked ___ units in the ___ aisle", "cache miss"]
  expect monitor.highlighted().starts_with("NEW 24 ")
    and monitor.screen()[0].contains("1 NEW 1 SURGE")
  monitor.press("a")
  monitor.wait_until(100s)
  expect monitor.highlighted().starts_with("24 ") and monitor.badges() == ["SURGE", ""]
  expect monitor.story() == "surged 1m 9s ago, peak 2.1/s, usually 0.0/s"
}

test "a merged row is tested on the sum of its parts, from the end of that second" {
  var monitor = watching_aisles()
  monitor.app.take_in(Batch { lines: concat([aisle("garden", 10), aisle("toys", 10)]) }, 30s)
  monitor.elapsed = 33s
  monitor.log(aisle("b7"))
  expect monitor.badges() == ["SURGE", ""]
  expect monitor.story() == "surged 0s ago, peak 2.1/s, usually 0.0/s"
}

test "a merged row tells of the surge that began last, or of the higher in a tie" {
  (high, low) = each(("garden", "toys"), ("toys", "garden"))
  (delay, story) = each((0s, "surged 20s ago, peak 9.0/s"), (1s, "surged 19s ago, peak 2.0/s"))
  var monitor = watching_aisles()
  monitor.app.take_in(Batch { lines: aisle(high, 90).into_bytes() }, 30s)
  monitor.app.take_in(Batch { lines: aisle(low, 20).into_bytes() }, 30s + delay)
  monitor.log_in(50, aisle("b7"))
  expect monitor.story().starts_with(story)
}

test "a merged row's surge lasts while any part's would, even one that it doesn't tell of" {
  (second, badge) = each((89, ""), (90, "SURGE"))
  var monitor = watching_aisles()
  monitor.log_in(30, aisle("toys", 20))
  monitor.log_in(35, aisle("garden", 20))
  monitor.log_in(50, aisle("toys", 100))
  monitor.log(aisle("b7"))
  monitor.press("a")
  monitor.log_in(second, aisle("toys", 1000))
  expect monitor.badges() == [badge, ""]
}
