// The real lines of an opened row.
import ../view { escape, settling_time, up, watching }

test "Enter opens the real lines, which follow their row into a merge" {
  var monitor = watching(settle: settling_time)
  monitor.press("\r")
  monitor.log("copied web to tape\ncopied db to tape\nother\n")
  monitor.press("jj\r")
  expect monitor.screen()[1] == "copied db to tape" and monitor.screen()[4] == "2 copied db to tape"

  monitor.log("copied \x1b[1mdb2\x1b[0m to\ttape\n")
  expect monitor.screen()[1..3] == ["copied ___ to tape", "the last 3 of 3 lines, 1.5/s"]
  expect monitor.screen()[4..7]
    == ["1 copied web to tape", "2 copied db to tape", "4 copied db2 to tape"]

  monitor.press(escape)
  expect monitor.highlighted().ends_with("copied ___ to tape")
}

test "the real lines can be frozen and scrolled" {
  var monitor = watching(settle: settling_time)
  monitor.log(List.filled_by(20, at => "job {at + 1}\n").join(""))
  monitor.press("\rf")
  monitor.log("job 21\n")
  expect monitor.frame().text().contains("job 20") and not monitor.frame().text().contains("job 21")
  monitor.press(up + "k")
  expect monitor.frame().text().contains("job 18") and not monitor.frame().text().contains("job 19")
}

test "a real line says how much of it wasn't kept" {
  var monitor = watching(settle: settling_time)
  monitor.session.resize((200, 40))
  monitor.log("{"7".repeat(4100)}\n")
  monitor.press("\r")
  expect monitor.frame().text().contains("7… and 4 more bytes")
}
