// Writes to a log, rotates it and truncates it, while the built program, PROGRAM, is frozen.
import io
import ./monitor { Monitor, program }

// The writes end in the middle of lines, and race with the program's reads.
fn write_requests(log: io.File, count: Size) {
  text =
    List.filled_by(count, n => "request r{n} from 10.0.0.{n % 250} took {n % 900} ms\n").join("")
  for piece in text.bytes.chunks(1000) { log.add(piece) }
}

fn main() {
  first = io.open_to_write("app.log")
  first.add("backup succeeded\n")
  write_requests(first, 300_000)
  var monitor = Monitor.start("{program()} --settle 0s app.log")
  monitor.wait_for(["300,001 lines", "2 templates"])

  monitor.terminal.add("f")
  monitor.wait_for(["FROZEN"])
  write_requests(first, 100_000)
  io.rename("app.log", "app.log.1")
  second = io.open_to_write("app.log")
  write_requests(second, 100_000)
  write_requests(first, 1000)
  monitor.wait_for(["201,000 more lines"])
  monitor.wait_for(["300,000", "request ___ from ___ took ___"])

  second.resize(0)
  second.add("backup failed\n{"very long ".repeat(200_000)}\nhalf a li")
  monitor.terminal.add("f")
  monitor.wait_for(["2 NEW", "501,003 lines", "4 templates"])
  monitor.wait_for(["501,000", "request ___ from ___ took ___"])
  monitor.wait_for(["NEW", "backup failed"])
  monitor.quit()
}
