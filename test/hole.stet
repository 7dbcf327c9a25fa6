// Empties a log of 500 MB as `echo > app.log` does, while the built program, PROGRAM, follows it.
import io
import ./monitor { Monitor, program }

const log_bytes = 500_000_000
const max_memory_bytes = 50_000_000

fn check_lines_and_memory(take monitor: Monitor) {
  monitor.wait_for([" 2 lines", " 2 templates"])
  monitor.wait_for([" 1 ", "(blank line)"])
  monitor.terminal.add("/backup\r\r")
  monitor.wait_for([" 2 backup failed"])
  peak = monitor.quit()
  if peak > max_memory_bytes { panic("the hole took {peak} bytes") }
}

fn main() {
  // With --tail only the log's end is read, so the rest needn't take up the disk.
  log = io.open_to_write("app.log")
  ending = "cache hit\n".repeat(10_000)
  log.write_at(log_bytes - ending.size, ending)
  var monitor = Monitor.start("{program()} --settle 0s --tail app.log")
  monitor.wait_for([" 0 lines"])

  log.resize(0)
  log.add("\n")
  log.write_at(log_bytes, "backup failed\n")
  check_lines_and_memory(monitor)
  check_lines_and_memory(Monitor.start("{program()} --settle 0s app.log"))
}
