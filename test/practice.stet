// Starts the built program, PROGRAM, on its made-up log.
import ./monitor { Monitor, program }

fn main() {
  var monitor = Monitor.start("{program()} --practice")
  monitor.wait_for(["user ___ signed in from ___"])
  monitor.quit()
}
