// Has a tenth of 100,000 rows surge at once, in the built program, PROGRAM.
import io
import tasks
import ./monitor { Monitor, program, word_for }

// A line that has no word in common with that for any other number.
fn free_text(number: Size) -> Text {
  word = word_for(number)
  "{word} {word} {word}\n"
}

fn main() {
  lines = List.filled_by(100_000, number => free_text(number))
  log = io.open_to_write("many.log")
  log.add(lines.join(""))
  var monitor = Monitor.start("{program()} --settle 0s many.log")
  monitor.wait_for(["100,000 templates"])

  // The first test is of the seconds from 10 to 20.
  _ = tasks.sleep(10s)
  log.add(lines[..10_000].map(line => line.repeat(20)).join("") + "backup failed\n")
  monitor.wait_for([" 1 NEW ", " 10,000 SURGE ", "300,001 lines"])
  monitor.terminal.add("fAg\r\t")
  monitor.wait_for(["surged", "peak 2.0/s, usually 0.0/s"])
  monitor.wait_for(["the last 21 when the surge began"])
  monitor.quit()
}
