// Filters 100,000 long rows in the built program, PROGRAM.
import io
import ./monitor { Monitor, program, word_for }

// Each row has its own word, which only the last part of its template has after "payment".
fn long_line(number: Size) -> Text {
  word = word_for(number)
  "{"{word.repeat(20)} ".repeat(9)}payment {word}\n"
}

// Each of these keys ranks the rows again.
fn time_to_sort(edit monitor: Monitor) -> Duration {
  start = Clock.monotonic()
  for _ in 0..10 {
    for order in ["rate", "newest", "count"] {
      monitor.terminal.add("s")
      monitor.wait_for(["TEMPLATE, by {order}"])
    }
  }

  Clock.monotonic() - start
}

fn main() {
  log = io.open_to_write("long.log")
  for number in 0..100_000 { log.add(long_line(number)) }
  var monitor = Monitor.start("{program()} --settle 0s --surge off long.log")
  monitor.wait_for(["100,000 templates"])
  unfiltered = time_to_sort(edit monitor)

  monitor.terminal.add("/PAYMENT Q\r")
  monitor.wait_for([`filter "PAYMENT Q": 10,000 of 100,000 rows`])
  filtered = time_to_sort(edit monitor)
  if filtered > unfiltered * 5 + 1s { panic("keys took {filtered}, and {unfiltered} unfiltered") }

  log.add("payment queue failed\nbackup failed\n")
  monitor.wait_for([`filter "PAYMENT Q": 10,001 of 100,002 rows`])
  monitor.wait_for([" 2 NEW ", "100,002 lines"])

  // Behind a frozen view, this must take one pass over the rows, and not one for each.
  monitor.terminal.add("fAf")
  monitor.wait_for([" 1 NEW ", "100,002 lines"])
  monitor.quit()
}
