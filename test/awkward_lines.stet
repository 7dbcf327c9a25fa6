// Gives the built program, PROGRAM, lines that could take it hours to scan.
import io
import ./monitor { Monitor, program }

// Each piece makes the scanner look ahead or back. If it did that afresh for each one, a megabyte
// of them would take hours.
const awkward_pieces: List<Text> = [
  "a'", "a://a'", "a:", ":", "[1:", "\\n", "1ms, ", "\x1b[", "/", ".", "1,", "ok-", "成é",
  "GET 200 ", "1:ok:", "1:", "/,ok", "/,a=", "/(,ok", "/()", "/():ok", "/=ok", "/[", "1...",
  "1...ok", "ok...", "x/a:ok...", "a:/b:ok...", "/:ok:", "/::bad", "bad:", "\x1b[1:",
  "GET status 500 US ",
]

fn main() {
  lines = awkward_pieces.map(piece => "{piece.repeat(1_000_000 / piece.size)}a://\n")
  io.save("awkward.log", lines.join(""))
  var monitor = Monitor.start("{program()} awkward.log")
  monitor.wait_for([" {lines.size} lines"])
  monitor.quit()
}
