// Runs the built program, PROGRAM, on a terminal of its own, and checks what it draws.
import io
import ./monitor { Monitor }

// The writes end in the middle of lines, and race with the program's reads.
fn write_requests(log: io.File, count: Size) {
  text =
    List.filled_by(count, n => "request r{n} from 10.0.0.{n % 250} took {n % 900} ms\n").join("")
  for piece in text.bytes.chunks(1000) { log.add(piece) }
}

fn watch_a_busy_log(program: Setting) {
  first = io.open_to_write("app.log")
  first.add("backup succeeded\n")
  write_requests(first, 300_000)
  var monitor = Monitor.start("{program} --settle 0s app.log")
  monitor.wait_for(["300,001 lines", "2 templates"])

  monitor.terminal.add("f")
  monitor.wait_for(["FROZEN"])
  write_requests(first, 100_000)
  io.rename("app.log", "app.log.1")
  second = io.open_to_write("app.log")
  write_requests(second, 100_000)
  write_requests(first, 1000)
  monitor.wait_for(["201,000 more lines"])
  monitor.wait_for(["300,000", "request ___ from ___ took ___"])

  second.resize(0)
  second.add("backup failed\n{"very long ".repeat(200_000)}\nhalf a li")
  monitor.terminal.add("f")
  monitor.wait_for(["2 NEW", "501,003 lines", "4 templates"])
  monitor.wait_for(["501,000", "request ___ from ___ took ___"])
  monitor.wait_for(["NEW", "backup failed"])
  monitor.quit()
}

// Each piece makes the scanner look ahead or back. If it did that afresh for each one, a megabyte
// of them would take hours.
const awkward_pieces: List<Text> = [
  "a'", "a://a'", "a:", ":", "[1:", "\\n", "1ms, ", "\x1b[", "/", ".", "1,", "ok-", "成é",
  "GET 200 ", "1:ok:", "1:", "/,ok", "/,a=", "/(,ok", "/()", "/():ok", "/=ok", "/[", "1...",
  "1...ok", "ok...", "x/a:ok...", "a:/b:ok...", "/:ok:", "/::bad", "bad:", "\x1b[1:",
  "GET status 500 US ",
]

fn watch_awkward_lines(program: Setting) {
  lines = awkward_pieces.map(piece => "{piece.repeat(1_000_000 / piece.size)}a://\n")
  io.save("awkward.log", lines.join(""))
  var monitor = Monitor.start("{program} awkward.log")
  monitor.wait_for([" {lines.size} lines"])
  monitor.quit()
}

fn check_memory(peak: Int, line_bytes: Size, line: Str) {
  if peak > 10 * line_bytes { panic("a line of {line} took {peak} bytes") }
}

fn watch_huge_json(program: Setting) {
  json = `"k":"v 12",`.repeat(1_000_000)
  log = io.open_to_write("json.log")
  for ending in ["succeeded", "succeeded", "failed"] { log.add("{json} backup {ending}\n") }
  var monitor = Monitor.start("{program} --settle 0s json.log")
  monitor.wait_for([" 3 lines", " 2 templates"])
  for count in [" 2 ", " 1 "] { monitor.wait_for([count, `"k":"v ___","k"`]) }
  check_memory(monitor.quit(), json.size, "JSON")
}

// These give the most terms, the most fields in a run, the most outcomes, and the longest terms of
// each kind. Each # is another symbol, and a ~ is a byte that isn't UTF-8, which is read as three.
const bulky_pieces: List<Text> = [
  ",",
  "a:",
  "ok ",
  "# ",
  "x",
  "-",
  "ok-",
  "1,",
  "/not",
  "~",
  "/~~~~~~~~~",
  "~~#~ ",
  "~".repeat(60) + " ",
  "~".repeat(60_000) + " ",
]

// Each step of reading a JSON line's escapes could cost a copy of the line.
const escaped_pieces: List<Text> = [
  "x",
  "~",
  `\`,
  `\ud83d`,
  `ok\\n\" `,
  `\u001b[`,
  "~".repeat(1000) + `\u001b[0m\\n\"`,
]

fn watch_huge_lines(program: Setting, start: Str, pieces: [Text]) {
  for piece in pieces {
    var line: List<u8> = concat([start]), count = 0
    while line.size < 10_000_000 {
      count += 1
      for byte in piece.bytes {
        match byte {
          '~' => line.push(0xff)
          '#' => line.extend(
            "{Char.of(u32(0x1_0000 + count % 0x10_0000)) else panic("it's in range")}"
          )
          else => line.push(byte)
        }
      }
    }

    io.save_with("huge.log", add => {
      for ending in ["succeeded\n", "failed\n"] {
        add(line)
        add(ending)
      }
    })

    var monitor = Monitor.start("{program} huge.log")
    monitor.wait_for([" 2 lines", " 2 templates"])
    monitor.terminal.add("f")
    monitor.wait_for(["FROZEN"])
    check_memory(monitor.quit(), line.size, piece.first_bytes(80))
  }
}

// The words give each row a template of the most tokens, and the rest of the line isn't UTF-8.
fn watch_mixed_lines(program: Setting, start: Str, word_bytes: Size) {
  var line: List<u8> = concat([start])
  while line.size < word_bytes { line.extend("{"okay ".repeat(40)}\\r\\n\"\\n\"\x1b[m") }
  while line.size < 10_000_000 {
    line.grow_by(60_000, 0xff)
    line.push(' ')
  }

  io.save_with("mixed.log", add => {
    for ending in [" ok\n", " failed\n", " x\n", " y\n"] {
      add(line)
      add(ending)
    }
  })

  var monitor = Monitor.start("{program} mixed.log")
  monitor.wait_for([" 4 lines", " 3 templates"])
  check_memory(monitor.quit(), line.size, "{start} and {word_bytes} bytes of words")
}

fn main() {
  program = Env.get("PROGRAM") else panic("PROGRAM isn't set")
  watch_huge_lines(program, "\x1b[1mGET / 200 ", bulky_pieces)
  watch_huge_lines(program, `{"log":"\u001b[1mGET / 200\\n\" `, escaped_pieces)
  for start in ["a", "\{"] {
    for word_bytes in [400_000, 4_500_000] { watch_mixed_lines(program, start, word_bytes) }
  }

  watch_huge_json(program)
  watch_a_busy_log(program)
  watch_awkward_lines(program)

  var practice = Monitor.start("{program} --practice")
  practice.wait_for(["user ___ signed in from ___"])
  practice.quit()
}
