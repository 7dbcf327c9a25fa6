// Measures the memory that lines of 10 MB take in the built program, PROGRAM.
import io
import ./monitor { Monitor, program }

fn check_memory(peak: Int, line_bytes: Size, line: Str) {
  if peak > 10 * line_bytes { panic("a line of {line} took {peak} bytes") }
}

fn watch_huge_json() {
  json = `"k":"v 12",`.repeat(1_000_000)
  log = io.open_to_write("json.log")
  for ending in ["succeeded", "succeeded", "failed"] { log.add("{json} backup {ending}\n") }
  var monitor = Monitor.start("{program()} --settle 0s json.log")
  monitor.wait_for([" 3 lines", " 2 templates"])
  for count in [" 2 ", " 1 "] { monitor.wait_for([count, `"k":"v ___","k"`]) }
  check_memory(monitor.quit(), json.size, "JSON")
}

// These give the most terms, the most fields in a run, the most outcomes, and the longest terms of
// each kind. Each # is another symbol, and a ~ is a byte that isn't UTF-8, which is read as three.
const bulky_pieces: List<Text> = [
  ",",
  "a:",
  "ok ",
  "# ",
  "x",
  "-",
  "ok-",
  "1,",
  "/not",
  "~",
  "/~~~~~~~~~",
  "~~#~ ",
  "~".repeat(60) + " ",
  "~".repeat(60_000) + " ",
]

// Each step of reading a JSON line's escapes could cost a copy of the line.
const escaped_pieces: List<Text> = [
  "x",
  "~",
  `\`,
  `\ud83d`,
  `ok\\n\" `,
  `\u001b[`,
  "~".repeat(1000) + `\u001b[0m\\n\"`,
]

fn watch_huge_lines(start: Str, pieces: [Text]) {
  for piece in pieces {
    var line: List<u8> = concat([start]), count = 0
    while line.size < 10_000_000 {
      count += 1
      for byte in piece.bytes {
        match byte {
          '~' => line.push(0xff)
          '#' => line.extend(
            "{Char.of(u32(0x1_0000 + count % 0x10_0000)) else panic("it's in range")}"
          )
          else => line.push(byte)
        }
      }
    }

    io.save_with("huge.log", add => {
      for ending in ["succeeded\n", "failed\n"] {
        add(line)
        add(ending)
      }
    })

    var monitor = Monitor.start("{program()} huge.log")
    monitor.wait_for([" 2 lines", " 2 templates"])
    monitor.terminal.add("f")
    monitor.wait_for(["FROZEN"])
    check_memory(monitor.quit(), line.size, piece.first_bytes(80))
  }
}

// The words give each row a template of the most tokens, and the rest of the line isn't UTF-8.
fn watch_mixed_lines(start: Str, word_bytes: Size) {
  var line: List<u8> = concat([start])
  while line.size < word_bytes { line.extend("{"okay ".repeat(40)}\\r\\n\"\\n\"\x1b[m") }
  while line.size < 10_000_000 {
    line.grow_by(60_000, 0xff)
    line.push(' ')
  }

  io.save_with("mixed.log", add => {
    for ending in [" ok\n", " failed\n", " x\n", " y\n"] {
      add(line)
      add(ending)
    }
  })

  var monitor = Monitor.start("{program()} mixed.log")
  monitor.wait_for([" 4 lines", " 3 templates"])
  check_memory(monitor.quit(), line.size, "{start} and {word_bytes} bytes of words")
}

fn main() {
  watch_huge_lines("\x1b[1mGET / 200 ", bulky_pieces)
  watch_huge_lines(`{"log":"\u001b[1mGET / 200\\n\" `, escaped_pieces)
  for start in ["a", "\{"] {
    for word_bytes in [400_000, 4_500_000] { watch_mixed_lines(start, word_bytes) }
  }

  watch_huge_json()
}
