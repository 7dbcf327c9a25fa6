// Any line at all.
import ../scan { from_pieces, outcomes, pattern_of, template }

expect template("") == ""
expect template("2027-01-06 05:36:30,120 GET /cart?id=7&x=y took 12 ms.") == "___ GET ___ took ___."

expect template("Jan  6 05:36:30 web-1 sshd[4242]: session opened")
  == "___ sshd[___]: session opened"

expect template(`{"port":8080,"peer":"::1"}`) == `{"port":___,"peer":"___"}`
expect template("INFO:root:disk:93% can't read/write") == "INFO:root:disk:___ can't read/write"
expect template("\x1b[1;32mready\x1b[0m\tin\x075s") == "ready in ___"
expect template("任务42完成") == "任务___完成"
expect template("y'all'd've fetched b'https://example.com/a?b=c'") == "y'all'd've fetched b'___'"

test "padding doesn't set lines apart" {
  expect pattern_of("[ 5] Jan  6 up").tokens == pattern_of("[15] Dec 31 up").tokens
}

test "only the first 2 KB of a template is drawn, and the whole line decides its row" {
  long = "very long ".repeat(300)
  expect template("{long}failed") == "{long[..2048]}…"
  expect outcomes("{long}failed") == "failed"
}

test "any line can be scanned, and leaves no control character" (line: Text) {
  expect template(line).bytes.all(b => b >= ' ' and b != 0x7f)
}

test "a line that's made of the pieces that the scanner looks for leaves no control character" (
  choices: List<u8>,
) {
  expect template(from_pieces(choices)).bytes.all(b => b >= ' ')
}
