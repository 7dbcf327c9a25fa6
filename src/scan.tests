import random
import ./pattern { Kind }

pub fn template(line: Str) -> Text { pattern_of(line).text() }

expect template("") == ""
expect template("2027-01-06 05:36:30,120 GET /cart?id=7&x=y took 12 ms.") == "___ GET ___ took ___."

expect template("Jan  6 05:36:30 web-1 sshd[4242]: session opened")
  == "___ sshd[___]: session opened"

expect template(`{"port":8080,"peer":"::1"}`) == `{"port":___,"peer":"___"}`
expect template("INFO:root:disk:93% can't read/write") == "INFO:root:disk:___ can't read/write"
expect template("\x1b[1;32mready\x1b[0m\tin\x075s") == "ready in ___"
expect template("任务42完成") == "任务___完成"
expect template("y'all'd've fetched b'https://example.com/a?b=c'") == "y'all'd've fetched b'___'"

pub const ids: List<Text> = [
  "7", "-12", "1,234", "req-8f3a", "0xDEADBEEF", "deadbeef", "A1b2C3", "_x9-Yz_",
  "550e8400-e29b-41d4-a716-446655440000", "abcdefab-dead-beef-face-abcdefabcdef",
]

pub const sample_addresses: List<Text> = [
  "10.0.0.1", "10.0.0.1:8080", "10.0.0.0/8", "::1", "fe80::", "dead:beef::cafe", "[::1]:443",
  "aa:bb:cc:dd:ee:ff", "localhost", "localhost:80", "db:5432", "db.example.com", "db.prod.cluster",
  "ann@example.org", "https://example.com/a?b=c&d=e", "/", "/var/run/db.sock", "src/main.py",
]

const durations: List<Text> = [
  "5ms",
  "5 ms",
  "0.3s",
  "12µs",
  "1m30s",
  "1m 30s",
  "1 second",
  "2 Minutes",
  "00:01:30",
  "PT5S",
  "1 hour and 5 minutes",
  "2 days, 3 hours",
  "1,200 ms",
]

test "any ID, address or duration gives the same pattern" {
  value = each(ids + sample_addresses + durations)
  (before, after) =
    each(("sent to ", ""), ("sent to ", ", twice."), ("(peer=", ")"), ("at \"", "\""))
  expect pattern_of("{before}{value}{after}").tokens == pattern_of("{before}1{after}").tokens
}

test "padding doesn't set lines apart" {
  expect pattern_of("[ 5] Jan  6 up").tokens == pattern_of("[15] Dec 31 up").tokens
}

test "any line can be scanned, and leaves no control character" (line: Text) {
  expect template(line).bytes.all(b => b >= ' ' and b != 0x7f)
}

const awkward_pieces = [
  "a", "7", " ", ":", "::", ".", ",", "/", "://", "[", "]:", "'", "-", "=", "é", "成", "✓", "\x1b[",
  "ms", "and", "to", "GET /", " 200 ", "user", "ok", "\\", "\"",
]

pub fn from_pieces(choices: [u8]) -> Text {
  choices.map(choice => awkward_pieces[choice % awkward_pieces.size]).join("")
}

test "so can one that's made of the pieces that the scanner looks for" (choices: List<u8>) {
  expect template(from_pieces(choices)).bytes.all(b => b >= ' ')
}

pub fn outcomes(line: Str) -> Text {
  pattern_of(line).tokens.filter(token => token.kind is :outcome).map(token => token.text).join(" ")
}

// These are written out, so that a word can't drop out of the vocabulary unnoticed.
pub const opposites: List<Text> = [
  "succeeded failed",
  "success failure",
  "successful unsuccessful",
  "ok error",
  "pass fail",
  "passed crashed",
  "done aborted",
  "up down",
  "on off",
  "yes no",
  "true false",
  "good bad",
  "hit miss",
  "accepted rejected",
  "allowed denied",
  "granted refused",
  "approved declined",
  "authorized unauthorized",
  "started stopped",
  "connected disconnected",
  "enabled disabled",
  "locked unlocked",
  "valid invalid",
  "found missing",
  "healthy unhealthy",
  "alive dead",
  "available unavailable",
  "reachable unreachable",
  "online offline",
  "complete incomplete",
  "INFO WARN",
  "DEBUG FATAL",
]

test "only the first 2 KB of a template is drawn, and the whole line decides its row" {
  long = "very long ".repeat(300)
  expect template("{long}failed") == "{long[..2048]}…"
  expect outcomes("{long}failed") == "failed"
}

// Keys that mean something else to the scanner: a unit, or a label for an address or a name.
pub const keys: List<Text> = [
  "bytes", "ms", "s", "min", "B", "host", "upstream", "user", "path", "took",
]

test "a key is never the unit of the number before it" {
  key = each(keys)
  expect template("size=42 {key}=13") == "size=___ {key}=___"
  expect template("id: 42 {key}: 13") == "id: ___ {key}: ___"
}

// Each of these says something about the term after it.
const sample_labels: List<Text> = [
  "user", "id", "worker", "for", "status", "code", "exit", "msg", "result",
]

test "what an address or an ID ends in doesn't change how the rest of the line is read" {
  label = each(sample_labels)
  rest = each(" took 5ms", " 12 times", ": got 7", ": 12", "\": no reply", " pick-up", " 200_ok")
  forms = ["/*", "/api/v1/*", "https://a.io/?sort=*", "ann@mail.*", `C\*`, "/failed/*"]
  for form in forms {
    expect pattern_of("read {form.replace("*", label)}{rest}").tokens
      == pattern_of("read {form.replace("*", "cart")}{rest}").tokens
  }

  // One such as job-7-status may well label a status, so only the labels for names are tried.
  if label is "user" | "id" | "worker" | "for" {
    for form in ["pod-1-*", "to mail-*"] {
      expect pattern_of("{form.replace("*", label)}{rest}").tokens.map(token => token.kind)
        == pattern_of("{form.replace("*", "cart")}{rest}").tokens.map(token => token.kind)
    }
  }
}

expect pattern_of(`"s3_key": "ann`).tokens.last()?.kind == some(Kind.name)

const url_starts: List<Text> = ["/", "/a/b", "https://a.io/", "http://[::1]:80/", "http://ann@db/"]

const url_pieces: List<Text> = [
  "cart", "7", "/", "?q", "=", "&", "#", "%20", "*", "!", "$", "é", ",x", ";x", "(1)", "(a,b)",
  "[]", "[name]", "?filter[active]",
]

test "any URL is one blank, and what's around it is kept" (choices: List<u8>) {
  url = each(url_starts) + choices.map(choice => url_pieces[choice % url_pieces.size]).join("")
  form = each("GET * 200", "uri:* size:7", "(see *)", "[*]", "open(*, 2)", "\"*\"", "a|*|b")
  if form.starts_with("uri:") and url.starts_with("//") { return }  // That makes "uri" a scheme.
  expect pattern_of(form.replace("*", url)).tokens == pattern_of(form.replace("*", "/a")).tokens
}

// These are written out, as logs spell them.
pub const time_units: List<Text> = [
  "ns", "nsec", "nsecs", "nanos", "us", "µs", "usec", "usecs", "micros", "ms", "msec", "msecs",
  "millis", "millisec", "millisecs", "s", "sec", "secs", "seconds", "m", "min", "mins", "h", "hrs",
]

test "a hex ID and a duration are two blanks, whatever they are" (number: u32, hex_digit: u8) {
  id = "{Int(number).zero_pad(5)}{Int(hex_digit % 16).hex(1)}"
  form = each("GET /cart DURATION ID", "ID DURATION", "ID, DURATION", "DURATION and ID")
  for unit in time_units {
    for duration in ["120{unit}", "120 {unit}", "1h 120 {unit}"] {
      expect pattern_of(form.replace("ID", id).replace("DURATION", duration)).tokens
        == pattern_of(form.replace("ID", "x7").replace("DURATION", "PT5S")).tokens
    }
  }
}

pub fn letters(choices: [u8]) -> Text {
  choices.map(choice => "{Char('a' + choice % 26)}").join("")
}

// The word in lower case, capitalized and in capitals.
pub fn spellings(word: Str) -> List<Text> {
  ["{word}", word[..1].upper_ascii() + word[1..], word.upper_ascii()]
}

// More tokens than any line of 64 KB has.
fn long_start() -> Text { ",".repeat(64 * 1024 + 1) }

fn can_share_row(a: Str, b: Str) -> Bool {
  pattern.lines_up(pattern_of(a).tokens, pattern_of(b).tokens)
}

test "a line of 64 KB is judged whole" {
  piece: List<u8> = each(concat([","]), concat([" 1"]), concat(["x"]), [0xff], [0xff, ','])
  [a, b] = ["x", "y"].map(last => {
    bytes = List.filled_by(64 * 1024 - 1, at => piece[at % piece.size])
    pattern_of(concat([bytes, last]).utf8_lossy())
  }) else panic("there are two")

  expect a.tokens.last() != b.tokens.last()
}

test "each kind of outcome sets lines apart, however late it comes" {
  set_time_limit(120s)
  (good, bad) = each(
    ("backup", "backup failed"),
    ("job-42", "job-42-failed"),
    ("db:online", "db:offline"),
    ("node unloaded", "node unresponsive"),
    ("state: calm", "state: wedged"),
    (`"status": "1000"`, `"status": "1006"`),
    ("exited with 0", "exited with 1"),
    ("GET /a -> 200 a b c d e f g h i j", "GET /a -> 500 a b c d e f g h i j"),
    ("成功", "失败"),
  )
  expect not can_share_row("{long_start()} {good}", "{long_start()} {bad}")
}

test "so does one inside a huge term" {
  set_time_limit(120s)
  (piece, good, bad) = each(
    ("x", "", "Failed"),
    ("7", "", "failed"),
    ("/a", "/", "/denied"),
    ("-", "", "failed"),
    ("成", "功", "败"),
  )
  half = piece.repeat(200_000)
  expect not can_share_row("{half}{good}{half}", "{half}{bad}{half}")
}

test "a request's status is found, however far it is from the request" {
  form = each("* {long_start()} GET /a", "GET /a {long_start()} *")
  expect not can_share_row(form.replace("*", "200"), form.replace("*", "500"))
  expect can_share_row("rc=0 {form.replace("*", "200")}", "rc=0 {form.replace("*", "500")}")
}

test "long lines that differ only in IDs, addresses and durations have one pattern" {
  set_time_limit(120s)
  start = long_start()[each(0, 3, 6, 9, 20)..]
  short = pattern_of("7 {start} to ::1 in 5ms ok then 1")
  long = pattern_of(
    "req-8f3a {start} to db.example.com in 1 hour, and 5 min ok then {"1,".repeat(200_000)}1"
  )
  expect short.tokens == long.tokens
}

test "past its start, a line's pattern has only which outcomes occur" {
  expect pattern_of("{long_start()} a ok b failed c 7 ok").tokens
    == pattern_of("{long_start()} failed ok").tokens
}

const short_escapes = [
  ('\n', `\n`),
  ('\r', `\r`),
  ('\t', `\t`),
  ('"', `\"`),
  ('/', `\/`),
  ('\\', `\\`),
]

// Each way that a JSON line can have this character.
fn json_spellings(char: Char) -> List<Text> {
  above = Int(char) - 0x1_0000
  units: List<Int> = if above < 0 {
    [Int(char)]
  } else {
    [0xd800 + above / 0x400, 0xdc00 + above % 0x400]
  }

  long = units.map(unit => "\\u{unit.hex(4)}").join("")
  var ways: List<Text> = [long, long.upper_ascii().replace("U", "u")]
  if short_escapes.first_where(pair => pair.0 == char) is some((_, short)) { ways.push(short) }
  if char is not '\\' | '\n' { ways.push("{char}") }
  ways
}

fn escaped(text: Str, edit rng: random.Rng) -> Text {
  var written = ""
  for char in text.chars {
    written.add(rng.choice(json_spellings(char)) else panic("there's always a way"))
  }

  written
}

const message_pieces: List<Text> = [
  "offline",
  "GET /cart",
  "500",
  "exited with 1",
  "status=",
  "5ms",
  "✗",
  "🔥",
  " ",
  "\n",
  "\r",
  "\t",
  "\"",
  "/",
  "\\",
  "\x1b[31m",
  "n",
  "u0041",
  `C:\temp\new.txt`,
  `\n"`,
  `\r\n"`,
]

// A line that starts with the other brace isn't JSON, so it shows how the characters are judged.
fn is_judged_as(json_body: Str, characters: Str) -> Bool {
  (json, plain) = (pattern_of("\{{json_body}"), pattern_of("}{characters}"))
  json.tokens[1..] == plain.tokens[1..] and json.spaces == plain.spaces
}

test "in a JSON line, an escape counts just as its character does" (
  choices: List<u8>,
  ending: Text,
  seed: u32,
) {
  message = choices.map(choice => message_pieces[choice % message_pieces.size]).join("") + ending
  var rng = random.new(seed)
  expect is_judged_as(escaped(message, edit rng), message)
}

test "so it does all through a long line" {
  var rng = random.new(1)
  message = "{message_pieces.join(" ")} ".repeat(1500)
  expect is_judged_as(escaped(message, edit rng), message)
}

test "in any line, an escaped line ending before a quote is white space" (
  before: List<u8>,
  after: List<u8>,
) {
  (word, ending) = (each("", " offline", " status=500", ` C:\temp`), each(`\n`, `\r\n`))
  (start, end) = ("{from_pieces(before)}{word}", from_pieces(after))
  expect pattern_of("{start}{ending}\"{end}") == pattern_of("{start} \"{end}")
}

test "a line is JSON only if a brace comes first, after any white space" {
  message = `"db\toffline"}`
  for start in ["\{", " \{", "\t\r\x0b\x0c \{"] { expect outcomes("{start}{message}") == "offline" }
  for start in ["", "[\{", "web-1 | \{", "\x1b[1m\{", `\u007b`] {
    expect outcomes("{start}{message}") == ""
  }
}

test "a labeled status is found before a unit's name, however far it is from the request" {
  form = each("status * US {long_start()} GET /a", "GET /a {long_start()} status * US")
  expect not can_share_row(form.replace("*", "200"), form.replace("*", "500"))
}
