import random
import ./pattern { Kind }

fn template(line: Str) -> Text { pattern_of(line).text() }

expect template("") == ""
expect template("2027-01-06 05:36:30,120 GET /cart?id=7&x=y took 12 ms.") == "___ GET ___ took ___."

expect template("Jan  6 05:36:30 web-1 sshd[4242]: session opened")
  == "___ sshd[___]: session opened"

expect template(`{"port":8080,"peer":"::1"}`) == `{"port":___,"peer":"___"}`
expect template("INFO:root:disk:93% can't read/write") == "INFO:root:disk:___ can't read/write"
expect template("\x1b[1;32mready\x1b[0m\tin\x075s") == "ready in ___"
expect template("任务42完成") == "任务___完成"
expect template("y'all'd've fetched b'https://example.com/a?b=c'") == "y'all'd've fetched b'___'"

const ids: List<Text> = [
  "7", "-12", "1,234", "req-8f3a", "0xDEADBEEF", "deadbeef", "A1b2C3", "_x9-Yz_",
  "550e8400-e29b-41d4-a716-446655440000", "abcdefab-dead-beef-face-abcdefabcdef",
]

const sample_addresses: List<Text> = [
  "10.0.0.1", "10.0.0.1:8080", "10.0.0.0/8", "::1", "fe80::", "dead:beef::cafe", "[::1]:443",
  "aa:bb:cc:dd:ee:ff", "localhost", "localhost:80", "db:5432", "db.example.com", "db.prod.cluster",
  "ann@example.org", "https://example.com/a?b=c&d=e", "/", "/var/run/db.sock", "src/main.py",
]

const durations: List<Text> = [
  "5ms",
  "5 ms",
  "0.3s",
  "12µs",
  "1m30s",
  "1m 30s",
  "1 second",
  "2 Minutes",
  "00:01:30",
  "PT5S",
  "1 hour and 5 minutes",
  "2 days, 3 hours",
  "1,200 ms",
]

test "any ID, address or duration gives the same pattern" {
  value = each(ids + sample_addresses + durations)
  (before, after) =
    each(("sent to ", ""), ("sent to ", ", twice."), ("(peer=", ")"), ("at \"", "\""))
  expect pattern_of("{before}{value}{after}").tokens == pattern_of("{before}1{after}").tokens
}

test "padding doesn't set lines apart" {
  expect pattern_of("[ 5] Jan  6 up").tokens == pattern_of("[15] Dec 31 up").tokens
}

test "any line can be scanned, and leaves no control character" (line: Text) {
  expect template(line).bytes.all(b => b >= ' ' and b != 0x7f)
}

const awkward_pieces = [
  "a", "7", " ", ":", "::", ".", ",", "/", "://", "[", "]:", "'", "-", "=", "é", "成", "✓", "\x1b[",
  "ms", "and", "to", "GET /", " 200 ", "user", "ok", "\\", "\"",
]

fn from_pieces(choices: [u8]) -> Text {
  choices.map(choice => awkward_pieces[choice % awkward_pieces.size]).join("")
}

test "so can one that's made of the pieces that the scanner looks for" (choices: List<u8>) {
  expect template(from_pieces(choices)).bytes.all(b => b >= ' ')
}

fn outcomes(line: Str) -> Text {
  pattern_of(line).tokens.filter(token => token.kind is :outcome).map(token => token.text).join(" ")
}

expect outcomes("INFO backup 7 succeeded") == "INFO succeeded"
expect outcomes("backup did not finish, and can't") == "not can't"
expect outcomes("BackupFailed: java.io.IOException") == "BackupFailed java.io.IOException"
expect outcomes("job-42-done /jobs/42/FAILED job42succeeded") == "___done ___failed ___succeed"
expect outcomes(`{"job_status": "wedged", "job": "nightly"}`) == "wedged"
expect outcomes("备份7失败 ✗") == "备份 失败 ✗"
expect outcomes("exit code 1, status=503, code 483920") == "1 503"
expect outcomes(`"GET /a HTTP/1.1" 404 512`) == "404"
expect outcomes("GET /cart 503 512") == "503"
expect outcomes("GET /cart 503 ms") == ""
expect outcomes("a8Ok3x debug-node-1 550e8400-dead-41d4 /user/login") == ""

test "success and failure never line up, whatever is around them" (
  before: List<u8>,
  after: List<u8>,
) {
  // An unfinished color code would take the word's first letter as its own last.
  (start, end) = (from_pieces(before).replace("\x1b", ""), from_pieces(after))
  succeeded = pattern_of("{start}succeeded{end}")
  failed = pattern_of("{start}failed{end}")
  expect not pattern.lines_up(succeeded.tokens, failed.tokens)
}

// Request lines are put together from fields, so the tests know which number is the status without
// reading the line.
type Code = Int where 100 <= it <= 599
type Field = bare(Code) | decoy(Code, form: u8)

// Whatever the code is, none of these is a status, and none makes a status or an ID of what
// follows.
fn decoys(code: Code) -> List<Text> {
  [
    "|",
    "-",
    "->",
    "10.0.0.1",
    "7ms",
    "99",
    "600",
    "{code}0",
    "{code % 100}",
    "-{code}",
    "{code}.5",
    "[{code}]",
    "{code},",
    "size={code}",
    "{code}ms",
    "took {code} ms",
    "{code} Bytes",
    "user {code}",
    "requestId {code}",
    "trace_id {code}",
    "user: {code}",
    "\"user\" = {code}",
    "[worker]",
    "user |",
    "https://shop.example/user",
    "pod-{code}-worker",
  ]
}

fn field_text(field: Field) -> Text {
  match field {
    :bare(code) => "{code}"
    :decoy(code, form) => decoys(code)[form % decoys(code).size]
  }
}

fn line_of(before: [Field], middle: Str, after: [Field]) -> Text {
  (before.map(field_text) + ["{middle}"] + after.map(field_text)).join(" ")
}

// None of these shows that the next number is a status, as "GET /cart" does.
const requests: List<Text> = [
  "GET /cart ->",
  "GET /",
  "POST /user ->",
  `PUT "/ping"`,
  `"HEAD /a?b=c" -`,
  "DELETE '/orders/7'",
  "PATCH https://shop.example/order",
  `\"OPTIONS /a\" -`,
  "GET | /ping |",
  `GET "http://db:80"`,
]

test "a request line's status is its first bare number from 100 to 599" (
  before: List<Field>,
  after: List<Field>,
) {
  bare = (before + after).first_where(field => field is :bare(_))
  expect outcomes(line_of(before, each(requests), after)) == (bare.map(field_text) else "")
}

test "a line that labels its status, or has no request, takes none from its bare numbers" (
  before: List<Field>,
  after: List<Field>,
) {
  (middle, status) = each(
    ("GET /a 404", "404"),
    (`"GET /a HTTP/1.1" 404`, "404"),
    ("GET /a -> rc=1", "1"),
    ("GET cache /a", ""),
    (`GET \"`, ""),
    ("get /a", ""),
    ("TARGET /a", ""),
    ("/a GET cache", ""),
  )
  expect outcomes(line_of(before, "{middle} then", after)) == status
}

test "a number is a status unless it's one of the decoys, at either end of the range" {
  (code, request) = (each(100, 599), each(requests))
  decoy = each(decoys(code))
  expect outcomes("{request} {decoy}") == ""
  expect outcomes("{decoy} {code} {request}") == "{code}"
  expect outcomes("{request} {decoy}\t{code}") == "{code}"
}

// The catalog is proved to put lines in one row only if they line up.
test "a failed request can't join the good ones, and their other numbers don't split them" (
  good: Code,
  bad: Code,
  other: Code,
  after: List<Field>,
) {
  request = each(requests)
  is_status_first = each(true, false)
  [first, second, failure] = [(good, 200), (good, other), (bad, 200)].map(((status, size)) => {
    middle = if is_status_first { "{status} {size} {request}" } else { "{request} {status} {size}" }
    pattern_of(line_of([], middle, after)).tokens
  }) else panic("there are three")

  expect pattern.lines_up(first, failure) == (good == bad)
  expect first == second
}

expect outcomes("GET /cart 503 ms 200") == "200"
expect outcomes("ERROR 500 GET / failed") == "ERROR 500 failed"
expect outcomes("|\x1b[97;41m 500 \x1b[0m| 3ms |\x1b[97;44m GET \x1b[0m \"/ping\"") == "500"

// These are the limits that README.md gives.
expect outcomes("shelf 301 GET /cart -> 500") == "301"
expect outcomes("[500] GET /cart") == ""

type Part = ok | up | oK | uP | okay | setup | myT | x | failed | done | down
type Parts = List<(Part, Bool)> where 1 <= it.size <= 5

fn joined(parts: Parts, joiner: Str) -> Text {
  parts
    .map(((part, is_upper)) => if is_upper { part.name.upper_ascii() } else { "{part}" })
    .join(joiner)
}

// Each is an ID or an address, whatever is put in place of the star.
const id_forms: List<Text> = [
  "V1StGXR8_*",
  "*-7",
  "a1-*_b2",
  "/*",
  "/api/*/list",
  "https://shop.example/cart?step=*",
  "*.example.com",
  "*@example.org",
  "*.internal:8080",
  `\\files\*\`,
  "/v1/things:*/list",
  "/v1/things:x-*",
  "src/*.py",
]

test "inside an ID or an address, only the longer outcome words set a line apart" (parts: Parts) {
  (form, joiner) = (each(id_forms), each("-", "_"))
  longer = parts.map(((part, _)) => part).filter(part => part is :failed | :done | :down)
  expect template("upload {form.replace("*", joined(parts, joiner))} stored")
    == "upload ___{longer.map(part => "{part}").join("-")} stored"
}

test "in a name that has no digit, so does a last part that's \"ok\" or \"up\"" (parts: Parts) {
  (label, joiner) = each(("user ann-", "-"), ("session=x_", "_"), ("connected to api-", "-"))
  has_longer = parts.any(((part, _)) => part is :failed | :done | :down)
  ends_well = parts[parts.size - 1].0 is :ok | :up | :oK | :uP
  name = "{label}{joined(parts, joiner)}"
  is_id = vocabulary.is_jumbled(name.split_in(ascii_set(" =")).last() else panic("there's a name"))
  is_outcome = has_longer or (ends_well and not is_id)
  expect pattern_of(name).tokens.last()?.kind == some(if is_outcome { Kind.outcome } else { :name })
}

test "that last part doesn't count after a digit, a dot, a slash or strewn capitals" {
  label = each("user ", "job=", "sent to ")
  start = each("sync2", "nightly.sync", "nightly/db-sync", "UZbMDPhVPe-WCDkTdlF")
  for ending in ["-ok", "_OK", "-up", "_Up"] {
    expect pattern_of("{label}{start}{ending}").tokens.last()?.kind is some(:name | :value)
    expect pattern_of("{label}sync{ending}").tokens.last()?.kind is some(:outcome)
  }
}

test "anywhere else, \"ok\" and \"up\" are outcomes" {
  word = each("ok", "OK", "Ok", "up", "UP", "uP")
  line = each(
    "*",
    "link 7 *",
    "backup_*",
    "*-again",
    "Backup.*",
    "db:*",
    "/health *",
    "node *",
    "job -*-",
    "user=*",
    "status=all-*",
    "sent to *",
    "NightlyDatabaseBackup_*",
    "NightlyDbBackupJob_*",
    "NIGHTLY_DATABASE_BACKUP_*",
    "MongoDBReplicaSet-*",
    "isMyDbUp_*",
    "eth0:*",
    "status=200_*",
    "10.0.0.1:*",
    `{\"health\":\"*\"}`,
    `body={\"health\":\"*\"}`,
    `msg="backup *\r\n"`,
  ).replace("*", word)
  expect outcomes(line).lower_ascii().contains(word.lower_ascii())
}

// These are written out, so that a word can't drop out of the vocabulary unnoticed.
const opposites: List<Text> = [
  "succeeded failed",
  "success failure",
  "successful unsuccessful",
  "ok error",
  "pass fail",
  "passed crashed",
  "done aborted",
  "up down",
  "on off",
  "yes no",
  "true false",
  "good bad",
  "hit miss",
  "accepted rejected",
  "allowed denied",
  "granted refused",
  "approved declined",
  "authorized unauthorized",
  "started stopped",
  "connected disconnected",
  "enabled disabled",
  "locked unlocked",
  "valid invalid",
  "found missing",
  "healthy unhealthy",
  "alive dead",
  "available unavailable",
  "reachable unreachable",
  "online offline",
  "complete incomplete",
  "INFO WARN",
  "DEBUG FATAL",
]

test "each of two opposite words is an outcome, even where a name could be" {
  form = each("the nightly backup is *", "job *", "user=*", "backup 7 *; see the log", "[*] backup")
  for pair in opposites {
    for word in pair.words() { expect outcomes(form.replace("*", word)) == word }
  }
}

test "a status keeps its place between two quantities" {
  expect template("GET /cart -> 1m 30s, 500 , 2 ms and 3 us") == "GET ___ -> ___, 500 , ___"
}

test "only the first 2 KB of a template is drawn, and the whole line decides its row" {
  long = "very long ".repeat(300)
  expect template("{long}failed") == "{long[..2048]}…"
  expect outcomes("{long}failed") == "failed"
}

// Keys that mean something else to the scanner: a unit, or a label for an address or a name.
const keys: List<Text> = [
  "bytes", "ms", "s", "min", "B", "host", "upstream", "user", "path", "took",
]

const field_values: List<Text> = [
  "13", "-", "ann", "5ms", "10.0.0.1", "/cart", "https://a.io/b?c=d",
]

const status_keys: List<Text> = ["status", "statusCode", "http.status", "s3_status", "exit_code"]

type Pair { key: u8, value: u8 }

fn Pair.text(self, sign: Str) -> Text {
  "{keys[@key % keys.size]}{sign}{field_values[@value % field_values.size]}"
}

test "a labeled status is an outcome, whatever fields are around it" (
  before: List<Pair>,
  after: List<Pair>,
  key: u8,
) {
  (sign, separator) = (each("=", ":", ": ", " = "), each(" ", "\t", ",", ", ", ";", "|"))
  status = each("503", "1", "5xx")
  fields = before.map(pair => pair.text(sign))
    + ["{status_keys[key % status_keys.size]}{sign}{status}"]
    + after.map(pair => pair.text(sign))
  expect outcomes(fields.join(separator)) == status
}

test "a key is never the unit of the number before it" {
  key = each(keys)
  expect template("size=42 {key}=13") == "size=___ {key}=___"
  expect template("id: 42 {key}: 13") == "id: ___ {key}: ___"
}

test "an outcome that's a field of its own is kept, whichever value comes before it" (choice: u8) {
  values =
    ids + sample_addresses + ["05:36:30,120", "2027-01-06T05:36:30Z", "app/main.py:42", "5ms"]
  value = each(values)
  words = opposites.join(" ").words().list()
  word = words[choice % words.size]

  // A comma can be part of a query. A colon can be part of a URL or a path, or of an address such
  // as ::1:dead.
  is_hex = word is "bad" | "dead" and value.has(':') and addresses.is_hex_address("{value}:0")
  takes_colon = value.starts_with("/") or value.contains("://") or is_hex
  joiners = if value.has('?') { [",db=", ";db="] } else { [",db=", ";db=", ",", ";"] }
  for joiner in joiners + (if takes_colon { [] } else { [":"] }) {
    for ending in ["", ".", ":x7", ",7"] {
      expect outcomes("{value}{joiner}{word}{ending}") == word
    }
  }
}

expect template("fe80::dead:beef") == "___" and template("[::bad]:80") == "___"
expect template("GET /orders?state=open,closed 200") == "GET ___ 200"

// Each of these says something about the term after it.
const sample_labels: List<Text> = [
  "user", "id", "worker", "for", "status", "code", "exit", "msg", "result",
]

test "what an address or an ID ends in doesn't change how the rest of the line is read" {
  label = each(sample_labels)
  rest = each(" took 5ms", " 12 times", ": got 7", ": 12", "\": no reply", " pick-up", " 200_ok")
  forms = ["/*", "/api/v1/*", "https://a.io/?sort=*", "ann@mail.*", `C\*`, "/failed/*"]
  for form in forms {
    expect pattern_of("read {form.replace("*", label)}{rest}").tokens
      == pattern_of("read {form.replace("*", "cart")}{rest}").tokens
  }

  // One such as job-7-status may well label a status, so only the labels for names are tried.
  if label is "user" | "id" | "worker" | "for" {
    for form in ["pod-1-*", "to mail-*"] {
      expect pattern_of("{form.replace("*", label)}{rest}").tokens.map(token => token.kind)
        == pattern_of("{form.replace("*", "cart")}{rest}").tokens.map(token => token.kind)
    }
  }
}

expect outcomes("x-b3-status: 503 k8s.io/code=7 HTTP/2 404") == "503 7 404"
expect pattern_of(`"s3_key": "ann`).tokens.last()?.kind == some(Kind.name)

const url_starts: List<Text> = ["/", "/a/b", "https://a.io/", "http://[::1]:80/", "http://ann@db/"]

const url_pieces: List<Text> = [
  "cart", "7", "/", "?q", "=", "&", "#", "%20", "*", "!", "$", "é", ",x", ";x", "(1)", "(a,b)",
  "[]", "[name]", "?filter[active]",
]

test "any URL is one blank, and what's around it is kept" (choices: List<u8>) {
  url = each(url_starts) + choices.map(choice => url_pieces[choice % url_pieces.size]).join("")
  form = each("GET * 200", "uri:* size:7", "(see *)", "[*]", "open(*, 2)", "\"*\"", "a|*|b")
  if form.starts_with("uri:") and url.starts_with("//") { return }  // That makes "uri" a scheme.
  expect pattern_of(form.replace("*", url)).tokens == pattern_of(form.replace("*", "/a")).tokens
}

expect template("GET /= or /? or // 200") == "GET ___ or ___ or ___ 200"
expect outcomes("/db(offline) /cart[status=500] /cart(id=7,code=1)") == "offline 500 1"

// These are written out, as logs spell them.
const time_units: List<Text> = [
  "ns", "nsec", "nsecs", "nanos", "us", "µs", "usec", "usecs", "micros", "ms", "msec", "msecs",
  "millis", "millisec", "millisecs", "s", "sec", "secs", "seconds", "m", "min", "mins", "h", "hrs",
]

test "a hex ID and a duration are two blanks, whatever they are" (number: u32, hex_digit: u8) {
  id = "{Int(number).zero_pad(5)}{Int(hex_digit % 16).hex(1)}"
  form = each("GET /cart DURATION ID", "ID DURATION", "ID, DURATION", "DURATION and ID")
  for unit in time_units {
    for duration in ["120{unit}", "120 {unit}", "1h 120 {unit}"] {
      expect pattern_of(form.replace("ID", id).replace("DURATION", duration)).tokens
        == pattern_of(form.replace("ID", "x7").replace("DURATION", "PT5S")).tokens
    }
  }
}

test "an outcome that's assigned to a path is kept" {
  start = each("/db=", "dir:/db=", "/db(1)=", "/db[0]:", "/app/main.py(42):")
  for word in opposites.join(" ").words() { expect outcomes("{start}{word}") == word }
}

expect template("GET /issues?state=open&q=is[0]:closed 200") == "GET ___ 200"

fn letters(choices: [u8]) -> Text { choices.map(choice => "{Char('a' + choice % 26)}").join("") }

// The word in lower case, capitalized and in capitals.
fn spellings(word: Str) -> List<Text> {
  ["{word}", word[..1].upper_ascii() + word[1..], word.upper_ascii()]
}

const places_for_a_state: List<Text> = [
  "*",
  "node *",
  "lag is *.",
  "user=*",
  `{"db":"*"}`,
  "[*] db",
  "db:*",
  "web-1:*",
  "05:36:30:*:x7",
  "/db,*",
  "/db(*)",
  "/db=*",
  "/db[0]:*",
  "/a?b=c,db=*",
]

const places_inside_a_value: List<Text> = [
  "/*", "/a/*/b", "/a?b=*", "/a?b=c,*", "job-42-*", "user ann-*", "*.example.com", "*@a.io", "*7",
]

test "a long word that starts with \"un\" is an outcome just where \"offline\" is" (
  first: [u8; 6],
  more: List<u8>,
) {
  for word in spellings("un{letters(first)}{letters(more)}") + spellings("offline") {
    for place in places_for_a_state { expect outcomes(place.replace("*", word)) == word }
    for place in places_inside_a_value { expect outcomes(place.replace("*", word)) == "" }
  }
}

test "one that's shorter, or has other capitals or more than letters, isn't" {
  word = each("una", "unicorn", "UNIFORM", "uNbounded", "UNbounded", "unXkPqRsTv", "under_way")
  for place in places_for_a_state { expect outcomes(place.replace("*", word)) == "" }
}

type FiveDigits = Int where 0 <= it <= 99_999

// The outcomes that have a digit, without the backslash of an escaped quote.
fn numeric_outcomes(line: Str) -> Text {
  outcomes(line)
    .replace("\\", "")
    .words()
    .filter(word => word.bytes.any(b => b.is_digit()))
    .join(" ")
}

// Each way to write a key and its value.
fn assignments_of(key: Str, sign: Str, value: Str) -> List<Text> {
  var fields = List<Text>()
  for spelled in spellings(key) {
    for around_key in ["", "\"", "'", `\"`] {
      for around_value in ["", "\"", "'", `\"`] {
        fields.push("{around_key}{spelled}{around_key}{sign}{around_value}{value}{around_value}")
      }
    }
  }

  fields
}

test "the value of \"success\" or \"status\" is an outcome, however the field is written" (
  before: Pair,
  after: Pair,
  number: FiveDigits,
  choice: u8,
) {
  (key, value) = each(("success", number % 2), ("status", number))
  sign = each("=", ":", ": ", " = ")
  separator = [" ", ",", "; ", "|"][choice % 4]
  prefix = ["", "ws.", "s3_", "x-"][choice / 4 % 4]
  for field in assignments_of("{prefix}{key}", sign, "{value}") {
    line = [before.text(sign), field, after.text(sign)].join(separator)
    expect numeric_outcomes(line) == "{value}"
    expect numeric_outcomes("upstream {field}") == "{value}"
  }
}

test "any other number near those words is a blank" {
  for (key, value) in [
    ("success", "2"),
    ("success", "10"),
    ("success", "0.5"),
    ("success", "1 ms"),
    ("status", "100000"),
    ("status", "1006.5"),
    ("status", "1500 ms"),
    ("code", "1006"),
    ("successes", "1"),
    ("status_id", "1006"),
  ] {
    for field in assignments_of(key, "=", value) + assignments_of(key, ": ", value) {
      expect numeric_outcomes(field) == ""
    }
  }

  for line in [
    "success 1",
    "status 1006",
    "status | 1006",
    "/a/status: 1006",
    "/a/success: 1",
    "/a?status=1006",
    `"status": {"1006": 7}`,
  ] {
    expect numeric_outcomes(line) == ""
  }
}

const after_exit: List<Text> = ["1", "-9", "137", "5xx", " ", ":", "=", "(", ",", "ms", "code", "x"]

test "a number is an outcome after \"exited with\" just where it is after \"exit\"" (
  choices: List<u8>,
) {
  start = each("", "backup ", "job-7-", "child.", "/api/", "web-1:")
  rest = choices.map(choice => after_exit[choice % after_exit.size]).join("")
  for words in spellings("exited with") {
    expect numeric_outcomes("{start}{words} {rest}") == numeric_outcomes("{start}exit {rest}")
  }
}

expect numeric_outcomes("began with 3 jobs, and exited, with 2 left") == ""

test "a result doesn't hide a request's status" {
  (field, number) = each(("success=0", "0"), ("status=1006", "1006"), ("exited with 1", "1"))
  request = each(requests)
  expect numeric_outcomes("{request} 500 {field}") == "500 {number}"
  expect numeric_outcomes("{field} {request} 500") == "{number} 500"
}

test "an outcome that ends any value is kept, and the value is still one blank" (choice: u8) {
  words = "{opposites.join(" ")} unresponsive IOError can't".words().map(word => "{word}")
  word = words[choice % words.size]
  ending = each("", ".", "!", ": x7", ",size=7", ";/dev/sdb", "(7)", "\"", "...x7", "...ok", ":ok")
  more: List<Text> = ["/dev/sda", "https://a.io:80/b", `\\files\a`, "a.io:80", "05:36:30"]
  for value in (ids + sample_addresses + more).filter(value => not value.has('?')) {
    for (joiner, shown) in [(":", ":"), ("...", "..."), (".......", "...")] {
      // These spell one IPv6 address.
      if joiner == ":" and word is "bad" | "dead" and value.contains("::") { continue }
      expect template("to {value}{joiner}{word}{ending}")
        == "to ___{shown}{template("{word}{ending}")}"
    }
  }
}

test "it's blanked in a query, in the middle of a value and after fewer dots" {
  word = each("ok", "offline", "unresponsive")
  for form in [
    "/a?b=c:*", "/a?b=c...*", "https://a.io/?...*", "/a:*/b", "/a:*.txt", "/a:*?b", "/a:*7",
    "/a...*/b", "disk1...*-7", "disk1..*", "disk1.*", "job-42-*",
  ] {
    expect template(form.replace("*", word)) == "___"
  }
}

test "the end of an IPv6 address isn't an outcome" {
  address = each("fe80::dead", "::1:bad", "1:2:3:4:5:6:7:dead")
  for start in ["", "/peers/", "tcp://"] { expect template("{start}{address}") == "___" }
}

expect template("10.0.0.1:8080:dead:ok") == "___:dead:ok"

const base64_digits = "ABCDEFGHIJKLMNOPQRSTUVWXYZabcdefghijklmnopqrstuvwxyz0123456789+/"

test "a value is one blank, though a random part of it starts like an outcome" (choices: [u8; 36]) {
  drawn = choices.map(choice => "{Char(base64_digits[choice % 64])}").join("")
  start = each("SHA256:", "ed25519:", "/verify/sig=", "/keys,")
  for word in ["No", "oN", "ok", "UP", "yEs", "ERR", "bad", "dead", "Open", "alive", "unabcdef"] {
    for rest in ["+{drawn}7", "/7{drawn}", "+bgkXUpJWGlEIGOCspRomTxdCARLviKwESY"] {
      expect template("{start}{word}{rest}") == template("{start}nTh{rest}")
    }
  }
}

expect template("SHA256:No+bg6k SHA256:oN/bg6k smtp1:info@example.com /to=info@a.io") == "___"

test "an outcome's field is kept when words go on from it" {
  (word, rest) = (each("ERROR", "ok", "down", "failed"), each("/db", "/MainProcess", "+cached"))
  expect outcomes("05:36:30:{word}{rest}") == "{word}{rest}"
}

// More tokens than any line of 64 KB has.
fn long_start() -> Text { ",".repeat(64 * 1024 + 1) }

fn can_share_row(a: Str, b: Str) -> Bool {
  pattern.lines_up(pattern_of(a).tokens, pattern_of(b).tokens)
}

test "a line of 64 KB is judged whole" {
  piece: List<u8> = each(concat([","]), concat([" 1"]), concat(["x"]), [0xff], [0xff, ','])
  [a, b] = ["x", "y"].map(last => {
    bytes = List.filled_by(64 * 1024 - 1, at => piece[at % piece.size])
    pattern_of(concat([bytes, last]).utf8_lossy())
  }) else panic("there are two")

  expect a.tokens.last() != b.tokens.last()
}

test "each kind of outcome sets lines apart, however late it comes" {
  set_time_limit(120s)
  (good, bad) = each(
    ("backup", "backup failed"),
    ("job-42", "job-42-failed"),
    ("db:online", "db:offline"),
    ("node unloaded", "node unresponsive"),
    ("state: calm", "state: wedged"),
    (`"status": "1000"`, `"status": "1006"`),
    ("exited with 0", "exited with 1"),
    ("GET /a -> 200 a b c d e f g h i j", "GET /a -> 500 a b c d e f g h i j"),
    ("成功", "失败"),
  )
  expect not can_share_row("{long_start()} {good}", "{long_start()} {bad}")
}

test "so does one inside a huge term" {
  set_time_limit(120s)
  (piece, good, bad) = each(
    ("x", "", "Failed"),
    ("7", "", "failed"),
    ("/a", "/", "/denied"),
    ("-", "", "failed"),
    ("成", "功", "败"),
  )
  half = piece.repeat(200_000)
  expect not can_share_row("{half}{good}{half}", "{half}{bad}{half}")
}

test "a request's status is found, however far it is from the request" {
  form = each("* {long_start()} GET /a", "GET /a {long_start()} *")
  expect not can_share_row(form.replace("*", "200"), form.replace("*", "500"))
  expect can_share_row("rc=0 {form.replace("*", "200")}", "rc=0 {form.replace("*", "500")}")
}

test "long lines that differ only in IDs, addresses and durations have one pattern" {
  set_time_limit(120s)
  start = long_start()[each(0, 3, 6, 9, 20)..]
  short = pattern_of("7 {start} to ::1 in 5ms ok then 1")
  long = pattern_of(
    "req-8f3a {start} to db.example.com in 1 hour, and 5 min ok then {"1,".repeat(200_000)}1"
  )
  expect short.tokens == long.tokens
}

test "past its start, a line's pattern has only which outcomes occur" {
  expect pattern_of("{long_start()} a ok b failed c 7 ok").tokens
    == pattern_of("{long_start()} failed ok").tokens
}

test "a status still follows a request whose path ends in an outcome" {
  (ending, words) = each((":start", "start"), ("...ok", "ok"), (":stop:ok", "stop ok"))
  for form in ["slot 301 GET * 500", "GET * 500, 5ms", `"GET *" 500,`] {
    expect outcomes(form.replace("*", "/v1/jobs{ending}")) == "{words} 500"
  }
}

test "no group of an IPv6 address is an outcome" (choices: [u8; 8], gap: u8) {
  groups = choices.map(choice => ["2001", "db8", "bad", "dead"][choice % 4])
  at = Int(gap % 8)
  for address in [groups.join(":"), "{groups[..at].join(":")}::{groups[at + 1..].join(":")}"] {
    for start in ["", "/peers/", "tcp://"] { expect template("{start}{address}") == "___" }
  }
}

const short_escapes = [
  ('\n', `\n`),
  ('\r', `\r`),
  ('\t', `\t`),
  ('"', `\"`),
  ('/', `\/`),
  ('\\', `\\`),
]

// Each way that a JSON line can have this character.
fn json_spellings(char: Char) -> List<Text> {
  above = Int(char) - 0x1_0000
  units: List<Int> = if above < 0 {
    [Int(char)]
  } else {
    [0xd800 + above / 0x400, 0xdc00 + above % 0x400]
  }

  long = units.map(unit => "\\u{unit.hex(4)}").join("")
  var ways: List<Text> = [long, long.upper_ascii().replace("U", "u")]
  if short_escapes.first_where(pair => pair.0 == char) is some((_, short)) { ways.push(short) }
  if char is not '\\' | '\n' { ways.push("{char}") }
  ways
}

fn escaped(text: Str, edit rng: random.Rng) -> Text {
  var written = ""
  for char in text.chars {
    written.add(rng.choice(json_spellings(char)) else panic("there's always a way"))
  }

  written
}

const message_pieces: List<Text> = [
  "offline",
  "GET /cart",
  "500",
  "exited with 1",
  "status=",
  "5ms",
  "✗",
  "🔥",
  " ",
  "\n",
  "\r",
  "\t",
  "\"",
  "/",
  "\\",
  "\x1b[31m",
  "n",
  "u0041",
  `C:\temp\new.txt`,
  `\n"`,
  `\r\n"`,
]

// A line that starts with the other brace isn't JSON, so it shows how the characters are judged.
fn is_judged_as(json_body: Str, characters: Str) -> Bool {
  (json, plain) = (pattern_of("\{{json_body}"), pattern_of("}{characters}"))
  json.tokens[1..] == plain.tokens[1..] and json.spaces == plain.spaces
}

test "in a JSON line, an escape counts just as its character does" (
  choices: List<u8>,
  ending: Text,
  seed: u32,
) {
  message = choices.map(choice => message_pieces[choice % message_pieces.size]).join("") + ending
  var rng = random.new(seed)
  expect is_judged_as(escaped(message, edit rng), message)
}

test "so it does all through a long line" {
  var rng = random.new(1)
  message = "{message_pieces.join(" ")} ".repeat(1500)
  expect is_judged_as(escaped(message, edit rng), message)
}

test "in any line, an escaped line ending before a quote is white space" (
  before: List<u8>,
  after: List<u8>,
) {
  (word, ending) = (each("", " offline", " status=500", ` C:\temp`), each(`\n`, `\r\n`))
  (start, end) = ("{from_pieces(before)}{word}", from_pieces(after))
  expect pattern_of("{start}{ending}\"{end}") == pattern_of("{start} \"{end}")
}

test "a line is JSON only if a brace comes first, after any white space" {
  message = `"db\toffline"}`
  for start in ["\{", " \{", "\t\r\x0b\x0c \{"] { expect outcomes("{start}{message}") == "offline" }
  for start in ["", "[\{", "web-1 | \{", "\x1b[1m\{", `\u007b`] {
    expect outcomes("{start}{message}") == ""
  }
}

const key_starts: List<Text> = [
  "http", "HTTP", "Downstream", "is", "country", "s3", "x-b3", "req.http", "httpStatus", "é",
  "/api/job", "/a,job", "ann@job",
]

const around_a_key: List<Text> = [
  "=",
  ":",
  ": ",
  " = ",
  " ",
  "\"",
  `\"`,
  ",",
  "\{",
  "0",
  "1",
  "503",
  "1006",
  "5xx",
  "-9",
  "200_ok",
  "wedged",
  "bytes: 13",
  "ms",
  "GET /a -> 404 ",
  "10.0.0.1:",
  "/a,",
  "to ",
]

// What's made of each token, however its words are spelled.
fn readings(line: Str) -> List<(Kind, Text)> {
  pattern_of(line).tokens.map(token => (token.kind, token.text.lower_ascii().replace("_", "")))
}

test "a key in camel case labels just what it does with an underscore" (
  before: List<u8>,
  after: List<u8>,
  start_choice: u8,
) {
  set_time_limit(120s)
  ending = each("Status", "Code", "Success")
  start = key_starts[start_choice % key_starts.size]
  [ahead, behind] = [before, after].map(choices => {
    choices.map(choice => around_a_key[choice % around_a_key.size]).join("")
  }) else panic("there are two")

  for form in ["* ", "*=", "*:", "*: ", `"*":`, `\"*\":`, `\"*\":\"`] {
    for value in ["0", "503", "1006", "wedged", "503 bytes: 13"] {
      for lead in ["{ahead} ", "/a,", "10.0.0.1:", "to "] {
        line = "{lead}{form}{value} {behind}"
        expect readings(line.replace("*", "{start}{ending}"))
          == readings(line.replace("*", "{start}_{ending.lower_ascii()}"))
      }
    }
  }
}

test "without that capital, or with more after it, it labels nothing" {
  key = each("barcode", "BARCODE", "Barcode", "httpstatus", "httpCodes", "httpStatusId", "CodeName")
  for field in assignments_of(key, each("=", ": ", " "), "503") { expect outcomes(field) == "" }
}

const status_labels: List<Text> = [
  "status ",
  "status=",
  "STATUS: ",
  `"status":`,
  `\"status\": `,
  "code ",
  "rc=",
  "httpStatus=",
  "x-b3-status:",
  "HTTP/1.1 ",
  `HTTP/2" `,
  "exited with ",
]

fn unit_names() -> List<Text> {
  time_units + "b kb mb gb tb kib byte bytes am pm d day weeks".words().map(word => "{word}")
}

// The catalog is proved to put lines in one row only if they have the same outcomes.
test "in a request line, no word but \"ms\" changes how a labeled status is read" (
  code: Code,
  before: List<Field>,
  after: List<Field>,
  choices: [u8; 3],
) {
  set_time_limit(120s)
  request = requests[choices[0] % requests.size]
  unit = unit_names()[choices[1] % unit_names().size]
  other = letters([choices[2], choices[0]])
  form = each("{request} then * |", "* | {request} then", "* | * | {request} then")
  for label in status_labels {
    for word in [unit, unit.upper_ascii(), other.upper_ascii(), "{unit} 13"] {
      if word is "ms" | "ms 13" { continue }
      line = line_of(before, form.replace("*", "{label}{code} {word}"), after)
      expect numeric_outcomes(line).words().has("{code}")
    }

    // Nor is a bare number taken for the status, where it wouldn't be with another country.
    if label is `\"status\": ` | "exited with " { continue }
    [britain, germany] = ["GB", "DE"].map(country => {
      outcomes(line_of(before, form.replace("*", "{label}{code} {country}"), after))
    }) else panic("there are two")

    expect britain == germany
  }
}

test "any other number that has a unit is a quantity" (code: Code, choice: u8) {
  (label, unit) = (each(status_labels), unit_names()[choice % unit_names().size])
  for line in [
    "GET /cart -> {label}{code} ms",
    "{label}{code} ms\\n GET /cart",
    "GET /cart -> {label}{code}{unit}",
    "GET /cart -> {label}99 {unit}",
    "GET /cart -> {label}600 {unit}",
    "GET /cart {code} {unit}",
    "GET /status {code} {unit}",
    "GET /cart -> {label}then {code} {unit}",
    "{label}{code} {unit}",
    "{label}{code} {unit} GET cache /cart",
    "TRACE /cart {label}{code} {unit}",
  ] {
    expect numeric_outcomes(line) == ""
  }
}

test "a labeled status is found before a unit's name, however far it is from the request" {
  form = each("status * US {long_start()} GET /a", "GET /a {long_start()} status * US")
  expect not can_share_row(form.replace("*", "200"), form.replace("*", "500"))
}
