// Status codes, and results that are numbers.
import ../pattern { Kind }
import ../scan { keys, letters, outcomes, pattern_of, spellings, template, time_units }

// ---- Labeled status codes ----

expect outcomes("exit code 1, status=503, code 483920") == "1 503"
expect outcomes(`"GET /a HTTP/1.1" 404 512`) == "404"
expect outcomes("GET /cart 503 512") == "503"
expect outcomes("GET /cart 503 ms") == ""

expect outcomes("x-b3-status: 503 k8s.io/code=7 HTTP/2 404") == "503 7 404"

const field_values: List<Text> = [
  "13", "-", "ann", "5ms", "10.0.0.1", "/cart", "https://a.io/b?c=d",
]

const status_keys: List<Text> = ["status", "statusCode", "http.status", "s3_status", "exit_code"]

type Pair { key: u8, value: u8 }

fn Pair.text(self, sign: Str) -> Text {
  "{keys[@key % keys.size]}{sign}{field_values[@value % field_values.size]}"
}

test "a labeled status is an outcome, whatever fields are around it" (
  before: List<Pair>,
  after: List<Pair>,
  key: u8,
) {
  (sign, separator) = (each("=", ":", ": ", " = "), each(" ", "\t", ",", ", ", ";", "|"))
  status = each("503", "1", "5xx")
  fields = before.map(pair => pair.text(sign))
    + ["{status_keys[key % status_keys.size]}{sign}{status}"]
    + after.map(pair => pair.text(sign))
  expect outcomes(fields.join(separator)) == status
}

test "a status still follows a request whose path ends in an outcome" {
  (ending, words) = each((":start", "start"), ("...ok", "ok"), (":stop:ok", "stop ok"))
  for form in ["slot 301 GET * 500", "GET * 500, 5ms", `"GET *" 500,`] {
    expect outcomes(form.replace("*", "/v1/jobs{ending}")) == "{words} 500"
  }
}

const key_starts: List<Text> = [
  "http", "HTTP", "Downstream", "is", "country", "s3", "x-b3", "req.http", "httpStatus", "é",
  "/api/job", "/a,job", "ann@job",
]

const around_a_key: List<Text> = [
  "=",
  ":",
  ": ",
  " = ",
  " ",
  "\"",
  `\"`,
  ",",
  "\{",
  "0",
  "1",
  "503",
  "1006",
  "5xx",
  "-9",
  "200_ok",
  "wedged",
  "bytes: 13",
  "ms",
  "GET /a -> 404 ",
  "10.0.0.1:",
  "/a,",
  "to ",
]

// What's made of each token, however its words are spelled.
fn readings(line: Str) -> List<(Kind, Text)> {
  pattern_of(line).tokens.map(token => (token.kind, token.text.lower_ascii().replace("_", "")))
}

test "a key in camel case labels just what it does with an underscore" (
  before: List<u8>,
  after: List<u8>,
  start_choice: u8,
) {
  set_time_limit(120s)
  ending = each("Status", "Code", "Success")
  start = key_starts[start_choice % key_starts.size]
  [ahead, behind] = [before, after].map(choices => {
    choices.map(choice => around_a_key[choice % around_a_key.size]).join("")
  }) else panic("there are two")

  for form in ["* ", "*=", "*:", "*: ", `"*":`, `\"*\":`, `\"*\":\"`] {
    for value in ["0", "503", "1006", "wedged", "503 bytes: 13"] {
      for lead in ["{ahead} ", "/a,", "10.0.0.1:", "to "] {
        line = "{lead}{form}{value} {behind}"
        expect readings(line.replace("*", "{start}{ending}"))
          == readings(line.replace("*", "{start}_{ending.lower_ascii()}"))
      }
    }
  }
}

// Each way to write a key and its value.
fn assignments_of(key: Str, sign: Str, value: Str) -> List<Text> {
  var fields = List<Text>()
  for spelled in spellings(key) {
    for around_key in ["", "\"", "'", `\"`] {
      for around_value in ["", "\"", "'", `\"`] {
        fields.push("{around_key}{spelled}{around_key}{sign}{around_value}{value}{around_value}")
      }
    }
  }

  fields
}

test "a key's last word labels nothing without its capital, or with more after it" {
  key = each("barcode", "BARCODE", "Barcode", "httpstatus", "httpCodes", "httpStatusId", "CodeName")
  for field in assignments_of(key, each("=", ": ", " "), "503") { expect outcomes(field) == "" }
}

// ---- A request's bare status ----

// Request lines are put together from fields, so the tests know which number is the status without
// reading the line.
type Code = Int where 100 <= it <= 599
type Field = bare(Code) | decoy(Code, form: u8)

// Whatever the code is, none of these is a status, and none makes a status or an ID of what
// follows.
fn decoys(code: Code) -> List<Text> {
  [
    "|",
    "-",
    "->",
    "10.0.0.1",
    "7ms",
    "99",
    "600",
    "{code}0",
    "{code % 100}",
    "-{code}",
    "{code}.5",
    "[{code}]",
    "{code},",
    "size={code}",
    "{code}ms",
    "took {code} ms",
    "{code} Bytes",
    "user {code}",
    "requestId {code}",
    "trace_id {code}",
    "user: {code}",
    "\"user\" = {code}",
    "[worker]",
    "user |",
    "https://shop.example/user",
    "pod-{code}-worker",
  ]
}

fn field_text(field: Field) -> Text {
  match field {
    :bare(code) => "{code}"
    :decoy(code, form) => decoys(code)[form % decoys(code).size]
  }
}

fn line_of(before: [Field], middle: Str, after: [Field]) -> Text {
  (before.map(field_text) + ["{middle}"] + after.map(field_text)).join(" ")
}

// None of these shows that the next number is a status, as "GET /cart" does.
const requests: List<Text> = [
  "GET /cart ->",
  "GET /",
  "POST /user ->",
  `PUT "/ping"`,
  `"HEAD /a?b=c" -`,
  "DELETE '/orders/7'",
  "PATCH https://shop.example/order",
  `\"OPTIONS /a\" -`,
  "GET | /ping |",
  `GET "http://db:80"`,
]

test "a request line's status is its first bare number from 100 to 599" (
  before: List<Field>,
  after: List<Field>,
) {
  bare = (before + after).first_where(field => field is :bare(_))
  expect outcomes(line_of(before, each(requests), after)) == (bare.map(field_text) else "")
}

test "a line that labels its status, or has no request, takes none from its bare numbers" (
  before: List<Field>,
  after: List<Field>,
) {
  (middle, status) = each(
    ("GET /a 404", "404"),
    (`"GET /a HTTP/1.1" 404`, "404"),
    ("GET /a -> rc=1", "1"),
    ("GET cache /a", ""),
    (`GET \"`, ""),
    ("get /a", ""),
    ("TARGET /a", ""),
    ("/a GET cache", ""),
  )
  expect outcomes(line_of(before, "{middle} then", after)) == status
}

test "100 and 599 are a request's status, unless they're written as one of the decoys" {
  (code, request) = (each(100, 599), each(requests))
  decoy = each(decoys(code))
  expect outcomes("{request} {decoy}") == ""
  expect outcomes("{decoy} {code} {request}") == "{code}"
  expect outcomes("{request} {decoy}\t{code}") == "{code}"
}

// The catalog is proved to put lines in one row only if they line up.
test "a failed request can't join the good ones, and their other numbers don't split them" (
  good: Code,
  bad: Code,
  other: Code,
  after: List<Field>,
) {
  request = each(requests)
  is_status_first = each(true, false)
  [first, second, failure] = [(good, 200), (good, other), (bad, 200)].map(((status, size)) => {
    middle = if is_status_first { "{status} {size} {request}" } else { "{request} {status} {size}" }
    pattern_of(line_of([], middle, after)).tokens
  }) else panic("there are three")

  expect pattern.lines_up(first, failure) == (good == bad)
  expect first == second
}

expect outcomes("GET /cart 503 ms 200") == "200"
expect outcomes("ERROR 500 GET / failed") == "ERROR 500 failed"
expect outcomes("|\x1b[97;41m 500 \x1b[0m| 3ms |\x1b[97;44m GET \x1b[0m \"/ping\"") == "500"

// These are among the limits that README.md gives.
expect outcomes("shelf 301 GET /cart -> 500") == "301"
expect outcomes("[500] GET /cart") == ""

test "a status keeps its place between two quantities" {
  expect template("GET /cart -> 1m 30s, 500 , 2 ms and 3 us") == "GET ___ -> ___, 500 , ___"
}

// ---- Before a unit ----

// The outcomes that have a digit, without the backslash of an escaped quote.
fn numeric_outcomes(line: Str) -> Text {
  outcomes(line)
    .replace("\\", "")
    .words()
    .filter(word => word.bytes.any(b => b.is_digit()))
    .join(" ")
}

const status_labels: List<Text> = [
  "status ",
  "status=",
  "STATUS: ",
  `"status":`,
  `\"status\": `,
  "code ",
  "rc=",
  "httpStatus=",
  "x-b3-status:",
  "HTTP/1.1 ",
  `HTTP/2" `,
  "exited with ",
]

fn unit_names() -> List<Text> {
  time_units + "b kb mb gb tb kib byte bytes am pm d day weeks".words().map(word => "{word}")
}

// The catalog is proved to put lines in one row only if they have the same outcomes.
test "in a request line, no word but \"ms\" changes how a labeled status is read" (
  code: Code,
  before: List<Field>,
  after: List<Field>,
  choices: [u8; 3],
) {
  set_time_limit(120s)
  request = requests[choices[0] % requests.size]
  unit = unit_names()[choices[1] % unit_names().size]
  other = letters([choices[2], choices[0]])
  form = each("{request} then * |", "* | {request} then", "* | * | {request} then")
  for label in status_labels {
    for word in [unit, unit.upper_ascii(), other.upper_ascii(), "{unit} 13"] {
      if word is "ms" | "ms 13" { continue }
      line = line_of(before, form.replace("*", "{label}{code} {word}"), after)
      expect numeric_outcomes(line).words().has("{code}")
    }

    // Nor is a bare number taken for the status, where it wouldn't be with another country.
    if label is `\"status\": ` | "exited with " { continue }
    [britain, germany] = ["GB", "DE"].map(country => {
      outcomes(line_of(before, form.replace("*", "{label}{code} {country}"), after))
    }) else panic("there are two")

    expect britain == germany
  }
}

test "a number that has a unit is a quantity, unless it's a request's labeled status" (
  code: Code,
  choice: u8,
) {
  (label, unit) = (each(status_labels), unit_names()[choice % unit_names().size])
  for line in [
    "GET /cart -> {label}{code} ms",
    "{label}{code} ms\\n GET /cart",
    "GET /cart -> {label}{code}{unit}",
    "GET /cart -> {label}99 {unit}",
    "GET /cart -> {label}600 {unit}",
    "GET /cart {code} {unit}",
    "GET /status {code} {unit}",
    "GET /cart -> {label}then {code} {unit}",
    "{label}{code} {unit}",
    "{label}{code} {unit} GET cache /cart",
    "TRACE /cart {label}{code} {unit}",
  ] {
    expect numeric_outcomes(line) == ""
  }
}

// ---- Results ----

type FiveDigits = Int where 0 <= it <= 99_999

test "the value of \"success\" or \"status\" is an outcome, however the field is written" (
  before: Pair,
  after: Pair,
  number: FiveDigits,
  choice: u8,
) {
  (key, value) = each(("success", number % 2), ("status", number))
  sign = each("=", ":", ": ", " = ")
  separator = [" ", ",", "; ", "|"][choice % 4]
  prefix = ["", "ws.", "s3_", "x-"][choice / 4 % 4]
  for field in assignments_of("{prefix}{key}", sign, "{value}") {
    line = [before.text(sign), field, after.text(sign)].join(separator)
    expect numeric_outcomes(line) == "{value}"
    expect numeric_outcomes("upstream {field}") == "{value}"
  }
}

test "a number near \"success\" or \"status\" is a blank unless it's a result" {
  for (key, value) in [
    ("success", "2"),
    ("success", "10"),
    ("success", "0.5"),
    ("success", "1 ms"),
    ("status", "100000"),
    ("status", "1006.5"),
    ("status", "1500 ms"),
    ("code", "1006"),
    ("successes", "1"),
    ("status_id", "1006"),
  ] {
    for field in assignments_of(key, "=", value) + assignments_of(key, ": ", value) {
      expect numeric_outcomes(field) == ""
    }
  }

  for line in [
    "success 1",
    "status 1006",
    "status | 1006",
    "/a/status: 1006",
    "/a/success: 1",
    "/a?status=1006",
    `"status": {"1006": 7}`,
  ] {
    expect numeric_outcomes(line) == ""
  }
}

const after_exit: List<Text> = ["1", "-9", "137", "5xx", " ", ":", "=", "(", ",", "ms", "code", "x"]

test "a number is an outcome after \"exited with\" just where it is after \"exit\"" (
  choices: List<u8>,
) {
  start = each("", "backup ", "job-7-", "child.", "/api/", "web-1:")
  rest = choices.map(choice => after_exit[choice % after_exit.size]).join("")
  for words in spellings("exited with") {
    expect numeric_outcomes("{start}{words} {rest}") == numeric_outcomes("{start}exit {rest}")
  }
}

expect numeric_outcomes("began with 3 jobs, and exited, with 2 left") == ""

test "a result doesn't hide a request's status" {
  (field, number) = each(("success=0", "0"), ("status=1006", "1006"), ("exited with 1", "1"))
  request = each(requests)
  expect numeric_outcomes("{request} 500 {field}") == "500 {number}"
  expect numeric_outcomes("{field} {request} 500") == "{number} 500"
}
