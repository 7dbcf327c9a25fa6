// Lines of 64 KB and more.
import ../pattern
import ../scan { pattern_of }

test "a line of 64 KB is judged whole" {
  piece: List<u8> = each(concat([","]), concat([" 1"]), concat(["x"]), [0xff], [0xff, ','])
  [a, b] = ["x", "y"].map(last => {
    bytes = List.filled_by(64 * 1024 - 1, at => piece[at % piece.size])
    pattern_of(concat([bytes, last]).utf8_lossy())
  }) else panic("there are two")

  expect a.tokens.last() != b.tokens.last()
}

// More tokens than any line of 64 KB has.
fn long_start() -> Text { ",".repeat(64 * 1024 + 1) }

test "long lines that differ only in IDs, addresses and durations have one pattern" {
  set_time_limit(120s)
  start = long_start()[each(0, 3, 6, 9, 20)..]
  short = pattern_of("7 {start} to ::1 in 5ms ok then 1")
  long = pattern_of(
    "req-8f3a {start} to db.example.com in 1 hour, and 5 min ok then {"1,".repeat(200_000)}1"
  )
  expect short.tokens == long.tokens
}

test "past its start, a line's pattern has only which outcomes occur" {
  expect pattern_of("{long_start()} a ok b failed c 7 ok").tokens
    == pattern_of("{long_start()} failed ok").tokens
}

fn can_share_row(a: Str, b: Str) -> Bool {
  pattern.lines_up(pattern_of(a).tokens, pattern_of(b).tokens)
}

test "each kind of outcome sets lines apart, however late it comes" {
  set_time_limit(120s)
  (good, bad) = each(
    ("backup", "backup failed"),
    ("job-42", "job-42-failed"),
    ("db:online", "db:offline"),
    ("node unloaded", "node unresponsive"),
    ("state: calm", "state: wedged"),
    (`"status": "1000"`, `"status": "1006"`),
    ("exited with 0", "exited with 1"),
    ("GET /a -> 200 a b c d e f g h i j", "GET /a -> 500 a b c d e f g h i j"),
    ("成功", "失败"),
  )
  expect not can_share_row("{long_start()} {good}", "{long_start()} {bad}")
}

test "an outcome inside a huge term sets lines apart" {
  set_time_limit(120s)
  (piece, good, bad) = each(
    ("x", "", "Failed"),
    ("7", "", "failed"),
    ("/a", "/", "/denied"),
    ("-", "", "failed"),
    ("成", "功", "败"),
  )
  half = piece.repeat(200_000)
  expect not can_share_row("{half}{good}{half}", "{half}{bad}{half}")
}

test "a request's status is found, however far it is from the request" {
  form = each("* {long_start()} GET /a", "GET /a {long_start()} *")
  expect not can_share_row(form.replace("*", "200"), form.replace("*", "500"))
  expect can_share_row("rc=0 {form.replace("*", "200")}", "rc=0 {form.replace("*", "500")}")
}

test "a labeled status is found before a unit's name, however far it is from the request" {
  form = each("status * US {long_start()} GET /a", "GET /a {long_start()} status * US")
  expect not can_share_row(form.replace("*", "200"), form.replace("*", "500"))
}
