// These tests run the real main on a simulated machine, so waiting takes no time.
import extra/tui
import server/scenarios { HostProcess, becomes_true, run_command, start_command, write_file }

fn screen(monitor: HostProcess) -> Text {
  var pane = tui.Pane.new(80, 24, 0)
  _ = pane.push(monitor.terminal_output().bytes)
  pane.frame(0).text()
}

fn shows(monitor: HostProcess, text: Str) -> Bool {
  becomes_true(1s, () => screen(monitor).contains(text))
}

// The screen's rows, each as its badge, its count and its template.
fn shown_rows(monitor: HostProcess) -> List<Text> {
  lines = screen(monitor).lines().map(line => "{line}")
  heading = lines.find_where(line => line.contains("TEMPLATE")) else panic("there's no heading")
  template_column = lines[heading].find_bytes("TEMPLATE") else panic("it was just found")
  lines[heading + 1..].filter(line => line.contains("/s ")).map(line => {
    words = line.words().list()
    badge_and_count = words[..if words[0] is "NEW" | "muted" { 2 } else { 1 }].join(" ")
    template = line.char_list()[template_column..].map(char => "{char}").join("")
    "{badge_and_count} {template.trim()}"
  })
}

fn append(text: Str) {
  scenarios.main_host().edit_disk(disk => disk.files["app.log"].extend(text))
}

fn log_of(lines: [Str]) -> Text { lines.map(line => "{line}\n").join("") }

fn shows_line_count(monitor: HostProcess, count: Size) -> Bool {
  shows(monitor, " {count.with_noun("line", "lines")} ")
}

// Starts on a log that has these lines, and waits until they're counted.
fn watch_log(lines: [Str], options: Str = "--settle 0s") -> HostProcess {
  write_file("app.log", log_of(lines))
  monitor = start_command("app.log {options}", has_terminal: true)
  expect shows_line_count(monitor, lines.size)
  monitor
}

// Then appends the later lines, and waits for those too.
fn watch_pair(earlier: [Str], later: [Str]) -> HostProcess {
  monitor = watch_log(earlier)
  append(log_of(later))
  expect shows_line_count(monitor, earlier.size + later.size)
  monitor
}

// ---- Starting and stopping ----

test "the monitor counts lines as they arrive, until q" with scenarios {
  scenarios.run(main, autostart: false, () => {
    write_file("app.log", "one\ntwo\nthr")
    monitor = start_command("app.log", has_terminal: true)
    expect shows(monitor, "2 lines")
    append("ee\n")
    expect shows(monitor, "3 lines")
    monitor.type_text("q")
    expect monitor.wait_for_exit(1s) == 0
  })
}

test "Ctrl-C isn't a success" with scenarios {
  scenarios.run(main, autostart: false, () => {
    monitor = watch_log([], options: "")
    monitor.type_text("\x03")
    expect monitor.wait_for_exit(1s) == 130
  })
}

test "the terminal is put back after SIGTERM" with scenarios {
  scenarios.run(main, autostart: false, () => {
    monitor = watch_log([], options: "")
    monitor.signal(:term)
    expect monitor.wait_for_exit(1s) == 143 and not screen(monitor).contains("0 lines")
  })
}

test "the monitor says so if there's no file or no terminal" with scenarios {
  scenarios.run(main, autostart: false, () => {
    missing = run_command("app.log")
    expect missing.exit_code == 1 and missing.stderr.contains("no such file")
    write_file("app.log", "")
    piped = run_command("app.log")
    expect piped.exit_code == 1 and piped.stderr.contains("can't use the terminal")
  })
}

// ---- Options ----

test "the monitor takes a file or --practice, and not both" with scenarios {
  scenarios.run(main, autostart: false, () => {
    for arguments in ["", "app.log --practice"] {
      refused = run_command(arguments)
      expect refused.exit_code == 2 and refused.stderr.contains("either a FILE or --practice")
    }
  })
}

test "--tail counts only what's written from now on" with scenarios {
  scenarios.run(main, autostart: false, () => {
    write_file("app.log", "one\ntwo\n")
    monitor = start_command("--tail app.log", has_terminal: true)
    expect shows(monitor, " 0 lines")
    append("three\n")
    expect shows(monitor, " 1 line ")
  })
}

test "--settle sets when messages begin to light up" with scenarios {
  scenarios.run(main, autostart: false, () => {
    monitor = watch_log(["backup succeeded"], options: "--settle 2s")
    expect shows(monitor, "settling in, 2s")
    scenarios.wait(3s)
    append("backup succeeded\nbackup failed\n")
    expect shows(monitor, " 1 NEW ")
  })
}

test "--surge sets how many times its usual rate lights a row up" with scenarios {
  (option, lit_from) = each(("", 32), ("--surge 3", 31), ("--surge 22", 99), ("--surge off", 99))
  scenarios.run(main, autostart: false, () => {
    write_file("app.log", "GET /cart 502\n")
    monitor = start_command("app.log --settle 0s {option}", has_terminal: true)
    scenarios.wait(500ms)
    for second in 0..45 {
      expect screen(monitor).contains(" 1 SURGE ") == (second >= lit_from)
      append("GET /cart 502\n".repeat(if 30 <= second <= 39 { 21 } else { 1 }))
      scenarios.wait(1s)
    }

    expect shows(monitor, " 246 lines ")
  })
}

test "--surge takes a whole number from 2 to 1,000" with scenarios {
  scenarios.run(main, autostart: false, () => {
    for value in ["1", "2.5", "1001", "0", "-5", "+5", "", "OFF", "99999999999999999999"] {
      refused = run_command("app.log --surge={value}")
      expect refused.exit_code == 2 and refused.stderr.contains("from 2 to 1000, or off")
    }

    for value in ["2", "1000"] {
      expect run_command("app.log --surge {value}").stderr.contains("no such file")
    }
  })
}

// ---- Following the log ----

test "the monitor settles in for 30 seconds, and looks at the log five times a second"
    with scenarios {
  scenarios.run(main, autostart: false, () => {
    monitor = watch_log([], options: "")
    expect shows(monitor, "settling in, 30s")
    for count in 1..=3 {
      append("tick\n")
      expect becomes_true(250ms, () => screen(monitor).contains(" {count} line"))
    }
  })
}

test "the monitor waits for a log that's removed, and follows the next" with scenarios {
  scenarios.run(main, autostart: false, () => {
    monitor = watch_log(["one"], options: "")
    scenarios.remove_file("app.log")
    expect shows(monitor, "Waiting for the log")
    write_file("app.log", "two\nthree\n")
    expect shows(monitor, "3 lines") and not screen(monitor).contains("Waiting")
  })
}

test "a line of zero bytes is blank, and one after other text is a space" with scenarios {
  scenarios.run(main, autostart: false, () => {
    monitor = watch_log(["\x00\x00\x00", "", "x\x00y"])
    expect shown_rows(monitor) == ["2 (blank line)", "1 x y"]
  })
}

// ---- Status codes ----

test "a failed request lights up, though its status comes before the request" with scenarios {
  scenarios.run(main, autostart: false, () => {
    monitor = watch_pair(
      [`06:00:00 | 200 | 1.2ms | 10.0.0.1 | GET "/ping"`],
      [`06:00:01 | 500 | 3.4ms | 10.0.0.2 | GET "/ping"`],
    )
    expect shown_rows(monitor)
      == [`NEW 1 ___ | 500 | ___ | ___ | GET "___"`, `1 ___ | 200 | ___ | ___ | GET "___"`]
  })
}

test "a failure lights up, though its key is in camel case" with scenarios {
  (line, good, bad) = each(
    (`{"path":"/cart","DownstreamStatus":*}`, "200", "502"),
    ("HTTPStatus=*", "200", "500"),
    ("responseCode: *", "200", "500"),
    ("isSuccess=*", "1", "0"),
  )
  scenarios.run(main, autostart: false, () => {
    monitor = watch_pair([line.replace("*", good)], [line.replace("*", bad)])
    template = line.replace("/cart", "___")
    expect shown_rows(monitor)
      == ["NEW 1 {template.replace("*", bad)}", "1 {template.replace("*", good)}"]
  })
}

test "a barcode or a long code doesn't light up" with scenarios {
  (key, first, second) = each(("barcode", 200, 500), ("responseCode", 4821, 7730))
  scenarios.run(main, autostart: false, () => {
    expect shown_rows(watch_pair(["{key}={first}"], ["{key}={second}"])) == ["2 {key}=___"]
  })
}

test "a failed request lights up, though the word after its status could be a unit" with scenarios {
  (line, template) = each(
    (`"GET /cart HTTP/1.1" * US`, `"GET ___" * US`),
    (`"GET /cart HTTP/1.1" * MS`, `"GET ___" * MS`),
    ("GET /cart status=* GB", "GET ___ status=* GB"),
    ("GET /cart status * bytes 13", "GET ___ status * bytes ___"),
  )
  scenarios.run(main, autostart: false, () => {
    expect shown_rows(watch_pair([line.replace("*", "200")], [line.replace("*", "500")]))
      == ["NEW 1 {template.replace("*", "500")}", "1 {template.replace("*", "200")}"]
  })
}

test "a number with \"ms\", with no label or in no request is still a quantity" with scenarios {
  (line, first, second, template) = each(
    (`"GET /cart HTTP/1.1" * ms`, "200", "500", `"GET ___" ___`),
    ("GET /cart * bytes", "200", "500", "GET ___"),
    ("last status * seconds ago", "120", "240", "last status ___ ago"),
  )
  scenarios.run(main, autostart: false, () => {
    expect shown_rows(watch_pair([line.replace("*", first)], [line.replace("*", second)]))
      == ["2 {template}"]
  })
}

test "a labeled status before a unit's name is kept if a request comes later" with scenarios {
  scenarios.run(main, autostart: false, () => {
    expect shown_rows(watch_pair(["status 200 US GET /cart"], ["status 500 US GET /cart"]))
      == ["NEW 1 status 500 US GET ___", "1 status 200 US GET ___"]
  })
}

test "a labeled number before a unit's name is a quantity beside TRACE" with scenarios {
  scenarios.run(main, autostart: false, () => {
    expect shown_rows(watch_pair(["status 200 US TRACE /cart"], ["status 500 US TRACE /cart"]))
      == ["2 status ___ TRACE ___"]
  })
}

test "a country's code hides a bare status, as README.md's limits say" with scenarios {
  scenarios.run(main, autostart: false, () => {
    monitor = watch_pair(["GET /cart -> 200 countryCode=44"], ["GET /cart -> 500 countryCode=44"])
    expect shown_rows(monitor) == ["2 GET ___ -> ___ countryCode=44"]
  })
}

test "a status before a unit's name is kept, and a later duration is one blank" with scenarios {
  template = "GET ___ httpStatus=* US took ___"
  (good, bad) = (template.replace("*", "200"), template.replace("*", "503"))
  (status, rows) = each((200, "2 {good}"), (503, "NEW 1 {bad}\n1 {good}"))
  scenarios.run(main, autostart: false, () => {
    monitor = watch_pair(
      ["GET /cart httpStatus=200 US took 1 min 30 s"],
      ["GET /pay httpStatus={status} US took 5 ms"],
    )
    expect shown_rows(monitor).join("\n") == rows
  })
}

// ---- Outcome words, IDs and addresses ----

test "bad news that starts with \"un\" lights up, even at a name or a blank" with scenarios {
  scenarios.run(main, autostart: false, () => {
    monitor = watch_pair(
      ["node responsive", "replica lag is 5ms", "user bob left", "GET /cart 200"],
      ["node unresponsive", "replica lag is UNBOUNDED", "user una left", "GET /unsubscribe 200"],
    )
    expect shown_rows(monitor).sorted() == [
      "1 node responsive",
      "1 replica lag is ___",
      "2 GET ___ 200",
      "2 user ___ left",
      "NEW 1 node unresponsive",
      "NEW 1 replica lag is UNBOUNDED",
    ]
  })
}

test "an ID that happens to have \"ok\" or \"up\" in it doesn't light up" with scenarios {
  scenarios.run(main, autostart: false, () => {
    monitor = watch_pair(
      ["upload V1StGXR8_Z5jdHi6B-myT stored"],
      ["upload V1StGXR8-ok_jdHi6BmyT stored", "upload Up_tGXR8Z5jdHi6BxmyTq stored"],
    )
    expect shown_rows(monitor) == ["3 upload ___ stored"]
  })
}

test "a fingerprint that starts like an outcome doesn't light up" with scenarios {
  scenarios.run(main, autostart: false, () => {
    line = "key SHA256:nThbg6kXUpJWGl7E1IGOCspRomTxdCARLviKw6E5SY8 used"
    monitor = watch_pair([line], [line.replace("nTh", "No+"), line.replace("nTh", "oN/")])
    expect shown_rows(monitor) == ["3 key ___ used"]
  })
}

test "a state that ends a path lights up, though another field follows" with scenarios {
  scenarios.run(main, autostart: false, () => {
    expect shown_rows(watch_pair(["/dev/sda:online,size=7"], ["/dev/sdb:offline,size=9"]))
      == ["NEW 1 ___:offline,size=___", "1 ___:online,size=___"]
  })
}

test "a word in the middle of a path, or more dots, light nothing" with scenarios {
  (first, second, template) = each(
    ("/v1/jobs:start/7", "/v1/jobs:stop/8", "___"),
    ("disk1...corrupt", "disk2.......corrupt", "___...corrupt"),
  )
  scenarios.run(main, autostart: false, () => {
    expect shown_rows(watch_pair([first], [second])) == ["2 {template}"]
  })
}

// ---- Escapes and color codes ----

test "a failed request in a Docker log lights up, and its line is shown as written" with scenarios {
  scenarios.run(main, autostart: false, () => {
    failure = `{"log":"GET /cart 500\n"}`
    monitor = watch_pair([`{"log":"GET /cart 200\n"}`, `{"log":"GET /orders/7 200\n"}`], [failure])
    expect shown_rows(monitor) == [`NEW 1 {"log":"GET ___ 500 "}`, `2 {"log":"GET ___ 200 "}`]
    monitor.type_text("\r")
    expect shows(monitor, failure)
  })
}

test "an escaped command or a broken escape is counted, and does nothing" with scenarios {
  scenarios.run(main, autostart: false, () => {
    lines = [`{"log":"a \u001b]0;x\u0007 b"}`, `{"log":"\ud800 \u12 \q"}`, `{"log":"one\ntwo\`]
    monitor = watch_log(lines)
    monitor.type_text("\r")
    expect shows(monitor, lines[0])
    output = monitor.terminal_output()
    expect not output.contains("\x1b]0;") and not output.has('\x07')
  })
}

test "a failure lights up beside any color code, and is shown without it" with scenarios {
  (first, second, good, bad) = each(
    (
      "\x1b[1mexit code\x1b(B\x1b[m 0",
      "\x1b[1mexit code\x1b(B\x1b[m 1",
      "exit code 0",
      "exit code 1",
    ),
    (
      "db is \x1b[38:5:46monline\x1b[0m",
      "db is \x1b[38:5:196moffline\x1b[0m",
      "db is online",
      "db is offline",
    ),
  )
  scenarios.run(main, autostart: false, () => {
    monitor = watch_pair([first], [second])
    expect shown_rows(monitor) == ["NEW 1 {bad}", "1 {good}"]
    monitor.type_text("\r")
    expect becomes_true(1s, () => screen(monitor).lines().any(line => line.trim() == "2 {bad}"))
  })
}

test "a colored status joins a plain one" with scenarios {
  scenarios.run(main, autostart: false, () => {
    monitor = watch_pair(["GET /cart 500"], ["GET /cart \x1b[38:2::255:0:0m500\x1b[0m"])
    expect shown_rows(monitor) == ["2 GET ___ 500"]
  })
}

test "a failure lights up behind zero bytes, an escape and color codes at once" with scenarios {
  scenarios.run(main, autostart: false, () => {
    failure = `{"msg":"db\t` + "\x1b[38:5:196moffline\x1b(B\x1b[m\"}"
    monitor = watch_pair([`{"msg":"db\tonline"}`], ["\x00\x00\x00{failure}"])
    expect shown_rows(monitor) == [`NEW 1 {"msg":"db offline"}`, `1 {"msg":"db online"}`]
    monitor.type_text("\r")
    expect shows(monitor, ` 2 {"msg":"db\toffline"}`)
  })
}

// ---- Filtering and freezing ----

test "the log is still read while a filter is typed" with scenarios {
  scenarios.run(main, autostart: false, () => {
    monitor = watch_log(["queue full", "backup failed"])
    monitor.type_text("/que")
    expect shows(monitor, "/que")
    append("queue full\nbackup failed\n")
    expect shows(monitor, " 4 lines ")
    monitor.type_text("ue\r")
    expect shows(monitor, `filter "queue": 1 of 2 rows`)
    expect shown_rows(monitor) == ["2 queue full"]
    monitor.type_text("/q\x03")
    expect monitor.wait_for_exit(1s) == 130
  })
}

test "rows that merged behind a frozen view stay lit if the filter hides one" with scenarios {
  (text, row) = each(("web", "NEW 3 copied ___ to tape"), ("copied", "3 copied ___ to tape"))
  keys = each("A", "aa")
  scenarios.run(main, autostart: false, () => {
    monitor = watch_pair([], ["copied db to tape", "copied web to tape"])
    monitor.type_text("/{text}\rf")
    expect shows(monitor, "FROZEN")
    append("copied db2 to tape\n")
    expect shows(monitor, "1 more line")
    monitor.type_text("{keys}f/\r")
    expect shows_line_count(monitor, 3) and shown_rows(monitor) == [row]
  })
}

test "A in a frozen view leaves a muted row muted, and an unseen light on" with scenarios {
  scenarios.run(main, autostart: false, () => {
    monitor = watch_log(["cache hit", "backup failed"])
    monitor.type_text("f/backup\rm")
    expect shows(monitor, "1 muted")
    append("backup failed\nbackup failed\nbackup stalled\n")
    expect shows(monitor, "3 more lines")
    monitor.type_text("Af")
    expect shows_line_count(monitor, 5)
    expect shown_rows(monitor) == ["NEW 1 backup stalled", "muted 3 backup failed"]
  })
}
