import clock { FakeClock }
import io
import system { FakeDisk }

with Fs, Disk, FileInfo, FileControl = FakeDisk.new()

fn log_of(text: Str) -> Source {
  io.save("app.log", text)
  :file(Follower.open("app.log"))
}

// Each look at this clock takes 20 ms, so a turn ends after a few chunks.
test "a long backlog is read in turns, and no line is lost between them"
    with Clock = FakeClock { step: 20 } {
  line = "x".repeat(999) + "\n"
  var source = log_of(line.repeat(500)), app = App.new("app.log", 0s)
  start = Clock.monotonic()
  expect source.read_into(edit app, start)
  expect 0 < app.rows().total < 500
  expect (500_000 - app.unread_bytes) / line.size == app.rows().total

  while source.read_into(edit app, start) {}
  expect app.rows().total == 500 and app.unread_bytes == 0
}

test "a read that fails is reported until one works, and loses nothing" {
  var source = log_of("one\ntwo\n"), app = App.new("app.log", 0s)
  start = Clock.monotonic()
  Disk.read_at_yielding.answer_next(:failed(:busy))
  expect not source.read_into(edit app, start)
  expect app.problem is some(problem) and problem.starts_with("Can't read the log")

  expect not source.read_into(edit app, start)
  expect app.problem is none and app.rows().total == 2
}
