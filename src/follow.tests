import system { FakeDisk }
import tasks

with Fs, Disk, FileInfo, FileControl = FakeDisk.new()

fn append(path: Path, text: Str) { io.open_to_write(path).add(text) }

fn truncate(path: Path) { io.open_to_write(path).resize(0) }

// Returns all the complete lines that can be read now.
fn drain(edit follower: Follower) -> Text {
  var text = ""
  follower.check_name() catch io.Error { reason: :missing, .. } {}
  while follower.next() is some(batch) { text.add(batch.lines.utf8_lossy()) }
  text
}

// ---- A growing file ----

test "each line is read once, when it's complete" {
  append("app.log", "one\ntw")
  var follower = Follower.open("app.log")
  expect drain(edit follower) == "one\n"
  expect drain(edit follower) == ""
  append("app.log", "o\nthree\n")
  expect drain(edit follower) == "two\nthree\n"
}

test "only what was there at the start is backlog" {
  append("app.log", "old\n")
  var follower = Follower.open("app.log")
  append("app.log", "new\n")
  expect follower.next() == Batch { lines: copy "old\n".bytes, is_backlog: true }
  expect follower.next() == Batch { lines: copy "new\n".bytes }
}

test "a line can be longer than a chunk" {
  line = "x".repeat(2 * chunk_bytes + 1) + "\n"
  append("app.log", line)
  var follower = Follower.open("app.log")
  expect drain(edit follower) == line
}

test "a folder or a missing file is refused" {
  io.make_folders("logs")
  expect Follower.open("logs") fails io.Error { reason: :not_file, .. }
  expect Follower.open("app.log") fails io.Error { reason: :missing, .. }
}

test "skipping the backlog keeps a line that's half written" {
  half = "x".repeat(each(0, 3, chunk_bytes + 1))
  append("app.log", each("", "one\ntwo\n") + half)
  var follower = Follower.open("app.log", skips_backlog: true)
  expect follower.unread_bytes() == half.size
  append("app.log", "end\n")
  expect drain(edit follower) == "{half}end\n" and follower.unread_bytes() == 0
}

// ---- Rotation ----

test "a file that's rotated away is read to its end, and for a while longer" {
  append("app.log", "one\ntw")
  var follower = Follower.open("app.log")
  io.rename("app.log", "app.log.1")
  expect drain(edit follower) == "one\n"

  append("app.log", "three\n")
  append("app.log.1", "o\n")
  expect drain(edit follower) == "two\nthree\n"

  _ = tasks.sleep(rotation_grace - 1s)
  expect drain(edit follower) == ""
  append("app.log.1", "late\n")
  expect drain(edit follower) == "late\n"

  _ = tasks.sleep(rotation_grace + 1s)
  expect drain(edit follower) == "" and Disk.open_count() == 1
}

test "a file that gets its name back isn't read again" {
  append("app.log", "one\n")
  var follower = Follower.open("app.log")
  io.rename("app.log", "aside")
  append("app.log", "two\n")
  expect drain(edit follower) == "one\ntwo\n"
  io.rename("aside", "app.log")
  append("app.log", "three\n")
  expect drain(edit follower) == "three\n"
}

test "a file's five minutes begin when it loses its name, however long it was quiet before" {
  append("app.log", "")
  var follower = Follower.open("app.log")
  _ = tasks.sleep(1h)
  expect drain(edit follower) == ""
  io.rename("app.log", "app.log.1")
  append("app.log", "")
  _ = tasks.sleep(299s)
  expect drain(edit follower) == ""
  append("app.log.1", "late\n")
  expect drain(edit follower) == "late\n"
}

test "a file that nothing has replaced is never given up" {
  append("app.log", "one\n")
  var follower = Follower.open("app.log")
  expect drain(edit follower) == "one\n"
  io.rename("app.log", "aside")
  _ = tasks.sleep(1h)
  expect drain(edit follower) == ""
  io.rename("aside", "app.log")
  append("app.log", "two\n")
  expect drain(edit follower) == "two\n"
}

test "a quiet file is given up, even if an older one is still written to" {
  stuck = io.open_to_write("app.log")
  var follower = Follower.open("app.log")
  for number in 0..3 {
    io.rename("app.log", "app.log.{number}")
    append("app.log", "")
    for _ in 0..10 {
      stuck.add("still here\n")
      expect drain(edit follower) == "still here\n"
      _ = tasks.sleep(1m)
    }
  }

  // The stuck writer's own, the follower's for that file, and its one for the log.
  expect Disk.open_count() == 3
}

type Event = rotate | write(file: u8) | wait(minutes: u8)

// The model is when each file last had the name or a line, in minutes.
test "the files that are read are the log, and the old ones that aren't quiet" (
  events: List<Event>,
) {
  append("app.log", "")
  var follower = Follower.open("app.log"), now = 0, active_at: List<Int> = [0]
  for event in events {
    newest = active_at.size - 1
    var expected = ""
    match event {
      :rotate => {
        io.rename("app.log", "app.log.{newest}")
        append("app.log", "")
        active_at.push(now)
      }
      :write(choice) => {
        file = choice % active_at.size
        if file == newest { append("app.log", "x\n") } else { append("app.log.{file}", "x\n") }
        if now - active_at[file] < 5 { (active_at[file], expected) = (now, "x\n") }
      }
      :wait(minutes) => {
        // An even number, so that no file is just at its five minutes.
        length = Int(minutes % 4) * 2
        _ = tasks.sleep(1m * length)
        now += length
        active_at[newest] = now
      }
    }

    expect drain(edit follower) == expected
    expect Disk.open_count() == active_at.count(at => now - at < 5)
  }
}

type Step = write_half | poll | rotate | reopen | copy_and_truncate

// The writer keeps its file across a rotation until it reopens the log, as a service does.
test "every line is read once, however writes, reads and rotations interleave" (steps: List<Step>) {
  var writer = io.open_to_write("app.log"), follower = Follower.open("app.log")
  var written = List<Text>(), seen = "", is_mid_line = false
  for number, step in steps {
    match step {
      :write_half => {
        writer.add(if is_mid_line { "{number}\n" } else { "line " })
        if is_mid_line { written.push("line {number}") }
        is_mid_line = not is_mid_line
      }
      :poll => seen.add(drain(edit follower))
      :rotate => {
        follower.check_name()  // A file has to keep the name for one poll to be noticed.
        io.rename("app.log", "app.log.{number}")
        append("app.log", "")
      }
      :reopen => if not is_mid_line { writer = io.open_to_write("app.log") }
      :copy_and_truncate => {
        seen.add(drain(edit follower))  // Nobody can read what a truncation has destroyed.
        writer.resize(0)
        is_mid_line = false
      }
    }
  }

  seen.add(drain(edit follower))
  expect seen.lines().map(line => "{line}").sorted() == written.sorted()
}

// ---- Truncation ----

test "a truncated file is read from its start, even if it has grown back" {
  append("app.log", "one\nhalf")
  var follower = Follower.open("app.log")
  expect drain(edit follower) == "one\n"
  truncate("app.log")
  fresh = each("", "two\n", "1234567\n", "longer than before\n")
  append("app.log", fresh)
  expect drain(edit follower) == fresh
}

test "what's written after a truncation isn't backlog, even if the backlog wasn't all read" {
  is_read = each(true, false)
  append("app.log", "old\n".repeat(chunk_bytes))
  var follower = Follower.open("app.log")
  if is_read { _ = follower.next() }
  truncate("app.log")
  if not is_read { expect follower.next() is none }
  append("app.log", "new\n")
  if is_read { expect follower.next() == Batch { lines: [] } }
  expect follower.next() == Batch { lines: copy "new\n".bytes }
}

test "a truncation is noticed by any of the last 1,024 bytes, with or without --tail" {
  skips_backlog = each(false, true)
  rest = "x".repeat(1022) + "\n"
  append("app.log", "a{rest}")
  var follower = Follower.open("app.log", skips_backlog)
  _ = drain(edit follower)
  truncate("app.log")
  append("app.log", "b{rest}")
  expect drain(edit follower) == "b{rest}"
}

// ---- Holes ----

test "the hole that a truncation leaves isn't part of a line" {
  append("app.log", "one\n")
  var follower = Follower.open("app.log")
  expect drain(edit follower) == "one\n"
  truncate("app.log")
  io.open_to_write("app.log").write_at(2 * chunk_bytes + 5, "two\n")
  expect drain(edit follower) == "two\n"
}

test "a hole after a line feed, as `echo > app.log` leaves, isn't part of a line" {
  append("app.log", "cache hit\n")
  var follower = Follower.open("app.log", skips_backlog: true)
  truncate("app.log")
  append("app.log", "\n")
  io.open_to_write("app.log").write_at(each(10, 2 * chunk_bytes + 5), "backup failed\n")
  expect drain(edit follower) == "\nbackup failed\n"

  var restarted = Follower.open("app.log")
  expect drain(edit restarted) == "\nbackup failed\n"
}

test "zeros in the middle of a line aren't a hole" {
  append("app.log", "one")
  var follower = Follower.open("app.log")
  expect drain(edit follower) == ""
  append("app.log", "\x00two\n")
  expect drain(edit follower) == "one\x00two\n"
}

type Piece = zero | hole | text | carriage_return | line_feed | poll
type Pieces = List<Piece> where it.size <= 24

test "zeros at a line's start are no part of it, wherever the reads end" (pieces: Pieces) {
  set_time_limit(120s)
  append("app.log", "")
  var follower = Follower.open("app.log"), written = "", seen = ""
  for piece in pieces + [Piece.line_feed, :poll] {
    text: Text = match piece {
      :zero => "\x00"
      :hole => "\x00".repeat(chunk_bytes + 1)
      :text => "x"
      :carriage_return => "\r"
      :line_feed => "\n"
      :poll => ""
    }

    append("app.log", text)
    written.add(text)
    if piece is :poll { seen.add(drain(edit follower)) }
  }

  expect seen == written.split('\n').map(line => line.trim_start_chars("\x00")).join("\n")
}

// ---- A failing disk ----

test "a read that fails is tried again, and nothing is lost or repeated" {
  append("app.log", "one\ntw")
  var follower = Follower.open("app.log")
  expect drain(edit follower) == "one\n"
  append("app.log", "o\n")
  Disk.read_at_yielding.answer_next(:failed(:busy))
  expect follower.next() fails io.Error { reason: :busy, .. }
  expect drain(edit follower) == "two\n"
}

// Reads as the monitor does: a failure ends this look, and the next one tries again.
fn look(edit follower: Follower, edit seen: Text) {
  follower.check_name() catch _ {}
  while (follower.next() catch _ { none }) is some(batch) { seen.add(batch.lines.utf8_lossy()) }
}

test "whichever call to the disk fails during a rotation, every line is read once" {
  append("app.log", "one\ntw")
  var follower = Follower.open("app.log"), seen = ""
  simulate(() => look(edit follower, edit seen))
  io.rename("app.log", "app.log.1")
  append("app.log.1", "o\n")
  append("app.log", "three\n")
  simulate(() => look(edit follower, edit seen))
  seen.add(drain(edit follower))
  expect seen == "one\ntwo\nthree\n"
}
