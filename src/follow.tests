import system { FakeDisk }

with Fs, Disk, FileInfo, FileControl = FakeDisk.new()

fn append(path: Path, text: Str) { io.open_to_write(path).add(text) }

// Returns all the complete lines that can be read now.
fn drain(edit follower: Follower) -> Text {
  var text = ""
  while follower.next() is some(batch) { text.add(batch.lines.utf8_lossy()) }
  text
}

test "each line is read once, when it's complete" {
  append("app.log", "one\ntw")
  var follower = Follower.open("app.log")
  expect drain(edit follower) == "one\n"
  expect drain(edit follower) == ""
  append("app.log", "o\nthree\n")
  expect drain(edit follower) == "two\nthree\n"
}

test "only what was there at the start is backlog" {
  append("app.log", "old\n")
  var follower = Follower.open("app.log")
  append("app.log", "new\n")
  expect follower.next() == Batch { lines: copy "old\n".bytes, is_backlog: true }
  expect follower.next() == Batch { lines: copy "new\n".bytes }
}

test "a line can be longer than a chunk" {
  line = "x".repeat(2 * chunk_bytes + 1) + "\n"
  append("app.log", line)
  var follower = Follower.open("app.log")
  expect drain(edit follower) == line
}

test "a folder or a missing file is refused" {
  io.make_folders("logs")
  expect Follower.open("logs") fails io.Error { reason: :not_file, .. }
  expect Follower.open("app.log") fails io.Error { reason: :missing, .. }
}
