// Follows a log file as it grows.
import io
import ./lines { Splitter }

const chunk_bytes = 64 * 1024

// Complete lines, each with its line feed. A backlog is what the file held before the watch began.
pub data Batch { lines: List<u8>, is_backlog: Bool = false }

pub type Follower {
  file: io.File,
  offset: Size = 0,
  backlog_end: Size,
  splitter: Splitter = Splitter.new(),
}

pub fn Follower.open(path: Path) -> Follower {
  file = io.open(path)
  if file.stat().kind is not :file { fail file.error(:not_file) }
  backlog_end = file.size()
  Follower { file, backlog_end }
}

// Reads one more chunk. Returns none if there's nothing new.
pub fn Follower.next(edit self) -> Batch? {
  is_backlog = @offset < @backlog_end
  wanted = if is_backlog { min(chunk_bytes, @backlog_end - @offset) } else { chunk_bytes }
  var chunk = List.filled(wanted, u8(0))
  chunk.truncate(@file.read_at(@offset, edit chunk))
  if chunk.is_empty() { return none }

  @offset += chunk.size
  Batch { lines: @splitter.feed(chunk), is_backlog }
}
