// Follows a log by its name, as it grows, is truncated or is replaced.
import io
import ./lines { Splitter }

const chunk_bytes = 64 * 1024

// This many bytes before each chunk are read again, to see that it's still the same log.
const overlap_bytes = 1024

// A service may go on writing to a file that was rotated away, so it's read until it's been quiet
// for this long.
const rotation_grace = 5m

// Complete lines, each with its line feed. A backlog is what the file held before the watch began.
pub data Batch { lines: List<u8>, is_backlog: Bool = false }

// One file that has had the log's name. `overlap` is the bytes just before `offset`.
type Reader {
  file: io.File,
  active_at: MonotonicTime,
  offset: Size = 0,
  overlap: List<u8> = [],
  backlog_end: Size = 0,
  splitter: Splitter = Splitter.new(),
}

fn Reader.open(path: Path) -> Reader {
  file = io.open(path)
  if file.stat().kind is not :file { fail file.error(:not_file) }
  Reader { file, active_at: Clock.monotonic() }
}

fn Reader.next(edit self) -> Batch? {
  is_backlog = @offset < @backlog_end
  wanted = if is_backlog { min(chunk_bytes, @backlog_end - @offset) } else { chunk_bytes }
  var bytes = List.filled(@overlap.size + wanted, u8(0))
  bytes.truncate(@file.read_at(@offset - @overlap.size, edit bytes))

  // The size alone wouldn't show a file that was truncated and has already grown back.
  chunk = bytes.strip_prefix(@overlap) else {
    @start_over()
    return Batch { lines: [] }
  }

  if chunk.is_empty() {
    @backlog_end = 0
    return none
  }

  @offset = byte_count(@offset + chunk.size)
  @overlap = copy bytes.last_items(overlap_bytes)
  @active_at = Clock.monotonic()
  Batch { lines: @splitter.feed(chunk), is_backlog }
}

// A line that was unfinished at the truncation never will be finished, so it's dropped.
fn Reader.start_over(edit self) {
  (@offset, @backlog_end) = (0, 0)
  @overlap.clear()
  @splitter = Splitter.new()
}

// Moves to the start of the file's last line if that's unfinished, and otherwise to its end.
fn Reader.skip_backlog(edit self) {
  var end = @file.size()
  while end > 0 {
    start = max(end - chunk_bytes, 0)
    bytes = @file.read_exact(start, end - start) else fail @file.error(:changed)
    if bytes.find_last('\n') is some(last_feed) {
      @offset = start + last_feed + 1
      @overlap = copy bytes[..=last_feed].last_items(overlap_bytes)
      return
    }

    end = start
  }
}

// The last of the readers has the file that was most recently seen at `path`.
pub type Follower { path: Path, readers: List<Reader> }

pub fn Follower.open(path: Path, skips_backlog: Bool = false) -> Follower {
  var reader = Reader.open(path)
  if skips_backlog { reader.skip_backlog() } else { reader.backlog_end = reader.file.size() }
  Follower { path, readers: [reader] }
}

// Starts on a new file if one has taken the log's name. If this fails, as it does in the middle of
// a rotation, the files that are already open can still be read.
pub fn Follower.check_name(edit self) {
  named = Reader.open(@path)
  identity = named.file.stat()
  known = @readers.find_where(reader => reader.file.stat().is_same_file(identity))
  var current = if known is some(at) { @readers.remove(at) } else { named }
  current.active_at = Clock.monotonic()
  @readers.push(current)
}

// Reads one more chunk, from the oldest file that has one. Returns none if there's nothing new.
pub fn Follower.next(edit self) -> Batch? {
  for edit reader in @readers {
    if reader.next() is some(batch) { return batch }
  }

  @close_quiet_files()
  none
}

// The file that last had the name is kept, however quiet it is.
fn Follower.close_quiet_files(edit self) {
  now = Clock.monotonic()
  current = @readers.pop() else return
  @readers.retain(reader => now - reader.active_at <= rotation_grace)
  @readers.push(current)
}

pub fn Follower.unread_bytes(self) -> Size {
  byte_count(@readers.sum(reader => i128(max(reader.file.size() - reader.offset, 0))))
}

fn byte_count(bytes: i128) -> Size { Size.of(bytes) else panic("a log has fewer than 2^56 bytes") }
