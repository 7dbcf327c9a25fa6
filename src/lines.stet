// Cuts a stream of bytes into complete lines, wherever the reads happen to end.

// `unfinished` is the start of a line whose line feed hasn't arrived.
pub type Splitter { pub readonly unfinished: List<u8> = [] }
  claim not @unfinished.has('\n')

  // **A hole takes no memory.** What's held never starts with a zero byte.
  claim @unfinished.first() is not some(0)

// The bytes of `first` and then those of `more`, apart from each zero that would start a line.
spec fn continued(first: [u8], more: [u8]) -> [u8] {
  last = more.last() else return first
  before = continued(first, more[..more.size - 1])
  if last == 0 and is_at_line_start(before) { before } else { before + [last] }
}

spec fn is_at_line_start(bytes: [u8]) -> Bool { bytes.last() is none | some('\n') }

pub fn Splitter.new() -> Splitter { Splitter {} }

// Returns the lines that this chunk completes, with their line feeds, and keeps the rest.
pub fn Splitter.feed(edit self, chunk: [u8]) -> List<u8> {
  // The zeros at a line's start are left out, and no other byte is lost, repeated or moved.
  claim result + @unfinished == continued(old @unfinished, chunk)

  // Half a line is never passed on.
  claim result.is_empty() or result[result.size - 1] == '\n'

  kept = without_holes(@unfinished, chunk)
  last_feed = kept.find_last('\n') else {
    @unfinished.extend(kept)
    return []
  }

  var complete = replace(edit @unfinished, copy kept[last_feed + 1..])
  complete.extend(kept[..=last_feed])
  complete
}

// A writer that keeps its position when its file is truncated leaves a hole of zeros before its
// next line.
fn without_holes(unfinished: [u8], chunk: [u8]) -> List<u8> {
  proved require not unfinished.has('\n')
  claim unfinished + result == continued(unfinished, chunk)
  claim if unfinished.is_empty() { result.first() is not some(0) }
  claim every at in 1..result.size { result[at - 1] != '\n' or result[at] != 0 }

  var kept = List<u8>(), at = 0
  while at < chunk.size {
    // What's kept so far is right, and each turn but the first starts a line.
    invariant 0 <= at <= chunk.size and unfinished + kept == continued(unfinished, chunk[..at])
    invariant if 0 < at < chunk.size { kept.last() is some('\n') }

    start = if at > 0 or unfinished.is_empty() { chunk.skip(at, "\x00") } else { 0 }
    end = if chunk[start..].find('\n') is some(feed) { start + feed + 1 } else { chunk.size }
    proof hole_is_left_out(unfinished, chunk, at, start)
    proof line_is_kept(unfinished, chunk, start, end)
    kept.extend(chunk[start..end])
    at = end
  }

  kept
}

proof fn hole_is_left_out(first: [u8], more: [u8], start: Int, end: Int) {
  require 0 <= start <= end <= more.size, every at in start..end { more[at] == 0 }
  require start == end or is_at_line_start(continued(first, more[..start]))
  claim continued(first, more[..end]) == continued(first, more[..start])
  decreases end

  if start < end { hole_is_left_out(first, more, start, end - 1) }
}

proof fn line_is_kept(first: [u8], more: [u8], start: Int, end: Int) {
  require 0 <= start <= end <= more.size, every at in start..end - 1 { more[at] != '\n' }
  require start == end or more[start] != 0 or not is_at_line_start(continued(first, more[..start]))
  claim continued(first, more[..end]) == continued(first, more[..start]) + more[start..end]
  decreases end

  if start < end { line_is_kept(first, more, start, end - 1) }
}
