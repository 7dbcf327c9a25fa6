// Cuts a stream of bytes into complete lines, wherever the reads happen to end.

// `unfinished` is the start of a line whose line feed hasn't arrived.
pub type Splitter { pub readonly unfinished: List<u8> = [] }
  claim not @unfinished.has('\n')

  // **A hole takes no memory.** What's held never starts with a zero byte.
  claim @unfinished.first() is not some(0)

// The bytes of `start` and then those of `more`, apart from each zero that would start a line.
spec fn continued(start: [u8], more: [u8]) -> [u8] {
  last = more.last() else return start
  before = continued(start, more[..more.size - 1])
  if last == 0 and before.last() is none | some('\n') { before } else { before + [last] }
}

pub fn Splitter.new() -> Splitter { Splitter {} }

// Returns the lines that this chunk completes, with their line feeds, and keeps the rest.
pub fn Splitter.feed(edit self, chunk: [u8]) -> List<u8> {
  // The zeros at a line's start are left out, and no other byte is lost, repeated or moved.
  claim result + @unfinished == continued(old @unfinished, chunk)

  // Half a line is never passed on.
  claim result.is_empty() or result[result.size - 1] == '\n'

  last_feed = chunk.find_last('\n') else {
    @unfinished.extend(chunk)
    return []
  }

  var complete = replace(edit @unfinished, copy chunk[last_feed + 1..])
  complete.extend(chunk[..=last_feed])
  complete
}
