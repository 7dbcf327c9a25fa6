// Cuts a stream of bytes into complete lines, wherever the reads happen to end.

// `unfinished` is the start of a line whose line feed hasn't arrived.
pub type Splitter { pub readonly unfinished: List<u8> = [] }
  claim not @unfinished.has('\n')

pub fn Splitter.new() -> Splitter { Splitter {} }

// Returns the lines that this chunk completes, with their line feeds, and keeps the rest.
pub fn Splitter.feed(edit self, chunk: [u8]) -> List<u8> {
  // No byte is lost, repeated or moved.
  claim result + @unfinished == old @unfinished + chunk

  // Half a line is never passed on.
  claim result.is_empty() or result[result.size - 1] == '\n'

  last_feed = chunk.find_last('\n') else {
    @unfinished.extend(chunk)
    return []
  }

  var complete = replace(edit @unfinished, copy chunk[last_feed + 1..])
  complete.extend(chunk[..=last_feed])
  complete
}
