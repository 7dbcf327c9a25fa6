// Cuts a line into terms: words, punctuation, and things such as URLs that have to stay whole.
import ./addresses { is_hex_address, is_host }
import ./fields { ellipsis, field_starts, first_wide_byte, url_endings }
import ./vocabulary

const spacing = ascii_set_where(c => c <= ' ' or c == 0x7f)
const joiners = ascii_set("_-./:@+%~\\")

// These go on a run whatever is around them, so they can be skipped quickly.
const plain_bytes = ascii_set_where(c => c.is_letter() or c.is_digit() or "_-:".has(c))

const assignments = ascii_set("=:")
const sentence_endings = ascii_set(".:,;")
const digits = ascii_set("0123456789")

// A run that turns out to have a URL in it is cut at its first apostrophe, and the rest is read
// again. With no limit, one long line of those would take hours.
const max_apostrophes = 3

// A line of up to this many bytes is always judged whole.
pub const max_whole_line_bytes = 64 * 1024

// No term of such a line is longer, though a byte that isn't UTF-8 is read as three.
pub const max_term_bytes = 3 * max_whole_line_bytes

// How many of a term's neighbors can bear on it.
pub const terms_behind = 4
pub const terms_ahead = 2

pub data Term { text: Str, is_spaced: Bool } where text.size > 0

pub fn Term.is_mark(self) -> Bool { @text.bytes.all(b => not is_letter_or_digit(b)) }

pub fn Term.is_wide(self) -> Bool { @text[0] >= first_wide_byte }

// How it's spelled as a label. Only its end makes a term a label, so a huge one isn't copied.
pub fn Term.as_label(self) -> Text { vocabulary.as_label(@text.last_bytes(max_term_bytes)) }

fn is_letter_or_digit(byte: u8) -> Bool { byte.is_letter() or byte.is_digit() or byte >= 0x80 }

// Whether these are letters that stand by themselves. One mark, such as a full stop, may follow.
pub spec fn is_word_at(line: [u8], start: Int, end: Int) -> Bool {
  0 <= start < end <= line.size
    and (every at in start..end { line[at].is_letter() })
    and is_gap(line, start - 1)
    and (is_gap(line, end) or (line[end] is '.' | ':' | ',' | ';' and is_gap(line, end + 1)))
}

spec fn is_gap(line: [u8], at: Int) -> Bool { not 0 <= at < line.size or line[at] <= ' ' }

pub spec fn has_term(terms: [Term], first: Int, text: [u8]) -> Bool {
  any at in 0..terms.size { at >= first and terms[at].text == text }
}

// Gives a line's terms one at a time, since a list of them can take many times the line's size. It
// reads a run at a time, and cuts that into its fields, as in INFO:root:ready.
pub type Cutter {
  pub readonly line: Str,
  pub readonly at: Size = 0,
  fields_end: Size = 0,  // where the run ends, but for a full stop or the like
  run_end: Size = 0,
  is_at_colon: Bool = false,  // whether the next term is a colon between two fields
}
  claim @at <= @run_end <= @line.size and @fields_end <= @run_end
  claim @line.is_boundary(@at) and @line.is_boundary(@fields_end) and @line.is_boundary(@run_end)
  claim if @is_at_colon { @at < @fields_end and @line[@at] == ':' }

  // No word starts in what's left of a run.
  claim every at in @at..@run_end { not is_gap(@line, at - 1) }

pub fn Cutter.new(line: Str) -> Cutter { Cutter { line } }

// Adds the next terms to the latest ones, until there are `count` or the line ends.
pub fn Cutter.fill(edit self, edit terms: List<Term>, count: Size) {
  from self
  claim @line == old @line and @at - old @at >= terms.size - old terms.size >= 0
  claim every at in 0..old terms.size { terms[at].text == (old terms)[at].text }

  // No word is lost, cut in two or joined to another, and no term is made up.
  claim every start: Int, end: Int {
    if is_word_at(@line, start, end) and start >= old @at and (start < @at or terms.size < count) {
      has_term(terms, old terms.size, @line.bytes[start..end])
    }
  }

  claim every at in old terms.size..terms.size { @line.contains(terms[at].text) }

  while terms.size < count {
    term = @next(terms) else return
    terms.push(term)
  }
}

fn Cutter.next(edit self, earlier: [Term]) -> Term? {
  from self
  claim @line == old @line
  claim if result is some(term) {
    @at > old @at and @line.contains(term.text)
  } else {
    @at == old @at
  }

  claim every start: Int, end: Int {
    if is_word_at(@line, start, end) and start >= old @at {
      result is some(term) and (start >= @at or term.text == @line.bytes[start..end])
    }
  }

  var is_spaced = false
  if @at == @run_end {
    start = @line.bytes.skip(@at, spacing)
    if start == @line.size { return none }
    is_spaced = start > @at
    (@at, @fields_end, @run_end) = run_at(@line, start)
  }

  start = @at
  if @is_at_colon {
    (@at, @is_at_colon) = (start + 1, false)
  } else if start >= @fields_end {
    @at = @run_end
  } else if dividing_colon(@line[start..@fields_end], earlier) is some(colon) {
    (@at, @is_at_colon) = (start + max(colon, 1), colon > 0)
  } else {
    @at = @fields_end
  }

  Term { text: @line[start..@at], is_spaced }
}

// Where the run that's here starts, where its fields end, and where it ends.
fn run_at(line: Str, at: Size) -> (Size, Size, Size) {
  require at < line.size and line.is_boundary(at) and line[at] > ' '
  claim at <= result.0 <= result.1 <= result.2 <= line.size and result.0 < result.2
  claim line.is_boundary(result.0) and line.is_boundary(result.1) and line.is_boundary(result.2)
  claim every inside in at..result.2 { line[inside] > ' ' }
  claim every end: Int {
    if is_word_at(line, at, end) { result.0 == at and result.1 == end }
  }

  // More than three dots before an outcome are padding, which mustn't set lines apart.
  start = at + (dots_before_outcome(line, at) else ellipsis.size) - ellipsis.size
  run = line[start..start + run_size(line[start..])]
  prove every end: Int {
    if is_word_at(line, at, end) { start == at and is_word_at(line[start..], 0, end - start) }
  }

  is_whole = run.ends_with("::") and is_hex_address(run)
  trimmed = if is_whole { run } else { run.trim_end_chars(sentence_endings) }
  (start, start + trimmed.size, start + run.size)
}

// The size of the run of bytes that belong together at the start of `text`.
fn run_size(text: Str) -> Size {
  require text.size > 0
  claim 0 < result <= text.size and text.is_boundary(result)
  claim if text[0] > ' ' {
    every at in 0..result { text[at] > ' ' }
  }

  claim every end: Int {
    if is_word_at(text, 0, end) { end <= result }
  }

  if text[0] >= first_wide_byte {
    return text.bytes.find_where(b => b < 0x80 or 0xc0 <= b < first_wide_byte) else text.size
  }

  if addresses.bracketed_address_size(text) is some(size) { return size }

  var size = text.bytes.skip(0, plain_bytes), apostrophes = 0
  while size < text.size and continues_run(text, size) {
    // This is why a URL's run can't be empty.
    invariant size == 0 or is_letter_or_digit(text[0]) or joiners.has(text[0])

    if starts_url_path(text, size) { return url_size(text) }
    if dots_before_outcome(text, size) is some(dots) {
      return if size == 0 { dots } else { size }
    }

    if text[size] == '\'' { apostrophes += 1 }
    if apostrophes > max_apostrophes { break }
    size = text.bytes.skip(size + 1, plain_bytes)
  }

  max(size, 1)
}

// Whether this is the slash that shows a run to be a URL or a path.
fn starts_url_path(text: Str, at: Size) -> Bool {
  require at < text.size

  text[at] == '/' and (at == 0 or text[at - 1] == ':')
}

// How many dots start here, if there are three or more and they lead to an outcome.
fn dots_before_outcome(text: Str, at: Size) -> Size? {
  require at < text.size
  claim if result is some(dots) {
    ellipsis.size <= dots <= text.size - at and every dot in at..at + dots { text[dot] == '.' }
  }

  if not text.bytes[at..].starts_with(ellipsis) or (at > 0 and text[at - 1] == '.') { return none }
  end = text.bytes.skip(at, ".")
  if fields.is_outcome(text[end..], after: :joining) { end - at } else { none }
}

// Whether this colon ends a value even if that may have colons of its own.
fn is_colon_before_outcome(text: Str, at: Size) -> Bool {
  require at < text.size

  text[at] == ':'
    and fields.is_outcome(text[at + 1..], after: :joining)
    and not addresses.is_ipv6_group(text, at + 1)
}

// A URL or a path may have commas and pairs of brackets in it, but it doesn't run on over an
// outcome. It can have all three kinds of mark: its colons and dots are joining, and its commas and
// the like are dividing, or listing once its query has begun.
fn url_size(text: Str) -> Size {
  claim if text.size > 0 and (is_letter_or_digit(text[0]) or joiners.has(text[0])) { result > 0 }
  claim result <= text.size and every at in 0..result { text[at] > ' ' }
  claim result == text.size
    or url_endings.has(text[result])
    or field_starts.has(text[result])
    or assignments.has(text[result])
    or text[result] == '.'

  var is_path = false, is_query = false, is_in_brackets = false
  for at, byte in text.bytes {
    invariant at > 0 or not is_path

    if starts_url_path(text, at) { is_path = true }
    if byte == '?' { is_query = true }
    if is_path and not is_query {
      if is_colon_before_outcome(text, at) or dots_before_outcome(text, at) is not none {
        return at
      }
    }

    // Any other colon may be part of the path, as in /v1/jobs:start/7.
    is_assignment = byte == '=' or (byte == ':' and at > 0 and text[at - 1] is ')' | ']')
    if field_starts.has(byte) or (is_assignment and not is_query) {
      mark: fields.Mark = if is_query { :listing } else { :dividing }
      if fields.is_outcome(text[at + 1..], after: mark) { return at }
    }

    if byte is '(' | '[' and is_closed(byte, text.bytes[at + 1..]) {
      is_in_brackets = true
    } else if byte is ')' | ']' and is_in_brackets {
      is_in_brackets = false
    } else if url_endings.has(byte) {
      return at
    }
  }

  text.size
}

// Whether a bracket is closed, as in (1) or [name], before anything that would end a URL.
fn is_closed(opener: u8, rest: [u8]) -> Bool {
  closer: u8 = if opener == '(' { ')' } else { ']' }
  rest.get(rest.find_in_or_end(url_endings)) == some(closer)
}

fn continues_run(text: Str, at: Size) -> Bool {
  require at < text.size

  is_inside = 0 < at < text.size - 1
  match text[at] {
    ',' => is_inside and text[at - 1].is_digit() and text[at + 1].is_digit()
    '\'' => is_inside and text[at - 1].is_letter() and text[at + 1].is_letter()
    byte => byte < first_wide_byte and (is_letter_or_digit(byte) or joiners.has(byte))
  }
}

// The first colon that divides two things, and isn't part of an ID or an address. It follows a
// label, or comes before an outcome, as in 05:36:30:ERROR.
fn dividing_colon(run: Str, earlier: [Term]) -> Size? {
  claim if result is some(at) { at < run.size and run[at] == ':' }

  first = try run.find(':')
  if run[0] is '/' | '[' or run[first + 1..].starts_with("//") { return none }

  address_end: Size? = if is_hex_address(run) {
    run.size
  } else {
    addresses.leading_address_size(run)
  }

  if address_end is none and is_label(run[..first], run[first + 1..], earlier) { return first }
  for at in first..run.size {
    if is_colon_before_outcome(run, at) { return at }

    // Any colon may be joining, as above. One that's past any IPv6 or MAC address is dividing too.
    if run[at] != ':' or at < (address_end else first) { continue }
    field = run[at + 1..]
    if field.starts_with("//") { return none }
    if fields.is_outcome(field, after: :dividing) { return at }
  }

  none
}

// Whether `label`, a colon and `after` are a label and its value, and not one address.
fn is_label(label: Str, after: Str, earlier: [Term]) -> Bool {
  if label.bytes.any(b => b is '/' | '@') { return false }

  key = vocabulary.as_label(label)
  if vocabulary.is_code(after) and vocabulary.is_code_label(key) { return true }

  // The backslash is that of an escaped quote, which starts the value.
  if vocabulary.is_result(key, after) or (after == "\\" and vocabulary.is_result_label(key)) {
    return true
  }

  if label.bytes.any(b => b.is_digit()) { return false }

  port_end = after.bytes.skip(0, digits)
  has_port = not label.is_empty()
    and (port_end == after.size or (port_end > 0 and is_colon_before_outcome(after, port_end)))
  if not has_port { return true }
  if is_host(label) { return false }

  previous = earlier.last_items(3).last_where(term => not term.is_mark()) else return true
  not vocabulary.is_address_label(previous.as_label())
}
