// Reads a line's escapes. A backslash can also be part of a Windows path, so most are read only in
// a line that's JSON.
import scan { unicode_escape }
import ./colors { without_colors }

const white_space = ascii_set(" \t\n\x0b\x0c\r")

// The text that a line is judged by, with its escapes read and its color codes left out.
pub fn plain_text(line: [u8]) -> Text {
  claim if not line.has('\\') or not (is_json(line) or line.contains(`\n"`)) {
    result == without_colors(line).utf8_lossy()
  }

  if not may_have_escapes(line) { return without_colors(line).utf8_lossy() }

  // To save memory, each copy replaces the last. The text is made at the end, since it's three
  // times the size of any bytes that aren't UTF-8.
  var bytes = if is_json(line) { unescaped(line) } else { copy line }
  for ending in [`\r\n"`, `\n"`] { bytes = bytes.replace(ending, ` "`) }
  bytes = without_colors(bytes)
  bytes.utf8_lossy()
}

fn is_json(line: [u8]) -> Bool { line.get(line.skip(0, white_space)) is some('{') }

fn may_have_escapes(line: [u8]) -> Bool {
  line.has('\\') and (is_json(line) or line.contains(`\n"`))
}

fn unescaped(json: [u8]) -> List<u8> {
  var bytes = List<u8>(), rest = json
  bytes.reserve(json.size)
  while rest.find('\\') is some(at) {
    (char, size) = first_escape(rest[at..]) else ('\\', 1)
    bytes.extend(rest[..at])
    bytes.extend("{char}")
    rest = rest[at + size..]
  }

  bytes.extend(rest)
  bytes
}

// The character that the backslash at the start stands for, if any, and the size of its escape.
fn first_escape(json: [u8]) -> (Char, Size)? {
  match try json.get(1) {
    'n' => ('\n', 2)
    'r' => ('\r', 2)
    't' => ('\t', 2)
    '"' | '/' | '\\' => (Char(json[1]), 2)
    else => unicode_escape(json)
  }
}

// Takes off the backslash of a `\"` that wasn't read, which ends the term before the quote.
pub inline fn without_quote_escape(term: Str) -> Str { term.trim_end_chars("\\") }

// Takes off that backslash, and any \n, \r or \t that ends the term.
pub fn without_final_escapes(text: Str) -> Str {
  claim if not text.has('\\') { result == text }

  var rest = text
  while rest.cut_last('\\') is (before, some("" | "n" | "r" | "t")) { rest = before }
  rest
}
