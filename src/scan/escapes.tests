// How a line with escapes is judged.
import random
import ../scan { from_pieces, outcomes, pattern_of }

const short_escapes = [
  ('\n', `\n`),
  ('\r', `\r`),
  ('\t', `\t`),
  ('"', `\"`),
  ('/', `\/`),
  ('\\', `\\`),
]

// Each way that a JSON line can have this character.
fn json_spellings(char: Char) -> List<Text> {
  above = Int(char) - 0x1_0000
  units: List<Int> = if above < 0 {
    [Int(char)]
  } else {
    [0xd800 + above / 0x400, 0xdc00 + above % 0x400]
  }

  long = units.map(unit => "\\u{unit.hex(4)}").join("")
  var ways: List<Text> = [long, long.upper_ascii().replace("U", "u")]
  if short_escapes.first_where(pair => pair.0 == char) is some((_, short)) { ways.push(short) }
  if char is not '\\' | '\n' { ways.push("{char}") }
  ways
}

fn escaped(text: Str, edit rng: random.Rng) -> Text {
  var written = ""
  for char in text.chars {
    written.add(rng.choice(json_spellings(char)) else panic("there's always a way"))
  }

  written
}

const message_pieces: List<Text> = [
  "offline",
  "GET /cart",
  "500",
  "exited with 1",
  "status=",
  "5ms",
  "✗",
  "🔥",
  " ",
  "\n",
  "\r",
  "\t",
  "\"",
  "/",
  "\\",
  "\x1b[31m",
  "n",
  "u0041",
  `C:\temp\new.txt`,
  `\n"`,
  `\r\n"`,
]

// A line that starts with the other brace isn't JSON, so it shows how the characters are judged.
fn is_judged_as(json_body: Str, characters: Str) -> Bool {
  (json, plain) = (pattern_of("\{{json_body}"), pattern_of("}{characters}"))
  json.tokens[1..] == plain.tokens[1..] and json.spaces == plain.spaces
}

test "in a JSON line, an escape counts just as its character does" (
  choices: List<u8>,
  ending: Text,
  seed: u32,
) {
  message = choices.map(choice => message_pieces[choice % message_pieces.size]).join("") + ending
  var rng = random.new(seed)
  expect is_judged_as(escaped(message, edit rng), message)
}

test "an escape counts as its character all through a long JSON line" {
  var rng = random.new(1)
  message = "{message_pieces.join(" ")} ".repeat(1500)
  expect is_judged_as(escaped(message, edit rng), message)
}

test "in any line, an escaped line ending before a quote is white space" (
  before: List<u8>,
  after: List<u8>,
) {
  (word, ending) = (each("", " offline", " status=500", ` C:\temp`), each(`\n`, `\r\n`))
  (start, end) = ("{from_pieces(before)}{word}", from_pieces(after))
  expect pattern_of("{start}{ending}\"{end}") == pattern_of("{start} \"{end}")
}

test "a line is JSON only if a brace comes first, after any white space" {
  message = `"db\toffline"}`
  for start in ["\{", " \{", "\t\r\x0b\x0c \{"] { expect outcomes("{start}{message}") == "offline" }
  for start in ["", "[\{", "web-1 | \{", "\x1b[1m\{", `\u007b`] {
    expect outcomes("{start}{message}") == ""
  }
}
