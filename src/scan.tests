// The helpers that the tests in src/scan/ share.

pub fn template(line: Str) -> Text { pattern_of(line).text() }

pub fn outcomes(line: Str) -> Text {
  pattern_of(line).tokens.filter(token => token.kind is :outcome).map(token => token.text).join(" ")
}

pub const ids: List<Text> = [
  "7", "-12", "1,234", "req-8f3a", "0xDEADBEEF", "deadbeef", "A1b2C3", "_x9-Yz_",
  "550e8400-e29b-41d4-a716-446655440000", "abcdefab-dead-beef-face-abcdefabcdef",
]

pub const sample_addresses: List<Text> = [
  "10.0.0.1", "10.0.0.1:8080", "10.0.0.0/8", "::1", "fe80::", "dead:beef::cafe", "[::1]:443",
  "aa:bb:cc:dd:ee:ff", "localhost", "localhost:80", "db:5432", "db.example.com", "db.prod.cluster",
  "ann@example.org", "https://example.com/a?b=c&d=e", "/", "/var/run/db.sock", "src/main.py",
]

const awkward_pieces = [
  "a", "7", " ", ":", "::", ".", ",", "/", "://", "[", "]:", "'", "-", "=", "é", "成", "✓", "\x1b[",
  "ms", "and", "to", "GET /", " 200 ", "user", "ok", "\\", "\"",
]

pub fn from_pieces(choices: [u8]) -> Text {
  choices.map(choice => awkward_pieces[choice % awkward_pieces.size]).join("")
}

// These are written out, so that a word can't drop out of the vocabulary unnoticed.
pub const opposites: List<Text> = [
  "succeeded failed",
  "success failure",
  "successful unsuccessful",
  "ok error",
  "pass fail",
  "passed crashed",
  "done aborted",
  "up down",
  "on off",
  "yes no",
  "true false",
  "good bad",
  "hit miss",
  "accepted rejected",
  "allowed denied",
  "granted refused",
  "approved declined",
  "authorized unauthorized",
  "started stopped",
  "connected disconnected",
  "enabled disabled",
  "locked unlocked",
  "valid invalid",
  "found missing",
  "healthy unhealthy",
  "alive dead",
  "available unavailable",
  "reachable unreachable",
  "online offline",
  "complete incomplete",
  "INFO WARN",
  "DEBUG FATAL",
]

// Keys that mean something else to the scanner: a unit, or a label for an address or a name.
pub const keys: List<Text> = [
  "bytes", "ms", "s", "min", "B", "host", "upstream", "user", "path", "took",
]

// These are written out, as logs spell them.
pub const time_units: List<Text> = [
  "ns", "nsec", "nsecs", "nanos", "us", "µs", "usec", "usecs", "micros", "ms", "msec", "msecs",
  "millis", "millisec", "millisecs", "s", "sec", "secs", "seconds", "m", "min", "mins", "h", "hrs",
]

pub fn letters(choices: [u8]) -> Text {
  choices.map(choice => "{Char('a' + choice % 26)}").join("")
}

// The word in lower case, capitalized and in capitals.
pub fn spellings(word: Str) -> List<Text> {
  ["{word}", word[..1].upper_ascii() + word[1..], word.upper_ascii()]
}
