// What's taken for an address: a path, a URL, an e-mail address, a host, or an IPv6 or MAC address.
// One such as 10.0.0.1 needs no rule here, since any term with a digit in it is a blank.
import ./vocabulary

const letters = ascii_set_where(c => c.is_letter())
const digits = ascii_set("0123456789")
const address_digits = ascii_set("0123456789abcdefABCDEF:.")
const max_ipv6_bytes = 45
const full_ipv6_colons = 7

pub fn is_address(text: Str, label: Str) -> Bool {
  is_path(text)
    or text.has('@')
    or is_hex_address(text)
    or is_host(text)
    or (text.has('.') and vocabulary.is_address_label(label))
}

// A URL counts too. One slash between two words, as in read/write, doesn't make a path.
pub fn is_path(text: Str) -> Bool {
  text.trim_start_chars(ascii_set(".~")).starts_with("/")
    or text.count("/") >= 2
    or (text.has('/') and text.has('.'))
    or text.has('\\')
}

pub fn is_host(text: Str) -> Bool {
  text == "localhost" or text.cut_last('.') is (_, some(ending)) and vocabulary.is_domain(ending)
}

// An IPv6 or MAC address, which may have no digit in it.
pub fn is_hex_address(text: Str) -> Bool {
  text.size <= max_ipv6_bytes
    and text.bytes.skip(0, address_digits) == text.size
    and text.count(":") >= 2
}

// Whether the word that starts here is a part of an IPv6 address, as in fe80::dead.
pub fn is_ipv6_group(text: [u8], at: Size) -> Bool {
  require at <= text.size

  (behind, ahead) = (text[..at].last_items(max_ipv6_bytes), text[at..].first_items(max_ipv6_bytes))
  before = behind[(behind.find_last_where(b => not address_digits.has(b)) else -1) + 1..]
  after = ahead[..ahead.skip(0, address_digits)]
  if after.size < ahead.skip(0, letters) { return false }
  if before.contains("::") or after.contains("::") { return true }

  colons = before.count(b => b == ':')
  colons <= full_ipv6_colons <= colons + after.trim_chars(ascii_set(".:")).count(b => b == ':')
}

// The size of an IPv6 or MAC address that starts the run and has a colon after it.
pub fn leading_address_size(run: Str) -> Size? {
  start = run.first_bytes(max_ipv6_bytes + 1)
  size = try start[..start.bytes.skip(0, address_digits)].find_last(':')
  if is_hex_address(run[..size]) { size } else { none }
}

// As in [::1]:8080.
pub fn bracketed_address_size(text: Str) -> Size? {
  require text.size > 0

  if text[0] != '[' { return none }
  close = text.bytes.skip(1, address_digits)
  if not text[..close].has(':') or not text[close..].starts_with("]:") { return none }
  end = text.bytes.skip(close + 2, digits)
  if end > close + 2 { end } else { none }
}
