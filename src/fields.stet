// Tells whether an ID, an address or a path has to end at a mark, because an outcome comes next. If
// it ends too late the outcome is blanked, and if it ends too soon a part of it gets its own row.
import ./addresses { is_host }
import ./vocabulary { is_jumbled, min_jumble_bytes }

pub const url_endings = ascii_set_where(c => c <= ' ' or c == 0x7f or "\"'`<>()[]\{}|".has(c))
pub const field_starts = ascii_set(",;([")
pub const ellipsis = "..."

// UTF-8 from here up has symbols and the scripts that are written without spaces. A run of those is
// a term of its own, or a number next to it would blank the whole message.
pub const first_wide_byte = 0xe0

const letters = ascii_set_where(c => c.is_letter())
const digits = ascii_set("0123456789")
const key_bytes = ascii_set_where(c => c.is_letter() or c.is_digit() or "_-.".has(c))
const base64_digits = ascii_set_where(c => c.is_letter() or c.is_digit() or c is '+' | '/')
const final_marks = ascii_set(".:!?")
const quoting = ascii_set(" \"'\\")

// Random IDs often start with a word that's this short.
const max_chance_word_bytes = 3

// What the mark before a field usually does, which decides how much it takes to end a value there.
pub type Mark =
  | joining   // it's often inside one value, as in /v1/jobs:start/7
  | listing   // it's in a query, which may list outcome words, as in ?state=open,closed
  | dividing  // it's usually between two fields, as in /db,offline/7 or 05:36:30:ERROR/db

// `field` is all that follows the mark.
pub inline fn is_outcome(field: Str, after: Mark) -> Bool {
  match after {
    :joining => is_lone_outcome(field)
    :listing => assigns_outcome(field)
    :dividing => starts_with_outcome(field) or assigns_outcome(field)
  }
}

// An outcome word that doesn't run on, as in "offline" and "offline,size=7", but not "offline/7" or
// "offline.txt".
fn is_lone_outcome(field: Str) -> Bool {
  var size = field.bytes.skip(0, letters)
  if field.bytes[size..].first_items(2).equals_no_case_ascii("'t") { size += 2 }
  if size == 0 or not vocabulary.is_whole_outcome(field[..size]) { return false }

  after = field[size..]
  if after.starts_with(ellipsis) { return true }
  if after.strip_prefix(":") is some(more) and starts_with_outcome(more) { return true }
  next = after.get(after.bytes.skip(0, final_marks)) else return true
  url_endings.has(next) or field_starts.has(next) or next >= first_wide_byte
}

// An outcome word that may run on, as in "ERROR/db". Its word is cut as a key is, so it misses two
// kinds of lone outcome, "can't" and "ok...7".
fn starts_with_outcome(field: Str) -> Bool {
  word = first_word(field)
  not word.is_empty()
    and vocabulary.is_whole_outcome(word)
    and not starts_value(word, field[word.size..])
}

// Whether a word is only the start of an ID or an address, as in No+bg6k or info@example.com.
fn starts_value(word: Str, after: Str) -> Bool {
  if after.strip_prefix("@") is some(domain) { return is_host(first_word(domain)) }

  rest = after[..after.bytes.skip(0, base64_digits)]
  could_be_chance = word.size <= max_chance_word_bytes or rest.size >= min_jumble_bytes
  is_jumbled(rest) or (could_be_chance and rest.bytes.any(b => b.is_digit()))
}

// A key whose value is an outcome, as in `status=500` or `db:offline`.
fn assigns_outcome(field: Str) -> Bool {
  word = first_word(field)
  rest = field[word.size..].trim_start_chars(" ")
  if word.is_empty() or rest.get(0) is not some('=' | ':') { return false }

  key = vocabulary.as_label(word)
  value = rest[1..].trim_start_chars(quoting)
  vocabulary.is_code_label(key)
    or vocabulary.is_result(key, value[..value.bytes.skip(0, digits)])
    or vocabulary.is_outcome_label(key)
    or starts_with_outcome(rest[1..].trim_start_chars(" "))
}

// The key or the word that a field starts with, if any.
fn first_word(field: Str) -> Str {
  if not (field.get(0) is some(first) and first.is_letter()) { return "" }
  field[..field.bytes.skip(0, key_bytes)].trim_end_chars(".")
}
