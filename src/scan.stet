// Turns one line into a pattern, by blanking what's plainly an ID, an address or a duration, and
// marking the words that say how something went.
import ./pattern { Pattern, Token, blank }
import ./terms { Term }
import ./vocabulary

const number_bytes = ascii_set("0123456789.,:")
const hex_letters = ascii_set("abcdefABCDEF-")

// Few words this long can be spelled with the letters a to f.
const min_hex_id_bytes = 6
const max_code_bytes = 3

type Scanner {
  pattern: Pattern = Pattern {},
  label: Text = "",            // the last term that wasn't punctuation, in lower case
  is_assigned: Bool = false,   // whether a colon or an equals sign has come since
  quantity_end: Size? = none,  // how many tokens there were after the last number with a unit
}

pub fn pattern_of(line: Str) -> Pattern {
  plain = terms.without_colors(line)
  var scanner = Scanner {}
  for term in terms.split(plain) { scanner.add(term) }
  scanner.pattern
}

fn Scanner.add(edit self, term: Term) {
  if term.is_mark() {
    if term.text is ":" | "=" { @is_assigned = true }
    return @push(mark_token(term.text), term.is_spaced)
  }

  lower = term.text.lower_ascii()
  if @ends_with_number() and vocabulary.is_unit(lower) {
    // With a unit, it wasn't a status code after all.
    @pattern.tokens[@pattern.tokens.size - 1] = Token { kind: :value, text: blank }
    @end_quantity()
  } else {
    @push(@token_for(term, lower), term.is_spaced)
    if lower[0].is_digit() and vocabulary.is_unit(lower.trim_start_chars(number_bytes)) {
      @end_quantity()
    }
  }

  @label = lower
  @is_assigned = false
}

fn Scanner.push(edit self, take token: Token, is_spaced: Bool) {
  if is_spaced { @pattern.spaces.push(@pattern.tokens.size) }
  @pattern.tokens.push(token)
}

fn Scanner.ends_with_number(self) -> Bool {
  @pattern.tokens.last() is some(last)
    and last.kind is not :mark
    and last.text != "-"
    and @label.trim_start_chars("-").trim_start_chars(number_bytes).is_empty()
}

// Makes one blank of a quantity that has several parts, such as "1m 30s" or "1 hour and 5 minutes".
fn Scanner.end_quantity(edit self) {
  if @quantity_end is some(end) and end < @pattern.tokens.size {
    between = @pattern.tokens[end..@pattern.tokens.size - 1]
    if between.all(token => token.text == "," or token.text == "and") {
      @pattern.tokens.truncate(end)
      while @pattern.spaces.last() is some(at) and at >= end { @pattern.spaces.pop() }
    }
  }

  @quantity_end = @pattern.tokens.size
}

fn mark_token(text: Str) -> Token {
  match text {
    "/" | "::" => Token { kind: :value, text: blank }
    // Many logs write a dash for a value that's absent.
    "-" => Token { kind: :word, text }
    else => Token { kind: :mark, text }
  }
}

fn Scanner.token_for(self, term: Term, lower: Str) -> Token {
  text = term.text
  if @is_status_code(text) { return Token { kind: :outcome, text } }
  if is_value(text, @label) {
    verdicts = vocabulary.verdicts_in(lower)
    return Token {
      kind: if verdicts.is_empty() { :value } else { :outcome },
      text: blank + verdicts.join("-"),
    }
  }

  // We can't tell what a wide symbol or phrase means, so it's safest to keep it.
  is_outcome = term.is_wide()
    or vocabulary.is_outcome(lower)
    or (@is_assigned and vocabulary.is_outcome_label(@label))
  if is_outcome { return Token { kind: :outcome, text } }

  is_host_name = text.has('-') and vocabulary.is_address_label(@label)
  is_name = vocabulary.is_name_label(@label) and (@is_assigned or not vocabulary.is_action(lower))
  Token { kind: if is_name or is_host_name { :name } else { :word }, text }
}

// As in "exit code 1", "status=503" or "GET /cart 503".
fn Scanner.is_status_code(self, text: Str) -> Bool {
  if text.size > max_code_bytes or text.to_int() is none { return false }
  follows_request = @label.starts_with("/")
    and text.size == max_code_bytes
    and @pattern.tokens.last_items(3).any(token => vocabulary.is_http_method(token.text))
  follows_request or vocabulary.is_code_label(@label)
}

fn is_value(text: Str, label: Str) -> Bool {
  if text.bytes.all(b => b.is_letter()) {
    return is_hex_id(text) or text == "localhost" or vocabulary.is_calendar_name(text)
  }

  text.bytes.any(b => b.is_digit()) or is_hex_id(text) or is_address(text, label)
}

fn is_hex_id(text: Str) -> Bool {
  text.size >= min_hex_id_bytes and text.bytes.skip(0, hex_letters) == text.size
}

fn is_address(text: Str, label: Str) -> Bool {
  // One slash between two words, as in read/write, doesn't make a path.
  is_path = text.trim_start_chars(ascii_set(".~")).starts_with("/")
    or text.count("/") >= 2
    or (text.has('/') and text.has('.'))
    or text.has('\\')
  is_path
    or text.has('@')
    or terms.is_hex_address(text)
    or terms.is_host(text)
    or (text.has('.') and vocabulary.is_address_label(label))
}
