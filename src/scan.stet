// Turns one line into a pattern, by blanking what's plainly an ID, an address or a duration, and
// marking the words that say how something went.
import ./abridge { Abridger }
import ./addresses { is_address, is_path }
import ./escapes { without_final_escapes, without_quote_escape }
import ./labels { Context }
import ./pattern { Pattern, Token, blank, covers, has_outcome, is_verdict, marks_verdicts }
import ./terms { Term }
import ./vocabulary { max_code_bytes }

const number_bytes = ascii_set("0123456789.,:")
const hex_letters = ascii_set("abcdefABCDEF-")

// Few words this long can be spelled with the letters a to f.
const min_hex_id_bytes = 6

type HttpStatus = Int where 100 <= it <= 599

// How many of a term's neighbors can bear on it.
const terms_behind = 4
const terms_ahead = 2

// The scanner looks back at its latest tokens, and may change them, so these aren't abridged yet.
const recent_tokens = 8

// What's been seen of an HTTP request. Only the whole line shows whether a number is its status.
type Request {
  follows_method: Bool = false,     // whether only punctuation has come since an HTTP method
  is_found: Bool = false,           // whether a path or a URL has come there
  has_status_code: Bool = false,    // whether one was labeled, or came right after the request
  candidate: (Text, Size)? = none,  // the first bare number, and the position of its token
  is_in_line: Bool? = none,         // whether the whole line has one, if that's been needed
}

type Scanner {
  pattern: Pattern = Pattern {},
  abridger: Abridger = Abridger.new(),
  request: Request = Request {},
  context: Context = Context.new(),
  // whether the last word ended a request's path, as in GET /jobs:start
  is_request_suffix: Bool = false,
  takes_no_unit: Bool = false,  // whether it is a status code, despite the word after it
  duration_end: Size? = none,   // how many tokens there were after the last duration
}

// A verdict is an outcome. It can't be taken for the number before a unit, now or when a duration
// is cut back, or for a request's status.
spec fn Scanner.is_sound(self) -> Bool {
  marks_verdicts(@pattern.tokens)
    and (if @pattern.tokens.last() is some(last) and is_verdict(last.text) {
      @context.previous is "succeeded" | "failed"
    })
    and (if @duration_end is some(end) {
      0 < end <= @pattern.tokens.size and not is_verdict(@pattern.tokens[end - 1].text)
    })
    and if @request.candidate is some((text, _)) { not is_verdict(text) }
}

spec fn Scanner.holds(self, word: [u8]) -> Bool { @abridger.holds(@pattern.tokens, word) }

pub fn pattern_of(line: [u8]) -> Pattern {
  claim never panics
  claim terminates
  claim escapes.plain_text(line) returns _  // A proof about this call can then speak of that one.

  // **Outcomes stay apart.** A verdict among the line's words is kept as an outcome, and none is
  // made up.
  spec bytes = escapes.plain_text(line).bytes
  claim every start: Int, end: Int {
    if terms.is_word_at(bytes, start, end) and is_verdict(bytes[start..end]) {
      has_outcome(result.tokens, bytes[start..end])
    }
  }

  claim every token in result.tokens {
    if is_verdict(token.text) { bytes.contains(token.text) }
  }

  plain = escapes.plain_text(line)
  var cutter = terms.Cutter.new(plain), scanner = Scanner {}

  // The next term to scan is near[at].
  var near = List<Term>(), at = 0
  near.reserve(terms_behind + 1 + terms_ahead)
  loop {
    invariant cutter.line == plain and 0 <= at <= near.size and scanner.is_sound()
    invariant every start: Int, end: Int {
      if start < cutter.at
          and terms.is_word_at(bytes, start, end)
          and is_verdict(bytes[start..end]) {
        scanner.holds(bytes[start..end]) or terms.has_term(near, at, bytes[start..end])
      }
    }

    invariant every term in near { bytes.contains(term.text) }
    invariant every word: [u8] {
      if is_verdict(word) and scanner.holds(word) { bytes.contains(word) }
    }

    decreases plain.size - cutter.at + near.size - at

    cutter.fill(edit near, at + 1 + terms_ahead)
    if at == near.size { return scanner.finish() }
    scanner.read(near, at, plain)
    if at < terms_behind { at += 1 } else { _ = near.remove(0) }
  }
}

// **Outcomes stay apart.** If one line has the word "failed" or "succeeded" and another hasn't, no
// template covers both, whatever else they say.
pub proof fn verdicts_set_lines_apart(template: [Token], a: [u8], b: [u8], start: Int, end: Int) {
  spec plain = escapes.plain_text(a)

  require terms.is_word_at(plain, start, end), is_verdict(plain.bytes[start..end])
  require not escapes.plain_text(b).bytes.contains(plain.bytes[start..end])

  claim not (covers(template, pattern_of(a).tokens) and covers(template, pattern_of(b).tokens))
}

// The spec's own example, which also shows that the rule above can apply.
pub proof fn backup_lines_stay_apart(template: [Token]) {
  claim not (covers(template, pattern_of("backup failed").tokens)
    and covers(template, pattern_of("backup succeeded").tokens))

  if escapes.plain_text("backup failed") returns _
      and escapes.plain_text("backup succeeded") returns _ {
    verdicts_set_lines_apart(template, "backup failed", "backup succeeded", 7, 13)
  }
}

// Takes in the term at this position, among its neighbors.
fn Scanner.read(edit self, near: [Term], at: Size, line: Str) {
  require at < near.size
  proved require @is_sound()
  claim @is_sound()
  claim every word: [u8] {
    if is_verdict(word) {
      @holds(word) == ((old self).holds(word) or near[at].text == word)
    }
  }

  term = near[at]
  var is_candidate = false, takes_no_unit = false
  if vocabulary.is_code(term.text) {
    is_before_unit = has_unit(near, at)
    is_candidate = @request.candidate is none
      and not is_before_unit
      and is_bare_status(near, at)
      and not @ends_with_id_label()
    takes_no_unit = is_before_unit and @outranks_unit(near, at) and @request.is_in(line)
    if (takes_no_unit or not is_before_unit) and @is_request_status(term.text) {
      @request.has_status_code = true
    }
  }

  @request.look_at(term)

  if term.text.size <= terms.max_term_bytes {
    @add(term, labels.is_key(near, at))
  } else {
    text = abridge.stand_in_for(term)
    @add(Term { text, is_spaced: term.is_spaced }, labels.is_key(near, at))
  }

  @takes_no_unit = takes_no_unit
  if is_candidate {
    @request.candidate = ("{term.text}", @pattern.tokens.size - 1)
    @duration_end = none  // No duration goes on past a bare number.
  }

  @abridge(recent_tokens)
}

fn Scanner.finish(take self) -> Pattern {
  proved require @is_sound()
  claim marks_verdicts(result.tokens)
  claim every word: [u8] {
    if is_verdict(word) { has_outcome(result.tokens, word) == (old self).holds(word) }
  }

  @abridger.trim(edit @pattern, 0)
  if @request.bare_status() is some((text, at)) {
    // The number is a blank by now, unless it has been abridged away.
    if at >= @pattern.tokens.size {
      @abridger.add_outcome(text)
    } else if @pattern.tokens[at].is_blank() {
      @pattern.tokens[at] = Token { kind: :outcome, text }
    }
  }

  @abridger.sum_up(edit @pattern)
  @pattern
}

fn Scanner.add(edit self, term: Term, is_key: Bool) {
  proved require @is_sound()
  claim @is_sound() and @pattern.tokens.size > 0
  claim @pattern.tokens.last() is some(last)
    and if is_verdict(term.text) {
      last.kind is :outcome and last.text == term.text
    } else {
      not is_verdict(last.text)
    }

  claim every at, token in old @pattern.tokens {
    if is_verdict(token.text) { @pattern.tokens.get(at) == some(token) }
  }

  claim every at in 0..@pattern.tokens.size - 1 {
    (old @pattern.tokens).get(at) == some(@pattern.tokens[at])
  }

  if term.is_mark() {
    token = mark_token(term.text)
    @context.pass_mark(token)
    return @pattern.push(token, term.is_spaced)
  }

  lower = term.text.lower_ascii()
  is_request_suffix = not term.is_spaced
    and @pattern.tokens.last()?.text is some(":" | "...")
    and @ends_with_request()
  is_unit = not is_key and not @takes_no_unit and @ends_with_number() and names_unit(lower)
  if is_unit {
    // With a unit, it wasn't a status code after all.
    @pattern.tokens[@pattern.tokens.size - 1] = Token { kind: :value, text: blank }
  } else {
    @pattern.push(@token_for(term, lower), term.is_spaced)
  }

  if is_unit and vocabulary.is_time_unit(lower) or is_duration(lower) { @end_duration() }
  @context.pass_word(term.text, lower, @pattern.tokens[@pattern.tokens.size - 1].kind, is_key)
  @is_request_suffix = is_request_suffix
}

fn Scanner.abridge(edit self, recent: Size) {
  size = @pattern.tokens.size
  @abridger.trim(edit @pattern, recent)
  if @pattern.tokens.size < size { @duration_end = none }
}

fn Scanner.ends_with_number(self) -> Bool {
  @pattern.tokens.last() is some(last)
    and last.kind is not :mark
    and last.text != "-"
    and @context.previous.trim_start_chars("-").trim_start_chars(number_bytes).is_empty()
}

// Makes one blank of a duration that has several parts, such as "1m 30s" or "1 hour and 5 minutes".
fn Scanner.end_duration(edit self) {
  if @duration_end is some(end) and end < @pattern.tokens.size {
    between = @pattern.tokens[end..@pattern.tokens.size - 1]
    if between.all(token => token.text == "," or token.text == "and") {
      @pattern.tokens.truncate(end)
      @pattern.drop_spaces_from(end)
    }
  }

  @duration_end = @pattern.tokens.size
}

// As in 30s. One such as 1234567d is far more likely to be a hex ID than a number of days.
fn is_duration(lower: Str) -> Bool {
  unit = lower.trim_start_chars(number_bytes)
  lower.get(0) is some(first)
    and first.is_digit()
    and vocabulary.is_time_unit(unit)
    and not (unit == "d" and lower.size >= min_hex_id_bytes and not lower.has('.'))
}

fn mark_token(text: Str) -> Token {
  if text.starts_with("/") or text == "::" { return Token { kind: :value, text: blank } }

  // Many logs write a dash for a value that's absent.
  Token { kind: if text == "-" { :word } else { :mark }, text }
}

fn Scanner.token_for(self, term: Term, lower: Str) -> Token {
  proved require lower == term.text.lower_ascii()
  claim if is_verdict(term.text) { result.kind is :outcome and result.text == term.text }
  claim if is_verdict(result.text) { result.text == term.text }

  // We can't tell what a wide symbol or phrase means, so it's safest to keep it.
  text = term.text
  if term.is_wide() { return Token { kind: :outcome, text } }

  if @is_status_code(text) or @is_result(text) { return Token { kind: :outcome, text } }
  if is_value(text, @context.label()) {
    var outcomes = vocabulary.inner_outcomes_in(lower)
    if not outcomes.is_empty() and is_all_id(lower, @context.label()) {
      outcomes.retain(word => not vocabulary.is_short_outcome(word))
    }

    return Token {
      kind: if outcomes.is_empty() { :value } else { :outcome },
      text: blank + outcomes.join("-"),
    }
  }

  is_host_name = text.has('-') and vocabulary.is_address_label(@context.label())
  is_name = is_host_name
    or (vocabulary.is_name_label(@context.label())
      and (@context.is_assigned or not vocabulary.is_action(lower)))
  is_id = vocabulary.is_jumbled(text) or (is_name and not vocabulary.ends_with_short_outcome(lower))

  is_outcome = vocabulary.is_outcome(lower, is_id)
    or vocabulary.is_negation(text)
    or (@context.is_assigned and vocabulary.is_outcome_label(@context.label()))
  Token { kind: if is_outcome { :outcome } else if is_name { :name } else { :word }, text }
}

// As in "exit code 1", "status=503" or "GET /cart 503".
fn Scanner.is_status_code(self, text: Str) -> Bool {
  if not vocabulary.is_code(text) { return false }
  (text.size == max_code_bytes and @ends_with_request())
    or vocabulary.is_code_label(@context.label())
}

// One mark, such as a quote, may have come since.
fn Scanner.ends_with_request(self) -> Bool {
  if @is_request_suffix {
    return @pattern.tokens.last_items(2).any(token => token.kind is :outcome)
  }

  @context.previous.starts_with("/")
    and @pattern.tokens.last_items(3).any(token => vocabulary.is_http_method(token.text))
}

// Whether a request line that has this status code needs no other.
fn Scanner.is_request_status(self, text: Str) -> Bool {
  @is_status_code(text) and text.to_int() is not none and @context.label() != vocabulary.exited_with
}

// Whether this number before a unit is a status code if its line has a request, as in
// `HTTP/1.1" 500 US`.
fn Scanner.outranks_unit(self, near: [Term], at: Size) -> Bool {
  require at < near.size

  text = near[at].text
  is_http_status(text)
    and (vocabulary.is_code_label(@context.label()) or @is_result(text))
    and near.get(at + 1) is some(unit)
    and without_final_escapes(unit.text) != "ms"
}

// As in `success=0` or `"status": "1006"`.
fn Scanner.is_result(self, text: Str) -> Bool {
  if not @context.is_assigned { return false }

  key = without_quote_escape(@context.previous)
  vocabulary.is_result(key, without_quote_escape(text))
    and (@context.is_labeled or not (is_path(key) or key.has('@')))
    and not @context.is_in_object
}

// As in `user`, `user:` or `"user" =`. A path such as /user is a blank by now, so it isn't one.
fn Scanner.ends_with_id_label(self) -> Bool {
  var end = @pattern.tokens.size
  if end > 1 and @pattern.tokens[end - 1].text is ":" | "=" {
    end -= if @pattern.tokens[end - 2].text is "\"" | "'" { 2 } else { 1 }
  }

  end > 0 and vocabulary.is_name_label(@pattern.tokens[end - 1].text.lower_ascii())
}

fn is_http_status(text: Str) -> Bool {
  text.size == max_code_bytes and text.to_int() is some(code) and HttpStatus.of(code) is not none
}

// Whether this term is a number from 100 to 599 that stands by itself.
fn is_bare_status(near: [Term], at: Size) -> Bool {
  require at < near.size

  term = near[at]
  if not is_http_status(term.text) { return false }
  if at > 0 and not term.is_spaced { return false }

  next = near.get(at + 1) else return true
  next.is_spaced
}

fn names_unit(lower: Str) -> Bool {
  claim if lower is "succeeded" | "failed" { not result }

  vocabulary.is_unit(without_final_escapes(lower))
}

fn has_unit(near: [Term], at: Size) -> Bool {
  next = near.get(at + 1) else return false
  names_unit(next.as_label()) and not labels.is_key(near, at + 1)
}

fn Request.look_at(edit self, term: Term) {
  // The path / has no letter in it.
  if term.is_mark() and not term.text.starts_with("/") { return }
  if @follows_method and is_path(term.text) { @is_found = true }
  @follows_method = vocabulary.is_http_method(term.text)
}

// A status may come before its request, so this looks ahead, though only once for a line.
fn Request.is_in(edit self, line: Str) -> Bool {
  if @is_in_line is none { @is_in_line = @is_found or has_request(line) }
  @is_in_line == true
}

fn has_request(line: Str) -> Bool {
  claim never panics
  claim terminates

  // This saves cutting most other lines twice.
  if not vocabulary.http_methods.any(method => line.contains(method)) { return false }

  var cutter = terms.Cutter.new(line), latest = List<Term>(), request = Request {}
  while not request.is_found {
    decreases line.size - cutter.at

    at = latest.size
    cutter.fill(edit latest, at + 1)
    request.look_at(latest.get(at) else return false)
    if at >= terms_behind { _ = latest.remove(0) }
  }

  true
}

fn Request.bare_status(self) -> (Text, Size)? {
  if @is_found and not @has_status_code { @candidate } else { none }
}

fn is_value(text: Str, label: Str) -> Bool {
  claim if is_verdict(text) { not result }

  if text.bytes.all(b => b.is_letter()) {
    return is_hex_id(text) or text == "localhost" or vocabulary.is_calendar_name(text)
  }

  text.bytes.any(b => b.is_digit()) or is_hex_id(text) or is_address(text, label)
}

// Whether a value has no word in it besides its ID or address. The "ok" of status=200_ok is such a
// word. So is that of \"ok\", which passes for a path only by its escape.
fn is_all_id(value: Str, label: Str) -> Bool {
  require value.size > 0

  if vocabulary.is_code_label(label) and value[0].is_digit() { return false }
  not value.has('\\') or is_value(without_final_escapes(value), label)
}

fn is_hex_id(text: Str) -> Bool {
  text.size >= min_hex_id_bytes and text.bytes.skip(0, hex_letters) == text.size
}
