// Turns one line into a pattern, by blanking what's plainly an ID, an address or a duration, and
// marking the words that say how something went.
import ./abridge { Abridger }
import ./addresses { is_address }
import ./escapes { without_final_escapes }
import ./labels { Context }
import ./pattern { Pattern, Token, blank, covers, has_outcome, is_verdict, marks_verdicts }
import ./status { Place }
import ./terms { Term, terms_ahead, terms_behind }
import ./units
import ./vocabulary { min_hex_id_bytes }

const hex_letters = ascii_set("abcdefABCDEF-")

// The scanner looks back at its latest tokens, and may change them, so these aren't abridged yet.
const recent_tokens = 8

type Scanner {
  pattern: Pattern = Pattern {},
  abridger: Abridger = Abridger.new(),
  context: Context = Context.new(),
  status: status.Finder = status.Finder.new(),
  expects_unit: Bool = false,  // whether the next term is a unit, and so a part of the last blank
  duration_end: Size? = none,  // how many tokens there were after the last duration
}

// A verdict is an outcome. It can't be taken for the number before a unit, now or when a duration
// is cut back.
spec fn Scanner.is_sound(self) -> Bool {
  marks_verdicts(@pattern.tokens)
    and (if @expects_unit {
      @pattern.tokens.last() is some(last) and not is_verdict(last.text)
    })
    and if @duration_end is some(end) {
      0 < end <= @pattern.tokens.size and not is_verdict(@pattern.tokens[end - 1].text)
    }
}

// Nor can it be taken for the unit.
spec fn Scanner.is_ready_for(self, near: [Term], at: Int) -> Bool {
  @is_sound() and if @expects_unit { near.get(at) is some(unit) and not is_verdict(unit.text) }
}

spec fn Scanner.holds(self, word: [u8]) -> Bool { @abridger.holds(@pattern.tokens, word) }

pub fn pattern_of(line: [u8]) -> Pattern {
  claim never panics
  claim terminates
  claim escapes.plain_text(line) returns _  // A proof about this call can then speak of that one.

  // **Outcomes stay apart.** A verdict among the line's words is kept as an outcome, and none is
  // made up.
  spec bytes = escapes.plain_text(line).bytes
  claim every start: Int, end: Int {
    if terms.is_word_at(bytes, start, end) and is_verdict(bytes[start..end]) {
      has_outcome(result.tokens, bytes[start..end])
    }
  }

  claim every token in result.tokens {
    if is_verdict(token.text) { bytes.contains(token.text) }
  }

  plain = escapes.plain_text(line)
  var cutter = terms.Cutter.new(plain), scanner = Scanner {}

  // The next term to scan is near[at].
  var near = List<Term>(), at = 0
  near.reserve(terms_behind + 1 + terms_ahead)
  loop {
    invariant cutter.line == plain and 0 <= at <= near.size and scanner.is_ready_for(near, at)
    invariant every start: Int, end: Int {
      if start < cutter.at
          and terms.is_word_at(bytes, start, end)
          and is_verdict(bytes[start..end]) {
        scanner.holds(bytes[start..end]) or terms.has_term(near, at, bytes[start..end])
      }
    }

    invariant every term in near { bytes.contains(term.text) }
    invariant every word: [u8] {
      if is_verdict(word) and scanner.holds(word) { bytes.contains(word) }
    }

    decreases plain.size - cutter.at + near.size - at

    cutter.fill(edit near, at + 1 + terms_ahead)
    if at == near.size { return scanner.finish() }
    scanner.read(near, at, plain)
    if at < terms_behind { at += 1 } else { _ = near.remove(0) }
  }
}

// **Outcomes stay apart.** If one line has the word "failed" or "succeeded" and another hasn't, no
// template covers both, whatever else they say.
pub proof fn verdicts_set_lines_apart(template: [Token], a: [u8], b: [u8], start: Int, end: Int) {
  spec plain = escapes.plain_text(a)

  require terms.is_word_at(plain, start, end), is_verdict(plain.bytes[start..end])
  require not escapes.plain_text(b).bytes.contains(plain.bytes[start..end])

  claim not (covers(template, pattern_of(a).tokens) and covers(template, pattern_of(b).tokens))
}

// The spec's own example, which also shows that the rule above can apply.
pub proof fn backup_lines_stay_apart(template: [Token]) {
  claim not (covers(template, pattern_of("backup failed").tokens)
    and covers(template, pattern_of("backup succeeded").tokens))

  if escapes.plain_text("backup failed") returns _
      and escapes.plain_text("backup succeeded") returns _ {
    verdicts_set_lines_apart(template, "backup failed", "backup succeeded", 7, 13)
  }
}

// Takes in the term at this position, among its neighbors.
fn Scanner.read(edit self, near: [Term], at: Size, line: Str) {
  require at < near.size
  proved require @is_ready_for(near, at)
  claim @is_ready_for(near, at + 1)
  claim every word: [u8] {
    if is_verdict(word) {
      @holds(word) == ((old self).holds(word) or near[at].text == word)
    }
  }

  term = near[at]
  @status.look_for_request(term)
  if term.text.size <= terms.max_term_bytes {
    @add(term, near, at, line)
  } else {
    text = abridge.stand_in_for(term)
    @add(Term { text, is_spaced: term.is_spaced }, near, at, line)
  }

  @abridge(recent_tokens)
}

fn Scanner.finish(take self) -> Pattern {
  proved require @is_sound()
  claim marks_verdicts(result.tokens)
  claim every word: [u8] {
    if is_verdict(word) { has_outcome(result.tokens, word) == (old self).holds(word) }
  }

  @abridger.trim(edit @pattern, 0)
  if @status.bare_status() is some((text, at)) {
    // The number is a blank by now, unless it has been abridged away.
    if at >= @pattern.tokens.size {
      @abridger.add_outcome(text)
    } else if @pattern.tokens[at].is_blank() {
      @pattern.tokens[at] = Token { kind: :outcome, text }
    }
  }

  @abridger.sum_up(edit @pattern)
  @pattern
}

// `term` is near[at], or its stand-in.
fn Scanner.add(edit self, term: Term, near: [Term], at: Size, line: Str) {
  require at < near.size
  proved require @is_sound() and not (@expects_unit and is_verdict(term.text))
  claim @is_ready_for(near, at + 1) and @pattern.tokens.size > 0
  claim @pattern.tokens.last() is some(last)
    and if is_verdict(term.text) {
      last.kind is :outcome and last.text == term.text
    } else {
      not is_verdict(last.text)
    }

  claim every earlier, token in old @pattern.tokens {
    if is_verdict(token.text) { @pattern.tokens.get(earlier) == some(token) }
  }

  claim every earlier in 0..@pattern.tokens.size - 1 {
    (old @pattern.tokens).get(earlier) == some(@pattern.tokens[earlier])
  }

  if term.is_mark() { @add_mark(term, near, at) } else { @add_word(term, near, at, line) }
}

fn Scanner.add_mark(edit self, term: Term, near: [Term], at: Size) {
  token = mark_token(term.text)

  // A mark that's a blank takes a unit on behalf of the number before it, as in 120 / s.
  @expects_unit = token.is_blank()
    and near.get(at + 1) is some(next)
    and units.can_join(@context.previous, next)
    and units.is_next(near, at)
  @context.pass_mark(token)
  @pattern.push(token, term.is_spaced)
}

fn Scanner.add_word(edit self, term: Term, near: [Term], at: Size, line: Str) {
  require at < near.size

  lower = term.text.lower_ascii()
  place = Place { text: term.text, near, at, context: @context, tokens: @pattern.tokens, line }
  reading = @status.read(place)
  is_unit = replace(edit @expects_unit, reading is :quantity)
  if not is_unit {
    token = match reading {
      :status => Token { kind: :outcome, text: term.text }
      :quantity => Token { kind: :value, text: blank }
      :other => token_for(term, lower, @context)
    }

    @pattern.push(token, term.is_spaced)
  }

  if is_unit and vocabulary.is_time_unit(lower) or units.is_duration(lower) { @end_duration() }
  kind = @pattern.tokens[@pattern.tokens.size - 1].kind
  @context.pass_word(term.text, lower, kind, labels.is_key(near, at))
}

fn Scanner.abridge(edit self, recent: Size) {
  size = @pattern.tokens.size
  @abridger.trim(edit @pattern, recent)
  if @pattern.tokens.size < size { @duration_end = none }
}

// Makes one blank of a duration that has several parts, such as "1m 30s" or "1 hour and 5 minutes".
fn Scanner.end_duration(edit self) {
  if @duration_end is some(end) and end < @pattern.tokens.size {
    between = @pattern.tokens[end..@pattern.tokens.size - 1]
    if between.all(token => token.text == "," or token.text == "and") {
      @pattern.tokens.truncate(end)
      @pattern.drop_spaces_from(end)
    }
  }

  @duration_end = @pattern.tokens.size
}

fn mark_token(text: Str) -> Token {
  if text.starts_with("/") or text == "::" { return Token { kind: :value, text: blank } }

  // Many logs write a dash for a value that's absent.
  Token { kind: if text == "-" { :word } else { :mark }, text }
}

fn token_for(term: Term, lower: Str, context: Context) -> Token {
  proved require lower == term.text.lower_ascii()
  claim if is_verdict(term.text) { result.kind is :outcome and result.text == term.text }
  claim if is_verdict(result.text) { result.text == term.text }

  // We can't tell what a wide symbol or phrase means, so it's safest to keep it.
  text = term.text
  if term.is_wide() { return Token { kind: :outcome, text } }

  label = context.label()
  if is_value(text, label) {
    var outcomes = vocabulary.inner_outcomes_in(lower)
    if not outcomes.is_empty() and is_all_id(lower, label) {
      outcomes.retain(word => not vocabulary.is_short_outcome(word))
    }

    return Token {
      kind: if outcomes.is_empty() { :value } else { :outcome },
      text: blank + outcomes.join("-"),
    }
  }

  is_host_name = text.has('-') and vocabulary.is_address_label(label)
  is_name = is_host_name
    or (vocabulary.is_name_label(label)
      and (context.is_assigned or not vocabulary.is_action(lower)))
  is_id = vocabulary.is_jumbled(text) or (is_name and not vocabulary.ends_with_short_outcome(lower))

  is_outcome = vocabulary.is_outcome(lower, is_id)
    or vocabulary.is_negation(text)
    or (context.is_assigned and vocabulary.is_outcome_label(label))
  Token { kind: if is_outcome { :outcome } else if is_name { :name } else { :word }, text }
}

fn is_value(text: Str, label: Str) -> Bool {
  claim if is_verdict(text) { not result }

  if text.bytes.all(b => b.is_letter()) {
    return is_hex_id(text) or text == "localhost" or vocabulary.is_calendar_name(text)
  }

  text.bytes.any(b => b.is_digit()) or is_hex_id(text) or is_address(text, label)
}

// Whether a value has no word in it besides its ID or address. The "ok" of status=200_ok is such a
// word. So is that of \"ok\", which passes for a path only by its escape.
fn is_all_id(value: Str, label: Str) -> Bool {
  require value.size > 0

  if vocabulary.is_code_label(label) and value[0].is_digit() { return false }
  not value.has('\\') or is_value(without_final_escapes(value), label)
}

fn is_hex_id(text: Str) -> Bool {
  text.size >= min_hex_id_bytes and text.bytes.skip(0, hex_letters) == text.size
}
