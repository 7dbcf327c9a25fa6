// A pattern is a line's tokens, with blanks in place of the parts that change.
import printf

pub const blank = "___"

// More than this of a template is too much to read, and slow to draw.
const max_shown_bytes = 2048

pub type Kind =
  | mark     // punctuation, which is never blanked
  | outcome  // a word that says how something went, which is never blanked
  | word
  | name   // a word in a place for an ID, such as after "user"
  | value  // a blank for an ID, an address, a duration or another number
  | guess  // a blank for ordinary words that were seen to vary

pub data Token { kind: Kind, text: Text } where kind is not :value | :guess or text == blank

pub fn Token.is_fixed(self) -> Bool { @kind is :mark | :outcome }

pub fn Token.is_blank(self) -> Bool { @kind is :value | :guess }

// The kind of token that stands for both.
pub fn joined_kind(a: Token, b: Token) -> Kind {
  if a == b { return a.kind }
  if a.kind is :name | :value and b.kind is :name | :value { :value } else { :guess }
}

// Whether the two differ only where there could be a blank.
pub fn lines_up(a: [Token], b: [Token]) -> Bool {
  a.size == b.size and every at in 0..a.size {
    a[at] == b[at] or (not a[at].is_fixed() and not b[at].is_fixed())
  }
}

// Whether filling in the template's blanks can give the line.
pub fn covers(template: [Token], line: [Token]) -> Bool {
  template.size == line.size and every at in 0..line.size {
    template[at] == line[at] or (template[at].is_blank() and not line[at].is_fixed())
  }
}

// Whether the template covers the line as it is. A blank for a value would have to become a guess
// to take a word.
pub spec fn stands_for(template: [Token], line: [Token]) -> Bool {
  template.size == line.size and every at in 0..line.size {
    template[at] == line[at]
      or (template[at].kind is :value and line[at].kind is :name)
      or (template[at].kind is :guess and not line[at].is_fixed())
  }
}

// **Outcomes stay apart.** Two lines under one template have the same outcomes in the same places.
pub proof fn shared_template_means_same_outcomes(template: [Token], a: [Token], b: [Token]) {
  require covers(template, a), covers(template, b)
  claim a.size == b.size
  claim every at in 0..a.size {
    if a[at].kind is :outcome or b[at].kind is :outcome { a[at] == b[at] }
  }
}

// Blanks the tokens of `template` that differ from `other`.
pub fn widen(edit template: [Token], other: [Token]) {
  proved require lines_up(template, other)
  claim covers(template, old template) and covers(template, other)
  claim stands_for(template, old template) and stands_for(template, other)
  claim if stands_for(old template, other) { template == old template }
  claim if stands_for(other, old template) { template == other }
  claim every at in 0..other.size {
    if (old template)[at] == other[at] { template[at] == other[at] }
  }

  for at, token in other {
    if template[at] != token {
      template[at] = Token { kind: joined_kind(template[at], token), text: blank }
    }
  }
}

// A key that's the same for any patterns that line up.
pub fn outline(tokens: [Token]) -> Text {
  var key = ""
  for token in tokens {
    if token.is_fixed() { key.add(token.text) }
    key.push(' ')
  }

  key
}

// `spaces` has the positions of the tokens that follow a space. It's only for display, so that
// padding doesn't set lines apart.
pub data Pattern { tokens: List<Token> = [], spaces: List<Size> = [] }

pub fn Pattern.push(edit self, take token: Token, is_spaced: Bool) {
  if is_spaced { @spaces.push(@tokens.size) }
  @tokens.push(token)
}

pub fn Pattern.drop_spaces_from(edit self, position: Size) {
  while @spaces.last() is some(at) and at >= position { @spaces.pop() }
}

// Blanks with only spaces between them, such as a date and a time, are shown as one.
pub fn Pattern.text(self) -> Text {
  var text = "", next_space = 0
  for at, token in @tokens {
    is_spaced = @spaces.get(next_space) == some(at)
    if is_spaced { next_space += 1 }
    if at > 0 and token.text == blank and @tokens[at - 1].text == blank { continue }
    if at > 0 and is_spaced { text.push(' ') }
    text.add(token.text)
    if text.size > max_shown_bytes { return "{text.first_bytes(max_shown_bytes)}…" }
  }

  text
}

// What the screen shows for this template, and so what a filter searches.
pub fn Pattern.drawn_text(self) -> Text {
  if @tokens.is_empty() { "(blank line)" } else { printf.replace_control_chars(@text()) }
}

// A verdict is one of the two outcomes that the spec says must never share a row. The proofs follow
// these through the scanner, and the other outcomes are only tested.
pub spec fn is_verdict(word: [u8]) -> Bool {
  word is "succeeded" | "Succeeded" | "SUCCEEDED" | "failed" | "Failed" | "FAILED"
}

pub spec fn has_outcome(tokens: [Token], word: [u8]) -> Bool {
  any token in tokens { token.kind is :outcome and token.text == word }
}

pub spec fn marks_verdicts(tokens: [Token]) -> Bool {
  every token in tokens {
    if is_verdict(token.text) { token.kind is :outcome }
  }
}
