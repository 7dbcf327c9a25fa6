// A pattern is a line's tokens, with blanks in place of the parts that change.

pub const blank = "___"

pub type Kind =
  | mark     // punctuation
  | outcome  // a word that says how something went, which is never blanked
  | word
  | value  // a blank for an ID, an address, a duration or another number

pub data Token { kind: Kind, text: Text }

// `spaces` has the positions of the tokens that follow a space. It's only for display, so that
// padding doesn't set lines apart.
pub data Pattern { tokens: List<Token> = [], spaces: List<Size> = [] }

// Blanks with only spaces between them, such as a date and a time, are shown as one.
pub fn Pattern.text(self) -> Text {
  var text = "", next_space = 0
  for at, token in @tokens {
    is_spaced = @spaces.get(next_space) == some(at)
    if is_spaced { next_space += 1 }
    if at > 0 and token.text == blank and @tokens[at - 1].text == blank { continue }
    if at > 0 and is_spaced { text.push(' ') }
    text.add(token.text)
  }

  text
}
