// When two patterns are the same message. A wrong merge can hide an incident, while a missed one
// only costs a row, so these rules lean toward keeping patterns apart.
import ./pattern { Token, joined_kind, lines_up }
import ./vocabulary

// A template keeps at least this many words for each one that it has guessed to be a blank.
const words_per_guess = 2

pub type Likeness =
  | unlike
  | covered                // the template already stands for it
  | alike                  // they differ only in names, or where one has a blank
  | undecided(List<Size>)  // they also have different ordinary words, at these positions

pub fn compare(template: [Token], line: [Token]) -> Likeness {
  claim if result is not :unlike { lines_up(template, line) }

  if not shares_most_words(template, line) or not lines_up(template, line) { return :unlike }

  var open = List<Size>(), is_covered = true
  for at, token in line {
    known = template[at]
    if known == token { continue }
    kind = joined_kind(known, token)
    if kind != known.kind { is_covered = false }
    if kind is :value or known.is_blank() or token.is_blank() { continue }
    if is_action(known) or is_action(token) { return :unlike }
    open.push(at)
  }

  if is_covered { :covered } else if open.is_empty() { :alike } else { :undecided(open) }
}

fn is_action(token: Token) -> Bool { vocabulary.is_action(token.text.lower_ascii()) }

// Whether a template for both would still read as one message. Two guesses in a row would be a
// different phrase, as in "loading config" and "disk melting".
pub fn shares_most_words(a: [Token], b: [Token]) -> Bool {
  if a.size != b.size { return false }

  var words = 0, guesses = 0, follows_guess = false
  for at, token in a {
    kind = joined_kind(token, b[at])
    if kind is :guess and follows_guess { return false }
    follows_guess = kind is :guess
    match kind {
      :outcome | :word | :name => words += 1
      :guess => guesses += 1
      :mark | :value => {}
    }
  }

  words >= words_per_guess * guesses
}
