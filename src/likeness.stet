// When two patterns are the same message. A wrong merge can hide an incident, while a missed one
// only costs a row, so these rules lean toward keeping patterns apart.
import ./pattern { Token, joined_kind, lines_up, stands_for }
import ./vocabulary

// A template keeps at least this many words for each one that it has guessed to be a blank.
const words_per_guess = 2

pub type Likeness =
  | unlike
  | covered                // the template already stands for it
  | alike                  // they differ only in names, or where one has a blank
  | undecided(List<Size>)  // they also have different ordinary words, at these positions

// Whether the two differ only in names, or where one of them has a blank.
pub spec fn has_no_new_word(template: [Token], line: [Token]) -> Bool {
  template.size == line.size and every at in 0..line.size { is_no_news(template[at], line[at]) }
}

spec fn is_no_news(a: Token, b: Token) -> Bool {
  a == b
    or (a.kind is :name and b.kind is :name)
    or (a.is_blank() and not b.is_fixed())
    or (b.is_blank() and not a.is_fixed())
}

pub spec fn is_same_message(template: [Token], line: [Token]) -> Bool {
  has_no_new_word(template, line) and is_mostly_shared(template, line)
}

// A template for both would have two words for each guess, and no two guesses in a row.
spec fn is_mostly_shared(a: [Token], b: [Token]) -> Bool {
  a.size == b.size and spare_words(a, b, a.size) >= 0 and every at in 1..a.size {
    joined_kind(a[at - 1], b[at - 1]) is not :guess or joined_kind(a[at], b[at]) is not :guess
  }
}

spec fn spare_words(a: [Token], b: [Token], end: Int) -> Int {
  if not 0 < end <= min(a.size, b.size) { return 0 }
  spare_words(a, b, end - 1) + match joined_kind(a[end - 1], b[end - 1]) {
    :outcome | :word | :name => 1
    :guess => -2
    :mark | :value => 0
  }
}

pub fn compare(template: [Token], line: [Token]) -> Likeness {
  claim if result is not :unlike { lines_up(template, line) }
  claim (result is :covered | :alike) == is_same_message(template, line)
  claim if result is :covered { stands_for(template, line) }
  claim if result is :undecided(positions) {
    every at in positions { at < line.size }
  }

  if not shares_most_words(template, line) or not lines_up(template, line) { return :unlike }

  var open = List<Size>(), is_covered = true
  for at, token in line {
    invariant open.is_empty() == every done in 0..at { is_no_news(template[done], line[done]) }
    invariant if is_covered { open.is_empty() and stands_for(template[..at], line[..at]) }

    known = template[at]
    if known == token { continue }
    kind = joined_kind(known, token)
    if kind != known.kind { is_covered = false }
    if kind is :value or known.is_blank() or token.is_blank() { continue }
    if is_action(known) or is_action(token) { return :unlike }
    open.push(at)
  }

  if is_covered { :covered } else if open.is_empty() { :alike } else { :undecided(open) }
}

fn is_action(token: Token) -> Bool { vocabulary.is_action(token.text.lower_ascii()) }

// Whether a template for both would still read as one message. Two guesses in a row would be a
// different phrase, as in "loading config" and "disk melting".
pub fn shares_most_words(a: [Token], b: [Token]) -> Bool {
  claim result == is_mostly_shared(a, b)

  if a.size != b.size { return false }

  var words = 0, guesses = 0, follows_guess = false
  for at, token in a {
    invariant words - words_per_guess * guesses == spare_words(a, b, at)
    invariant follows_guess == (at > 0 and joined_kind(a[at - 1], b[at - 1]) is :guess)
    invariant every done in 1..at {
      joined_kind(a[done - 1], b[done - 1]) is not :guess
        or joined_kind(a[done], b[done]) is not :guess
    }

    kind = joined_kind(token, b[at])
    if kind is :guess and follows_guess { return false }
    follows_guess = kind is :guess
    match kind {
      :outcome | :word | :name => words += 1
      :guess => guesses += 1
      :mark | :value => {}
    }
  }

  words >= words_per_guess * guesses
}
