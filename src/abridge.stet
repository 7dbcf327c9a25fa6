// Keeps a huge line's pattern small. It has the line's first tokens, and then only says which
// outcomes occur in the rest. That's counted in tokens and not in bytes, so that a longer ID or
// duration doesn't move the cut.
import siphash
import ./pattern { Pattern, Token, blank, has_outcome, is_verdict, marks_verdicts }
import ./terms { Term, max_term_bytes }
import ./vocabulary

// A line's start ends at whichever of these comes first. For most lines that's the count, so that
// even a longer name doesn't move it. Each token takes at least a byte of its line, so this many
// are enough for any line that has to be judged whole.
const max_start_tokens = terms.max_whole_line_bytes
const max_start_bytes = 512 * 1024

// This much of the end of a huge term is kept, since it may be a label or say "Exception".
const term_end_bytes = 32

const word_bytes = ascii_set_where(c => c.is_letter() or c.is_digit())

pub type Abridger {
  kept: Size = 0,                 // how many tokens are known to be in the start
  room: Size? = max_start_bytes,  // how many more bytes it may have, until it has ended
  // There can be millions of different outcomes in the rest, so only their hashes are kept. A Set
  // would take several times as much memory.
  hashes: List<u64> = [],
  distinct: Size = 0,  // how many there were when their repeats were last taken out
  // Verdicts are kept in full too, so that "failed" doesn't depend on a hash.
  verdicts: List<Text> = [],
}

// Whether this outcome is among the tokens, or has been taken out of them and kept in full.
pub spec fn Abridger.holds(self, tokens: [Token], word: [u8]) -> Bool {
  has_outcome(tokens, word) or @has_verdict(word)
}

pub spec fn Abridger.has_verdict(self, word: [u8]) -> Bool {
  any verdict in @verdicts { verdict == word }
}

pub fn Abridger.new() -> Abridger { Abridger {} }

// Takes out the tokens that come after the start, apart from the last `recent`.
pub fn Abridger.trim(edit self, edit pattern: Pattern, recent: Size) {
  // No verdict is lost or made up.
  claim every word: [u8] {
    if is_verdict(word) {
      @holds(pattern.tokens, word) == (old self).holds(old pattern.tokens, word)
    }
  }

  claim if marks_verdicts(old pattern.tokens) { marks_verdicts(pattern.tokens) }
  claim pattern.tokens.size < old pattern.tokens.size or pattern.tokens == old pattern.tokens
  claim if recent > 0 { pattern.tokens.last() == (old pattern.tokens).last() }

  // Joining the parts of a duration may have taken some tokens away.
  @kept = min(@kept, pattern.tokens.size)

  while pattern.tokens.size - @kept > recent {
    decreases pattern.tokens.size - @kept

    size = pattern.tokens[@kept].text.size
    if @kept < max_start_tokens and @room is some(room) and size <= room {
      (@kept, @room) = (@kept + 1, room - size)
    } else {
      @room = none
      token = pattern.tokens.remove(@kept)
      if token.kind is :outcome { @add_outcome(token.text) }
      pattern.drop_spaces_from(@kept)
    }
  }
}

pub fn Abridger.add_outcome(edit self, text: Str) {
  claim every word: [u8] {
    if is_verdict(word) {
      @has_verdict(word) == ((old self).has_verdict(word) or text == word)
    }
  }

  @hashes.push(hash(text))
  if @hashes.size > 2 * @distinct { @drop_repeats() }

  lower = text.lower_ascii()
  if lower is "failed" | "succeeded" {
    @verdicts.push_unique("{text}")
  } else if lower.contains("failed") {
    // A line that says "failed" inside a term, as job-42-failed does, mustn't join one that doesn't
    // either, even if their checksums collide. There can be any number of such terms, so one token
    // stands for them all.
    @verdicts.push_unique("{blank}failed")
  }
}

fn Abridger.drop_repeats(edit self) {
  @hashes.sort()
  @hashes.dedup()
  @distinct = @hashes.size
}

// Ends the pattern with tokens that stand for the outcomes in the rest, in whatever order they
// came.
pub fn Abridger.sum_up(edit self, edit pattern: Pattern) {
  claim every word: [u8] {
    if is_verdict(word) {
      has_outcome(pattern.tokens, word) == (old self).holds(old pattern.tokens, word)
    }
  }

  claim if marks_verdicts(old pattern.tokens) { marks_verdicts(pattern.tokens) }

  @verdicts.sort()
  for text in @verdicts { pattern.push(Token { kind: :outcome, text }, true) }
  if @hashes.is_empty() { return }

  @drop_repeats()
  var sum = u64(0)
  for one in @hashes { sum = sum +% one }
  pattern.push(Token { kind: :outcome, text: "…{sum.hex(16)}" }, true)
}

// What to scan in place of a huge term: its start, the inner outcomes that are anywhere in it,
// and its end.
pub fn stand_in_for(term: Term) -> Text {
  require term.text.size > max_term_bytes
  claim result.size > terms.max_whole_line_bytes

  start = term.text.first_bytes(max_term_bytes)

  // All of a wide term is one outcome.
  if term.is_wide() { return "{start}…{hash(term.text).hex(16)}" }

  var outcomes = Set<Text>(), rest = term.text
  while rest.find_in(word_bytes) is some(at) {
    end = rest.bytes.skip(at, word_bytes)
    part = rest[at..end].lower_ascii()
    for outcome in vocabulary.inner_outcomes_in(part) { outcomes.add(outcome) }
    rest = rest[end..]
  }

  "{start}-{outcomes.keys().sorted().join("-")}-{term.text.last_bytes(term_end_bytes)}"
}

// The key isn't a secret, since whoever writes the log can already choose a line's row.
fn hash(text: Str) -> u64 { siphash.siphash([0; 16], text) }
