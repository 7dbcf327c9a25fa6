// Finds the row that each line belongs in, and merges rows that turn out to be one message.
import ./likeness
import ./pattern { Pattern, Token }
import ./rows { Attention, Id, Line, Rows }
import ./scan

// An ordinary word becomes a blank once this many different ones have been seen in its place.
const variants_for_guess = 4

// A pattern is compared with this many rows at most, so that a log of free text can't slow the
// monitor more and more.
const max_candidates = 100

pub type Catalog {
  pub readonly rows: Rows = Rows.new(),
  // Each template that a row has had.
  by_tokens: Map<List<Token>, Id> = Map(),
  // The rows to compare a pattern with. The one that was added or matched most recently is last.
  by_outline: Map<Text, List<Id>> = Map(),
}

pub fn Catalog.new() -> Catalog { Catalog {} }

// Counts the line, and returns its row.
pub fn Catalog.add(edit self, line: Line) -> Id {
  claim @rows.total == old @rows.total + 1

  scanned = scan.pattern_of(line.text)
  if @by_tokens.get(scanned.tokens) is some(id) {
    @rows.count_line(id, line, scanned.tokens)
    return @rows.current(id)
  }

  edit candidates = @by_outline.get_or_insert(pattern.outline(scanned.tokens), [])
  found = find_match(@rows, candidates, scanned.tokens)
  id = if found.rows is [first, ..] { first } else { @rows.add(scanned) }
  @rows.count_line(id, line, scanned.tokens)

  if found.fit is :unfamiliar and line.is_after_settling { @rows.set_attention(id, :lit) }
  if found.fit is not :covered {
    merge_matches(edit @rows, edit candidates, id, found)
    template = @rows.row(id).pattern.tokens

    // A row that had dropped out of the candidates may have this template already.
    twin = @by_tokens.get_or_insert(template, id)
    if @rows.current(twin) != @rows.current(id) { @rows.merge(twin, id) }
  }

  move_to_end(edit candidates, @rows.current(id))
  @rows.current(id)
}

pub fn Catalog.set_attention(edit self, id: Id, attention: Attention) {
  claim @rows.total == old @rows.total

  @rows.set_attention(id, attention)
}

// The rows that are the same message as some pattern.
type Match { rows: List<Id>, fit: Fit }

type Fit =
  | covered     // one row, whose template can stay as it is
  | alike       // one row, whose template needs another blank
  | unfamiliar  // no row, or several that match only by a guess that someone should see

fn find_match(rows: Rows, candidates: [Id], tokens: [Token]) -> Match {
  var alike: Id? = none, undecided = Map<List<Size>, List<Id>>()
  for id in reverse candidates {
    match likeness.compare(rows.row(id).pattern.tokens, tokens) {
      :unlike => {}
      :covered => return Match { rows: [id], fit: :covered }
      :alike => alike = alike else id
      :undecided(positions) => undecided.get_or_insert(positions, []).push(id)
    }
  }

  if alike is some(id) { return Match { rows: [id], fit: :alike } }
  for positions, group in undecided {
    if justifies_guess(rows, group, tokens, positions) {
      return Match { rows: group, fit: :unfamiliar }
    }
  }

  Match { rows: [], fit: :unfamiliar }
}

// Whether the pattern and this group of rows show that the words at these positions vary freely.
fn justifies_guess(rows: Rows, group: [Id], tokens: [Token], positions: [Size]) -> Bool {
  for at in positions {
    others = Set.of(group.map(id => rows.row(id).pattern.tokens[at]))
    if others.size + 1 < variants_for_guess { return false }
  }

  var template = copy tokens
  for id in group { pattern.widen(edit template, rows.row(id).pattern.tokens) }
  likeness.shares_most_words(template, template)
}

// Merges the matching rows into `id`. Its wider template may then match more.
fn merge_matches(edit rows: Rows, edit candidates: List<Id>, id: Id, take first: Match) {
  claim rows.total == old rows.total

  var found = first
  while not found.rows.is_empty() {
    for other in found.rows {
      if rows.current(other) != rows.current(id) { rows.merge(id, other) }
    }

    candidates.retain(candidate => not found.rows.has(candidate))
    found = find_match(rows, candidates, rows.row(id).pattern.tokens)
  }
}

fn move_to_end(edit candidates: List<Id>, id: Id) {
  if candidates.find(id) is some(at) { candidates.remove(at) }
  candidates.push(id)
  if candidates.size > max_candidates { candidates.remove(0) }
}
