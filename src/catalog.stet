// Finds the row that each line belongs in, and merges rows that turn out to be one message.
import ./likeness { has_no_new_word, is_same_message }
import ./pattern { Pattern, Token, covers, lines_up, stands_for }
import ./rows {
  Attention, Id, Line, Rows, changes_only_twice, continues_twice, one_row_has_the_new_lines,
}
import ./scan
import ./surge { Tests }

// An ordinary word becomes a blank once this many different ones have been seen in its place.
const variants_for_guess = 4

// A pattern is compared with this many rows at most, so that a log of free text can't slow the
// monitor more and more.
const max_candidates = 100

pub type Catalog {
  pub readonly rows: Rows = Rows.new(),
  // Each template that a row has had.
  by_tokens: Map<List<Token>, Id> = Map(),
  // The rows to compare a pattern with. The one that was added or matched most recently is last.
  by_outline: Map<Text, List<Id>> = Map(),
}
  claim indexes(@by_tokens, @rows) and has_every_template(@by_tokens, @rows)
  claim every _, candidates in @by_outline { are_rows(candidates, @rows) }

// Each entry leads to a row whose template stands for its key.
spec fn indexes(by_tokens: Map<List<Token>, Id>, rows: Rows) -> Bool {
  every tokens, id in by_tokens {
    id < rows.id_count() and stands_for(rows.template(id), tokens)
  }
}

spec fn has_every_template(by_tokens: Map<List<Token>, Id>, rows: Rows) -> Bool {
  every id in 0..rows.id_count() { by_tokens.has(rows.template(id)) }
}

spec fn are_rows(ids: [Id], rows: Rows) -> Bool {
  every id in ids { id < rows.id_count() }
}

spec fn are_among(ids: [Id], candidates: [Id]) -> Bool {
  every id in ids { candidates.has(id) }
}

spec fn all_line_up(ids: [Id], rows: Rows, tokens: [Token]) -> Bool {
  every id in ids { id < rows.id_count() and lines_up(rows.template(id), tokens) }
}

spec fn any_is_same_message(ids: [Id], rows: Rows, tokens: [Token]) -> Bool {
  any id in ids { is_same_message(rows.template(id), tokens) }
}

// Whether a row has had this very pattern, or one of the latest with this outline is the same
// message.
pub spec fn Catalog.knows(self, tokens: [Token], outline: Text) -> Bool {
  @by_tokens.has(tokens)
    or (@by_outline.get(outline) is some(latest) and any_is_same_message(latest, @rows, tokens))
}

pub fn Catalog.new() -> Catalog { Catalog {} }

// Counts the line, and returns its row.
pub fn Catalog.add(edit self, line: Line) -> Id {
  claim @rows.total == old @rows.total + 1

  // **Counted in its own row,** which has one more line than the rows that it was made from. No
  // other row changes.
  claim result < @rows.id_count() and @rows.changes_only(result, old @rows)
  claim @rows.count(result) == @rows.inherited(result, old @rows) + 1 by {
    one_row_has_the_new_lines(@rows, result, old @rows)
  }

  // The row's template covers the line, and no later line will change that or put a light out.
  spec tokens = scan.pattern_of(line.bytes).tokens
  claim covers(@rows.template(result), tokens)
  claim @rows.continues(old @rows)

  // **Lights up** if it's unfamiliar and settling in is over. Otherwise a dark row stays dark.
  claim @rows.is_new(result)
    == (@rows.inherits(result, :new, old @rows)
      or (line.is_after_settling and not (old self).knows(tokens, pattern.outline(tokens))))

  // This is how a frozen view can tell a light that it doesn't show.
  claim @rows.dates_new_lights(old @rows)

  // However long ago it was seen, a line whose pattern is a row's template lights nothing.
  claim if any id in 0..(old @rows).id_count() { (old @rows).template(id) == tokens } {
    @rows.has_no_new_light(old @rows)
  }

  // Whatever the indexes hold, a line that has a word that's new to every row can't stay dark, and
  // nor can a new row.
  claim if line.is_after_settling and not @rows.is_new(result) {
    @rows.id_count() == (old @rows).id_count()
      and any id in 0..@rows.id_count() { has_no_new_word((old @rows).template(id), tokens) }
  }

  scanned = scan.pattern_of(line.bytes)
  id = @by_tokens.get(scanned.tokens) else return @add_by_likeness(line, scanned)
  @rows.count_line(id, line, scanned.tokens)
  id
}

fn Catalog.add_by_likeness(edit self, line: Line, scanned: Pattern) -> Id {
  proved require not @by_tokens.has(scanned.tokens)
  claim @rows.total == old @rows.total + 1
  claim covers(@rows.template(result), scanned.tokens) and @rows.continues(old @rows)
  spec is_known = (old self).knows(scanned.tokens, pattern.outline(scanned.tokens))
  claim @rows.is_new(result)
    == (@rows.inherits(result, :new, old @rows) or (line.is_after_settling and not is_known))
  claim if is_known { @rows.id_count() == (old @rows).id_count() }
  claim if line.is_after_settling and not is_known { @rows.new_at(result) >= @rows.total }
  claim result < @rows.id_count() and @rows.changes_only(result, old @rows)

  edit candidates = @by_outline.get_or_insert(pattern.outline(scanned.tokens), [])
  found = find_match(@rows, candidates, scanned.tokens)
  id = count_in_match(edit @rows, found, line, scanned)
  spec counted = @rows
  if found.fit is not :covered {
    merge_matches(edit @rows, edit candidates, id, found)
    spec merged = @rows
    merge_with_twin(edit @rows, edit @by_tokens, id)
    proof continues_twice(counted, merged, @rows)
    proof changes_only_twice(old @rows, counted, merged, id)
    proof changes_only_twice(old @rows, merged, @rows, id)
  }

  move_to_end(edit candidates, @rows.current(id))
  id
}

// Counts the line in the first row that it matched, or in a new one.
fn count_in_match(edit rows: Rows, found: Match, line: Line, scanned: Pattern) -> Id {
  proved require all_line_up(found.rows, rows, scanned.tokens)
  claim rows.total == old rows.total + 1 and result < rows.id_count()
  claim covers(rows.template(result), scanned.tokens) and rows.continues(old rows)
  claim rows.changes_only(result, old rows)
  claim if found.rows is [first, ..] and stands_for((old rows).template(first), scanned.tokens) {
    rows.template(result) == (old rows).template(first)
  }

  claim if not found.rows.is_empty() { rows.id_count() == (old rows).id_count() }
  claim rows.is_new(result)
    == (rows.inherits(result, :new, old rows)
      or (found.fit is :unfamiliar and line.is_after_settling))
  claim if found.fit is :unfamiliar and line.is_after_settling { rows.new_at(result) == rows.total }

  id = if found.rows is [first, ..] { first } else { rows.add(scanned) }
  spec added = rows
  rows.count_line(id, line, scanned.tokens)
  spec counted = rows
  if found.fit is :unfamiliar and line.is_after_settling { rows.light_up(id) }
  proof continues_twice(old rows, added, counted)
  id
}

// A row that had dropped out of the candidates may have this row's template already.
fn merge_with_twin(edit rows: Rows, edit by_tokens: Map<List<Token>, Id>, id: Id) {
  proved require id < rows.id_count() and indexes(by_tokens, rows)
  proved require every other in 0..rows.id_count() {
    rows.home(other) == rows.home(id) or by_tokens.has(rows.template(other))
  }

  claim rows.only_merges_into(id, old rows)
  claim indexes(by_tokens, rows) and has_every_template(by_tokens, rows)

  twin = by_tokens.get_or_insert(rows.row(id).pattern.tokens, id)
  if rows.current(twin) != rows.current(id) { rows.merge(twin, id) }
}

pub fn Catalog.test_for_surges(edit self, tests: Tests) {
  proved require @rows.tested_until < tests.first and @rows.tested_until <= tests.last
  claim @rows.only_adds_surges(old @rows) and @rows.tested_until == tests.last
  claim identical(self, Catalog { ..old self, rows: @rows })

  @rows.test_for_surges(tests)
}

pub fn Catalog.set_attention(edit self, ids: [Id], attention: Attention) {
  proved require every id in ids { id < @rows.id_count() }
  claim @rows.sets_attention(ids, attention, old @rows)

  @rows.set_attention(ids, attention)
}

pub fn Catalog.set_due_attention(edit self, ids: [Id], shown: Rows) {
  proved require shown.id_count() <= @rows.id_count() and every id in ids { id < @rows.id_count() }
  claim @rows.sets_due_attention(ids, shown, old @rows)

  @rows.set_due_attention(ids, shown)
}

// The rows that are the same message as some pattern.
type Match { rows: List<Id>, fit: Fit }

type Fit =
  | covered     // one row, whose template can stay as it is
  | alike       // one row, whose template needs another blank
  | unfamiliar  // no row, or several that match only by a guess that someone should see

fn find_match(rows: Rows, candidates: [Id], tokens: [Token]) -> Match {
  proved require are_rows(candidates, rows)
  claim all_line_up(result.rows, rows, tokens)
  claim (result.fit is not :unfamiliar) == any_is_same_message(candidates, rows, tokens)
  claim are_among(result.rows, candidates)
  claim result.fit is :unfamiliar or result.rows.size == 1
  claim if result.fit is :covered { stands_for(rows.template(result.rows[0]), tokens) }

  var alike: Id? = none, undecided = Map<List<Size>, List<Id>>()
  for at, id in reverse candidates {
    invariant (alike is not none) == any done in at..candidates.size {
      is_same_message(rows.template(candidates[done]), tokens)
    }

    invariant if alike is some(other) {
      all_line_up([other], rows, tokens) and candidates.has(other)
    }

    invariant every positions, group in undecided {
      all_line_up(group, rows, tokens)
        and are_among(group, candidates)
        and every position in positions { position < tokens.size }
    }

    match likeness.compare(rows.row(id).pattern.tokens, tokens) {
      :unlike => {}
      :covered => return Match { rows: [id], fit: :covered }
      :alike => alike = alike else id
      :undecided(positions) => undecided.get_or_insert(positions, []).push(id)
    }
  }

  if alike is some(id) { return Match { rows: [id], fit: :alike } }
  for positions, group in undecided {
    if justifies_guess(rows, group, tokens, positions) {
      return Match { rows: group, fit: :unfamiliar }
    }
  }

  Match { rows: [], fit: :unfamiliar }
}

// Whether the pattern and this group of rows show that the words at these positions vary freely.
fn justifies_guess(rows: Rows, group: [Id], tokens: [Token], positions: [Size]) -> Bool {
  proved require all_line_up(group, rows, tokens) and every at in positions { at < tokens.size }

  for at in positions {
    others = Set.of(group.map(id => rows.row(id).pattern.tokens[at]))
    if others.size + 1 < variants_for_guess { return false }
  }

  var template = copy tokens
  for id in group { pattern.widen(edit template, rows.row(id).pattern.tokens) }

  likeness.shares_most_words(template, template)
}

// Merges the matching rows into `id`. Its wider template may then match more.
fn merge_matches(edit rows: Rows, edit candidates: List<Id>, id: Id, take first: Match) {
  proved require id < rows.id_count() and are_rows(candidates, rows)
  proved require all_line_up(first.rows, rows, rows.template(id))
    and are_among(first.rows, candidates)
  claim rows.only_merges_into(id, old rows) and are_rows(candidates, rows)

  var found = first
  while not found.rows.is_empty() {
    decreases candidates.size
    invariant rows.only_merges_into(id, old rows) and are_rows(candidates, rows)
    invariant all_line_up(found.rows, rows, rows.template(id)) and are_among(found.rows, candidates)

    for other in found.rows {
      invariant rows.only_merges_into(id, old rows)
      invariant all_line_up(found.rows, rows, rows.template(id))

      if rows.current(other) != rows.current(id) { rows.merge(id, other) }
    }

    spec before = candidates
    prove before.has(found.rows[0])
    candidates.retain(candidate => not found.rows.has(candidate))
    prove candidates.size < before.size
    found = find_match(rows, candidates, rows.row(id).pattern.tokens)
  }
}

fn move_to_end(edit candidates: List<Id>, id: Id) {
  claim every candidate in candidates { candidate == id or (old candidates).has(candidate) }

  if candidates.find(id) is some(at) { candidates.remove(at) }
  candidates.push(id)
  if candidates.size > max_candidates { candidates.remove(0) }
}
