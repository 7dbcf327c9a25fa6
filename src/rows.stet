// The templates and their counts. The catalog decides where a line goes, and this module keeps the
// books. The terms that its claims use are in rows/specs.stet.
part rows/specs, rows/lemmas

import ./activity { Activity }
import ./pattern { Pattern, Token, covers, lines_up, stands_for }
import ./samples { Samples }
import ./surge { Surge, Tests, began_at }

// A row's place in the order that rows were added. It stays valid for good, and after a merge it
// stands for the merged row.
pub type Id = Size

pub data Line {
  bytes: [u8],
  second: Size? = none,  // when it arrived, unless it was in the file before the watch began
  is_after_settling: Bool = false,
}

// A row that's lit for both reasons is :new, since one acknowledgment clears both.
pub table Attention | urgency: Int | is_lit: Bool {
  muted             | 0            | false
  familiar          | 1            | false
  surge             | 2            | true
  new               | 3            | true
}

pub type Row {
  pub readonly pattern: Pattern,
  pub readonly count: Size = 0,
  pub readonly attention: Attention = :familiar,
  new_at: Size = 0,        // how many lines had been counted when it last lit up as NEW
  surge_lit_at: Size = 0,  // how far the tests had got when a surge last lit it
  pub readonly activity: Activity = Activity.new(),
  pub readonly samples: Samples = Samples.new(),
  pub readonly latest_surge: Surge? = none,
}

fn Row.absorb(edit self, take other: Row) {
  proved require lines_up(@pattern.tokens, other.pattern.tokens)
  proved require @count + other.count <= Size.largest()
  claim @count == old @count + other.count and @new_at == max(old @new_at, other.new_at)

  // **Stays lit.** A merge never puts a light out.
  claim (@attention is :new) == (old @attention is :new or other.attention is :new)
  claim @attention.is_lit == ((old @attention).is_lit or other.attention.is_lit)
  claim @surge_lit_at == max(old @surge_lit_at, other.surge_lit_at)
  claim began_at(@latest_surge) == max(began_at(old @latest_surge), began_at(other.latest_surge))

  // A merge never mutes lines that weren't muted.
  claim (@attention is :muted) == (old @attention is :muted and other.attention is :muted)
  claim stands_for(@pattern.tokens, old @pattern.tokens)
    and stands_for(@pattern.tokens, other.pattern.tokens)
  claim if stands_for(old @pattern.tokens, other.pattern.tokens) {
    @pattern.tokens == old @pattern.tokens
  }

  claim if stands_for(other.pattern.tokens, old @pattern.tokens) {
    @pattern.tokens == other.pattern.tokens
  }

  pattern.widen(edit @pattern.tokens, other.pattern.tokens)
  @count += other.count
  if other.attention.urgency > @attention.urgency { @attention = other.attention }
  @new_at = max(@new_at, other.new_at)
  @surge_lit_at = max(@surge_lit_at, other.surge_lit_at)
  @activity.absorb(take other.activity)
  @samples.absorb(take other.samples)
  @latest_surge = surge.merged(@latest_surge, other.latest_surge)
}

fn Row.test_for_surge(edit self, tests: Tests) {
  has_begun = tests.run(edit @latest_surge, @activity, @samples)
  if not has_begun or @attention is :muted { return }
  @surge_lit_at = tests.last
  if @attention is :familiar { @attention = :surge }
}

// How far a view has got, in counting lines and in testing for surges. A surge can begin with no
// further line, so it takes both to tell which lights the view doesn't show.
data Seen { lines: Size, seconds: Size }

// The light that has come on since then, if one has.
fn Row.light_since(self, seen: Seen) -> Attention? {
  if @attention is :new and @new_at > seen.lines { return :new }
  if @attention.is_lit and @surge_lit_at > seen.seconds { :surge } else { none }
}

type Slot = row(Row) | merged_into(Id)

pub type Rows {
  slots: List<Slot> = [],
  pub readonly total: Size = 0,
  pub readonly tested_until: Size = 0,  // the tests for surges are done up to this second
  pub readonly activity: Activity = Activity.new(),
}
  // **Counted once.** The rows' counts add up to the number of lines.
  claim @total == @slots.sum(slot => lines_in(slot))
  claim every id, slot in @slots {
    match slot {
      :row(row) => row.new_at <= @total
        and row.surge_lit_at <= @tested_until
        and began_at(row.latest_surge) <= @tested_until
      :merged_into(older) => older < id
    }
  }

pub fn Rows.new() -> Rows { Rows {} }

fn Rows.seen(self) -> Seen { Seen { lines: @total, seconds: @tested_until } }

// The rows that haven't been merged into others.
pub fn Rows.ids(self) -> List<Id> {
  claim @is_listed_by(result)

  var ids = List<Id>()
  for id, slot in @slots {
    invariant every other: Id {
      ids.count_of(other) == if other < id and @slots[other] is :row(_) { 1 } else { 0 }
    }

    if slot is :row(_) { ids.push(id) }
  }

  ids
}

// The row that has this one's lines now.
pub fn Rows.current(self, id: Id) -> Id {
  proved require id < @id_count()
  claim result == home(@slots, id) and @slots[result] is :row(_)

  var at = id
  while @slots[at] is :merged_into(next) {
    // Each step leads to an older ID with the same home, so the walk ends there.
    invariant at <= id and home(@slots, at) == home(@slots, id)
    decreases at

    at = next
  }

  at
}

pub fn Rows.row(self, id: Id) -> read Row {
  proved require id < @id_count()
  claim result.pattern.tokens == @template(id) and result.attention == @attention(id)
  claim result.count == @count(id) and result.new_at == @new_at(id)
  claim result.surge_lit_at == @surge_lit_at(id)

  :row(row) = @slots[@current(id)] else never
  row
}

pub fn Rows.lit_among(self, ids: [Id]) -> List<Id> {
  proved require every id in ids { id < @id_count() }
  claim every id: Id { result.has(id) == (ids.has(id) and @attention(id).is_lit) }

  ids.filter(id => @row(id).attention.is_lit)
}

// Adds a row that has no lines yet.
pub fn Rows.add(edit self, take first: Pattern) -> Id {
  claim @total == old @total and @continues(old self)
  claim result == (old self).id_count() and @id_count() == result + 1
  claim @changes_only(result, old self) and @template(result) == first.tokens
  claim not @is_new(result)

  @slots.push(:row(Row { pattern: first }))
  @slots.size - 1
}

// Counts a line in a row, whose template is widened to cover it.
pub fn Rows.count_line(edit self, id: Id, line: Line, tokens: [Token]) {
  proved require id < @id_count() and lines_up(@template(id), tokens)
  claim @total == old @total + 1 and @continues(old self)
  claim id < @id_count() and stands_for(@template(id), tokens)
  claim if stands_for((old self).template(id), tokens) { @template(id) == (old self).template(id) }
  claim @changes_only(id, old self) and @id_count() == (old self).id_count()
  claim @is_new(id) == (old self).is_new(id)

  at = @current(id)
  :row(row) = edit @slots[at] else never
  pattern.widen(edit row.pattern.tokens, tokens)
  row.count += 1
  @total += 1
  row.samples.record(@total, line.bytes)
  if line.second is some(second) {
    row.activity.record(second)
    @activity.record(second)
  }
}

// Lights a row up as NEW, for the line that was just counted.
pub fn Rows.light_up(edit self, id: Id) {
  proved require id < @id_count()
  claim @total == old @total and @continues(old self) and @is_new(id) and @new_at(id) == @total
  claim @changes_only(id, old self) and @template(id) == (old self).template(id)

  at = @current(id)
  :row(row) = edit @slots[at] else never
  (row.attention, row.new_at) = (:new, @total)
}

pub fn Rows.test_for_surges(edit self, tests: Tests) {
  proved require @tested_until < tests.first and @tested_until <= tests.last
  claim @only_adds_surges(old self) and @tested_until == tests.last

  @tested_until = tests.last
  for edit slot in @slots {
    if edit slot is :row(row) { row.test_for_surge(tests) }
  }
}

pub fn Rows.set_attention(edit self, ids: [Id], attention: Attention) {
  proved require every id in ids { id < @id_count() }
  claim @sets_attention(ids, attention, old self)

  for id in ids { @set_one_attention(id, attention) }
}

fn Rows.set_one_attention(edit self, id: Id, attention: Attention) {
  proved require id < @id_count()
  claim @has_same_lines(old self) and @has_same_surges(old self)
  claim every other in 0..@id_count() {
    @attention(other)
      == if @home(other) == @home(id) { attention } else { (old self).attention(other) }
  }

  at = @current(id)
  :row(row) = edit @slots[at] else never
  row.attention = attention
}

// Call this once a key has changed these rows in `shown`, the copy that a frozen view shows.
pub fn Rows.set_due_attention(edit self, ids: [Id], shown: Rows) {
  proved require shown.id_count() <= @id_count() and every id in ids { id < @id_count() }
  claim @sets_due_attention(ids, shown, old self)

  // Each of them starts from any light that has come on since.
  var is_changed = List.filled(@slots.size, false)
  for at, id in ids {
    invariant @has_same_lines(old self)
      and @has_same_surges(old self)
      and is_changed.size == @id_count()
    invariant every other in 0..@id_count() {
      spec was = old self
      is_changed[was.home(other)] == was.is_among(other, ids[..at])
        and @attention(other)
          == if is_changed[was.home(other)] {
            was.least_due(other, shown)
          } else {
            was.attention(other)
          }
    }

    is_changed[@current(id)] = true
    @set_one_attention(id, @row(id).light_since(shown.seen()) else :muted)
  }

  // A row doesn't list its parts, so finding them takes a pass over all the rows. `A` may have
  // changed every row, so there's one pass for them all.
  for part in 0..@slots.size {
    invariant @has_same_lines(old self) and @has_same_surges(old self)
    invariant every id in 0..@id_count() {
      spec was = old self
      if is_changed[was.home(id)] {
        was.is_most_urgent(@attention(id), id, shown, part)
      } else {
        @attention(id) == was.attention(id)
      }
    }

    if not is_changed[@current(part)] { continue }
    attention = if part < shown.slots.size { shown.row(part).attention } else { :familiar }
    if attention.urgency > @row(part).attention.urgency { @set_one_attention(part, attention) }
  }
}

// Makes one row of two. It keeps the older ID, so that `current` can't go around in a circle.
pub fn Rows.merge(edit self, a: Id, b: Id) {
  proved require a < @id_count() and b < @id_count() and @home(a) != @home(b)

  // **Outcomes stay apart.** Only rows with the same outcomes in the same places can merge.
  proved require lines_up(@template(a), @template(b))
  claim @total == old @total and @continues(old self)
  claim @home(a) == @home(b) and @changes_only(a, old self) and @id_count() == (old self).id_count()
  claim if stands_for((old self).template(a), (old self).template(b)) {
    @template(a) == (old self).template(a)
  }

  claim @is_new(a) == ((old self).is_new(a) or (old self).is_new(b))

  older = min(@current(a), @current(b))
  newer = max(@current(a), @current(b))
  :row(absorbed) = replace(edit @slots[newer], :merged_into(older)) else never
  :row(row) = edit @slots[older] else never
  row.absorb(absorbed)
  prove every id in 0..@slots.size {
    home(@slots, id) == if home(old @slots, id) == newer { older } else { home(old @slots, id) }
  } by {
    home_after_merge(old @slots, @slots, older, newer, id)
  }
}
