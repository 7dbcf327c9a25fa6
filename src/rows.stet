// The templates and their counts. The catalog decides where a line goes, and this module keeps the
// books.
import ./activity { Activity }
import ./pattern { Pattern, Token, covers, lines_up, stands_for }
import ./samples { Samples }
import ./surge { Surge, Tests, began_at }

// A row's place in the order that rows were added. It stays valid for good, and after a merge it
// stands for the merged row.
pub type Id = Size

pub data Line {
  bytes: [u8],
  second: Size? = none,  // when it arrived, unless it was in the file before the watch began
  is_after_settling: Bool = false,
}

// A row that's lit for both reasons is :new, since one acknowledgment clears both.
pub table Attention | urgency: Int | is_lit: Bool {
  muted             | 0            | false
  familiar          | 1            | false
  surge             | 2            | true
  new               | 3            | true
}

pub type Row {
  pub readonly pattern: Pattern,
  pub readonly count: Size = 0,
  pub readonly attention: Attention = :familiar,
  new_at: Size = 0,        // how many lines had been counted when it last lit up as NEW
  surge_lit_at: Size = 0,  // how far the tests had got when a surge last lit it
  pub readonly activity: Activity = Activity.new(),
  pub readonly samples: Samples = Samples.new(),
  pub readonly latest_surge: Surge? = none,
}

fn Row.absorb(edit self, take other: Row) {
  proved require lines_up(@pattern.tokens, other.pattern.tokens)
  proved require @count + other.count <= Size.largest()
  claim @count == old @count + other.count and @new_at == max(old @new_at, other.new_at)

  // **Stays lit.** A merge never puts a light out.
  claim (@attention is :new) == (old @attention is :new or other.attention is :new)
  claim @attention.is_lit == ((old @attention).is_lit or other.attention.is_lit)
  claim @surge_lit_at == max(old @surge_lit_at, other.surge_lit_at)
  claim began_at(@latest_surge) == max(began_at(old @latest_surge), began_at(other.latest_surge))

  // A merge never mutes lines that weren't muted.
  claim (@attention is :muted) == (old @attention is :muted and other.attention is :muted)
  claim stands_for(@pattern.tokens, old @pattern.tokens)
    and stands_for(@pattern.tokens, other.pattern.tokens)
  claim if stands_for(old @pattern.tokens, other.pattern.tokens) {
    @pattern.tokens == old @pattern.tokens
  }

  claim if stands_for(other.pattern.tokens, old @pattern.tokens) {
    @pattern.tokens == other.pattern.tokens
  }

  pattern.widen(edit @pattern.tokens, other.pattern.tokens)
  @count += other.count
  if other.attention.urgency > @attention.urgency { @attention = other.attention }
  @new_at = max(@new_at, other.new_at)
  @surge_lit_at = max(@surge_lit_at, other.surge_lit_at)
  @activity.absorb(take other.activity)
  @samples.absorb(take other.samples)
  @latest_surge = surge.merged(@latest_surge, other.latest_surge)
}

fn Row.test_for_surge(edit self, tests: Tests) {
  has_begun = tests.run(edit @latest_surge, @activity, @samples)
  if not has_begun or @attention is :muted { return }
  @surge_lit_at = tests.last
  if @attention is :familiar { @attention = :surge }
}

// How far a view has got, in counting lines and in testing for surges. A surge can begin with no
// further line, so it takes both to tell which lights the view doesn't show.
data Seen { lines: Size, seconds: Size }

// The light that has come on since then, if one has.
fn Row.light_since(self, seen: Seen) -> Attention? {
  if @attention is :new and @new_at > seen.lines { return :new }
  if @attention.is_lit and @surge_lit_at > seen.seconds { :surge } else { none }
}

type Slot = row(Row) | merged_into(Id)

spec fn lines_in(slot: Slot) -> Int {
  if slot is :row(row) { row.count } else { 0 }
}

// Where the merges that began at `id` have led.
spec fn home(slots: [Slot], id: Int) -> Int {
  claim if 0 <= id { 0 <= result <= id }
  claim not (0 <= result < slots.size and slots[result] is :merged_into(next) and next < result)
  decreases max(id, 0)

  if 0 <= id < slots.size and slots[id] is :merged_into(next) and next < id {
    home(slots, next)
  } else {
    id
  }
}

pub type Rows {
  slots: List<Slot> = [],
  pub readonly total: Size = 0,
  pub readonly tested_until: Size = 0,  // the tests for surges are done up to this second
  pub readonly activity: Activity = Activity.new(),
}
  // **Counted once.** The rows' counts add up to the number of lines.
  claim @total == @slots.sum(slot => lines_in(slot))
  claim every id, slot in @slots {
    match slot {
      :row(row) => row.new_at <= @total
        and row.surge_lit_at <= @tested_until
        and began_at(row.latest_surge) <= @tested_until
      :merged_into(older) => older < id
    }
  }

pub spec fn Rows.id_count(self) -> Int { @slots.size }

pub spec fn Rows.home(self, id: Int) -> Int { home(@slots, id) }

pub spec fn Rows.count(self, id: Int) -> Int {
  if @slots.get(home(@slots, id)) is some(slot) { lines_in(slot) } else { 0 }
}

pub spec fn Rows.template(self, id: Int) -> [Token] {
  if @slots.get(home(@slots, id)) is some(:row(row)) { row.pattern.tokens } else { [] }
}

pub spec fn Rows.attention(self, id: Int) -> Attention {
  if @slots.get(home(@slots, id)) is some(:row(row)) { row.attention } else { :familiar }
}

pub spec fn Rows.is_new(self, id: Int) -> Bool { @attention(id) is :new }

pub spec fn Rows.new_at(self, id: Int) -> Int {
  if @slots.get(home(@slots, id)) is some(:row(row)) { row.new_at } else { 0 }
}

pub spec fn Rows.surge_lit_at(self, id: Int) -> Int {
  if @slots.get(home(@slots, id)) is some(:row(row)) { row.surge_lit_at } else { 0 }
}

pub spec fn Rows.surge_began(self, id: Int) -> Int {
  if @slots.get(home(@slots, id)) is some(:row(row)) { began_at(row.latest_surge) } else { 0 }
}

pub spec fn Rows.is_surge_lit_since(self, id: Int, second: Int) -> Bool {
  @attention(id).is_lit and @surge_lit_at(id) > second
}

pub spec fn Rows.is_new_since(self, id: Int, seen: Int) -> Bool {
  @is_new(id) and @new_at(id) > seen
}

// The list has each row once, and nothing else.
pub spec fn Rows.is_listed_by(self, ids: [Id]) -> Bool {
  every id: Id {
    ids.count_of(id) == if id < @id_count() and @home(id) == id { 1 } else { 0 }
  }
}

// Nothing differs but the surges, and which rows are lit or muted.
pub spec fn Rows.has_same_lines(self, earlier: Rows) -> Bool {
  @total == earlier.total and @id_count() == earlier.id_count() and every id in 0..@id_count() {
    @home(id) == earlier.home(id)
      and @count(id) == earlier.count(id)
      and @template(id) == earlier.template(id)
      and @new_at(id) == earlier.new_at(id)
  }
}

pub spec fn Rows.has_same_surges(self, earlier: Rows) -> Bool {
  @tested_until == earlier.tested_until and every id in 0..@id_count() {
    @surge_lit_at(id) == earlier.surge_lit_at(id) and @surge_began(id) == earlier.surge_began(id)
  }
}

// **Lights up for a surge** exactly when one has begun while its row wasn't muted. No count or
// template changes, no light goes out, and no row is muted or unmuted.
pub spec fn Rows.only_adds_surges(self, earlier: Rows) -> Bool {
  @has_same_lines(earlier)
    and earlier.tested_until <= @tested_until
    and every id in 0..@id_count() {
      if @surge_began(id) > earlier.tested_until and earlier.attention(id) is not :muted {
        @attention(id) == (if earlier.is_new(id) { :new } else { :surge })
          and @surge_lit_at(id) == @tested_until
      } else {
        @attention(id) == earlier.attention(id) and @surge_lit_at(id) == earlier.surge_lit_at(id)
      }
    }
}

// Nothing differs but that `id`'s row has this attention.
pub spec fn Rows.sets_attention(self, id: Int, attention: Attention, earlier: Rows) -> Bool {
  @has_same_lines(earlier) and @has_same_surges(earlier) and every other in 0..@id_count() {
    @attention(other)
      == if @home(other) == @home(id) { attention } else { earlier.attention(other) }
  }
}

// Each earlier row is still in one piece, and its template covers all that it did. Its light is on
// if it was, and it's only muted if it was.
pub spec fn Rows.continues(self, earlier: Rows) -> Bool {
  earlier.id_count() <= @id_count()
    and earlier.total <= @total
    and earlier.tested_until <= @tested_until
    and every id in 0..earlier.id_count() {
      @home(earlier.home(id)) == @home(id)
        and stands_for(@template(id), earlier.template(id))
        and @attention(id).urgency >= earlier.attention(id).urgency
        and @new_at(id) >= earlier.new_at(id)
        and @surge_lit_at(id) >= earlier.surge_lit_at(id)
    }
}

// So the template of a line's row covers it for good, through any merges.
pub proof fn line_stays_covered(rows: Rows, earlier: Rows, id: Id, line: [Token]) {
  require rows.continues(earlier), id < earlier.id_count(), covers(earlier.template(id), line)
  claim covers(rows.template(id), line)
}

pub proof fn continues_twice(first: Rows, second: Rows, third: Rows) {
  require second.continues(first), third.continues(second)
  claim third.continues(first)
}

// Whether one of the earlier rows that `id`'s has been made from was NEW.
pub spec fn Rows.inherits_new(self, id: Int, earlier: Rows) -> Bool {
  any part in 0..earlier.id_count() { @home(part) == @home(id) and earlier.is_new(part) }
}

// Each NEW light was on earlier, or is dated later than that.
pub spec fn Rows.dates_new_lights(self, earlier: Rows) -> Bool {
  every id in 0..@id_count() {
    if @is_new(id) { @inherits_new(id, earlier) or @new_at(id) > earlier.total }
  }
}

pub spec fn Rows.has_no_new_light(self, earlier: Rows) -> Bool {
  every id in 0..@id_count() {
    if @is_new(id) { @inherits_new(id, earlier) }
  }
}

pub spec fn Rows.inherits_surge(self, id: Int, earlier: Rows) -> Bool {
  any part in 0..earlier.id_count() {
    @home(part) == @home(id) and earlier.attention(part) is :surge
  }
}

// Each SURGE light was on earlier, or is from a later test.
pub spec fn Rows.dates_surge_lights(self, earlier: Rows) -> Bool {
  every id in 0..@id_count() {
    if @attention(id) is :surge {
      @inherits_surge(id, earlier) or @surge_lit_at(id) > earlier.tested_until
    }
  }
}

// Every row is just as it was, apart from `id`'s and those that have merged into it. No test has
// been made, so it shows SURGE only if one of them did.
pub spec fn Rows.changes_only(self, id: Int, earlier: Rows) -> Bool {
  earlier.id_count() <= @id_count()
    and @tested_until == earlier.tested_until
    and (if @attention(id) is :surge { @inherits_surge(id, earlier) })
    and every other in 0..@id_count() {
      @home(other) == @home(id)
        or (other < earlier.id_count()
          and @home(other) == earlier.home(other)
          and identical(@slots[other], earlier.slots[other]))
    }
}

pub proof fn changes_only_twice(first: Rows, second: Rows, third: Rows, id: Id) {
  require id < second.id_count(), second.changes_only(id, first)
  require third.changes_only(id, second), third.continues(second)
  claim third.changes_only(id, first)
}

// All that has happened is that rows have merged into `id`'s, which is NEW if any of them was.
pub spec fn Rows.only_merges_into(self, id: Int, earlier: Rows) -> Bool {
  @total == earlier.total
    and @id_count() == earlier.id_count()
    and @continues(earlier)
    and @changes_only(id, earlier)
    and @is_new(id) == @inherits_new(id, earlier)
}

// How many of the earlier lines are in the rows that `id`'s has been made from.
pub spec fn Rows.inherited(self, id: Int, earlier: Rows) -> Int {
  inherited_below(self, id, earlier, earlier.id_count())
}

spec fn inherited_below(rows: Rows, id: Int, earlier: Rows, end: Int) -> Int {
  if not 0 < end <= earlier.slots.size { return 0 }
  last = if rows.home(end - 1) == rows.home(id) { lines_in(earlier.slots[end - 1]) } else { 0 }
  inherited_below(rows, id, earlier, end - 1) + last
}

// If only one row has changed, it has all the new lines.
pub proof fn one_row_has_the_new_lines(rows: Rows, id: Int, earlier: Rows) {
  require 0 <= id < rows.id_count(), rows.changes_only(id, earlier)
  claim rows.count(id) == rows.inherited(id, earlier) + rows.total - earlier.total

  counts_below(rows, id, earlier, rows.id_count())
}

proof fn counts_below(rows: Rows, id: Int, earlier: Rows, end: Int) {
  require 0 <= id < rows.id_count(), rows.changes_only(id, earlier), 0 <= end <= rows.id_count()

  spec earlier_end = min(end, earlier.id_count())
  claim rows.slots[..end].sum(slot => lines_in(slot))
    == earlier.slots[..earlier_end].sum(slot => lines_in(slot))
      - inherited_below(rows, id, earlier, earlier_end)
      + (if rows.home(id) < end { rows.count(id) } else { 0 })

  decreases end

  if end > 0 { counts_below(rows, id, earlier, end - 1) }
}

// A key changes one row of a frozen view, and the row behind it gets the light that it's due.
pub proof fn lights_stay_dated(was: Rows, was_shown: Rows, now: Rows, shown: Rows, id: Int) {
  require 0 <= id < was_shown.id_count(), was.continues(was_shown), was.dates_new_lights(was_shown)
  require shown.sets_attention(id, shown.attention(id), was_shown)
  require now.sets_attention(id, now.attention(id), was)
  require now.is_new(id) == (was.is_new_since(id, shown.total) or was.inherits_new(id, shown))
  require was.dates_surge_lights(was_shown)
  require if now.attention(id) is :surge {
    was.is_surge_lit_since(id, shown.tested_until) or was.inherits_surge(id, shown)
  }

  claim now.dates_new_lights(shown) and now.dates_surge_lights(shown)

  prove every part in 0..shown.id_count() {
    if was.home(part) != was.home(id) { shown.home(part) != shown.home(id) }
  }
}

proof fn home_after_merge(before: [Slot], after: [Slot], older: Id, newer: Id, id: Int) {
  require 0 <= id < before.size, before.size == after.size, older < newer < before.size
  require before[older] is :row(_), after[older] is :row(_), before[newer] is :row(_)
  require after[newer] is :merged_into(target) and target == older
  require every at in 0..before.size {
    at == older or at == newer or identical(before[at], after[at])
  }

  claim home(after, id) == if home(before, id) == newer { older } else { home(before, id) }
  decreases id

  if before[id] is :merged_into(next) and next < id {
    home_after_merge(before, after, older, newer, next)
  }
}

pub fn Rows.new() -> Rows { Rows {} }

fn Rows.seen(self) -> Seen { Seen { lines: @total, seconds: @tested_until } }

// The rows that haven't been merged into others.
pub fn Rows.ids(self) -> List<Id> {
  claim @is_listed_by(result)

  var ids = List<Id>()
  for id, slot in @slots {
    invariant every other: Id {
      ids.count_of(other) == if other < id and @slots[other] is :row(_) { 1 } else { 0 }
    }

    if slot is :row(_) { ids.push(id) }
  }

  ids
}

// The row that has this one's lines now.
pub fn Rows.current(self, id: Id) -> Id {
  proved require id < @id_count()
  claim result == home(@slots, id) and @slots[result] is :row(_)

  var at = id
  while @slots[at] is :merged_into(next) {
    // Each step leads to an older ID with the same home, so the walk ends there.
    invariant at <= id and home(@slots, at) == home(@slots, id)
    decreases at

    at = next
  }

  at
}

pub fn Rows.row(self, id: Id) -> read Row {
  proved require id < @id_count()
  claim result.pattern.tokens == @template(id) and result.attention == @attention(id)
  claim result.count == @count(id) and result.new_at == @new_at(id)
  claim result.surge_lit_at == @surge_lit_at(id)

  :row(row) = @slots[@current(id)] else never
  row
}

// Adds a row that has no lines yet.
pub fn Rows.add(edit self, take first: Pattern) -> Id {
  claim @total == old @total and @continues(old self)
  claim result == (old self).id_count() and @id_count() == result + 1
  claim @changes_only(result, old self) and @template(result) == first.tokens
  claim not @is_new(result)

  @slots.push(:row(Row { pattern: first }))
  @slots.size - 1
}

// Counts a line in a row, whose template is widened to cover it.
pub fn Rows.count_line(edit self, id: Id, line: Line, tokens: [Token]) {
  proved require id < @id_count() and lines_up(@template(id), tokens)
  claim @total == old @total + 1 and @continues(old self)
  claim id < @id_count() and stands_for(@template(id), tokens)
  claim if stands_for((old self).template(id), tokens) { @template(id) == (old self).template(id) }
  claim @changes_only(id, old self) and @id_count() == (old self).id_count()
  claim @is_new(id) == (old self).is_new(id)

  at = @current(id)
  :row(row) = edit @slots[at] else never
  pattern.widen(edit row.pattern.tokens, tokens)
  row.count += 1
  @total += 1
  row.samples.record(@total, line.bytes)
  if line.second is some(second) {
    row.activity.record(second)
    @activity.record(second)
  }
}

// Lights a row up as NEW, for the line that was just counted.
pub fn Rows.light_up(edit self, id: Id) {
  proved require id < @id_count()
  claim @total == old @total and @continues(old self) and @is_new(id) and @new_at(id) == @total
  claim @changes_only(id, old self) and @template(id) == (old self).template(id)

  at = @current(id)
  :row(row) = edit @slots[at] else never
  (row.attention, row.new_at) = (:new, @total)
}

pub fn Rows.test_for_surges(edit self, tests: Tests) {
  proved require @tested_until < tests.first and @tested_until <= tests.last
  claim @only_adds_surges(old self) and @tested_until == tests.last

  @tested_until = tests.last
  for edit slot in @slots {
    if edit slot is :row(row) { row.test_for_surge(tests) }
  }
}

pub fn Rows.set_attention(edit self, id: Id, attention: Attention) {
  proved require id < @id_count()
  claim @sets_attention(id, attention, old self)

  at = @current(id)
  :row(row) = edit @slots[at] else never
  row.attention = attention
}

// Puts out these rows' lights.
pub fn Rows.acknowledge(edit self, ids: [Id]) {
  proved require every id in ids { id < @id_count() and @home(id) == id }
  claim @has_same_lines(old self) and @has_same_surges(old self)
  claim every id in 0..@id_count() {
    spec was = (old self).attention(id)
    @attention(id) == if was.is_lit and ids.has(@home(id)) { :familiar } else { was }
  }

  for at, id in ids {
    invariant @has_same_lines(old self) and @has_same_surges(old self)
    invariant every other in 0..@id_count() {
      spec was = (old self).attention(other)
      @attention(other) == if was.is_lit and ids[..at].has(@home(other)) { :familiar } else { was }
    }

    if @row(id).attention.is_lit { @set_attention(id, :familiar) }
  }
}

// Puts out the lights that have been acknowledged in `shown`, an earlier copy of these rows. It
// leaves those that are still on there, and those that have come on since. Asking `attention_due`
// about each row would take a pass over all the rows for each one.
pub fn Rows.acknowledge_as_in(edit self, shown: Rows) {
  proved require @continues(shown)
  claim @follows_acknowledgments(shown, old self) and @has_same_surges(old self)
  claim every id in 0..@id_count() {
    @attention(id) == (old self).light_due(id, shown, shown.id_count())
  }

  seen = shown.seen()
  for edit slot in @slots {
    if edit slot is :row(row) and row.attention.is_lit {
      row.attention = row.light_since(seen) else :familiar
    }
  }

  for part in 0..shown.slots.size {
    invariant @has_same_lines(old self) and @has_same_surges(old self)
    invariant every id in 0..@id_count() { @attention(id) == (old self).light_due(id, shown, part) }

    light = shown.row(part).attention
    if light.is_lit and light.urgency > @row(part).attention.urgency { @set_attention(part, light) }
  }
}

// Only lights have changed. Those that are on are the ones that `shown` has, and the ones that had
// come on since.
pub spec fn Rows.follows_acknowledgments(self, shown: Rows, earlier: Rows) -> Bool {
  @has_same_lines(earlier)
    and @continues(shown)
    and @dates_new_lights(shown)
    and @dates_surge_lights(shown)
    and every id in 0..@id_count() {
      @is_new_since(id, shown.total) == earlier.is_new_since(id, shown.total)
        and @is_surge_lit_since(id, shown.tested_until)
          == earlier.is_surge_lit_since(id, shown.tested_until)
    }
}

// What's left of a row's light, going by the rows of `shown` that are below `end`.
spec fn Rows.light_due(self, id: Int, shown: Rows, end: Int) -> Attention {
  if not @attention(id).is_lit { return @attention(id) }
  if @is_new_since(id, shown.total) or @has_part(id, :new, shown, end) { return :new }
  if @is_surge_lit_since(id, shown.tested_until) or @has_part(id, :surge, shown, end) {
    return :surge
  }

  :familiar
}

spec fn Rows.has_part(self, id: Int, light: Attention, shown: Rows, end: Int) -> Bool {
  any part in 0..end { @home(part) == @home(id) and shown.attention(part) == light }
}

// The attention that a row is due, going by `shown`, an earlier copy of these rows that the
// operator has been acting on. The row may be several rows there, and it may have lit up since.
pub fn Rows.attention_due(self, id: Id, shown: Rows) -> Attention {
  proved require id < @id_count() and shown.id_count() <= @id_count()
  claim (result is :new) == (@is_new_since(id, shown.total) or @inherits_new(id, shown))
  claim if result is not :new {
    (result is :surge)
      == (@is_surge_lit_since(id, shown.tested_until) or @inherits_surge(id, shown))
  }

  claim every part in 0..shown.id_count() {
    if @home(part) == @home(id) { result.urgency >= shown.attention(part).urgency }
  }

  claim if result is :familiar {
    any part in 0..@id_count() {
      @home(part) == @home(id) and (part >= shown.id_count() or shown.attention(part) is :familiar)
    }
  }

  at = @current(id)
  var due = @row(id).light_since(shown.seen()) else :muted
  for part in 0..@slots.size {
    invariant (due is :new)
      == (@is_new_since(id, shown.total)
        or any done in 0..min(part, shown.id_count()) { @home(done) == at and shown.is_new(done) })
    invariant if due is not :new {
      (due is :surge)
        == (@is_surge_lit_since(id, shown.tested_until)
          or any done in 0..min(part, shown.id_count()) {
            @home(done) == at and shown.attention(done) is :surge
          })
    }

    invariant every done in 0..min(part, shown.id_count()) {
      if @home(done) == at { due.urgency >= shown.attention(done).urgency }
    }

    if @current(part) != at { continue }
    attention = if part < shown.slots.size { shown.row(part).attention } else { :familiar }
    if attention.urgency > due.urgency { due = attention }
  }

  due
}

// Makes one row of two. It keeps the older ID, so that `current` can't go around in a circle.
pub fn Rows.merge(edit self, a: Id, b: Id) {
  proved require a < @id_count() and b < @id_count() and @home(a) != @home(b)

  // **Outcomes stay apart.** Only rows with the same outcomes in the same places can merge.
  proved require lines_up(@template(a), @template(b))
  claim @total == old @total and @continues(old self)
  claim @home(a) == @home(b) and @changes_only(a, old self) and @id_count() == (old self).id_count()
  claim if stands_for((old self).template(a), (old self).template(b)) {
    @template(a) == (old self).template(a)
  }

  claim @is_new(a) == ((old self).is_new(a) or (old self).is_new(b))

  older = min(@current(a), @current(b))
  newer = max(@current(a), @current(b))
  :row(absorbed) = replace(edit @slots[newer], :merged_into(older)) else never
  :row(row) = edit @slots[older] else never
  row.absorb(absorbed)
  prove every id in 0..@slots.size {
    home(@slots, id) == if home(old @slots, id) == newer { older } else { home(old @slots, id) }
  } by {
    home_after_merge(old @slots, @slots, older, newer, id)
  }
}
