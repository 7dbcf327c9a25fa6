// The templates and their counts. The catalog decides where a line goes, and this module keeps the
// books.
import ./activity { Activity }
import ./pattern { Pattern, Token, covers, lines_up }
import ./samples { Samples }

// A row's place in the order that rows were added. It stays valid for good, and after a merge it
// stands for the merged row.
pub type Id = Size

pub data Line {
  text: Str,
  second: Size? = none,  // when it arrived, unless it was in the file before the watch began
  is_after_settling: Bool = false,
}

pub table Attention | urgency: Int {
  muted             | 0
  familiar          | 1
  lit               | 2
}

pub type Row {
  pub readonly pattern: Pattern,
  pub readonly count: Size = 0,
  pub readonly attention: Attention = :familiar,
  pub readonly activity: Activity = Activity.new(),
  pub readonly samples: Samples = Samples.new(),
}

fn Row.absorb(edit self, take other: Row) {
  claim @count == old @count + other.count

  // **Stays lit.** A merge never puts a light out.
  claim (@attention is :lit) == (old @attention is :lit or other.attention is :lit)

  // A merge never mutes lines that weren't muted.
  claim (@attention is :muted) == (old @attention is :muted and other.attention is :muted)
  claim covers(@pattern.tokens, old @pattern.tokens)
    and covers(@pattern.tokens, other.pattern.tokens)

  pattern.widen(edit @pattern.tokens, other.pattern.tokens)
  @count += other.count
  if other.attention.urgency > @attention.urgency { @attention = other.attention }
  @activity.absorb(take other.activity)
  @samples.absorb(take other.samples)
}

type Slot = row(Row) | merged_into(Id)

spec fn lines_in(slot: Slot) -> Int {
  if slot is :row(row) { row.count } else { 0 }
}

pub type Rows {
  slots: List<Slot> = [],
  pub readonly total: Size = 0,
  pub readonly activity: Activity = Activity.new(),
}
  // **Counted once.** The rows' counts add up to the number of lines.
  claim @total == @slots.sum(slot => lines_in(slot))

pub fn Rows.new() -> Rows { Rows {} }

// The rows that haven't been merged into others.
pub fn Rows.ids(self) -> List<Id> {
  var ids = List<Id>()
  for id, slot in @slots {
    if slot is :row(_) { ids.push(id) }
  }

  ids
}

// The row that has this one's lines now.
pub fn Rows.current(self, id: Id) -> Id {
  var at = id
  while @slots[at] is :merged_into(next) { at = next }
  at
}

pub fn Rows.row(self, id: Id) -> read Row {
  :row(row) = @slots[@current(id)] else panic("a current ID has a row")
  row
}

// Adds a row that has no lines yet.
pub fn Rows.add(edit self, take first: Pattern) -> Id {
  claim @total == old @total

  @slots.push(:row(Row { pattern: first }))
  @slots.size - 1
}

// Counts a line in a row, whose template is widened to cover it.
pub fn Rows.count_line(edit self, id: Id, line: Line, tokens: [Token]) {
  require lines_up(@row(id).pattern.tokens, tokens)
  claim @total == old @total + 1

  at = @current(id)
  if edit @slots[at] is :row(row) {
    pattern.widen(edit row.pattern.tokens, tokens)
    row.count += 1
    @total += 1
    row.samples.record(@total, line.text)
    if line.second is some(second) {
      row.activity.record(second)
      @activity.record(second)
    }
  } else {
    panic("a current ID has a row")
  }
}

pub fn Rows.set_attention(edit self, id: Id, attention: Attention) {
  claim @total == old @total

  at = @current(id)
  if edit @slots[at] is :row(row) {
    row.attention = attention
  } else {
    panic("a current ID has a row")
  }
}

// Makes one row of two. It keeps the older ID, so that `current` can't go around in a circle.
pub fn Rows.merge(edit self, a: Id, b: Id) {
  require @current(a) != @current(b), lines_up(@row(a).pattern.tokens, @row(b).pattern.tokens)
  claim @total == old @total

  older = min(@current(a), @current(b))
  newer = max(@current(a), @current(b))
  :row(absorbed) =
    replace(edit @slots[newer], :merged_into(older)) else panic("a current ID has a row")
  if edit @slots[older] is :row(row) {
    row.absorb(absorbed)
  } else {
    panic("a current ID has a row")
  }
}
