// What follows from the terms in specs.stet.
part of rows

// The template of a line's row covers it for good, through any merges.
pub proof fn line_stays_covered(rows: Rows, earlier: Rows, id: Id, line: [Token]) {
  require rows.continues(earlier), id < earlier.id_count(), covers(earlier.template(id), line)
  claim covers(rows.template(id), line)
}

pub proof fn continues_twice(first: Rows, second: Rows, third: Rows) {
  require second.continues(first), third.continues(second)
  claim third.continues(first)
}

pub proof fn changes_only_twice(first: Rows, second: Rows, third: Rows, id: Id) {
  require id < second.id_count(), second.changes_only(id, first)
  require third.changes_only(id, second), third.continues(second)
  claim third.changes_only(id, first)
}

// If only one row has changed, it has all the new lines.
pub proof fn one_row_has_the_new_lines(rows: Rows, id: Int, earlier: Rows) {
  require 0 <= id < rows.id_count(), rows.changes_only(id, earlier)
  claim rows.count(id) == rows.inherited(id, earlier) + rows.total - earlier.total

  counts_below(rows, id, earlier, rows.id_count())
}

proof fn counts_below(rows: Rows, id: Int, earlier: Rows, end: Int) {
  require 0 <= id < rows.id_count(), rows.changes_only(id, earlier), 0 <= end <= rows.id_count()

  spec earlier_end = min(end, earlier.id_count())
  claim rows.slots[..end].sum(slot => lines_in(slot))
    == earlier.slots[..earlier_end].sum(slot => lines_in(slot))
      - inherited_below(rows, id, earlier, earlier_end)
      + (if rows.home(id) < end { rows.count(id) } else { 0 })

  decreases end

  if end > 0 { counts_below(rows, id, earlier, end - 1) }
}

// A key changes some rows of a frozen view, and the rows behind them get what they're due.
pub proof fn lights_stay_dated(
  was: Rows,
  was_shown: Rows,
  now: Rows,
  shown: Rows,
  ids: [Id],
  attention: Attention,
) {
  require not attention.is_lit, every id in ids { id < was_shown.id_count() }
  require was.continues(was_shown),
    was.dates_new_lights(was_shown),
    was.dates_surge_lights(was_shown)
  require shown.sets_attention(ids, attention, was_shown), now.sets_due_attention(ids, shown, was)
  claim now.continues(shown) and now.dates_new_lights(shown) and now.dates_surge_lights(shown)

  // The lights that have come on behind the view are as they were.
  claim every id in 0..now.id_count() {
    now.is_new_since(id, shown.total) == was.is_new_since(id, shown.total)
      and now.is_surge_lit_since(id, shown.tested_until)
        == was.is_surge_lit_since(id, shown.tested_until)
  }

  prove every id in 0..was.id_count() {
    if was.inherits(id, :new, shown) { was.is_new(id) }
  }

  prove every id in 0..was.id_count() {
    if was.inherits(id, :surge, shown) { was.attention(id).is_lit }
  }

  prove every part in 0..shown.id_count() {
    if was_shown.is_among(part, ids) { was.is_among(part, ids) }
  }
}

proof fn home_after_merge(before: [Slot], after: [Slot], older: Id, newer: Id, id: Int) {
  require 0 <= id < before.size, before.size == after.size, older < newer < before.size
  require before[older] is :row(_), after[older] is :row(_), before[newer] is :row(_)
  require after[newer] is :merged_into(target) and target == older
  require every at in 0..before.size {
    at == older or at == newer or identical(before[at], after[at])
  }

  claim home(after, id) == if home(before, id) == newer { older } else { home(before, id) }
  decreases id

  if before[id] is :merged_into(next) and next < id {
    home_after_merge(before, after, older, newer, next)
  }
}

// Where `Rows.set_due_attention` starts from.
spec fn Rows.least_due(self, id: Int, shown: Rows) -> Attention {
  if @is_new_since(id, shown.total) { return :new }
  if @is_surge_lit_since(id, shown.tested_until) { :surge } else { :muted }
}

// Whether this is the most urgent of that and the attentions of the row's parts below `end`.
spec fn Rows.is_most_urgent(self, attention: Attention, id: Int, shown: Rows, end: Int) -> Bool {
  attention.urgency >= @least_due(id, shown).urgency
    and (every part in 0..end {
      if @home(part) == @home(id) { attention.urgency >= shown.attention(part).urgency }
    })
    and (attention == @least_due(id, shown) or any part in 0..end {
      @home(part) == @home(id) and attention == shown.attention(part)
    })
}
