// What follows from the terms in specs.stet.
part of rows

// The template of a line's row covers it for good, through any merges.
pub proof fn line_stays_covered(rows: Rows, earlier: Rows, id: Id, line: [Token]) {
  require rows.continues(earlier), id < earlier.id_count(), covers(earlier.template(id), line)
  claim covers(rows.template(id), line)
}

pub proof fn continues_twice(first: Rows, second: Rows, third: Rows) {
  require second.continues(first), third.continues(second)
  claim third.continues(first)
}

pub proof fn changes_only_twice(first: Rows, second: Rows, third: Rows, id: Id) {
  require id < second.id_count(), second.changes_only(id, first)
  require third.changes_only(id, second), third.continues(second)
  claim third.changes_only(id, first)
}

// If only one row has changed, it has all the new lines.
pub proof fn one_row_has_the_new_lines(rows: Rows, id: Int, earlier: Rows) {
  require 0 <= id < rows.id_count(), rows.changes_only(id, earlier)
  claim rows.count(id) == rows.inherited(id, earlier) + rows.total - earlier.total

  counts_below(rows, id, earlier, rows.id_count())
}

proof fn counts_below(rows: Rows, id: Int, earlier: Rows, end: Int) {
  require 0 <= id < rows.id_count(), rows.changes_only(id, earlier), 0 <= end <= rows.id_count()

  spec earlier_end = min(end, earlier.id_count())
  claim rows.slots[..end].sum(slot => lines_in(slot))
    == earlier.slots[..earlier_end].sum(slot => lines_in(slot))
      - inherited_below(rows, id, earlier, earlier_end)
      + (if rows.home(id) < end { rows.count(id) } else { 0 })

  decreases end

  if end > 0 { counts_below(rows, id, earlier, end - 1) }
}

// A key changes one row of a frozen view, and the row behind it gets the light that it's due.
pub proof fn lights_stay_dated(was: Rows, was_shown: Rows, now: Rows, shown: Rows, id: Int) {
  require 0 <= id < was_shown.id_count(), was.continues(was_shown), was.dates_new_lights(was_shown)
  require shown.sets_attention(id, shown.attention(id), was_shown)
  require now.sets_attention(id, now.attention(id), was)
  require now.is_new(id) == (was.is_new_since(id, shown.total) or was.inherits(id, :new, shown))
  require was.dates_surge_lights(was_shown)
  require if now.attention(id) is :surge {
    was.is_surge_lit_since(id, shown.tested_until) or was.inherits(id, :surge, shown)
  }

  claim now.dates_new_lights(shown) and now.dates_surge_lights(shown)

  prove every part in 0..shown.id_count() {
    if was.home(part) != was.home(id) { shown.home(part) != shown.home(id) }
  }
}

proof fn home_after_merge(before: [Slot], after: [Slot], older: Id, newer: Id, id: Int) {
  require 0 <= id < before.size, before.size == after.size, older < newer < before.size
  require before[older] is :row(_), after[older] is :row(_), before[newer] is :row(_)
  require after[newer] is :merged_into(target) and target == older
  require every at in 0..before.size {
    at == older or at == newer or identical(before[at], after[at])
  }

  claim home(after, id) == if home(before, id) == newer { older } else { home(before, id) }
  decreases id

  if before[id] is :merged_into(next) and next < id {
    home_after_merge(before, after, older, newer, next)
  }
}
