// The terms in which the claims about rows are stated. None of this runs.
part of rows

spec fn lines_in(slot: Slot) -> Int {
  if slot is :row(row) { row.count } else { 0 }
}

// Where the merges that began at `id` have led.
spec fn home(slots: [Slot], id: Int) -> Int {
  claim if 0 <= id { 0 <= result <= id }
  claim not (0 <= result < slots.size and slots[result] is :merged_into(next) and next < result)
  decreases max(id, 0)

  if 0 <= id < slots.size and slots[id] is :merged_into(next) and next < id {
    home(slots, next)
  } else {
    id
  }
}

pub spec fn Rows.id_count(self) -> Int { @slots.size }

pub spec fn Rows.home(self, id: Int) -> Int { home(@slots, id) }

pub spec fn Rows.count(self, id: Int) -> Int {
  if @slots.get(home(@slots, id)) is some(slot) { lines_in(slot) } else { 0 }
}

pub spec fn Rows.template(self, id: Int) -> [Token] {
  if @slots.get(home(@slots, id)) is some(:row(row)) { row.pattern.tokens } else { [] }
}

pub spec fn Rows.attention(self, id: Int) -> Attention {
  if @slots.get(home(@slots, id)) is some(:row(row)) { row.attention } else { :familiar }
}

pub spec fn Rows.is_new(self, id: Int) -> Bool { @attention(id) is :new }

pub spec fn Rows.new_at(self, id: Int) -> Int {
  if @slots.get(home(@slots, id)) is some(:row(row)) { row.new_at } else { 0 }
}

pub spec fn Rows.surge_lit_at(self, id: Int) -> Int {
  if @slots.get(home(@slots, id)) is some(:row(row)) { row.surge_lit_at } else { 0 }
}

pub spec fn Rows.surge_began(self, id: Int) -> Int {
  if @slots.get(home(@slots, id)) is some(:row(row)) { began_at(row.latest_surge) } else { 0 }
}

pub spec fn Rows.is_surge_lit_since(self, id: Int, second: Int) -> Bool {
  @attention(id).is_lit and @surge_lit_at(id) > second
}

pub spec fn Rows.is_new_since(self, id: Int, seen: Int) -> Bool {
  @is_new(id) and @new_at(id) > seen
}

// The list has each row once, and nothing else.
pub spec fn Rows.is_listed_by(self, ids: [Id]) -> Bool {
  every id: Id {
    ids.count_of(id) == if id < @id_count() and @home(id) == id { 1 } else { 0 }
  }
}

// Nothing differs but the surges, and which rows are lit or muted.
pub spec fn Rows.has_same_lines(self, earlier: Rows) -> Bool {
  @total == earlier.total and @id_count() == earlier.id_count() and every id in 0..@id_count() {
    @home(id) == earlier.home(id)
      and @count(id) == earlier.count(id)
      and @template(id) == earlier.template(id)
      and @new_at(id) == earlier.new_at(id)
  }
}

pub spec fn Rows.has_same_surges(self, earlier: Rows) -> Bool {
  @tested_until == earlier.tested_until and every id in 0..@id_count() {
    @surge_lit_at(id) == earlier.surge_lit_at(id) and @surge_began(id) == earlier.surge_began(id)
  }
}

// **Lights up for a surge** exactly when one has begun while its row wasn't muted. No count or
// template changes, no light goes out, and no row is muted or unmuted.
pub spec fn Rows.only_adds_surges(self, earlier: Rows) -> Bool {
  @has_same_lines(earlier)
    and earlier.tested_until <= @tested_until
    and every id in 0..@id_count() {
      if @surge_began(id) > earlier.tested_until and earlier.attention(id) is not :muted {
        @attention(id) == (if earlier.is_new(id) { :new } else { :surge })
          and @surge_lit_at(id) == @tested_until
      } else {
        @attention(id) == earlier.attention(id) and @surge_lit_at(id) == earlier.surge_lit_at(id)
      }
    }
}

// Whether any of `ids` stands for `id`'s row.
pub spec fn Rows.is_among(self, id: Int, ids: [Id]) -> Bool {
  any other in ids { @home(other) == @home(id) }
}

// Nothing differs but that these rows have this attention.
pub spec fn Rows.sets_attention(self, ids: [Id], attention: Attention, earlier: Rows) -> Bool {
  @has_same_lines(earlier) and @has_same_surges(earlier) and every id in 0..@id_count() {
    @attention(id) == if earlier.is_among(id, ids) { attention } else { earlier.attention(id) }
  }
}

// Each earlier row is still in one piece, and its template covers all that it did. Its light is on
// if it was, and it's only muted if it was.
pub spec fn Rows.continues(self, earlier: Rows) -> Bool {
  earlier.id_count() <= @id_count()
    and earlier.total <= @total
    and earlier.tested_until <= @tested_until
    and every id in 0..earlier.id_count() {
      @home(earlier.home(id)) == @home(id)
        and stands_for(@template(id), earlier.template(id))
        and @attention(id).urgency >= earlier.attention(id).urgency
        and @new_at(id) >= earlier.new_at(id)
        and @surge_lit_at(id) >= earlier.surge_lit_at(id)
    }
}

// Whether one of the earlier rows that `id`'s has been made from had this attention.
pub spec fn Rows.inherits(self, id: Int, attention: Attention, earlier: Rows) -> Bool {
  any part in 0..earlier.id_count() {
    @home(part) == @home(id) and earlier.attention(part) == attention
  }
}

// Each NEW light was on earlier, or is dated later than that.
pub spec fn Rows.dates_new_lights(self, earlier: Rows) -> Bool {
  every id in 0..@id_count() {
    if @is_new(id) { @inherits(id, :new, earlier) or @new_at(id) > earlier.total }
  }
}

pub spec fn Rows.has_no_new_light(self, earlier: Rows) -> Bool {
  every id in 0..@id_count() {
    if @is_new(id) { @inherits(id, :new, earlier) }
  }
}

// Each SURGE light was on earlier, or is from a later test.
pub spec fn Rows.dates_surge_lights(self, earlier: Rows) -> Bool {
  every id in 0..@id_count() {
    if @attention(id) is :surge {
      @inherits(id, :surge, earlier) or @surge_lit_at(id) > earlier.tested_until
    }
  }
}

// Every row is just as it was, apart from `id`'s and those that have merged into it. No test has
// been made, so it shows SURGE only if one of them did.
pub spec fn Rows.changes_only(self, id: Int, earlier: Rows) -> Bool {
  earlier.id_count() <= @id_count()
    and @tested_until == earlier.tested_until
    and (if @attention(id) is :surge { @inherits(id, :surge, earlier) })
    and every other in 0..@id_count() {
      @home(other) == @home(id)
        or (other < earlier.id_count()
          and @home(other) == earlier.home(other)
          and identical(@slots[other], earlier.slots[other]))
    }
}

// All that has happened is that rows have merged into `id`'s, which is NEW if any of them was.
pub spec fn Rows.only_merges_into(self, id: Int, earlier: Rows) -> Bool {
  @total == earlier.total
    and @id_count() == earlier.id_count()
    and @continues(earlier)
    and @changes_only(id, earlier)
    and @is_new(id) == @inherits(id, :new, earlier)
}

// How many of the earlier lines are in the rows that `id`'s has been made from.
pub spec fn Rows.inherited(self, id: Int, earlier: Rows) -> Int {
  inherited_below(self, id, earlier, earlier.id_count())
}

spec fn inherited_below(rows: Rows, id: Int, earlier: Rows, end: Int) -> Int {
  if not 0 < end <= earlier.slots.size { return 0 }
  last = if rows.home(end - 1) == rows.home(id) { lines_in(earlier.slots[end - 1]) } else { 0 }
  inherited_below(rows, id, earlier, end - 1) + last
}

// **A key only speaks for what's shown.** `shown` is an earlier copy of these rows, which the
// operator has been acting on. A row may be several rows there, and is due the most urgent of their
// attentions, or any light that has come on since. A part that isn't shown can't have been muted.
pub spec fn Rows.attention_due(self, id: Int, shown: Rows) -> Attention {
  if @is_new_since(id, shown.total) or @inherits(id, :new, shown) { return :new }
  if @is_surge_lit_since(id, shown.tested_until) or @inherits(id, :surge, shown) { return :surge }

  has_unshown_part = any part in shown.id_count()..@id_count() { @home(part) == @home(id) }
  if has_unshown_part or @inherits(id, :familiar, shown) { :familiar } else { :muted }
}

// Nothing differs but that these rows have the attention that they're due.
pub spec fn Rows.sets_due_attention(self, ids: [Id], shown: Rows, earlier: Rows) -> Bool {
  @has_same_lines(earlier) and @has_same_surges(earlier) and every id in 0..@id_count() {
    @attention(id)
      == if earlier.is_among(id, ids) {
        earlier.attention_due(id, shown)
      } else {
        earlier.attention(id)
      }
  }
}
