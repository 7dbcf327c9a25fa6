// The templates and their counts. The catalog decides where a line goes, and this module keeps the
// books.
import ./pattern { Pattern }

// A row's place in the order that rows were added. It stays valid for good.
pub type Id = Size

pub type Row { pub readonly pattern: Pattern, pub readonly count: Size = 0 }

pub type Rows { rows: List<Row> = [], pub readonly total: Size = 0 }
  // **Counted once.** The rows' counts add up to the number of lines.
  claim @total == @rows.sum(row => row.count)

pub fn Rows.new() -> Rows { Rows {} }

pub fn Rows.ids(self) -> List<Id> { List.filled_by(@rows.size, id => id) }

pub fn Rows.row(self, id: Id) -> read Row { @rows[id] }

// Adds a row that has no lines yet.
pub fn Rows.add(edit self, take pattern: Pattern) -> Id {
  claim @total == old @total

  @rows.push(Row { pattern })
  @rows.size - 1
}

pub fn Rows.count_line(edit self, id: Id) {
  claim @total == old @total + 1

  @rows[id].count += 1
  @total += 1
}
