// Narrows the list to the rows whose templates contain some text.
import ./pattern { Pattern }
import ./rows { Id, Row, Rows }

// Whether a row matched when it had so many lines.
type CachedMatch { count: Size, is_match: Bool }

pub type Filter {
  pub readonly text: Text,  // as it was typed
  lower_text: Text,
  // It's too slow to search every template each time that the rows are ranked. A template only
  // changes when its row gains lines, so an answer holds until the count changes.
  cache: Map<Id, CachedMatch> = Map(),
}

pub fn Filter.new(text: Str) -> Filter { Filter { text, lower_text: text.lower_ascii() } }

fn Filter.matches(self, template: Pattern) -> Bool {
  template.drawn_text().lower_ascii().contains(@lower_text)
}

fn Filter.judge(edit self, id: Id, row: Row) {
  if @cache.get(id)?.count == row.count { return }
  @cache[id] = CachedMatch { count: row.count, is_match: @matches(row.pattern) }
}

// Whether the row matched when it was last ranked. With no filter, every row does.
pub fn lets_through(filter: Filter?, id: Id) -> Bool {
  filter is none or filter?.cache.get(id)?.is_match == true
}

pub fn narrow(edit filter: Filter?, ranking: [Id], rows: Rows) -> List<Id> {
  proved require every id in ranking { id < rows.id_count() }
  claim result == ranking.filter(id => lets_through(filter, id))
  claim filter?.text == (old filter)?.text

  if edit filter is some(active) {
    for id in ranking { active.judge(id, rows.row(id)) }
  }

  ranking.filter(id => lets_through(filter, id))
}
