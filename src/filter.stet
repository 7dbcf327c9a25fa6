// Narrows the list to the rows whose templates contain some text.
import ./pattern { Pattern }
import ./rows { Id, Rows }

// Whether a row matched when it had so many lines.
type Verdict { count: Size, is_match: Bool }

pub type Filter {
  pub readonly text: Text,  // as it was typed
  lower_text: Text,
  // It's too slow to search every template each time that the rows are ranked. A template only
  // changes when its row gains lines, so a verdict holds until the count changes.
  verdicts: Map<Id, Verdict> = Map(),
}

pub fn Filter.new(text: Str) -> Filter { Filter { text, lower_text: text.lower_ascii() } }

fn Filter.matches(self, template: Pattern) -> Bool {
  template.drawn_text().lower_ascii().contains(@lower_text)
}

// Whether the row matched when it was last ranked.
pub fn Filter.lets_through(self, id: Id) -> Bool { @verdicts.get(id)?.is_match else false }

pub fn Filter.narrow(edit self, ranking: [Id], rows: Rows) -> List<Id> {
  proved require every id in ranking { id < rows.id_count() }

  for id in ranking {
    row = rows.row(id)
    if @verdicts.get(id)?.count != row.count {
      @verdicts[id] = Verdict { count: row.count, is_match: @matches(row.pattern) }
    }
  }

  ranking.filter(id => @lets_through(id))
}
