// Narrows the list to the rows whose templates contain some text.
import ./pattern { Pattern }
import ./rows { Id, Rows }

pub type Filter {
  pub readonly text: Text,  // as it was typed
  lower_text: Text,
}

pub fn Filter.new(text: Str) -> Filter { Filter { text, lower_text: text.lower_ascii() } }

fn Filter.matches(self, template: Pattern) -> Bool {
  template.drawn_text().lower_ascii().contains(@lower_text)
}

pub fn Filter.narrow(self, ranking: [Id], rows: Rows) -> List<Id> {
  proved require every id in ranking { id < rows.id_count() }

  ranking.filter(id => @matches(rows.row(id).pattern))
}
