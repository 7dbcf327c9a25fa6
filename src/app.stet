// The monitor's state, and what the operator can do to it. There are no ports here.
import ./catalog { Catalog }
import ./follow { Batch }
import ./rows { Id, Rows }

pub type App {
  pub readonly title: Text,
  pub problem: Text? = none,  // why the log can't be read just now
  catalog: Catalog = Catalog.new(),
  pub readonly ranking: List<Id> = [],  // the rows, from the top of the screen down
}

pub fn App.new(title: Str) -> App { App { title } }

pub fn App.rows(self) -> read Rows { @catalog.rows }

pub fn App.take_in(edit self, batch: Batch) {
  for line in batch.lines.lines() { _ = @catalog.add(line.utf8_lossy()) }
}

// Call this after taking lines in, and before drawing.
pub fn App.refresh(edit self) {
  @ranking = @rows().ids().sorted_by(id => -@rows().row(id).count)
}
