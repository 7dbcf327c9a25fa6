// The monitor's state, and what the operator can do to it. There are no ports here.
import ./catalog { Catalog }
import ./follow { Batch }
import ./ranking { Order }
import ./rows { Id, Line, Rows }

pub type App {
  pub readonly title: Text,
  pub problem: Text? = none,  // why the log can't be read just now
  catalog: Catalog = Catalog.new(),
  pub readonly now: Size = 0,  // whole seconds since the watch began
  pub readonly order: Order = :count,
  pub readonly ranking: List<Id> = [],  // the rows, from the top of the screen down
}

pub fn App.new(title: Str) -> App { App { title } }

pub fn App.rows(self) -> read Rows { @catalog.rows }

// `elapsed` is the time since the watch began.
pub fn App.take_in(edit self, batch: Batch, elapsed: Duration) {
  second: Size? = if batch.is_backlog { none } else { elapsed.seconds() }
  for bytes in batch.lines.lines() {
    text = bytes.utf8_lossy()
    _ = @catalog.add(Line { text, second })
  }
}

// Call this after taking lines in, and before drawing.
pub fn App.refresh(edit self, elapsed: Duration) {
  @now = elapsed.seconds()
  @rank()
}

fn App.rank(edit self) { @ranking = ranking.rank(@rows(), @order, @now) }

pub fn App.change_order(edit self) {
  @order = @order.next
  @rank()
}
