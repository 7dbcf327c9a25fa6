// The monitor's state, and what the operator can do to it. There are no ports here.
import ./follow { Batch }

pub type App {
  pub readonly total: Size = 0,
  pub problem: Text? = none,  // why the log can't be read just now
}

pub fn App.new() -> App { App {} }

pub fn App.take_in(edit self, batch: Batch) { @total += batch.lines.lines().size }
