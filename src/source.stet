// Where the lines come from, and how they get to the monitor.
import ./app { App }
import ./follow { Batch, Follower }
import ./practice { Practice }

// How long to read before the keys and the screen get a turn.
const reading_turn = 50ms

pub type Source = file(Follower) | practice(Practice)

fn Source.next(edit self, elapsed: Duration) -> Batch? {
  match edit self {
    :file(follower) => follower.next()
    :practice(shop) => shop.next(elapsed)
  }
}

// Reads for one turn. Returns true if there may be more to read already. `start` is when the watch
// began.
pub fn Source.read_into(edit self, edit app: App, start: MonotonicTime) -> Bool {
  (app.problem, app.unread_bytes) = (none, 0)
  if edit self is :file(follower) {
    follower.check_name() catch e { app.problem = "Waiting for the log: {e}" }
  }

  @read_batches(edit app, start) catch e {
    app.problem = "Can't read the log, still trying: {e}"
    false
  }
}

fn Source.read_batches(edit self, edit app: App, start: MonotonicTime) -> Bool {
  // **Counted once.** Each batch that's read is taken in once, before the next is read.
  claim before App.take_in(_, batch, _) { last Source.next returned some(read) and batch == read }
  claim App.take_in.calls.size == Source.next.calls.count(call => call.result is some(some(_)))

  deadline = Clock.monotonic() + reading_turn
  while Clock.monotonic() < deadline {
    elapsed = Clock.monotonic() - start
    app.take_in(@next(elapsed) else return false, elapsed)
  }

  if self is :file(follower) { app.unread_bytes = follower.unread_bytes() }
  true
}
