// How many lines arrived in each second of the last few minutes. Seconds count from the start of
// the watch, and only those that are over are reported, so that a steady log has a steady rate.

pub const rate_seconds = 10
const trend_seconds = 60

// The seconds behind the rate, and the five minutes that a surge is measured against.
pub const history_seconds = rate_seconds + 300

// Older seconds are dropped this many at a time, since all the others have to be moved.
const spare_seconds = 60

type Tick { second: Size, lines: Size }

// Only seconds that had lines are stored, oldest first, so a rare template costs little.
pub type Activity { ticks: List<Tick> = [] }

pub fn Activity.new() -> Activity { Activity {} }

pub fn Activity.record(edit self, second: Size) {
  if edit @ticks.last() is some(tick) and tick.second == second {
    tick.lines += 1
    return
  }

  if @ticks.first() is some(oldest) and oldest.second < second - history_seconds - spare_seconds {
    @ticks.remove_range(0, count_before(@ticks, second - history_seconds))
  }

  @ticks.push(Tick { second, lines: 1 })
}

pub fn Activity.absorb(edit self, take other: Activity) {
  @ticks.append(take other.ticks)
  @ticks.sort_by(tick => tick.second)
}

// Nearly every search is for the last few seconds. With many rows, a binary one misses the cache.
fn count_before(ticks: [Tick], second: Int) -> Size {
  if ticks.find_last_where(tick => tick.second < second) is some(at) { at + 1 } else { 0 }
}

fn lines_since(ticks: [Tick], start: Int) -> i128 {
  claim 0 <= result <= ticks.size * Size.largest()

  ticks[count_before(ticks, start)..].sum(tick => i128(tick.lines))
}

pub fn Activity.lines_between(self, start: Int, end: Int) -> i128 {
  lines_since(@ticks[..count_before(@ticks, end)], start)
}

// The most lines in any ten seconds from `start` to `end`.
pub fn Activity.busiest_between(self, start: Int, end: Int) -> i128 {
  // Ten seconds that end with a quiet one have no more lines than those that end a second sooner.
  var most: i128 = 0
  for at, tick in @ticks[..count_before(@ticks, end)] {
    most = max(most, lines_since(@ticks[..=at], max(tick.second + 1 - rate_seconds, start)))
  }

  most
}

// The end of the last second that had a line, or 0 if none has.
pub fn Activity.quiet_since(self) -> Int {
  if @ticks.last() is some(tick) { tick.second + 1 } else { 0 }
}

fn line_count(lines: i128) -> Size {
  Size.of(lines) else panic("a minute has fewer than 2^56 lines")
}

pub fn Activity.recent_lines(self, now: Size) -> Size {
  line_count(@lines_between(now - rate_seconds, now))
}

// Lines per second, lately.
pub fn Activity.rate(self, now: Size) -> F64 {
  if now == 0 { return 0.0 }
  F64(@lines_between(now - rate_seconds, now)) / F64(min(now, rate_seconds))
}

// The last minute's lines, in equal periods from the oldest to the newest.
pub fn Activity.trend(self, now: Size, periods: Size) -> List<Size> {
  require periods > 0, trend_seconds % periods == 0

  length = trend_seconds / periods
  List.filled_by(periods, period => {
    start = now - trend_seconds + period * length
    line_count(@lines_between(start, start + length))
  })
}
