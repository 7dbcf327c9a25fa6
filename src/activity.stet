// How many lines arrived in each second of the last few minutes. Seconds count from the start of
// the watch, and only those that are over are reported, so that a steady log has a steady rate.

pub const rate_seconds = 10
const trend_seconds = 60

// The seconds behind the rate, and the five minutes that a surge is measured against.
pub const history_seconds = rate_seconds + 300

type Tick { second: Size, lines: Size }

// Only seconds that had lines are stored, oldest first, so a rare template costs little.
pub type Activity { ticks: List<Tick> = [] }

pub fn Activity.new() -> Activity { Activity {} }

pub fn Activity.record(edit self, second: Size) {
  if edit @ticks.last() is some(tick) and tick.second == second {
    tick.lines += 1
    return
  }

  @ticks.remove_range(0, count_before(@ticks, second - history_seconds))
  @ticks.push(Tick { second, lines: 1 })
}

pub fn Activity.absorb(edit self, take other: Activity) {
  @ticks.append(take other.ticks)
  @ticks.sort_by(tick => tick.second)
}

fn count_before(ticks: [Tick], second: Int) -> Size {
  ticks.partition_point(tick => tick.second < second)
}

fn Activity.ticks_between(self, start: Int, end: Int) -> [Tick] {
  later = @ticks[count_before(@ticks, start)..]
  later[..count_before(later, end)]
}

pub fn Activity.lines_between(self, start: Int, end: Int) -> i128 {
  @ticks_between(start, end).sum(tick => i128(tick.lines))
}

// The most lines in any ten seconds from `start` to `end`.
pub fn Activity.busiest_between(self, start: Int, end: Int) -> i128 {
  // Ten seconds that start with a quiet one have no more lines than the next ten.
  var most: i128 = 0
  for tick in @ticks_between(start, end) {
    most = max(most, @lines_between(tick.second, min(tick.second + rate_seconds, end)))
  }

  most
}

// The end of the last second that had a line, or 0 if none has.
pub fn Activity.quiet_since(self) -> Int {
  if @ticks.last() is some(tick) { tick.second + 1 } else { 0 }
}

fn line_count(lines: i128) -> Size {
  Size.of(lines) else panic("a minute has fewer than 2^56 lines")
}

pub fn Activity.recent_lines(self, now: Size) -> Size {
  line_count(@lines_between(now - rate_seconds, now))
}

// Lines per second, lately.
pub fn Activity.rate(self, now: Size) -> F64 {
  if now == 0 { return 0.0 }
  F64(@lines_between(now - rate_seconds, now)) / F64(min(now, rate_seconds))
}

// The last minute's lines, in equal periods from the oldest to the newest.
pub fn Activity.trend(self, now: Size, periods: Size) -> List<Size> {
  require periods > 0, trend_seconds % periods == 0

  length = trend_seconds / periods
  List.filled_by(periods, period => {
    start = now - trend_seconds + period * length
    line_count(@lines_between(start, start + length))
  })
}
