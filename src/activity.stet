// How many lines arrived in each second of the last minute. Seconds count from the start of the
// watch, and only those that are over are reported, so that a steady log has a steady rate.

const history_seconds = 60
const rate_seconds = 10

type Tick { second: Size, lines: Size }

// Only seconds that had lines are stored, oldest first, so a rare template costs little.
pub type Activity { ticks: List<Tick> = [] }

pub fn Activity.new() -> Activity { Activity {} }

pub fn Activity.record(edit self, second: Size) {
  if edit @ticks.last() is some(tick) and tick.second == second {
    tick.lines += 1
    return
  }

  @ticks.retain(tick => tick.second >= second - history_seconds)
  @ticks.push(Tick { second, lines: 1 })
}

pub fn Activity.absorb(edit self, take other: Activity) {
  @ticks.append(take other.ticks)
  @ticks.sort_by(tick => tick.second)
}

fn Activity.lines_between(self, start: Int, end: Int) -> Size {
  lines = @ticks.sum(tick => if start <= tick.second < end { i128(tick.lines) } else { 0 })
  Size.of(lines) else panic("a minute has fewer than 2^56 lines")
}

pub fn Activity.recent_lines(self, now: Size) -> Size { @lines_between(now - rate_seconds, now) }

// Lines per second, lately.
pub fn Activity.rate(self, now: Size) -> F64 {
  if now == 0 { return 0.0 }
  F64(@recent_lines(now)) / F64(min(now, rate_seconds))
}

// The last minute's lines, in equal periods from the oldest to the newest.
pub fn Activity.trend(self, now: Size, periods: Size) -> List<Size> {
  require periods > 0, history_seconds % periods == 0

  length = history_seconds / periods
  List.filled_by(periods, period => {
    start = now - history_seconds + period * length
    @lines_between(start, start + length)
  })
}
