// Tells when a row's lines are coming much faster than usual.
import ./activity { Activity, history_seconds, rate_seconds }
import ./samples { Samples }

const min_lines = 20
const min_watch = 20s
const failures_to_end = 30

// A surge has to double any ten seconds that ended at least this long ago, so that a job that runs
// each minute isn't one.
const repeat_seconds = 45

// How many times its usual rate a row has to reach.
pub type Factor = Int where 2 <= it <= 1000

pub const default_factor: Factor = 5

// Times here are whole seconds since the watch began.
pub type Surge {
  pub readonly began: Size,
  last_pass: Size,
  pub readonly peak_rate: F64,
  pub readonly usual_rate: F64,           // when it began
  pub readonly samples: Frozen<Samples>,  // the lines that its row had kept by then
}

// These are 0 for a row that has never surged.
pub spec fn began_at(latest: Surge?) -> Int { latest?.began else 0 }
spec fn passed_at(latest: Surge?) -> Int { latest?.last_pass else 0 }

// One at each second from `first` to `last`.
pub data Tests { first: Int, last: Size, factor: Factor } where first > rate_seconds

// The tests that have come due since those up to `done` were made.
pub fn Tests.due(done: Size, now: Size, settling_time: Duration, factor: Factor) -> Tests {
  // Nothing is tested twice, while settling in, or in the first 20 seconds.
  claim result.first > done
    and result.first >= 20
    and Duration.from_seconds(result.first) >= settling_time

  start = max(settling_time, min_watch).micros().ceil_div(1_000_000)
  Tests { first: max(done + 1, start), last: now, factor }
}

// The lines and the seconds that the usual rate is taken over.
fn usual(activity: Activity, now: Size) -> (i128, Int) {
  (start, end) = (max(now - history_seconds, 0), now - rate_seconds)
  (activity.lines_between(start, end), end - start)
}

// The test, of the ten seconds that end at `now`.
fn passes(activity: Activity, now: Size, factor: Factor) -> Bool {
  // Whatever the factor, a trickle never passes, and nor does a row that's no busier than usual.
  spec recent = activity.lines_between(now - 10, now)
  spec earlier = activity.lines_between(max(now - 310, 0), now - 10)
  claim if result and now > 10 { recent >= 20 and recent * min(now - 10, 300) > earlier * 10 }

  lines = activity.lines_between(now - rate_seconds, now)
  if lines < min_lines { return false }

  (usual_lines, usual_seconds) = usual(activity, now)
  lines * usual_seconds >= usual_lines * rate_seconds * factor
    and lines / 2 >= activity.busiest_between(now - history_seconds, now - repeat_seconds)
}

// Whether the test at `now` is still a part of it.
fn Surge.lasts_until(self, now: Size) -> Bool { now <= @last_pass + failures_to_end }

// The surge of a row that's made from two.
pub fn merged(take older: Surge?, take newer: Surge?) -> Surge? {
  claim began_at(result) == max(began_at(older), began_at(newer))
  claim passed_at(result) == max(passed_at(older), passed_at(newer))

  a = older else return newer
  b = newer else return a
  told = if b.began > a.began or (b.began == a.began and b.peak_rate > a.peak_rate) { b } else { a }
  Surge { ..told, last_pass: max(a.last_pass, b.last_pass) }
}

// Brings a row's latest surge up to date. Returns true if one began.
pub fn Tests.run(self, edit latest: Surge?, activity: Activity, samples: Samples) -> Bool {
  claim if result {
    @first <= began_at(latest) <= @last
  } else {
    began_at(latest) == began_at(old latest)
  }

  var has_begun = false

  // With no recent lines a test changes nothing, so a long pause costs no more than a short one.
  for now in @first..min(@last + 1, activity.quiet_since() + rate_seconds) {
    if test_once(edit latest, activity, samples, now, @factor) { has_begun = true }
  }

  has_begun
}

fn test_once(
  edit latest: Surge?,
  activity: Activity,
  samples: Samples,
  now: Size,
  factor: Factor,
) -> Bool {
  // A surge begins when a row passes, unless it also passed one of the 30 tests before.
  spec is_pass = passes(activity, now, factor)
  claim result == (is_pass and (old latest is none or now - passed_at(old latest) > 30))
  claim began_at(latest) == if result { now } else { began_at(old latest) }
  claim passed_at(latest) == if is_pass { now } else { passed_at(old latest) }

  has_passed = passes(activity, now, factor)
  if edit latest is some(surge) and surge.lasts_until(now) {
    if has_passed { surge.last_pass = now }
    surge.peak_rate = max(surge.peak_rate, activity.rate(now))
    return false
  }

  if not has_passed { return false }
  (usual_lines, usual_seconds) = usual(activity, now)
  latest = Surge {
    began: now,
    last_pass: now,
    peak_rate: activity.rate(now),
    usual_rate: F64(usual_lines) / F64(usual_seconds),
    samples: Frozen.of(samples),
  }

  true
}
