fn activity_of(seconds: [Size]) -> Activity {
  var activity = Activity.new()
  for second in seconds { activity.record(second) }
  activity
}

test "a steady log has a steady rate from its first second, which fades when it stops" {
  var activity = Activity.new()
  for second in 0..400 {
    for _ in 0..3 { activity.record(second) }
    expect activity.rate(second) == if second == 0 { 0.0 } else { 3.0 }
  }

  expect activity.rate(405) == 1.5 and activity.rate(410) == 0.0
}

test "old seconds are dropped a minute at a time" {
  (seconds, kept) = each((371, 371), (372, 311), (432, 371), (433, 311))
  expect activity_of(List.filled_by(seconds, second => Size(second))).ticks.size == kept
}

expect activity_of([9, 10, 19, 20, 69, 70]).trend(70, 6) == [2, 1, 0, 0, 0, 1]

test "a merged history is that of both rows' lines" (a: List<u8>, b: List<u8>, later: u8) {
  (first, second) = (a.map(n => Size(n)).sorted(), b.map(n => Size(n)).sorted())
  var merged = activity_of(first)
  merged.absorb(activity_of(second))
  now = ((first + second).max() else 0) + later
  expect merged.trend(now, 12) == activity_of((first + second).sorted()).trend(now, 12)
}

test "the busiest ten seconds are found wherever they start" (
  seconds: List<u8>,
  start: u8,
  more: u8,
) {
  end = Int(start) + 10 + more
  counts =
    List.filled_by(Int(more) + 1, at => seconds.count(n => at + start <= n < at + start + 10))
  activity = activity_of(seconds.map(n => Size(n)).sorted())
  expect Int(activity.busiest_between(start, end)) == counts.max()
}
