// Each burst is a second, and how many lines came in it.
fn activity_of(bursts: [(Size, Size)]) -> Activity {
  var activity = Activity.new()
  for (second, lines) in bursts {
    for _ in 0..lines { activity.record(second) }
  }

  activity
}

test "a surge takes 20 lines in the ten seconds that are over" {
  expect not passes(activity_of([(25, 19)]), 26, 5)
  now = each(25..=36)
  expect passes(activity_of([(25, 20)]), now, 5) == (26 <= now <= 35)
}

test "the usual rate is over as many seconds as the watch has had" {
  (factor, enough) = each((5, 50), (2, 20), (1000, 10_000))
  expect passes(activity_of([(0, 20), (29, enough)]), 30, factor)
  expect not passes(activity_of([(0, 20), (29, enough - 1)]), 30, factor)
}

test "the usual rate is over 300 seconds at most, which end where the last ten begin" {
  second = each(89, 90, 389, 390)
  expect passes(activity_of([(second, 1), (399, 20)]), 400, 601) == (second is 89 | 390)
  expect passes(activity_of([(second, 1), (399, 20)]), 400, 600)
}

test "a surge takes twice the lines of any ten seconds that ended 45 to 300 seconds ago" {
  second = each(89, 90, 354, 355)
  expect passes(activity_of([(second, 50), (399, 99)]), 400, 5) == (second is 89 | 355)
  expect passes(activity_of([(second, 50), (399, 100)]), 400, 5)
  expect not passes(activity_of([(200, 25), (209, 25), (399, 99)]), 400, 5)
  expect passes(activity_of([(200, 25), (210, 25), (399, 99)]), 400, 5)
}
