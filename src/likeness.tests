import ./scan

fn of(template: Str, line: Str) -> Likeness {
  compare(scan.pattern_of(template).tokens, scan.pattern_of(line).tokens)
}

expect of("user 7 logged in", "user ann logged in") == :covered
expect of("user ann logged in", "user bob logged in") == :alike
expect of("owner_id=wicked", "owner_id=bob") == :alike
expect of("connected to db-primary", "connected to db-replica") == :alike
expect of("requestId=kqxz", "requestId=pwvm") == :alike
expect of("copied db to tape", "copied db2 to tape") == :alike
expect of("copied db to tape", "copied web to tape") == :undecided([1])
expect of("copied db to the old tape", "copied web to the new tape") == :undecided([1, 4])

test "an outcome sets lines apart, however much else they share" {
  shared = "the nightly backup of the main database"
  expect of("{shared} succeeded", "{shared} failed") == :unlike
  expect of("{shared} 7", "{shared} failed") == :unlike
  expect of("{shared} job succeeded", "{shared} job failed") == :unlike
}

test "an action sets lines apart, even if it isn't in the vocabulary" {
  expect of("the nightly backup job wedged", "the nightly backup job flourished") == :unlike
  expect of("user authentication failed", "user ann failed") == :unlike
}

test "lines have to share most of their words, and can't differ by a phrase" {
  expect of("hello there", "hello world") == :unlike
  expect of("1 2 3", "disk is melting") == :unlike
  expect of("INFO the app server: load config", "INFO the app server: disk melts") == :unlike
}
