test "half a line waits for the rest" {
  var splitter = Splitter.new()
  expect splitter.feed("one\ntw") == "one\n"
  expect splitter.feed("o") == ""
  expect splitter.feed("\n\nthree") == "two\n\n"
  expect splitter.unfinished == "three"
}
