test "a merge keeps the latest lines of both rows, in order" {
  var a = Samples.new(), b = Samples.new()
  for number in 1..=500 {
    if number % 3 == 0 { a.record(number, "a") } else { b.record(number, "b") }
  }

  expect a.latest.size == max_samples
  a.absorb(b)
  expect a.latest.map(sample => sample.number) == List.filled_by(max_samples, at => 401 + at)
}

test "a long line is cut between characters" {
  var samples = Samples.new()
  samples.record(1, "x" + "é".repeat(max_sample_bytes / 2))
  expect samples.latest[0].text.size == max_sample_bytes - 1 and samples.latest[0].cut_bytes == 2
}

test "a line that isn't UTF-8 is measured by its bytes in the log" {
  var samples = Samples.new()
  samples.record(1, List.filled(max_sample_bytes + 2, u8(0xff)))
  samples.record(2, ['a', 0xc3])
  expect samples.latest[0].text == "�".repeat(max_sample_bytes) and samples.latest[0].cut_bytes == 2
  expect samples.latest[1].text == "a�" and samples.latest[1].cut_bytes == 0
}
