// Each row's count and template, after these lines.
fn summary(lines: [Str]) -> List<Text> {
  var catalog = Catalog.new()
  for line in lines { _ = catalog.add(line) }
  catalog.rows.ids().map(id => "{catalog.rows.row(id).count} {catalog.rows.row(id).pattern.text()}")
}

test "lines that differ only in an ID, an address or a duration share a row" {
  expect summary(["sent a1 to 10.0.0.1 in 5ms", "sent 77 to db.example.com in 2 minutes"])
    == ["2 sent ___ to ___ in ___"]
}

test "success and failure don't" {
  expect summary(["backup succeeded", "backup failed", "backup succeeded"])
    == ["2 backup succeeded", "1 backup failed"]
}
