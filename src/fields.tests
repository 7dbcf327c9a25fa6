test "whether a field is an outcome depends on the kind of mark before it" {
  (field, marks) = each(
    ("offline,size=7", "joining dividing"),
    ("can't", "joining"),
    ("ok...7", "joining"),
    ("offline/7", "dividing"),
    ("status=500", "listing dividing"),
    ("offline.txt", ""),
    ("No+bg6k", ""),
  )
  expect Mark.all.filter(mark => is_outcome(field, mark)).map(mark => mark.name).join(" ") == marks
}
