fn summary_of(fields: [(Str, Str)]) -> Summary {
  summarize(exact("key"), fields.map(((name, text)) => field(name, exact(text))))
}

test "the order of fields with different names doesn't matter" {
  expect summary_of([("a", "1"), ("b", "2")]) == summary_of([("b", "2"), ("a", "1")])
}

test "the order of fields with one name matters" {
  expect summary_of([("a", "1"), ("a", "2")]) != summary_of([("a", "2"), ("a", "1")])
}

test "no field is lost, whatever its name" (key: Value, fields: List<Field>) {
  summary = summarize(key, fields)
  expect summary.values.size == fields.size + 1
  expect summary.conversation == key and summary.values.get(:conversation) == key
  for at, each in fields {
    occurrence = fields[..at].count(earlier => earlier.name == each.name)
    expect summary.values.get(:field(each.name, occurrence)) == each.value
  }
}

expect id("") == exact("")
expect "{exact("a\n")}, {id("7")}, {id("7", "order")}" == `"a\n", id "7", order id "7"`
expect "{Place.field("tag", 0)}, {Place.field("tag", 1)}" == "tag, tag[1]"

test "a summary shows its key and its first ten fields, and counts the rest" {
  (count, rest) = each((10, ""), (11, ", and 1 more"), (200, ", and 190 more"))
  summary = summarize(exact("key"), List.filled_by(count, at => field("f{at}", exact("x"))))
  first_ten = List.filled_by(10, at => "f{at}: \"x\"").join(", ")
  expect "{summary}" == "(conversation key: \"key\", {first_ten}{rest})"
}
