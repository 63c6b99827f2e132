expect parse("").steps.is_empty()
expect parse("/").steps == [""]
expect parse("/a~1b/~01//*").steps == ["a/b", "~1", "", "*"]

test "the first path that fits wins, and a star is just one step" {
  given: List<(Text, Int)> = [("/a/0", 0), ("/*/0", 1), ("/a/*", 2), ("/a*", 3), ("", 4)]
  paths = parse_tagged(given)
  expect tag_at(paths, ["a", "0"]) == 0
  expect tag_at(paths, ["b", "0"]) == 1
  expect tag_at(paths, [none, "0"]) == 1
  expect tag_at(paths, ["a", "00"]) == 2
  expect tag_at(paths, ["a*"]) == 3
  expect tag_at(paths, []) == 4
  expect tag_at(paths, ["a"]) is none
  expect tag_at(paths, ["a", "b", "0"]) is none
}
