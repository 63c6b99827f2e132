expect parse("").steps.is_empty()
expect parse("/").steps == [""]
expect parse("/a~1b/~01//*").steps == ["a/b", "~1", "", "*"]

test "the first path that fits wins, and a star is just one step" {
  paths = ["/a/0", "/*/0", "/a/*", "/a*", ""].map(path => parse(path))
  expect find(paths, ["a", "0"]) == 0
  expect find(paths, ["b", "0"]) == 1
  expect find(paths, [none, "0"]) == 1
  expect find(paths, ["a", "00"]) == 2
  expect find(paths, ["a*"]) == 3
  expect find(paths, []) == 4
  expect find(paths, ["a"]) is none
  expect find(paths, ["a", "b", "0"]) is none
}
