fn rendered(recorded: Str, swaps: [(Size, Size, Str)]) -> Text {
  var draft = Draft.new(recorded)
  for (start, end, fresh) in swaps { draft.swap(start, end, fresh) }
  draft.render()
}

expect rendered("a-b-c", []) == "a-b-c"
expect rendered("a-b-c", [(4, 5, "a"), (0, 1, "cc")]) == "cc-b-a"

test "where swaps overlap, the leftmost wins, and then the longest" {
  expect rendered("a-b-c", [(2, 5, "x"), (0, 3, "y")]) == "y-c"
  expect rendered("a-b-c", [(0, 1, "x"), (0, 3, "y")]) == "y-c"
  expect rendered("a-b-c", [(0, 1, "x"), (0, 3, "a-b")]) == "a-b-c"
}

test "of two swaps for the same part, the first that changes it wins" {
  expect rendered("a", [(0, 1, "y"), (0, 1, "x")]) == "y"
  expect rendered("a", [(0, 1, "a"), (0, 1, "x")]) == "x"
}
