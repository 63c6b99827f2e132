// Each identifier is of its own kind, and they're searched for in the order that they're given.
fn rendered(recorded: Str, swaps: [(Str, Str)]) -> Text {
  var fresh_for = Map<Id, Text>()
  for at, (text, fresh) in swaps { fresh_for[Id { text, kind: "{at}" }] = fresh }

  ids = fresh_for.keys()
  draft = Draft { recorded, kinds: ids.map(id => id.kind) }
  draft.render(IdSearch.new(ids), id => fresh_for[id])
}

expect rendered("a-b-c", []) == "a-b-c"
expect rendered("a-b-c", [("c", "a"), ("a", "cc")]) == "cc-b-a"

test "where swaps overlap, the leftmost wins, and then the longest" {
  expect rendered("a-b-c", [("b-c", "x"), ("a-b", "y")]) == "y-c"
  expect rendered("a-b-c", [("a", "x"), ("a-b", "y")]) == "y-c"
  expect rendered("a-b-c", [("a", "x"), ("a-b", "a-b")]) == "a-b-c"
}

test "of two swaps for the same part, the first that changes it wins" {
  expect rendered("a", [("a", "y"), ("a", "x")]) == "y"
  expect rendered("a", [("a", "a"), ("a", "x")]) == "x"
}
