fn search_for(ids: [Str]) -> IdSearch { IdSearch.new(ids.map(text => Id { text })) }

// Puts brackets around each of these identifiers that's found in the text.
fn marked(ids: [Str], text: Str) -> Text {
  search_for(ids).replace_all(text, [""], found => "[{found.text}]")
}

expect marked(["a1"], "/orders/a1?again=a1") == "/orders/[a1]?again=[a1]"
expect marked(["a1"], "a1") == "[a1]"
expect marked(["a1"], "a12 ba1 a1_x") == "a12 ba1 [a1]_x"
expect marked(["a", "a-1"], "a-1 a-12 a-2") == "[a-1] [a]-12 [a]-2"
expect marked(["a-b", "b-c"], "a-b-c") == "[a-b]-c"
expect marked(["a1", "é"], "注文a1をé") == "注文[a1]を[é]"

expect marked(["1"], `%201 %2G1 %21 \n1 \x1 \u00201 \u0021`)
  == `%20[1] %2G1 %21 \n[1] \x1 \u0020[1] \u0021`

expect marked(["20", "ab12"], "%20x %ab12%") == "%20x %ab12%"
expect marked([""], "a b") == "a b"
expect marked([], "key") == "key"

test "only identifiers of the kind that's asked for are replaced" {
  search = IdSearch.new([Id { text: "1", kind: "user" }, Id { text: "2" }])
  expect search.replace_all("1 2", ["user"], _ => "9") == "9 2"
}

test "replacing each identifier with itself changes nothing" (ids: List<Text>, parts: List<Text>) {
  text = (parts + ids + parts).join("")
  expect search_for(ids.map(id => id[..])).replace_all(text, [""], found => found.text) == text
}

type Word = a | ab | b | ba

test "it agrees with replacing a text's words one by one" (ids: List<Word>, words: List<Word>) {
  expected = words.map(word => if ids.has(word) { "[{word.name}]" } else { Text(word.name) })
  text = words.map(word => word.name).join(" ")
  expect marked(ids.map(word => word.name), text) == expected.join(" ")
}

// Each identifier is of its own kind, and the kinds are listed in the order that they're given.
fn replaced(recorded: Str, swaps: [(Str, Str)]) -> Text {
  var fresh_for = Map<Id, Text>()
  for at, (text, fresh) in swaps { fresh_for[Id { text, kind: "{at}" }] = fresh }

  ids = fresh_for.keys()
  IdSearch.new(ids).replace_all(recorded, ids.map(id => id.kind), id => fresh_for[id])
}

expect replaced("a-b-c", []) == "a-b-c"
expect replaced("a-b-c", [("c", "a"), ("a", "cc")]) == "cc-b-a"

test "where swaps overlap, the leftmost wins, and then the longest" {
  expect replaced("a-b-c", [("b-c", "x"), ("a-b", "y")]) == "y-c"
  expect replaced("a-b-c", [("a", "x"), ("a-b", "y")]) == "y-c"
  expect replaced("a-b-c", [("a", "x"), ("a-b", "a-b")]) == "a-b-c"
}

test "of two swaps for the same part, the first that changes it wins" {
  expect replaced("a", [("a", "y"), ("a", "x")]) == "y"
  expect replaced("a", [("a", "a"), ("a", "x")]) == "x"
}
