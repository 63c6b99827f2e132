import ./draft { Draft }

fn IdSearch.replace_all(self, text: Str, kind: Str, replacement: fn(Str) -> Text) -> Text {
  Draft { recorded: text, kinds: [kind] }.render(self, id => replacement(id.text))
}

fn search_for(ids: [Str]) -> IdSearch { IdSearch.new(ids.map(text => Id { text })) }

// Puts brackets around each of these identifiers that's found in the text.
fn marked(ids: [Str], text: Str) -> Text {
  search_for(ids).replace_all(text, "", found => "[{found}]")
}

expect marked(["a1"], "/orders/a1?again=a1") == "/orders/[a1]?again=[a1]"
expect marked(["a1"], "a1") == "[a1]"
expect marked(["a1"], "a12 ba1 a1_x") == "a12 ba1 [a1]_x"
expect marked(["a", "a-1"], "a-1 a-12 a-2") == "[a-1] [a]-12 [a]-2"
expect marked(["a-b", "b-c"], "a-b-c") == "[a-b]-c"
expect marked(["a1", "é"], "注文a1をé") == "注文[a1]を[é]"

expect marked(["1"], `%201 %2G1 %21 \n1 \x1 \u00201 \u0021`)
  == `%20[1] %2G1 %21 \n[1] \x1 \u0020[1] \u0021`

expect marked(["20", "ab12"], "%20x %ab12%") == "%20x %[ab12]%"
expect marked([""], "a b") == "a b"
expect marked([], "key") == "key"

test "only identifiers of the kind that's asked for are replaced" {
  search = IdSearch.new([Id { text: "1", kind: "user" }, Id { text: "2" }])
  expect search.replace_all("1 2", "user", _ => "9") == "9 2"
}

test "replacing each identifier with itself changes nothing" (ids: List<Text>, parts: List<Text>) {
  text = (parts + ids + parts).join("")
  expect search_for(ids.map(id => id[..])).replace_all(text, "", found => found) == text
}

type Word = a | ab | b | ba

test "it agrees with replacing a text's words one by one" (ids: List<Word>, words: List<Word>) {
  expected = words.map(word => if ids.has(word) { "[{word.name}]" } else { Text(word.name) })
  text = words.map(word => word.name).join(" ")
  expect marked(ids.map(word => word.name), text) == expected.join(" ")
}
