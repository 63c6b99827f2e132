// The json module is the reference for what's JSON, and for what it means.

fn reference(body: Str) -> json.Doc? {
  json.parse_with(body, json.Options { from_request: true }) catch _ { none }
}

fn expect_same(body: Str, node: Node, expected: json.Node) {
  written = body[node.start..node.end]
  expect written == written.trim() and json.parse(written).root().json() == expected.json()
  match node.content {
    :string(string) => expect string.as_text() == expected.as_text()
    :number(text) => expect expected.value() is :number(same) and text == same
    :keyword(text) => expect expected.value() is :null | :bool(_) and text == written
    :array(items) => {
      expect items.size == expected.items().count()
      for at, item in items { expect_same(body, item, expected.item(at)) }
    }
    :object(members) => {
      expect members.size == expected.entries().count()
      for (name, value) in members { expect_same(body, value, expected.at(name.first)) }
    }
  }
}

fn expect_agreement(body: Str) {
  if reference(body) is some(doc) {
    expect_same(body, parse(body) else panic("{body} is JSON"), doc.root())
  } else {
    expect parse(body) is none
  }
}

test "any JSON is read as the json module reads it" (sample: json.Sample) {
  compact = sample.tree().json()
  expect_agreement(compact)
  expect_agreement("\r\n {json.pretty(compact, "\t")} ")
}

test "a body with one byte changed, added or dropped is JSON just if the json module says so" {
  body = `{"a":[-1.50e+3,0,"\u0062\\",[],true],"b" : {"a":null,"c":{}}, "":false}`
  for at in 0..=body.size {
    for mark in ["", "\u{c}", "\u{feff}"] + ` "\,:[]{}0-.eau`.char_list().map(c => "{c}") {
      expect_agreement("{body[..at]}{mark}{body[at..]}")
      if at < body.size { expect_agreement("{body[..at]}{mark}{body[at + 1..]}") }
    }

    expect_agreement(body[..at])
  }
}

test "a name can't repeat, however it's spelled" {
  expect parse(each(`{"a":1,"a":1}`, `[{"a":1,"b":2,"\u0061":3}]`, `{"\ud800":1,"\uD800":2}`))
    is none
  expect parse(`{"\ud800":1,"\ud801":2,"\ufffd":{"\ufffd":3}}`) is not none
}

test "a body may nest 100 deep, and no more" {
  (open, inner, close) = each(("[", "", "]"), ("[", "1", "]"), (`{"a":`, "1", "}"))
  depth = each(100, 101, 100_000)
  expect (parse("{open.repeat(depth)}{inner}{close.repeat(depth)}") is none) == (depth > 100)
}
