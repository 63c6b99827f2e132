// Matches requests by their JSON bodies.

import cassette { Field, json_fields, url_fields }
import ./helpers { differences, listed, matches, panic_of, replay_of_fields }

fn plain(body: Str) -> List<Field> { json_fields("body", body) }

fn request(url: Str, body: Str) -> List<Field> {
  url_fields("url", url, routes: [`/orders/{order}/pay`])
    + json_fields("body", body, ids: [("/id", "order")], leave_out: ["/at"])
}

test "an identifier from a body has to come back in a URL" {
  var replay = replay_of_fields([
    (request("/orders", `{"id":"k1","lines":[{"sku":"tea","qty":1}],"at":"09:00"}`), "placed"),
    (request("/orders/k1/pay", ""), "paid"),
  ])

  placing = request("/orders", `{ "lines": [{"qty": 1, "sku": "t\u0065a"}], "id": "z9" }`)
  expect replay.answer(placing) == "placed"
  expect replay.answer(request("/orders/z8/pay", "")) fails cassette.Miss { .. }
  expect listed(replay.report().misses[0]) == [
    `url/2: recorded order id "k1", got order id "z8", but recorded order id "k1" is order id "z9" in this replay`,
  ]

  expect replay.answer(request("/orders/z9/pay", "")) == "paid"
}

fn hundred_lines(quantity_57: Int) -> List<Field> {
  lines =
    List.filled_by(100, at => "\{\"sku\":\"tea\",\"qty\":{if at == 57 { quantity_57 } else { 1 }}}")
  plain("\{\"lines\":[{lines.join(",")}]}")
}

test "a miss says where a large body differs, and shows just its start" {
  var replay = replay_of_fields([(hundred_lines(1), "")])
  expect replay.answer(hundred_lines(2)) fails cassette.Miss { .. }

  first_ten = List.filled_by(5, at => "body.lines[{at}].sku: \"tea\", body.lines[{at}].qty: 1")
  shown = "(conversation key: \"all\", {first_ten.join(", ")}, and 190 more)"
  expect "{replay.report()}" == """
    1 unused entry, 1 refused request
    unused: entries[0] {shown}
    no recorded reply for {shown}
      closest is entries[0] {shown}
      body.lines[57].qty: recorded 1, got 2
    """
}

const distinct_bodies: List<Text> = [
  `{"a":1}`,
  `{"a":1.0}`,
  `{"a":"1"}`,
  `{"a":[1]}`,
  `{"a":{"0":1}}`,
  `{"a/0":1}`,
  `{"a":null}`,
  `{"a":"null"}`,
  `{"a":[]}`,
  `{"a":{}}`,
  `{}`,
]

test "bodies of different types or shapes don't match" {
  bodies = distinct_bodies + [
    `{"a.0":1}`,
    `{"a[0]":1}`,
    `{"\"a\"":1}`,
    `{"":1}`,
    `{"a":"[]"}`,
    `[]`,
    `[[]]`,
    `[1,2]`,
    `[2,1]`,
    `1`,
    `"1"`,
    `""`,
    "",
    " ",
    `"a"`,
    `a`,
    `"\ud800"`,
    `"\ud801"`,
    `"\ufffd"`,
    `"\\ud800"`,
    `{"\ud800":1}`,
    `{"\ud801":1}`,
    `{"\\ud800":1}`,
  ]

  for one in bodies {
    for other in bodies { expect matches(plain(one), plain(other)) == (one == other) }
  }
}

fn without(path: Str, body: Str) -> List<Field> { json_fields("body", body, leave_out: [path]) }

test "a left-out member is ignored, whether or not it's there" {
  for one in distinct_bodies {
    for other in distinct_bodies {
      expect matches(without("/a", one), without("/a", other))
        == ((one == `{"a/0":1}`) == (other == `{"a/0":1}`))
    }
  }
}

test "an item is never left out, and nor is the whole body" {
  path = each("/*", "/0", "")
  expect not matches(without(path, "[1]"), without(path, "[2]"))
  expect matches(without("/*/a", `[{"a":1}]`), without("/*/a", `[{}]`))
}

test "a left-out member brings no identifier" {
  fields =
    json_fields("body", `{"a":{"id":1},"b":2}`, ids: [("/a/id", ""), ("/b", "")], leave_out: ["/*"])
  expect fields.map(each => "{each.name} {each.value}") == [`body {}`]
}

fn orders(list: Str) -> List<Field> {
  lines = list.words().map(order => "\{\"order\":{order}}")
  json_fields("body", "\{\"lines\":[{lines.join(",")}]}", ids: [("/lines/*/order", "order")])
}

test "a body's identifiers are paired one to one, and keep their types" {
  expect matches(orders("1 2 1"), orders("7 8 7"))
  expect not matches(orders("1 2 1"), orders(each("7 7 7", "7 8 9", "7 null 7", `"7" "8" "7"`)))
  expect differences(orders("1"), orders(`"7"`))
    == [`body.lines[0].order: recorded order id 1, got order id "7"`]
}

test "what's at an identifier's path is compared as usual, unless it's a string or a number" {
  (recorded, other) = each(("true", "false"), ("[1]", "[2]"), (`""`, `"7"`), (`"\ud800"`, `"7"`))
  expect matches(orders(recorded), orders(recorded))
  expect not matches(orders(recorded), orders(other))
}

test "a lone surrogate doesn't stop a body from being taken apart" {
  expect matches(
    request("/", `{"id":1,"\ud800":"a\udc00"}`),
    request("/", `{"\uD800": "\u0061\uDC00", "id": 7}`),
  )
}

test "a bad body only matches the very same text" {
  deep = "\{\"id\":\"k1\",\"at\":{"[".repeat(100)}{"]".repeat(100)}}"
  marked = "\u{feff}" + `{"id":"k1"}`
  for body in [Text("not json"), `{"id":"k1","id":"k1"}`, deep, marked] {
    expect matches(request("/", body), request("/", body))
    for other in ["{body} ", "\"{body}\"", body.replace("k1", "z9").replace("not", "no")] {
      expect not matches(request("/", body), request("/", other))
    }
  }
}

test "a malformed path panics, and says what's wrong" {
  (path, reason) = each(("lines/0", "start with a /"), ("/a~", "has a ~"), ("/~2", "has a ~"))
  body = each(`{}`, "not json")
  expect panic_of(() => json_fields("body", body, ids: [(path, "order")])).contains(reason)
  expect panic_of(() => json_fields("body", body, leave_out: [path])).contains(reason)
}

fn under_long_name(first: Str, value: Str) -> List<Field> {
  plain("\{\"{first}{"é".repeat(5_000)}\":\{\"qty\":[{value}]}}")
}

test "a long name is shortened in the fields under it, and still compared in full" {
  expect matches(under_long_name("a", "1"), under_long_name("a", " 1"))
  expect not matches(under_long_name("a", "1"), under_long_name("b", "1"))
  expect differences(under_long_name("a", "1"), under_long_name("a", "2")) is [line]
    and line.starts_with("body…")
    and line.ends_with(`éé".qty[0]: recorded 1, got 2`)
    and line.size < 500
}
