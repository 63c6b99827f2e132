// Follows identifiers into a reply's JSON body.

import cassette { IdSwap, Miss, Value }
import ./helpers { order, order_pair, panic_of, replay_of, replayed, unless_panics, user_pair }

fn swap_order(edit body: Text, edit ids: IdSwap) {
  body = ids.fresh_json(body, ids: [("/order", "order")], search: [("/self", ["order"])])
}

fn receipt(order: Str, link: Str) -> Text {
  `{ "order": `
    + "{order}"
    + `, "qty": 1, "price": 1.50, "self": `
    + "{link}"
    + `, "note": "caf\u00e9 1" }`
}

const recorded_receipt: Text = receipt("1", `"\/orders\/1"`)

test "just the values at the named paths change" {
  expect replayed(recorded_receipt, [order_pair("1", "7")], swap_order)
    == receipt("7", `"/orders/7"`)
  expect replayed(recorded_receipt, [order_pair("1", "007")], swap_order)
    == receipt(`"007"`, `"/orders/007"`)
  expect replayed(recorded_receipt, [order_pair("1", `a"b`)], swap_order)
    == receipt(`"a\"b"`, `"/orders/a\"b"`)
  expect replayed(recorded_receipt, [order_pair("1", "1")], swap_order) == recorded_receipt
}

test "a number stays one just if its fresh identifier is a JSON number" {
  number = each("0", "-0", "1.0", "-2.5E+30", "123456789012345678901234567890")
  expect replayed(`{"order":1}`, [order_pair("1", number)], swap_order) == "\{\"order\":{number}}"
  expect replayed(`{"order":"1"}`, [order_pair("1", number)], swap_order)
    == "\{\"order\":\"{number}\"}"
  for other in ["+7", " 7", "7 ", "7.", ".7", "-", "7e", "0x7", "NaN", "null", "7,8"] {
    expect replayed(`{"order":1}`, [order_pair("1", other)], swap_order)
      == "\{\"order\":\"{other}\"}"
  }
}

test "a string is decoded first, and keeps its lone surrogates" {
  expect replayed(
    `{"\u006frder":"\u0031","self":"\u0031\ud83d1 \u00611"}`,
    [order_pair("1", "7")],
    swap_order,
  ) == `{"\u006frder":"7","self":"7\ud83d7 a1"}`
}

test "other values at the paths stay, and so does a bad body" {
  body = each(
    `{"order":[1],"self":1}`,
    `{"order":"1 1","self":["1"]}`,
    `{"order":"1\ud800"}`,
    `{"order":1.0}`,
    `{"order":""}`,
    "not json",
    `{"order":1,"order":1}`,
    `{"order":1,}`,
    "\u{feff}\{\"order\":1}",
    "\{\"order\":1,\"a\":{"[".repeat(100)}{"]".repeat(100)}}",
  )

  expect replayed(body, [order_pair("1", "7")], swap_order) == body
}

fn swap_overlapping(edit body: Text, edit ids: IdSwap) {
  body = ids.fresh_json(body, ids: [("/*/id", "user"), ("/a/id", "order")], search: [
    ("/a/*", ["order"]),
    ("/*/*", ["user", "order"]),
  ])
}

test "the first path that fits wins, and an identifier's goes before a search" {
  body: Text = `{"a":{"id":"1","x":"/1"},"b":{"id":"/1","x":"/1/2"}}`
  pairs = [order_pair("1", "7"), order_pair("2", "8"), user_pair("1", "9")]
  expect replayed(body, pairs, swap_overlapping)
    == `{"a":{"id":"9","x":"/7"},"b":{"id":"/1","x":"/9/8"}}`
}

test "a reply holds just the identifiers at its paths" {
  body: Text = each(`{"order":5,"qty":6}`, `{"self":"/5","note":"/6"}`)
  entries: List<(List<Value>, Text)> = [([], body), (["5", "6"].map(order), "")]
  var replay = replay_of(entries, swap_order)
  expect replay.answer([]) == body
  expect replay.answer(["8", "9"].map(order)) fails Miss { .. }
  expect replay.answer(["5", "9"].map(order)) == ""
}

type Mistake = twice | other_path | other_kind | skipped

fn swap_wrongly(edit body: Text, edit ids: IdSwap, mistake: Mistake) {
  is_changed = ids.fresh("1", "order") != "1"
  match (is_changed, mistake) {
    (_, :twice) => for _ in 0..2 { swap_order(edit body, edit ids) }
    (true, :other_path) => body = ids.fresh_json(body, ids: [("/order", "order")])
    (true, :other_kind) => body = ids.fresh_json(body, [("/order", "")], [("/self", ["order"])])
    (true, :skipped) => {}
    (false, _) => swap_order(edit body, edit ids)
  }
}

test "a call that differs from the one made with no change panics" {
  (mistake, fresh) = (each(Mistake.all), each("1", "7"))
  reply = unless_panics(
    () => replayed(recorded_receipt, [order_pair("1", fresh)], swap_wrongly(_, _, mistake))
  )
  if fresh == "1" { expect reply == recorded_receipt } else { expect reply is none }
}

fn swap_at(edit body: Text, edit ids: IdSwap, id_path: Str, search_path: Str) {
  body = ids.fresh_json(body, ids: [(id_path, "")], search: [(search_path, [""])])
}

test "a malformed path panics as the replay is made" {
  (id_path, search_path) = each(("lines/0", "/a"), ("/a", "lines/0"))
  entries: List<(List<Value>, Text)> = [([], each(`{}`, "not json"))]
  expect panic_of(() => replay_of(entries, swap_at(_, _, id_path, search_path)).report())
    .contains("doesn't start with a /")
}
