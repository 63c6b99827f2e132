// Checks what the package does at the limits that README.md lists, and the ways around them.

import cassette { Field, IdSwap, Miss, Replay, Value, exact, id, json_fields }
import ./helpers {
  Call, ValuePair, id_pair, listed, order, order_pair, replay_of_calls, replay_of_fields, replayed,
  swap_in_string, swap_kinds, swap_orders, user,
}

const k1_to_z9: List<ValuePair> = [order_pair("k1", "z9")]

fn swap_at(edit body: Text, edit ids: IdSwap, path: Str) {
  body = ids.fresh_json(body, ids: [(path, "order")])
}

fn swap_whole(edit reply: Text, edit ids: IdSwap, kind: Str) { reply = ids.fresh(reply, kind) }

test "a member's name is only swapped by searching the whole body" {
  body: Text = `{"orders":{"k1":{"id":"k1"}}}`
  expect replayed(body, k1_to_z9, swap_at(_, _, "/orders/*/id")) == `{"orders":{"k1":{"id":"z9"}}}`
  expect replayed(body, k1_to_z9, swap_orders) == `{"orders":{"z9":{"id":"z9"}}}`
}

test "a path has to reach an array's items" {
  body: Text = `{"ids":["k1"]}`
  expect replayed(body, k1_to_z9, swap_at(_, _, "/ids")) == body
  expect replayed(body, k1_to_z9, swap_at(_, _, "/ids/*")) == `{"ids":["z9"]}`
}

fn swap_four_ways(edit texts: List<Text>, edit ids: IdSwap) {
  texts[0] = ids.fresh(texts[0], "order")
  texts[1] = ids.fresh_within(texts[1], "order")
  texts[2] = ids.fresh(texts[2], "ordr")
  texts[3] = ids.fresh(texts[3])
}

test "fresh changes nothing unless a request has that whole text under that kind" {
  texts: List<Text> = ["k1-a", "/x/k1-a", "k1", "k1"]
  expect replayed(texts, k1_to_z9, swap_four_ways) == ["k1-a", "/x/z9-a", "k1", "k1"]
}

test "a search finds identifiers with no kind only if it lists the empty kind" {
  body: Text = `"/k1"`
  expect replayed(body, [id_pair("k1", "z9")], swap_in_string(_, _, [])) == body
  expect replayed(body, [id_pair("k1", "z9")], swap_in_string(_, _, [""])) == `"/z9"`
}

test "only fresh_json escapes a fresh identifier for JSON" {
  body: Text = `{"id":"k1"}`
  pairs = [order_pair("k1", `dom\user`)]
  expect replayed(body, pairs, swap_orders) == `{"id":"dom\user"}`
  expect replayed(body, pairs, swap_at(_, _, "/id")) == `{"id":"dom\\user"}`
}

fn call(key: Str, take items: List<Value>) -> Call { Call { key: exact(key), items } }

fn order_and_user_7() -> Replay<Call, Text> {
  entries: List<(Call, Str)> = [
    (call("a", []), "/orders/7"),
    (call("b", [order("7")]), "ok"),
    (call("c", [user("7")]), "ok"),
  ]

  replay_of_calls(entries, swap_kinds(_, _, ["order", "user"]))
}

test "a search for two kinds settles both identifiers that have a text" {
  var replay = order_and_user_7()
  replay.pair("7", "9", "order")
  expect replay.answer(call("a", [])) == "/orders/9"
  expect replay.answer(call("c", [user("8")])) fails Miss { .. }
  expect listed(replay.report().misses[0]) == [
    `item: recorded user id "7", got user id "8", but recorded user id "7" is user id "7" in this replay`,
  ]

  expect replay.answer(call("c", [user("7")])) == "ok"
}

test "both of them can be fresh if they're paired first" {
  var replay = order_and_user_7()
  replay.pair("7", "9", "order")
  replay.pair("7", "8", "user")
  expect replay.answer(call("a", [])) == "/orders/9"
  expect replay.answer(call("c", [user("8")])) == "ok"
}

fn body(text: Str) -> List<Field> { json_fields("body", text, ids: [("/id", "order")]) }

test "a number that went out as a string can't be sent back" {
  entries: List<(List<Field>, Str)> = [([], `{"id":7}`), (body(`{"id":7}`), "ok")]
  var replay = replay_of_fields(entries, swap_at(_, _, "/id"))
  replay.pair("7", "z9", "order")
  expect replay.answer([]) == `{"id":"z9"}`
  expect replay.answer(body(`{"id":"z9"}`)) fails Miss { .. }
  expect listed(replay.report().misses[0]) == [`body.id: recorded order id 7, got order id "z9"`]
}

fn open(session: Str) -> Call { Call { key: id(session), items: [exact("open")] } }

test "a session passes over a conversation whose reply would clash, unless its key is paired" {
  entries: List<(Call, Str)> = [(call("a", [order("1")]), ""), (open("s1"), "2"), (open("s2"), "3")]
  var replay = replay_of_calls(entries, swap_whole(_, _, "order"))
  expect replay.answer(call("a", [order("2")])) succeeds
  if each(false, true) {
    replay.pair("s1", "A")
    expect replay.answer(open("A")) fails Miss { .. }
  } else {
    expect replay.answer(open("A")) == "3"
    expect replay.answer(open("B")) fails Miss { .. }
  }

  miss = replay.report().misses[0]
  expect miss.closest?.position == 1
  expect listed(miss) == [
    `reply: recorded order id "2", which would go out unchanged, but recorded order id "1" is order id "2" in this replay`,
  ]
}

fn purchase(session: Str) -> Call { Call { key: id(session), items: [exact("buy")] } }

fn login_and_purchase() -> Replay<Call, Text> {
  replay_of_calls([(call("login", []), "s1"), (purchase("s1"), "ok")], swap_whole(_, _, ""))
}

test "a client can make up a session that the service should have given it" {
  var replay = login_and_purchase()
  expect replay.answer(purchase("other")) == "ok"
  expect replay.answer(call("login", [])) == "other"
  expect replay.finish() succeeds
}

test "a made-up session is refused if the recorded one is paired with itself" {
  var replay = login_and_purchase()
  replay.pair("s1", "s1")
  expect replay.answer(purchase("other")) fails Miss { .. }
  expect replay.answer(call("login", [])) == "s1"
  expect replay.answer(purchase("s1")) == "ok"
}
