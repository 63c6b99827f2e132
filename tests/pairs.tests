// Tells a replay what an identifier will be, before a request brings it.

import cassette {
  Field, IdSwap, Miss, PairError, Replay, Value, exact, id, json_fields, url_fields,
}
import ./helpers { Call, listed, order, replay_of, replay_of_calls, replay_of_fields, swap_orders }

fn listing() -> Call { Call { key: exact("admin"), items: [] } }
fn ann(text: Str) -> Call { Call { key: exact("ann"), items: [order(text)] } }

fn shop() -> Replay<Call, Text> {
  replay_of_calls([(listing(), "/orders/k1"), (ann("k1"), "ok")], swap_orders)
}

fn failure_of(edit replay: Replay<Call, Text>, recorded: Str, fresh: Str, kind: Str = "") -> Text {
  replay.pair(recorded, fresh, kind) catch problem { return "{problem}" }
  "no failure"
}

test "a reply carries a paired identifier before any request has brought it" {
  var replay = shop()
  replay.pair("k1", "z9", "order")
  expect replay.answer(listing()) == "/orders/z9"
  expect replay.answer(ann("z9")) == "ok"
  expect replay.finish() succeeds
}

test "pairing uses no entry, and requests then have to use the fresh identifier" {
  var replay = shop()
  replay.pair("k1", "z9", "order")
  expect replay.report().unused.map(each => each.position) == [0, 1]
  expect replay.report().misses.is_empty()
  for at, other in ["z8", "k1"] {
    expect replay.answer(ann(other)) fails Miss { .. }
    expect listed(replay.report().misses[at]) == [
      "item: recorded order id \"k1\", got order id \"{other}\", "
        + `but recorded order id "k1" is order id "z9" in this replay`,
    ]
  }

  expect replay.answer(ann("z9")) == "ok"
}

fn session(key: Str, action: Str) -> Call { Call { key: id(key), items: [exact(action)] } }

test "a paired key gets its conversation, whichever session opens first" {
  var replay = replay_of_calls(
    [
      (session("s1", "open"), "first"),
      (session("s2", "open"), "second"),
      (session("s1", "tea"), "tea"),
      (session("s2", "jam"), "jam"),
    ],
    swap_orders,
  )

  replay.pair("s1", "A")
  expect replay.answer(session("B", "open")) == "second"
  expect replay.answer(session("A", "open")) == "first"
  expect replay.answer(session("A", "tea")) == "tea"
  expect replay.answer(session("B", "jam")) == "jam"
  expect replay.finish() succeeds
}

fn swap_json(edit body: Text, edit ids: IdSwap) {
  body = ids.fresh_json(body, ids: [("/user", "user"), ("/order", "order")])
}

fn url(text: Str) -> List<Field> { url_fields("url", text, [`/users/{user}/orders/{order}`]) }

test "a pair reaches JSON replies and URLs, under just its own kind" {
  entries: List<(List<Field>, Str)> = [([], `{"user":7,"order":7}`), (url("/users/7/orders/7"), "")]
  var replay = replay_of_fields(entries, swap_json)
  replay.pair("7", "9", "order")
  expect replay.answer([]) == `{"user":7,"order":9}`
  expect replay.answer(url("/users/7/orders/9")) succeeds
}

fn body(text: Str) -> List<Field> { json_fields("body", text, ids: [("/order", "order")]) }

test "an identifier that was only recorded as a JSON number can be paired" {
  var replay = replay_of_fields([(body(`{"order":7}`), "/orders/7")], swap_orders)
  replay.pair("7", "9", "order")
  expect replay.answer(body(each(`{"order":7}`, `{"order":8}`, `{"order":"9"}`))) fails Miss { .. }
  expect replay.answer(body(`{"order":9}`)) == "/orders/9"
}

fn swap_link(edit link: Text, edit ids: IdSwap) {
  link = ids.fresh_within(link, "file", also: ["order"])
}

test "a pair can be made partway through, and is encoded where the recorded one was" {
  entries: List<(List<Value>, Text)> = [
    ([order("k1")], ""),
    ([], "/files/a%2Fb?order=k1"),
    ([id("a/b", "file")], ""),
  ]
  var replay = replay_of(entries, swap_link)
  _ = replay.answer([order("z1")])
  expect replay.pair("a%2Fb", "c d", "file") fails PairError { reason: :not_recorded, .. }
  replay.pair("a/b", "c d", "file")
  expect replay.answer([]) == "/files/c%20d?order=z1"
  expect replay.answer([id("c d", "file")]) succeeds
}

test "an empty or unrecorded identifier fails, says why, and changes nothing" {
  var replay = shop()
  expect failure_of(edit replay, "k2", "z9", "order")
    == `can't pair recorded order id "k2" with order id "z9": no recorded request has order id "k2"`
  expect replay.pair("k1", "z9", "user") fails PairError { reason: :not_recorded, .. }
  expect replay.pair("k1", "z9") fails PairError { reason: :not_recorded, .. }
  expect failure_of(edit replay, "k1", "", "order")
    == `can't pair recorded order id "k1" with order id "": an identifier can't be empty`
  expect replay.pair("", "z9", "order") fails PairError { reason: :empty, .. }

  expect replay.answer(ann("z8")) == "ok"
  expect replay.answer(listing()) == "/orders/z8"
  expect replay.finish() succeeds
}

fn swap_whole(edit reply: Text, edit ids: IdSwap) { reply = ids.fresh(reply) }

test "an exact value can't be paired, and nor can an identifier that only a reply holds" {
  entries: List<(List<Value>, Text)> = [([exact("tea")], "r1")]
  var replay = replay_of(entries, swap_whole)
  expect replay.pair(each("tea", "all", "r1"), "x") fails PairError { reason: :not_recorded, .. }
}

fn two_orders() -> Replay<Call, Text> {
  replay_of_calls([(listing(), "k1 k2"), (ann("k1"), "ok"), (ann("k2"), "ok")], swap_orders)
}

test "a pair can be repeated but not contradicted, whether a request or a call made it" {
  var replay = two_orders()
  if each(true, false) { replay.pair("k1", "z1", "order") } else { _ = replay.answer(ann("z1")) }

  replay.pair("k1", "z1", "order")
  in_the_way = `: recorded order id "k1" is order id "z1" in this replay`
  expect failure_of(edit replay, "k1", "z2", "order").ends_with(in_the_way)
  expect failure_of(edit replay, "k2", "z1", "order").ends_with(in_the_way)
  replay.pair("k2", "z2", "order")
  expect replay.answer(listing()) == "z1 z2"
}

test "it's too late to pair an identifier that has gone out as recorded" {
  var replay = shop()
  expect replay.answer(listing()) == "/orders/k1"
  expect replay.pair("k1", "z9", "order") fails PairError { reason: :conflict(_), .. }
  replay.pair("k1", "k1", "order")
  expect replay.answer(ann("k1")) == "ok"
  expect replay.finish() succeeds
}

test "identifiers can trade places, and a reply waits until they wouldn't look alike" {
  var replay = two_orders()
  replay.pair("k1", "k2", "order")
  expect replay.answer(listing()) fails Miss { .. }
  replay.pair("k2", "k1", "order")
  expect replay.answer(listing()) == "k2 k1"
}
