// Checks that a reply only comes from a `swap_ids` that makes the calls that it makes when no
// identifier changes.

import cassette { IdSwap, Replay, Value }
import ./helpers { order, replay_of, unless_panics, user }

fn orders_and_user(orders: Str, buyer: Str) -> List<Value> {
  orders.words().map(order) + [user(buyer)]
}

data Row { order: Text, link: Text }

fn rows_replay(take swap_ids: fn(edit List<Row>, edit IdSwap)) -> Replay<List<Value>, List<Row>> {
  rows: List<Row> = [Row { order: "1", link: "/3" }, Row { order: "2", link: "/5" }]
  replay_of([(orders_and_user("1 2 3", "5"), rows)], swap_ids)
}

fn sort_between_kinds(edit rows: List<Row>, edit ids: IdSwap) {
  for edit row in rows { row.order = ids.fresh(row.order, "order") }
  for edit row in rows { row.link = ids.fresh_within(row.link, "order") }
  rows.sort_by(row => row.order[..])
  for edit row in rows { row.link = ids.fresh_within(row.link, "user") }
}

test "sorting between two kinds' searches panics, even if only equal texts move" {
  expect unless_panics(rows_replay(sort_between_kinds), orders_and_user("9 8 5", "6")) is none
}

fn sort_last(edit rows: List<Row>, edit ids: IdSwap) {
  for edit row in rows { row.order = ids.fresh(row.order, "order") }
  for edit row in rows {
    row.link = ids.fresh_within(row.link, "order", also: ["user"])
  }

  rows.sort_by(row => row.order[..])
}

test "rows that are sorted afterwards keep their own links" {
  var replay = rows_replay(sort_last)
  expect replay.answer(orders_and_user("9 8 5", "6"))
    == [Row { order: "8", link: "/6" }, Row { order: "9", link: "/5" }]
}

fn sort_early(edit rows: List<Row>, edit ids: IdSwap) {
  for edit row in rows { row.order = ids.fresh(row.order, "order") }
  rows.sort_by(row => row.order[..])
  for edit row in rows {
    row.link = ids.fresh_within(row.link, "order", also: ["user"])
  }
}

test "sorting before the searches panics, unless it moves nothing" {
  expect unless_panics(rows_replay(sort_early), orders_and_user("9 8 5", "6")) is none
  expect unless_panics(rows_replay(sort_early), orders_and_user("8 9 5", "6"))
    is some([Row { order: "8", link: "/5" }, Row { order: "9", link: "/6" }])
}

fn two_orders(take swap_ids: fn(edit List<Text>, edit IdSwap)) -> Replay<List<Value>, List<Text>> {
  texts: List<Text> = ["1", "2"]
  replay_of([(["1", "2"].map(order), texts)], swap_ids)
}

// Replays the texts 1 and 2, after those orders have traded places.
fn traded(take swap_ids: fn(edit List<Text>, edit IdSwap)) -> List<Text>? {
  unless_panics(two_orders(swap_ids), ["2", "1"].map(order))
}

type Method = fresh | fresh_within

fn swap_by(edit texts: List<Text>, edit ids: IdSwap, methods: List<Method>) {
  for edit text in texts {
    for method in methods {
      text = match method {
        :fresh => ids.fresh(text, "order")
        :fresh_within => ids.fresh_within(text, "order")
      }
    }
  }
}

test "identifiers that have traded places panic if they're passed twice" {
  expect traded(swap_by(_, _, [each(Method.all), each(Method.all)])) is none
}

test "identifiers that have traded places come out right if they're passed once" {
  var replay = two_orders(swap_by(_, _, [each(Method.all)]))
  expect replay.answer(["2", "1"].map(order)) == ["2", "1"]
}

fn swap_second_if(edit texts: List<Text>, edit ids: IdSwap, when_changed: Bool) {
  first = ids.fresh(texts[0], "order")
  if (first != texts[0]) == when_changed { texts[1] = ids.fresh(texts[1], "order") }
  texts[0] = first
}

test "a call that's added or left out panics" {
  expect traded(swap_second_if(_, _, each(true, false))) is none
}

type Variation = method | kind | added_kind | order_of_kinds | empty_text

// Its second call varies in just one way, and gives the same result.
fn swap_varied(edit texts: List<Text>, edit ids: IdSwap, variation: Variation) {
  is_changed = ids.fresh(texts[0], "order") != texts[0]
  _ = match (is_changed, variation) {
    (true, :method) => ids.fresh("x", "order")
    (true, :kind) => ids.fresh_within("x", "user")
    (true, :added_kind) => ids.fresh_within("x", "order", also: ["user"])
    (true, :order_of_kinds) => ids.fresh_within("x", "order", also: ["user"])
    (false, :order_of_kinds) => ids.fresh_within("x", "user", also: ["order"])
    (true, :empty_text) => ids.fresh("")
    (false, :empty_text) => ""
    (false, _) => ids.fresh_within("x", "order")
  }
}

test "a call that differs panics, even if it changes nothing" {
  expect traded(swap_varied(_, _, each(Variation.all))) is none
}

fn swap_until_settled(edit texts: List<Text>, edit ids: IdSwap) {
  loop {
    fresh = ids.fresh(texts[0], "order")
    if fresh == texts[0] { return }
    texts[0] = fresh
  }
}

test "the panic comes at the call that differs, even if swap_ids would never return" {
  expect traded(swap_until_settled) is none
}
