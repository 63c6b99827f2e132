// Checks that a reply only comes from a `swap_ids` that makes the calls that it makes when no
// identifier changes.

import cassette { IdSwap, Replay, Value }
import ./replays { order, replay_of, unless_panics, user }

fn orders_and_user(orders: Str, buyer: Str) -> List<Value> {
  orders.words().map(order) + [user(buyer)]
}

data Row { order: Text, link: Text }

fn rows_replay(take swap_ids: fn(edit List<Row>, edit IdSwap)) -> Replay<List<Value>, List<Row>> {
  rows: List<Row> = [Row { order: "1", link: "/3" }, Row { order: "2", link: "/5" }]
  replay_of([(orders_and_user("1 2 3", "5"), rows)], swap_ids)
}

fn sort_between_kinds(edit rows: List<Row>, edit ids: IdSwap) {
  for edit row in rows { row.order = ids.fresh(row.order, "order") }
  for edit row in rows { row.link = ids.fresh_within(row.link, "order") }
  rows.sort_by(row => row.order[..])
  for edit row in rows { row.link = ids.fresh_within(row.link, "user") }
}

test "sorting between two kinds' searches panics, even if only equal texts move" {
  expect unless_panics(rows_replay(sort_between_kinds), orders_and_user("9 8 5", "6")) is none
}

// Replays the texts 1 and 2, after those orders have traded places.
fn traded(take swap_ids: fn(edit List<Text>, edit IdSwap)) -> List<Text>? {
  texts: List<Text> = ["1", "2"]
  unless_panics(replay_of([(["1", "2"].map(order), texts)], swap_ids), ["2", "1"].map(order))
}

type Method = fresh | fresh_within

fn swap_by(edit texts: List<Text>, edit ids: IdSwap, methods: List<Method>) {
  for edit text in texts {
    for method in methods {
      text = match method {
        :fresh => ids.fresh(text, "order")
        :fresh_within => ids.fresh_within(text, "order")
      }
    }
  }
}

test "identifiers that have traded places panic if they're passed twice" {
  expect traded(swap_by(_, _, [each(Method.all), each(Method.all)])) is none
}
