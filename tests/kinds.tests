// Follows identifiers of different kinds from a request through to its reply.

import cassette { IdSwap, Miss, Value }
import ./helpers {
  ValuePair, expect_swapped, order, order_pair, replay_of, replayed, swap_kinds, user, user_pair,
}

data Ids { user: Text, order: Text }

fn ids_of(user_text: Str, order_text: Str) -> Ids { Ids { user: user_text, order: order_text } }
fn Ids.request(self) -> List<Value> { [user(@user), order(@order)] }

fn Ids.paired_with(self, fresh: Ids) -> List<ValuePair> {
  [user_pair(@user, fresh.user), order_pair(@order, fresh.order)]
}

fn swap_whole(edit reply: Ids, edit ids: IdSwap) {
  reply.order = ids.fresh(reply.order, "order")
  reply.user = ids.fresh(reply.user, "user")
}

fn swap_within(edit reply: Ids, edit ids: IdSwap) {
  reply.order = ids.fresh_within(reply.order, "order")
  reply.user = ids.fresh_within(reply.user, "user")
}

test "a user and an order may have the same number, in the recording or in the replay" {
  recorded = ids_of(each("1", "2"), each("1", "2"))
  fresh = ids_of(each("1", "2", "3"), each("1", "2", "3"))
  expect replayed(recorded, recorded.paired_with(fresh), swap_whole) == fresh
  expect replayed(recorded, recorded.paired_with(fresh), swap_within) == fresh
}

test "a search for one kind leaves the other kind alone" {
  pairs = [user_pair("u1", "u2"), order_pair("k1", "k2")]
  expect replayed(ids_of("u1 k1", "u1 k1"), pairs, swap_within) == ids_of("u2 k1", "u1 k2")
}

test "an order that the service made up doesn't hold back the user with its number" {
  entries = [
    (ids_of("", "").request(), ids_of("", "1")),
    (ids_of("1", "1").request(), ids_of("1", "1")),
  ]
  var replay = replay_of(entries, swap_whole)
  expect replay.answer(ids_of("", "").request()) == ids_of("", "1")
  expect replay.answer(ids_of("2", "2").request()) fails Miss { .. }
  expect replay.answer(ids_of("2", "1").request()) == ids_of("2", "1")
  expect "{replay.report()}".ends_with(
    `got order id "2", but recorded order id "1" is order id "1" in this replay`
  )
}

test "a fresh order isn't taken for the recorded user that has its number" {
  pairs = [user_pair("100207", "100209"), order_pair("100201", "100207")]
  expect_swapped("/users/100207/orders/100201", pairs, "/users/100209/orders/100207")
}

test "a recorded user isn't found inside a fresh order" {
  expect_swapped("u1 k1", [user_pair("u1", "u22"), order_pair("k1", "u1-k")], "u22 u1-k")
}

test "each reply is searched as it was recorded, and not as another was" {
  recorded = ids_of("u1", "k1").request()
  entries = [(recorded, Text("k1")), (recorded, Text("u1/k1"))]
  var replay = replay_of(entries, swap_kinds(_, _, ["order", "user"]))
  expect replay.answer(ids_of("u2", "u1").request()) == "u1"
  expect replay.answer(ids_of("u2", "u1").request()) == "u2/u1"
}

test "a text that's the same for both kinds goes to the first one that changes it" {
  (fresh_order, expected) = each(("9", "9"), ("7", "8"))
  pairs = [user_pair("7", "8"), order_pair("7", fresh_order)]
  expect replayed(Text("7"), pairs, swap_kinds(_, _, ["order", "user"])) == expected
  expect replayed(Text("7"), pairs, swap_kinds(_, _, ["user", "order"])) == "8"
}

// It does no harm to list a kind twice.
fn swap_texts(edit texts: List<Text>, edit ids: IdSwap) {
  for edit text in texts {
    text = ids.fresh_within(text, "order", also: ["user", "order"])
  }
}

type Number = one | two | three
type Word = user | order | other

fn spelled(texts: [List<Word>], ids: Ids) -> List<Text> {
  texts.map(
    words => words
      .map(word => match word {
        :user => ids.user
        :order => ids.order
        :other => "four"
      })
      .join("/")
  )
}

test "texts that hold both kinds come out as if they were written with the fresh identifiers" (
  texts: List<List<Word>>,
  fresh_user: Number,
  fresh_order: Number,
) {
  recorded = ids_of("one", "two")
  fresh = ids_of(fresh_user.name, fresh_order.name)
  expect replayed(spelled(texts, recorded), recorded.paired_with(fresh), swap_texts)
    == spelled(texts, fresh)
}
