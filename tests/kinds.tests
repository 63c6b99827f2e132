// Follows identifiers of different kinds from a request through to its reply.

import cassette { Field, IdSwap, Miss, Recording, Replay, Value, exact, field, id }

data Ids { user: Text, order: Text }

fn id_fields(request: Ids) -> List<Field> {
  [field("user", id(request.user, "user")), field("order", id(request.order, "order"))]
}

fn one_conversation(_request: Ids) -> Value { exact("all") }

fn replay_of<Reply: Owned + Copy>(
  entries: [(Ids, Reply)],
  take swap_ids: fn(edit Reply, edit IdSwap),
) -> Replay<Ids, Reply> {
  var recording = Recording<Ids, Reply>.new()
  for (request, reply) in entries { recording.add(request, reply) }
  Replay.new(recording, id_fields, one_conversation, swap_ids)
}

fn ids_of(user: Str, order: Str) -> Ids { Ids { user, order } }

fn swap_whole(edit reply: Ids, edit ids: IdSwap) {
  reply.order = ids.fresh(reply.order, "order")
  reply.user = ids.fresh(reply.user, "user")
}

fn swap_within(edit reply: Ids, edit ids: IdSwap) {
  reply.order = ids.fresh_within(reply.order, "order")
  reply.user = ids.fresh_within(reply.user, "user")
}

test "a user and an order may have the same number, in the recording or in the replay" {
  recorded = ids_of(each("1", "2"), each("1", "2"))
  fresh = ids_of(each("1", "2", "3"), each("1", "2", "3"))
  var whole = replay_of([(recorded, recorded)], swap_whole)
  var within = replay_of([(recorded, recorded)], swap_within)
  expect whole.answer(fresh) == fresh
  expect within.answer(fresh) == fresh
}

test "a search for one kind leaves the other kind alone" {
  var replay = replay_of([(ids_of("u1", "k1"), ids_of("u1 k1", "u1 k1"))], swap_within)
  expect replay.answer(ids_of("u2", "k2")) == ids_of("u2 k1", "u1 k2")
}

test "an order that the service made up doesn't hold back the user with its number" {
  entries = [(ids_of("", ""), ids_of("", "1")), (ids_of("1", "1"), ids_of("1", "1"))]
  var replay = replay_of(entries, swap_whole)
  expect replay.answer(ids_of("", "")) == ids_of("", "1")
  expect replay.answer(ids_of("2", "2")) fails Miss { .. }
  expect replay.answer(ids_of("2", "1")) == ids_of("2", "1")
  expect "{replay.report()}".ends_with(
    `got order id "2", but recorded order id "1" is order id "1" in this replay`
  )
}

fn swap_kinds(edit text: Text, edit ids: IdSwap, first: Str, second: Str) {
  text = ids.fresh_within(text, first, also: [second])
}

// Replays one entry whose reply is a text, with the kinds listed in either order.
fn swapped(recorded: Ids, reply: Str, fresh: Ids) -> Text {
  (first, second) = each(("order", "user"), ("user", "order"))
  var replay = replay_of([(recorded, Text(reply))], swap_kinds(_, _, first, second))
  replay.answer(fresh)
}

test "a fresh order isn't taken for the recorded user that has its number" {
  reply =
    swapped(ids_of("100207", "100201"), "/users/100207/orders/100201", ids_of("100209", "100207"))
  expect reply == "/users/100209/orders/100207"
}

test "a recorded user isn't found inside a fresh order" {
  expect swapped(ids_of("u1", "k1"), "u1 k1", ids_of("u22", "u1-k")) == "u22 u1-k"
}

test "an order is swapped whole, even if it holds a user's identifier" {
  order = each("u1-k", "k-u1")
  fresh_order = each("k2", order)
  expect swapped(ids_of("u1", order), "u1 {order}", ids_of("u2", fresh_order)) == "u2 {fresh_order}"
}

test "each reply is searched as it was recorded, and not as another was" {
  first = ids_of("u1", "k1")
  var replay =
    replay_of([(first, Text("k1")), (first, Text("u1/k1"))], swap_kinds(_, _, "order", "user"))
  expect replay.answer(ids_of("u2", "u1")) == "u1"
  expect replay.answer(ids_of("u2", "u1")) == "u2/u1"
}

test "a text that's the same for both kinds goes to the first one that changes it" {
  (fresh, expected) = each((ids_of("8", "9"), "9"), (ids_of("8", "7"), "8"))
  var replay = replay_of([(ids_of("7", "7"), Text("7"))], swap_kinds(_, _, "order", "user"))
  expect replay.answer(fresh) == expected

  var reversed = replay_of([(ids_of("7", "7"), Text("7"))], swap_kinds(_, _, "user", "order"))
  expect reversed.answer(fresh) == "8"
}

// It does no harm to list a kind twice.
fn swap_texts(edit texts: List<Text>, edit ids: IdSwap) {
  for edit text in texts {
    text = ids.fresh_within(text, "order", also: ["user", "order"])
  }
}

type Number = one | two | three
type Word = user | order | other

fn spelled(texts: [List<Word>], ids: Ids) -> List<Text> {
  texts.map(
    words => words
      .map(word => match word {
        :user => ids.user
        :order => ids.order
        :other => "four"
      })
      .join("/")
  )
}

test "texts that hold both kinds come out as if they were written with the fresh identifiers" (
  texts: List<List<Word>>,
  user: Number,
  order: Number,
) {
  recorded = ids_of("one", "two")
  fresh = ids_of(user.name, order.name)
  var replay = replay_of([(recorded, spelled(texts, recorded))], swap_texts)
  expect replay.answer(fresh) == spelled(texts, fresh)
}
