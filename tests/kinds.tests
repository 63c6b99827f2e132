// Follows identifiers of different kinds from a request through to its reply.

import cassette { Field, IdSwap, Miss, Recording, Replay, Value, exact, field, id }

data Ids { user: Text, order: Text }

fn id_fields(request: Ids) -> List<Field> {
  [field("user", id(request.user, "user")), field("order", id(request.order, "order"))]
}

fn one_conversation(_request: Ids) -> Value { exact("all") }

fn replay_of<Reply: Owned + Copy>(
  entries: [(Ids, Reply)],
  take swap_ids: fn(edit Reply, edit IdSwap),
) -> Replay<Ids, Reply> {
  var recording = Recording<Ids, Reply>.new()
  for (request, reply) in entries { recording.add(request, reply) }
  Replay.new(recording, id_fields, one_conversation, swap_ids)
}

fn ids_of(user: Str, order: Str) -> Ids { Ids { user, order } }

fn swap_whole(edit reply: Ids, edit ids: IdSwap) {
  reply.order = ids.fresh(reply.order, "order")
  reply.user = ids.fresh(reply.user, "user")
}

fn swap_within(edit reply: Ids, edit ids: IdSwap) {
  reply.order = ids.fresh_within(reply.order, "order")
  reply.user = ids.fresh_within(reply.user, "user")
}

test "a user and an order may have the same number, in the recording or in the replay" {
  recorded = ids_of(each("1", "2"), each("1", "2"))
  fresh = ids_of(each("1", "2", "3"), each("1", "2", "3"))
  var whole = replay_of([(recorded, recorded)], swap_whole)
  var within = replay_of([(recorded, recorded)], swap_within)
  expect whole.answer(fresh) == fresh
  expect within.answer(fresh) == fresh
}

test "a search for one kind leaves the other kind alone" {
  var replay = replay_of([(ids_of("u1", "k1"), ids_of("u1 k1", "u1 k1"))], swap_within)
  expect replay.answer(ids_of("u2", "k2")) == ids_of("u2 k1", "u1 k2")
}

test "an order that the service made up doesn't hold back the user with its number" {
  entries = [(ids_of("", ""), ids_of("", "1")), (ids_of("1", "1"), ids_of("1", "1"))]
  var replay = replay_of(entries, swap_whole)
  expect replay.answer(ids_of("", "")) == ids_of("", "1")
  expect replay.answer(ids_of("2", "2")) fails Miss { .. }
  expect replay.answer(ids_of("2", "1")) == ids_of("2", "1")
  expect "{replay.report()}".ends_with(
    `got order id "2", but recorded order id "1" is order id "1" in this replay`
  )
}
