import json

test "a recording reads back from JSON" (entries: List<(Text, Int, Bool)>) {
  var recording = Recording<Text, Int>.new()
  for (request, reply, is_repeatable) in entries { recording.add(request, reply, is_repeatable) }

  expect recording.entries.size == entries.size
  expect json.decode<Recording<Text, Int>>(json.encode(recording)) == recording
}

test "a saved entry isn't repeatable unless it says so" {
  recording = json.decode<Recording<Text, Int>>(`{"entries":[{"request":"count","reply":3}]}`)
  expect recording.entries == [Entry { request: "count", reply: 3, is_repeatable: false }]
}

test "a recording can hold types that have no JSON" {
  var recording = Recording<Duration, Duration>.new()
  recording.add(1s, 2s)
  expect recording.entries[0].reply == 2s
}

data Call { customer: Text, action: Text, order: Text = "", sent_at: Int = 0 }

fn call_fields(call: Call) -> List<Field> {
  [field("action", exact(call.action)), field("order", id(call.order))]
}

fn call_conversation(call: Call) -> Value { exact(call.customer) }

// A reply is a status, which a space and an order's id may follow.
fn swap_order(edit reply: Text, edit ids: IdSwap) {
  if reply.cut(' ') is (status, some(order)) { reply = "{status} {ids.fresh(order)}" }
}

fn replay_of(entries: [(Call, Str)]) -> Replay<Call, Text> {
  var recording = Recording<Call, Text>.new()
  for (request, reply) in entries { recording.add(request, reply) }
  Replay.new(recording, call_fields, call_conversation, swap_order)
}

fn ann(action: Str, order: Str = "") -> Call { Call { customer: "ann", action, order } }
fn bo(action: Str, order: Str = "") -> Call { Call { customer: "bo", action, order } }

test "each request gets its own reply, whatever is outside its fields" {
  var replay = replay_of([(ann("count"), "1"), (bo("count"), "2"), (ann("count"), "3")])
  expect replay.answer(Call { ..bo("count"), sent_at: 99 }) == "2"
  expect replay.answer(ann("count")) == "1"
  expect replay.answer(ann("count")) == "3"
  expect replay.answer(ann("count")) fails Miss {
    closest: some(Closest { standing: :used, .. }),
    ..,
  }
}

test "a miss leads to the closest entry, and the replay goes on" {
  var replay = replay_of([(bo("buy"), "no"), (ann("buy", "a"), "ok")])
  refusal = miss_of(edit replay, ann("sell", "x"))
  closest = refusal.closest else panic("the recording isn't empty")
  expect replay.recording.entries[closest.position].request == ann("buy", "a")
  expect closest.differences
    == [Difference { place: :field("action", 0), recorded: exact("buy"), actual: exact("sell") }]

  expect replay.answer(ann("buy", "y")) == "ok"
}

test "a repeatable entry answers again" {
  var recording = Recording<Call, Text>.new()
  recording.add(ann("ping"), "pong", is_repeatable: true)
  var replay = Replay.new(recording, call_fields, call_conversation, swap_order)
  for _ in 0..3 { expect replay.answer(ann("ping")) == "pong" }
}

test "a fresh identifier is carried into its reply, and into later ones" {
  var replay = replay_of([(ann("buy", "a"), "bought a"), (bo("newest"), "newest a")])
  expect replay.answer(ann("buy", "x")) == "bought x"
  expect replay.answer(bo("newest")) == "newest x"
  expect replay.recording.entries[0].reply == "bought a"
}

test "an identifier that the service made up has to come back unchanged" {
  var replay = replay_of([(ann("create"), "created s"), (ann("pay", "s"), "paid s")])
  expect replay.answer(ann("create")) == "created s"
  expect replay.answer(ann("pay", "x")) fails Miss { .. }
  expect replay.answer(ann("pay", "s")) == "paid s"
}

test "an identifier that went out unchanged can't get a fresh one later" {
  var replay = replay_of([(ann("buy", "a"), "bought a"), (bo("newest"), "newest a")])
  expect replay.answer(bo("newest")) == "newest a"
  expect "{miss_of(edit replay, ann("buy", "x"))}".ends_with(
    `order: recorded id "a", got id "x", but recorded id "a" is id "a" in this replay`
  )
}

test "a reply is refused if two of its replay's identifiers would look alike" {
  var replay = replay_of([(ann("buy", "1"), "bought 1"), (ann("create"), "created 2")])
  expect replay.answer(ann("buy", "2")) == "bought 2"
  expect "{miss_of(edit replay, ann("create"))}".ends_with(
    `reply: recorded id "2", which would go out unchanged, but recorded id "1" is id "2" in this replay`
  )
}

test "each repeat of an entry has to bring the same identifier" {
  var recording = Recording<Call, Text>.new()
  recording.add(ann("poll", "a"), "pending a", is_repeatable: true)
  var replay = Replay.new(recording, call_fields, call_conversation, swap_order)
  for _ in 0..2 { expect replay.answer(ann("poll", "x")) == "pending x" }
  expect replay.answer(ann("poll", "y")) fails Miss { .. }
}

fn swap_anywhere(edit reply: Text, edit ids: IdSwap) { reply = ids.fresh_within(reply) }

test "identifiers are swapped inside a text, even when they trade places" {
  var recording = Recording<Call, Text>.new()
  recording.add(ann("buy", "k1"), "/orders/k1")
  recording.add(ann("buy", "k2"), "/orders/k2?after=k1&receipt=r7&shelf=k12")
  recording.add(ann("print", "r7"), "printed r7")
  var replay = Replay.new(recording, call_fields, call_conversation, swap_anywhere)
  expect replay.answer(ann("buy", "k2")) == "/orders/k2"
  expect replay.answer(ann("buy", "k1")) == "/orders/k1?after=k2&receipt=r7&shelf=k12"
  expect replay.answer(ann("print", "r8")) fails Miss { .. }
  expect replay.answer(ann("print", "r7")) == "printed r7"
}

test "the report lists unused entries and refused requests" {
  var replay = replay_of([(ann("buy"), "ok"), (bo("buy", "b"), "ok b"), (ann("pay"), "ok")])
  _ = replay.answer(ann("buy"))
  _ = miss_of(edit replay, ann("sell"))
  expect "{replay.report()}" == """
    2 unused entries, 1 refused request
    unused: entries[1] (conversation key: "bo", action: "buy", order: id "b")
    unused: entries[2] (conversation key: "ann", action: "pay", order: "")
    no recorded reply for (conversation key: "ann", action: "sell", order: "")
      closest is entries[2] (conversation key: "ann", action: "pay", order: "")
      action: recorded "pay", got "sell"
    """
}

test "a replay can't finish until even its repeatable entries are used" {
  var recording = Recording<Call, Text>.new()
  recording.add(ann("ping"), "pong", is_repeatable: true)
  var replay = Replay.new(recording, call_fields, call_conversation, swap_order)
  expect replay.finish() fails Report { unused: [Unused { position: 0, .. }], misses: [] }
  _ = replay.answer(ann("ping"))
  expect replay.finish() succeeds
}

test "a miss that was caught still fails the finish" {
  var replay = replay_of([])
  expect replay.finish() succeeds
  _ = miss_of(edit replay, ann("buy"))
  expect replay.finish() fails Report { unused: [], misses: [_] }
}

test "an empty identifier in a reply stays empty" {
  var replay = replay_of([(ann("buy"), "refused ")])
  expect replay.answer(ann("buy")) == "refused "
}

fn miss_of(edit replay: Replay<Call, Text>, request: Call) -> Miss {
  reply = replay.answer(request) catch refusal { return refusal }
  panic("expected a miss, but got {reply}")
}
