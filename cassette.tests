import json

test "a recording reads back from JSON" (entries: List<(Text, Int, Bool)>) {
  var recording = Recording<Text, Int>.new()
  for (request, reply, is_repeatable) in entries { recording.add(request, reply, is_repeatable) }

  expect recording.entries.size == entries.size
  expect json.decode<Recording<Text, Int>>(json.encode(recording)) == recording
}

test "a saved entry isn't repeatable unless it says so" {
  recording = json.decode<Recording<Text, Int>>(`{"entries":[{"request":"count","reply":3}]}`)
  expect recording.entries == [Entry { request: "count", reply: 3, is_repeatable: false }]
}

test "a recording can hold types that have no JSON" {
  var recording = Recording<Duration, Duration>.new()
  recording.add(1s, 2s)
  expect recording.entries[0].reply == 2s
}

data Call { customer: Text, action: Text, order: Text = "", sent_at: Int = 0 }

fn call_fields(call: Call) -> List<Field> {
  [field("action", exact(call.action)), field("order", id(call.order))]
}

fn call_conversation(call: Call) -> Value { exact(call.customer) }

fn replay_of(entries: [(Call, Str)]) -> Replay<Call, Text> {
  var recording = Recording<Call, Text>.new()
  for (request, reply) in entries { recording.add(request, reply) }
  Replay.new(recording, call_fields, call_conversation)
}

fn ann(action: Str, order: Str = "") -> Call { Call { customer: "ann", action, order } }
fn bo(action: Str, order: Str = "") -> Call { Call { customer: "bo", action, order } }

test "each request gets its own reply, whatever is outside its fields" {
  var replay = replay_of([(ann("count"), "1"), (bo("count"), "2"), (ann("count"), "3")])
  expect replay.answer(Call { ..bo("count"), sent_at: 99 }) == "2"
  expect replay.answer(ann("count")) == "1"
  expect replay.answer(ann("count")) == "3"
  expect replay.answer(ann("count")) fails Miss {
    closest: some(Closest { standing: :used, .. }),
    ..,
  }
}

test "a miss leads to the closest entry, and the replay goes on" {
  var replay = replay_of([(bo("buy"), "no"), (ann("buy", "a"), "ok")])
  refusal = miss_of(edit replay, ann("sell", "x"))
  closest = refusal.closest else panic("the recording isn't empty")
  expect replay.recording.entries[closest.position].request == ann("buy", "a")
  expect closest.differences
    == [Difference { place: :field("action", 0), recorded: exact("buy"), actual: exact("sell") }]

  expect replay.answer(ann("buy", "y")) == "ok"
}

test "a repeatable entry answers again" {
  var recording = Recording<Call, Text>.new()
  recording.add(ann("ping"), "pong", is_repeatable: true)
  var replay = Replay.new(recording, call_fields, call_conversation)
  for _ in 0..3 { expect replay.answer(ann("ping")) == "pong" }
}

fn miss_of(edit replay: Replay<Call, Text>, request: Call) -> Miss {
  reply = replay.answer(request) catch refusal { return refusal }
  panic("expected a miss, but got {reply}")
}
