// Helpers that the other files here share. It has no tests of its own.

import cassette { Field, IdSwap, Miss, Recording, Replay, Value, exact, field, id }
import json
import runtime
import sim
import tasks

pub fn order(text: Str) -> Value { id(text, "order") }
pub fn user(text: Str) -> Value { id(text, "user") }

// An identifier as it was recorded, and as a replay brings it.
pub data ValuePair { recorded: Value, fresh: Value }

pub fn id_pair(recorded: Str, fresh: Str, kind: Str = "") -> ValuePair {
  ValuePair { recorded: id(recorded, kind), fresh: id(fresh, kind) }
}

pub fn order_pair(recorded: Str, fresh: Str) -> ValuePair { id_pair(recorded, fresh, "order") }
pub fn user_pair(recorded: Str, fresh: Str) -> ValuePair { id_pair(recorded, fresh, "user") }

pub fn swap_orders(edit text: Text, edit ids: IdSwap) { text = ids.fresh_within(text, "order") }

pub fn swap_kinds(edit text: Text, edit ids: IdSwap, kinds: List<Text>) {
  text = ids.fresh_within(text, kinds[0], also: kinds[1..])
}

// A replay of one conversation, whose requests are just lists of values.
pub fn replay_of<Reply: Owned + Copy>(
  entries: [(List<Value>, Reply)],
  take swap_ids: fn(edit Reply, edit IdSwap),
) -> Replay<List<Value>, Reply> {
  var recording = Recording<List<Value>, Reply>.new()
  for (request, reply) in entries { recording.add(request, reply) }
  Replay.new(recording, id_fields, one_conversation, swap_ids)
}

// Replays one entry, whose request has each pair's recorded identifier and is sent with its fresh
// one. Returns what became of the reply.
pub fn replayed<Reply: Owned + Copy>(
  reply: Reply,
  pairs: [ValuePair],
  take swap_ids: fn(edit Reply, edit IdSwap),
) -> Reply {
  var replay = replay_of([(pairs.map(pair => pair.recorded), reply)], swap_ids)
  fresh = replay.answer(pairs.map(pair => pair.fresh))
  expect replay.finish() succeeds
  fresh
}

// Searches a text for the pairs' kinds, listed in either order, both as it is and as a JSON string.
pub fn expect_swapped(text: Text, pairs: [ValuePair], expected: Str) {
  listed = Set.of(pairs.filter_map(pair => pair.recorded.as_id()?.kind)).keys()
  for kinds in [listed, listed.reversed()] {
    expect replayed(text, pairs, swap_kinds(_, _, kinds)) == expected
    expect replayed(json.quote(text), pairs, swap_in_string(_, _, kinds)) == json.quote(expected)
  }
}

pub fn swap_in_string(edit body: Text, edit ids: IdSwap, kinds: List<Text>) {
  body = ids.fresh_json(body, search: [("", kinds)])
}

// A replay of one conversation, whose requests are already fields.
pub fn replay_of_fields(
  entries: [(List<Field>, Str)],
  take swap_ids: fn(edit Text, edit IdSwap) = keep_reply,
) -> Replay<List<Field>, Text> {
  var recording = Recording<List<Field>, Text>.new()
  for (request, reply) in entries { recording.add(request, reply) }
  Replay.new(recording, own_fields, same_conversation, swap_ids)
}

fn own_fields(request: List<Field>) -> List<Field> { request }
fn same_conversation(_request: List<Field>) -> Value { exact("all") }
fn keep_reply(edit _reply: Text, edit _ids: IdSwap) {}

pub data Call { key: Value, items: List<Value> = [] }

// A replay whose requests each name their conversation.
pub fn replay_of_calls(
  entries: [(Call, Str)],
  take swap_ids: fn(edit Text, edit IdSwap),
) -> Replay<Call, Text> {
  var recording = Recording<Call, Text>.new()
  for (request, reply) in entries { recording.add(request, reply) }
  Replay.new(recording, call_fields, call_conversation, swap_ids)
}

fn call_fields(call: Call) -> List<Field> { call.items.map(item => field("item", item)) }
fn call_conversation(call: Call) -> Value { call.key }

// Returns what a new replay's miss lists, which is nothing if the request is answered.
pub fn differences(recorded: List<Field>, actual: List<Field>) -> List<Text> {
  var replay = replay_of_fields([(recorded, "")])
  _ = replay.answer(actual) catch miss { return listed(miss) }
  []
}

pub fn listed(miss: Miss) -> List<Text> {
  closest = miss.closest else panic("the recording isn't empty")
  expect not closest.differences.is_empty()
  closest.differences.map(difference => "{difference}")
}

pub fn matches(recorded: List<Field>, actual: List<Field>) -> Bool {
  differences(recorded, actual).is_empty()
}

// Returns the message that the call panics with, as it's written in the package.
pub fn panic_of<Result: Owned + Copy>(call: fn() -> Result) -> Text {
  sim.allow_panics(1)
  _ = tasks.isolated(() => call()) catch tasks.StopReport(_) {
    return "{runtime.last_stop()?.message else ""}"
  }

  "no panic"
}

fn id_fields(request: List<Value>) -> List<Field> { request.map(value => field("id", value)) }
fn one_conversation(_request: List<Value>) -> Value { exact("all") }

// Sends the text out before any request has brought an identifier. Returns whether the pair's
// recorded identifier can then be given its fresh one.
pub fn can_be_fresh_after(
  text: Text,
  take swap_ids: fn(edit Text, edit IdSwap),
  pair: ValuePair,
  all_ids: List<Value>,
) -> Bool {
  entries: List<(List<Value>, Text)> = [([], text), ([pair.recorded], ""), (all_ids, "")]
  var replay = replay_of(entries, swap_ids)
  expect replay.answer([]) == text
  _ = replay.answer([pair.fresh]) catch _ { return false }
  true
}

// Returns the reply, or none if `answer` panics because one of `swap_ids`'s calls differs.
pub fn unless_panics<Reply: Owned + Copy>(call: fn() -> Reply fails Miss) -> Reply? {
  sim.allow_panics(1)
  tasks.isolated(() => call()) catch tasks.StopReport(_) {
    expect runtime.last_stop() is some(stop)
      and stop.message.ends_with("pass each recorded text once, and sort or join afterwards")
    none
  }
}
