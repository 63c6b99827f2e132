// Makes replays for other tests. A request is just a list of identifiers, or of fields.

import cassette { Field, IdSwap, Miss, Recording, Replay, Value, exact, field, id }
import runtime
import sim
import tasks

pub fn order(text: Str) -> Value { id(text, "order") }
pub fn user(text: Str) -> Value { id(text, "user") }

pub fn replay_of<Reply: Owned + Copy>(
  entries: [(List<Value>, Reply)],
  take swap_ids: fn(edit Reply, edit IdSwap),
) -> Replay<List<Value>, Reply> {
  var recording = Recording<List<Value>, Reply>.new()
  for (request, reply) in entries { recording.add(request, reply) }
  Replay.new(recording, id_fields, one_conversation, swap_ids)
}

// A replay of one conversation, whose requests are already fields.
pub fn replay_of_fields(
  entries: [(List<Field>, Str)],
  take swap_ids: fn(edit Text, edit IdSwap) = keep_reply,
) -> Replay<List<Field>, Text> {
  var recording = Recording<List<Field>, Text>.new()
  for (request, reply) in entries { recording.add(request, reply) }
  Replay.new(recording, own_fields, same_conversation, swap_ids)
}

fn own_fields(request: List<Field>) -> List<Field> { request }
fn same_conversation(_request: List<Field>) -> Value { exact("all") }
fn keep_reply(edit _reply: Text, edit _ids: IdSwap) {}

// Returns what a new replay's miss lists, which is nothing if the request is answered.
pub fn differences(recorded: List<Field>, actual: List<Field>) -> List<Text> {
  var replay = replay_of_fields([(recorded, "")])
  _ = replay.answer(actual) catch miss { return listed(miss) }
  []
}

pub fn listed(miss: Miss) -> List<Text> {
  closest = miss.closest else panic("the recording isn't empty")
  expect not closest.differences.is_empty()
  closest.differences.map(difference => "{difference}")
}

pub fn matches(recorded: List<Field>, actual: List<Field>) -> Bool {
  differences(recorded, actual).is_empty()
}

// Returns the message that the call panics with, as it's written in the package.
pub fn panic_of<Result: Owned + Copy>(call: fn() -> Result) -> Text {
  sim.allow_panics(1)
  _ = tasks.isolated(() => call()) catch tasks.StopReport(_) {
    return "{runtime.last_stop()?.message else ""}"
  }

  "no panic"
}

fn id_fields(request: List<Value>) -> List<Field> { request.map(value => field("id", value)) }
fn one_conversation(_request: List<Value>) -> Value { exact("all") }

// Sends the text out before any request has brought an identifier. Returns whether the pair's
// recorded identifier can then be given its fresh one.
pub fn can_be_fresh_after(
  text: Text,
  take swap_ids: fn(edit Text, edit IdSwap),
  pair: (Value, Value),
  all_ids: List<Value>,
) -> Bool {
  entries: List<(List<Value>, Text)> = [([], text), ([pair.0], ""), (all_ids, "")]
  var replay = replay_of(entries, swap_ids)
  expect replay.answer([]) == text
  _ = replay.answer([pair.1]) catch _ { return false }
  true
}

// Returns the reply, or none if `answer` panics because a call differs.
pub fn unless_panics<Request: Owned + Copy, Reply: Owned + Copy>(
  replay: Replay<Request, Reply>,
  request: Request,
) -> Reply? {
  sim.allow_panics(1)
  tasks.isolated(() => answered(replay, request)) catch tasks.StopReport(_) {
    expect runtime.last_stop() is some(stop)
      and stop.message.ends_with("pass each recorded text once, and sort or join afterwards")
    none
  }
}

fn answered<Request: Owned + Copy, Reply: Owned + Copy>(
  take replay: Replay<Request, Reply>,
  request: Request,
) -> Reply {
  replay.answer(request)
}
