// Makes replays for tests of what goes in a reply. A request is just a list of identifiers.

import cassette { Field, IdSwap, Recording, Replay, Value, exact, field, id }
import sim
import tasks

pub fn order(text: Str) -> Value { id(text, "order") }
pub fn user(text: Str) -> Value { id(text, "user") }

pub fn replay_of<Reply: Owned + Copy>(
  entries: [(List<Value>, Reply)],
  take swap_ids: fn(edit Reply, edit IdSwap),
) -> Replay<List<Value>, Reply> {
  var recording = Recording<List<Value>, Reply>.new()
  for (request, reply) in entries { recording.add(request, reply) }
  Replay.new(recording, id_fields, one_conversation, swap_ids)
}

fn id_fields(request: List<Value>) -> List<Field> { request.map(value => field("id", value)) }
fn one_conversation(_request: List<Value>) -> Value { exact("all") }

// Returns the reply, or none if `answer` panics.
pub fn unless_panics<Reply: Owned + Copy>(
  replay: Replay<List<Value>, Reply>,
  request: List<Value>,
) -> Reply? {
  sim.allow_panics(1)
  tasks.isolated(() => answered(replay, request)) catch tasks.StopReport(_) { none }
}

fn answered<Reply: Owned + Copy>(
  take replay: Replay<List<Value>, Reply>,
  request: List<Value>,
) -> Reply {
  replay.answer(request)
}
