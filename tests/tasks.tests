// Several tasks use one replay at the same time.

import cassette { Field, IdSwap, Miss, PairError, Recording, Replay, Value, exact, field, id }
import sim
import tasks

data Call { session: Text, action: Text }

fn call_fields(call: Call) -> List<Field> { [field("action", exact(call.action))] }
fn call_conversation(call: Call) -> Value { id(call.session) }
fn swap_ids(edit reply: Text, edit ids: IdSwap) { reply = ids.fresh_within(reply) }

port Service {
  send(call: Call) -> Text fails Miss
  pair(recorded: Str, fresh: Str) fails PairError
}

shared type Replayed { replay: Replay<Call, Text> }

Replayed is Service {
  fn send(edit self, call: Call) -> Text fails Miss { @replay.answer(call) }
  fn pair(edit self, recorded: Str, fresh: Str) fails PairError { @replay.pair(recorded, fresh) }
}

const actions: List<Text> = ["open", "read", "close"]

fn three_sessions() -> Replayed {
  var recording = Recording<Call, Text>.new()
  for session in ["s0", "s1", "s2"] {
    for action in actions {
      recording.add(Call { session, action }, "{action} {session}")
    }
  }

  Replayed { replay: Replay.new(recording, call_fields, call_conversation, swap_ids) }
}

test "each task gets its own session's replies, in any order" with Service = three_sessions() {
  replies = simulate(only: [], () => tasks.map(["x", "y", "z"], session => actions.map(action => {
    _ = tasks.yield_now()
    Service.send(Call { session, action })
  })))

  expect replies == ["x", "y", "z"].map(session => actions.map(action => "{action} {session}"))
  expect Service.replay.finish() succeeds
}

test "only one of the tasks that race for an entry gets it" with Service = three_sessions() {
  wins = simulate(only: [], () => tasks.map_index(3, _ => {
    _ = tasks.yield_now()
    _ = Service.send(Call { session: "x", action: "open" }) catch _ { return 0 }
    1
  }))

  expect wins.sum() == 1 and Service.replay.report().misses.size == 2
}

test "of the tasks that race to pair a session, one wins and gets it"
    with Service = three_sessions() {
  replies = simulate(only: [], () => tasks.map(["x", "y", "z"], session => {
    _ = tasks.yield_now()
    Service.pair("s0", session) catch _ { return Text("lost") }
    _ = tasks.yield_now()
    Service.send(Call { session, action: "open" })
  }))

  expect replies.count(reply => reply == "lost") == 2
  expect Service.replay.report().unused.map(each => each.position) == [1, 2, 3, 4, 5, 6, 7, 8]
  expect Service.replay.report().misses.is_empty()
}
