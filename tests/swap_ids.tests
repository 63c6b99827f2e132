// Tries functions for `swap_ids` that don't do in a replay just what they did in its rehearsal.

import ./replays { order, replay_of }

import cassette { IdSwap, Replay, Value }
import sim
import tasks

data Receipt { order: Text, others: List<Text> }

// In a rehearsal the order is unchanged, so this asks for nothing else.
fn swap_if_changed(edit receipt: Receipt, edit ids: IdSwap, by_search: Bool) {
  fresh = ids.fresh(receipt.order, "order")
  if fresh == receipt.order { return }

  receipt.order = fresh
  for edit other in receipt.others {
    other = if by_search { ids.fresh_within(other, "order") } else { ids.fresh(other, "order") }
  }
}

test "an identifier is swapped even if the rehearsal didn't ask for it" {
  entry: (List<Value>, Receipt) = ([order("a"), order("b")], Receipt { order: "a", others: ["b"] })
  var replay = replay_of([entry], swap_if_changed(_, _, each(false, true)))
  expect replay.answer([order("x"), order("y")]) == Receipt { order: "x", others: ["y"] }
}

fn answered<Reply: Owned + Copy>(
  take replay: Replay<List<Value>, Reply>,
  request: List<Value>,
) -> Reply {
  replay.answer(request)
}

// Returns the reply, or none if `answer` panics.
fn unless_panics<Reply: Owned + Copy>(
  replay: Replay<List<Value>, Reply>,
  request: List<Value>,
) -> Reply? {
  sim.allow_panics(1)
  tasks.isolated(() => answered(replay, request)) catch tasks.StopReport(_) { none }
}

table Other   | recorded: Str | fresh: Str {
  same_order  | "a"           | "x"
  changed     | "b"           | "y"
  unchanged   | "c"           | "c"
  made_up     | "d"           | "d"
  yet_to_come | "e"           | "z"
}

test "no identifier goes out that differs from its fresh one" (
  others: List<Other>,
  by_search: Bool,
) {
  receipt = Receipt { order: "a", others: others.map(other => Text(other.recorded)) }
  entries: List<(List<Value>, Receipt)> = [
    (["a", "b", "c"].map(order), receipt),
    ([order("e")], receipt),
  ]
  replay = replay_of(entries, swap_if_changed(_, _, by_search))
  reply = unless_panics(replay, ["x", "y", "c"].map(order))

  // It's too late to pair an identifier with itself, so a later request could give it a fresh one.
  if others.has(:yet_to_come) {
    expect reply is none
  } else {
    expect reply == Receipt { order: "x", others: others.map(other => Text(other.fresh)) }
  }
}
