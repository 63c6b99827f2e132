// Tries functions for `swap_ids` that don't do in a replay just what they did in its rehearsal.

import ./replays { order, replay_of }

import cassette { IdSwap, Value }

data Receipt { order: Text, others: List<Text> }

// In a rehearsal the order is unchanged, so this asks for nothing else.
fn swap_if_changed(edit receipt: Receipt, edit ids: IdSwap, by_search: Bool) {
  fresh = ids.fresh(receipt.order, "order")
  if fresh == receipt.order { return }

  receipt.order = fresh
  for edit other in receipt.others {
    other = if by_search { ids.fresh_within(other, "order") } else { ids.fresh(other, "order") }
  }
}

test "an identifier is swapped even if the rehearsal didn't ask for it" {
  entry: (List<Value>, Receipt) = ([order("a"), order("b")], Receipt { order: "a", others: ["b"] })
  var replay = replay_of([entry], swap_if_changed(_, _, each(false, true)))
  expect replay.answer([order("x"), order("y")]) == Receipt { order: "x", others: ["y"] }
}
