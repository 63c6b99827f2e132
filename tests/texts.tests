// Checks which parts of a reply's text are taken for identifiers.

import cassette { IdSwap }
import ./replays { order, replay_of }

fn swap_orders(edit text: Text, edit ids: IdSwap) { text = ids.fresh_within(text, "order") }

fn with_fresh_order(reply: Str, recorded: Str, fresh: Str) -> Text {
  var replay = replay_of([([order(recorded)], Text(reply))], swap_orders)
  replay.answer([order(fresh)])
}

test "an identifier is swapped right after an escape" {
  before = each("?next=%2Forders%2F", `"Your order:\n`, `\u003cb\u003e`)
  expect with_fresh_order("{before}k-41", "k-41", "k-97") == "{before}k-97"
}
