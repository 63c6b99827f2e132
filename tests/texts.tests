// Checks which parts of a reply's text are taken for identifiers.

import cassette { IdSwap }
import json
import ./replays { order, replay_of }

fn swap_orders(edit text: Text, edit ids: IdSwap) { text = ids.fresh_within(text, "order") }

fn with_fresh_order(reply: Str, recorded: Str, fresh: Str) -> Text {
  var replay = replay_of([([order(recorded)], Text(reply))], swap_orders)
  replay.answer([order(fresh)])
}

test "an identifier is swapped right after an escape" {
  before = each("?next=%2Forders%2F", `"Your order:\n`, `\u003cb\u003e`)
  expect with_fresh_order("{before}k-41", "k-41", "k-97") == "{before}k-97"
}

type Spelling = plain | in_url | in_json

fn spelled(text: Str, spelling: Spelling) -> Text {
  match spelling {
    :plain => text
    :in_url => text.percent_encode()
    :in_json => json.quote(text)
  }
}

test "an identifier is swapped however the characters around it are spelled" {
  mark = Char(u8(each(0..256)))
  if mark is 'a'..='z' | 'A'..='Z' | '0'..='9' { return }

  spelling = each(Spelling.all)
  expect with_fresh_order(spelled("see{mark}k41{mark}now", spelling), "k41", "k97")
    == spelled("see{mark}k97{mark}now", spelling)
}
