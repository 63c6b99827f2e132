// Checks which parts of a reply's text are taken for identifiers.

import cassette { IdSwap, Value }
import json
import ./replays { order, replay_of, user }

fn swap_orders(edit text: Text, edit ids: IdSwap) { text = ids.fresh_within(text, "order") }

fn with_fresh_order(reply: Str, recorded: Str, fresh: Str) -> Text {
  var replay = replay_of([([order(recorded)], Text(reply))], swap_orders)
  replay.answer([order(fresh)])
}

test "an identifier is swapped right after an escape" {
  before = each("?next=%2Forders%2F", `"Your order:\n`, `\u003cb\u003e`)
  expect with_fresh_order("{before}k-41", "k-41", "k-97") == "{before}k-97"
}

type Spelling = plain | in_url | in_json

fn spelled(text: Str, spelling: Spelling) -> Text {
  match spelling {
    :plain => text
    :in_url => text.percent_encode()
    :in_json => json.quote(text)
  }
}

test "an identifier is swapped however the characters around it are spelled" {
  mark = Char(u8(each(0..256)))
  if mark is 'a'..='z' | 'A'..='Z' | '0'..='9' { return }

  spelling = each(Spelling.all)
  expect with_fresh_order(spelled("see{mark}k41{mark}now", spelling), "k41", "k97")
    == spelled("see{mark}k97{mark}now", spelling)
}

fn swap_kinds(edit text: Text, edit ids: IdSwap, kinds: List<Text>) {
  for kind in kinds { text = ids.fresh_within(text, kind) }
}

fn both_kinds() -> List<Text> {
  if each(true, false) { ["order", "user"] } else { ["user", "order"] }
}

test "an identifier isn't hidden by one that lost to another kind" {
  entry: (List<Value>, Text) = ([order("1-2"), user("2-3"), user("3")], "1-2-3")
  var replay = replay_of([entry], swap_kinds(_, _, both_kinds()))
  expect replay.answer([order("4-5"), user("7-8"), user("6")]) == "4-5-6"
}

test "a user can get a fresh identifier after a reply whose order had its number" {
  entries: List<(List<Value>, Text)> = [([order("ord-42")], "/ord-42"), ([user("42")], "/42")]
  var replay = replay_of(entries, swap_kinds(_, _, both_kinds()))
  expect replay.answer([order("ord-50")]) == "/ord-50"
  expect replay.answer([user("43")]) == "/43"
}
