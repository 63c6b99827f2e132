// Checks identifiers that a reply's text has percent-encoded.

import cassette { IdSwap, Value, id }
import ./replays { replay_of }

fn swap_text(edit text: Text, edit ids: IdSwap) { text = ids.fresh_within(text) }

// Replays one entry, whose request has each pair's recorded identifier and is given its fresh one.
fn swapped(text: Str, pairs: [(Str, Str)]) -> Text {
  var replay = replay_of([(pairs.map(pair => id(pair.0)), Text(text))], swap_text)
  replay.answer(pairs.map(pair => id(pair.1)))
}

test "an identifier is swapped both as it stands and encoded" {
  expect swapped("ann+41@x.io /confirm?to=ann%2B41%40x.io", [("ann+41@x.io", "ann+97@x.io")])
    == "ann+97@x.io /confirm?to=ann%2B97%40x.io"
}

test "an identifier that went out encoded can't get a fresh one later" {
  entries: List<(List<Value>, Text)> = [([], "/u/a%2Fb"), ([id("a/b")], "")]
  var replay = replay_of(entries, swap_text)
  expect replay.answer([]) == "/u/a%2Fb"
  expect replay.answer([id("c/d")]) fails cassette.Miss { .. }
  expect replay.answer([id("a/b")]) succeeds
}
