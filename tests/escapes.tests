// Checks that an identifier never starts or ends inside a percent escape.

import cassette { IdSwap, Value }
import json
import ./helpers { order, replay_of }

// A reply is searched as it is, or as a JSON string.
type Format = plain | in_json

fn Format.write(self, text: Str) -> Text {
  if self is :in_json { json.quote(text) } else { text }
}

fn swap_orders(edit reply: Text, edit ids: IdSwap, format: Format) {
  reply = match format {
    :plain => ids.fresh_within(reply, "order")
    :in_json => ids.fresh_json(reply, search: [("", ["order"])])
  }
}

// Replays one entry, whose request has each pair's recorded order and is given its fresh one.
fn expect_swapped(text: Str, pairs: [(Text, Text)], expected: Str) {
  for format in Format.all {
    entry = (pairs.map(pair => order(pair.0)), format.write(text))
    var replay = replay_of([entry], swap_orders(_, _, format))
    expect replay.answer(pairs.map(pair => order(pair.1))) == format.write(expected)
  }
}

test "an identifier doesn't start inside an escape, but may right after one" {
  expect_swapped("/orders/2041?q=size%2041", [("2041", "9755")], "/orders/9755?q=size%2041")
  expect_swapped(
    "order%2041 order%202041",
    [("2041", "9755"), ("41", "77")],
    "order%2077 order%209755",
  )
  expect_swapped("%ab12% %2Fab12 %2fab12", [("ab12", "z9")], "%ab12% %2Fz9 %2fz9")
}

test "an identifier doesn't end inside an escape" {
  expect_swapped("50%20off 50%25 50%", [("50%", "70%")], "50%20off 70%25 70%")
}

test "an identifier that would end inside an escape doesn't hide a shorter one" {
  expect_swapped("50%20off", [("50%", "70%"), ("50", "60")], "60%20off")
}

test "an identifier may start after a backslash, or a % that begins no escape" {
  expect_swapped(`%n1% C:\n1`, [("n1", "z9")], `%z9% C:\z9`)
}

test "a reply doesn't hold an identifier that would start inside an escape" {
  format = each(Format.all)
  reply = format.write("?q=size%2041")
  entries: List<(List<Value>, Text)> = [([], reply), ([order("2041")], "ok")]
  var replay = replay_of(entries, swap_orders(_, _, format))
  expect replay.answer([]) == reply
  expect replay.answer([order("9755")]) == "ok"
  expect replay.finish() succeeds
}

// Returns every text of this size that's made of these characters.
fn texts_of(characters: Str, size: Size) -> List<Text> {
  if size == 0 { return [""] }
  texts_of(characters, size - 1)
    .flat_map(text => characters.char_list().map(last => "{text}{last}"))
}

fn escapes_in(text: Str) -> List<Str> {
  List
    .filled_by(text.size, at => text[at..].first_bytes(3))
    .filter(part => part.starts_with("%") and part.bytes.percent_decode() is not none)
}

test "every escape survives, whichever part of a short text is an identifier" {
  text = texts_of("%2aFg-", 4).join(" ")
  recorded = each(texts_of("%2aFg", 1) + texts_of("%2aFg", 2) + texts_of("%a", 3))
  var replay = replay_of([([order(recorded)], text)], swap_orders(_, _, Format.plain))
  reply = replay.answer([order("<{recorded}>")])
  expect reply.contains("<{recorded}>")
  expect escapes_in(reply) == escapes_in(text)
}
