// Checks what may come beside an identifier for a search to find it.

import cassette { Value }
import json
import ./helpers {
  expect_swapped, id_pair, order, order_pair, replay_of, replayed, swap_in_string, swap_orders,
}

test "an identifier is swapped right after an escape" {
  before = each("?next=%2Forders%2F", `"Your order:\n`, `\u003cb\u003e`)
  expect_swapped("{before}k-41", [order_pair("k-41", "k-97")], "{before}k-97")
}

type Spelling = plain | in_url | in_json

fn spelled(text: Str, spelling: Spelling) -> Text {
  match spelling {
    :plain => text
    :in_url => text.percent_encode()
    :in_json => json.quote(text)
  }
}

test "an identifier is swapped however the characters around it are spelled" {
  mark = Char(u8(each(0..256)))
  if mark is 'a'..='z' | 'A'..='Z' | '0'..='9' { return }

  spelling = each(Spelling.all)
  text = spelled("see{mark}k41{mark}now", spelling)
  expect_swapped(text, [order_pair("k41", "k97")], spelled("see{mark}k97{mark}now", spelling))
}

test "an encoded identifier is found after an escape, but not after a double one" {
  expect_swapped("%2Fa%2Fb %252Fa%2Fb", [id_pair("a/b", "c/d")], "%2Fc%2Fd %252Fa%2Fb")
}

test "word edges go by the text as it's written" {
  expect_swapped("Jos%C3%A9 Jos%C3%A9e", [id_pair("José", "Zoë")], "Zo%C3%AB Jos%C3%A9e")
}

// An identifier never starts or ends inside a percent escape.

test "an identifier doesn't start inside an escape, but may right after one" {
  expect_swapped(
    "/orders/2041?q=size%2041",
    [order_pair("2041", "9755")],
    "/orders/9755?q=size%2041",
  )
  expect_swapped(
    "order%2041 order%202041",
    [order_pair("2041", "9755"), order_pair("41", "77")],
    "order%2077 order%209755",
  )
  expect_swapped("%ab12% %2Fab12 %2fab12", [order_pair("ab12", "z9")], "%ab12% %2Fz9 %2fz9")
}

test "an identifier doesn't end inside an escape" {
  expect_swapped("50%20off 50%25 50%", [order_pair("50%", "70%")], "50%20off 70%25 70%")
}

test "an identifier that would end inside an escape doesn't hide a shorter one" {
  expect_swapped("50%20off", [order_pair("50%", "70%"), order_pair("50", "60")], "60%20off")
}

test "an identifier may start after a backslash, or a % that begins no escape" {
  expect_swapped(`%n1% C:\n1`, [order_pair("n1", "z9")], `%z9% C:\z9`)
}

test "a reply doesn't hold an identifier that would start inside an escape" {
  is_json = each(false, true)
  reply = if is_json { json.quote("?q=size%2041") } else { Text("?q=size%2041") }
  entries: List<(List<Value>, Text)> = [([], reply), ([order("2041")], "ok")]
  var replay = if is_json {
    replay_of(entries, swap_in_string(_, _, ["order"]))
  } else {
    replay_of(entries, swap_orders)
  }

  expect replay.answer([]) == reply
  expect replay.answer([order("9755")]) == "ok"
  expect replay.finish() succeeds
}

// Returns every text of this size that's made of these characters.
fn texts_of(characters: Str, size: Size) -> List<Text> {
  if size == 0 { return [""] }
  texts_of(characters, size - 1)
    .flat_map(text => characters.char_list().map(last => "{text}{last}"))
}

fn escapes_in(text: Str) -> List<Str> {
  List
    .filled_by(text.size, at => text[at..].first_bytes(3))
    .filter(part => part.starts_with("%") and part.bytes.percent_decode() is not none)
}

test "every escape survives, whichever part of a short text is an identifier" {
  text = texts_of("%2aFg-", 4).join(" ")
  recorded = each(texts_of("%2aFg", 1) + texts_of("%2aFg", 2) + texts_of("%a", 3))
  reply = replayed(text, [order_pair(recorded, "<{recorded}>")], swap_orders)
  expect reply.contains("<{recorded}>")
  expect escapes_in(reply) == escapes_in(text)
}
