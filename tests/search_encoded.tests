// Checks which spellings of an identifier a search finds, and how it spells the fresh one.

import cassette { Value, id }
import ./helpers {
  ValuePair, can_be_fresh_after, expect_swapped, id_pair, replay_of, replayed, swap_kinds,
}

test "an identifier is swapped both as it stands and encoded" {
  expect_swapped(
    "ann+41@x.io /confirm?to=ann%2B41%40x.io",
    [id_pair("ann+41@x.io", "ann+97@x.io")],
    "ann+97@x.io /confirm?to=ann%2B97%40x.io",
  )
}

test "an identifier that went out encoded can't get a fresh one later" {
  entries: List<(List<Value>, Text)> = [([], "/u/a%2Fb"), ([id("a/b")], "")]
  var replay = replay_of(entries, swap_kinds(_, _, [""]))
  expect replay.answer([]) == "/u/a%2Fb"
  expect replay.answer([id("c/d")]) fails cassette.Miss { .. }
  expect replay.answer([id("a/b")]) succeeds
}

test "no other spelling is found" {
  expect_swapped(
    "a%2Fb a%2fb xa%2Fb a%252Fb",
    [id_pair("a/b", "c d")],
    "c%20d a%2fb xa%2Fb a%252Fb",
  )
  expect_swapped("a+b %61%20b", [id_pair("a b", "c")], "a+b %61%20b")
}

test "an identifier as it stands wins over another that's encoded" {
  fresh = each("z", "a%2Fb")
  expect_swapped("a%2Fb", [id_pair("a/b", "c d"), id_pair("a%2Fb", fresh)], fresh)
}

test "a fresh identifier goes in as it is if the recorded one needs no encoding" {
  expect_swapped("?next=%2Fk-41", [id_pair("k-41", "k/97")], "?next=%2Fk/97")
}

test "overlaps go by the text as it's written" {
  expect_swapped(
    "a%2Fb a%2Fc",
    [id_pair("a", "x"), id_pair("b", "y"), id_pair("a/b", "z")],
    "z x%2Fc",
  )
}

// The rest is a slow model, written from the rules.

fn is_alphanumeric(byte: u8) -> Bool { byte is 'a'..='z' | 'A'..='Z' | '0'..='9' }

fn encoded(text: Str) -> Text {
  text.bytes
    .map(byte => if is_alphanumeric(byte) or byte is '-' | '.' | '_' | '~' {
      "{Char(byte)}"
    } else {
      "%{Int(byte).hex(2).upper_ascii()}"
    })
    .join("")
}

test "an identifier is found encoded, whatever character it has" {
  mark = Char(u8(each(0..256)))
  expect_swapped(
    "?to={encoded("a{mark}1")}&",
    [id_pair("a{mark}1", "b{mark}2")],
    "?to={encoded("b{mark}2")}&",
  )
}

// There are few pieces, so that one identifier is often another's encoding, or overlaps it.
table Piece     | written: Str {
  letter        | "a"
  slash         | "/"
  encoded_slash | "%2F"
  small_slash   | "%2f"
  accented      | "é"
  percent       | "%"
  digits        | "2F"
}

type Kind = order | user
data Name { first: Piece, second: Piece?, kind: Kind, is_changed: Bool }
type Names = List<Name> where 1 <= it.size <= 5
type Part = piece(Piece) | plain(u8) | once(u8) | twice(u8)

fn Name.recorded(self) -> Text { "{@first.written}{@second?.written else ""}" }

fn Name.fresh(self) -> Text {
  if @is_changed { "<{@kind} {@recorded()}>" } else { @recorded() }
}

fn Name.pair(self) -> ValuePair { id_pair(@recorded(), @fresh(), @kind.name) }

fn Part.written(self, names: [Name]) -> Text {
  match self {
    :piece(piece) => piece.written
    :plain(pick) => names[Int(pick) % names.size].recorded()
    :once(pick) => encoded(names[Int(pick) % names.size].recorded())
    :twice(pick) => encoded(encoded(names[Int(pick) % names.size].recorded()))
  }
}

// A way to read the text at some place.
data Reading { name: Name, is_plain: Bool, written: Text, fresh: Text }

fn splits_run(text: [u8], at: Int) -> Bool {
  0 < at < text.size and is_alphanumeric(text[at - 1]) and is_alphanumeric(text[at])
}

fn begins_escape(text: [u8], at: Int) -> Bool {
  text.slice(at, at + 3) is some(['%', high, low])
    and [high, low].all(byte => "0123456789abcdefABCDEF".bytes.has(byte))
}

fn splits_escape(text: [u8], at: Int) -> Bool {
  begins_escape(text, at - 1) or begins_escape(text, at - 2)
}

// Returns the readings that win here.
fn readings_at(text: [u8], at: Int, names: [Name]) -> List<Reading> {
  if splits_escape(text, at) { return [] }
  if splits_run(text, at) and not begins_escape(text, at - 3) { return [] }

  found = names
    .flat_map(name => [
      Reading { name, is_plain: true, written: name.recorded(), fresh: name.fresh() },
      Reading {
        name,
        is_plain: false,
        written: encoded(name.recorded()),
        fresh: encoded(name.fresh()),
      },
    ])
    .filter(
      each => text[at..].starts_with(each.written) and not splits_run(text, at + each.written.size)
    )
    .filter(each => not splits_escape(text, at + each.written.size))

  best = found.map(each => (each.written.size, each.is_plain)).max()
  found.filter(each => best == (each.written.size, each.is_plain))
}

// Returns the names that the text holds, and the text with them swapped.
fn read_text(text: [u8], names: [Name]) -> (List<Name>, List<u8>) {
  var held = List<Name>(), output = List<u8>(), at = 0
  while at < text.size {
    here = readings_at(text, at, names)
    held.extend(here.map(each => each.name))
    if (here.first_where(each => each.name.is_changed) else here.first()) is some(winner) {
      output.extend(winner.fresh)
      at += winner.written.size
    } else {
      output.push(text[at])
      at += 1
    }
  }

  (held, output)
}

test "a text holds and swaps what a slow reading finds, plain or encoded" (
  drawn: Names,
  parts: List<Part>,
) {
  names = Map
    .of(drawn, name => ((name.recorded(), name.kind), name))
    .values()
    .sorted_by(name => Int(name.kind))
  text = parts.map(part => part.written(names)).join(each("", " "))
  (held, expected) = read_text(text.bytes, names)
  request = names.map(name => name.pair().recorded)
  kinds: List<Text> = ["order", "user"]

  expect replayed(text, names.map(name => name.pair()), swap_kinds(_, _, kinds)).bytes == expected

  for name in names.filter(name => name.is_changed) {
    expect can_be_fresh_after(text, swap_kinds(_, _, kinds), name.pair(), request) != held.has(name)
  }
}
