// Checks which identifiers a search takes where several overlap, and so which a reply holds.

import cassette { IdSwap, Value }
import ./helpers {
  ValuePair, can_be_fresh_after, expect_swapped, id_pair, order, order_pair, replay_of, replayed,
  swap_kinds, user, user_pair,
}

fn both_kinds() -> List<Text> {
  if each(true, false) { ["order", "user"] } else { ["user", "order"] }
}

test "an order is swapped whole, even if it holds a user's identifier" {
  recorded = each("u1-k", "k-u1")
  fresh = each("k2", recorded)
  expect_swapped(
    "u1 {recorded}",
    [user_pair("u1", "u2"), order_pair(recorded, fresh)],
    "u2 {fresh}",
  )
}

test "an identifier isn't hidden by one that lost to another kind" {
  pairs = [order_pair("1-2", "4-5"), user_pair("2-3", "7-8"), user_pair("3", "6")]
  expect_swapped("1-2-3", pairs, "4-5-6")
}

test "a user can get a fresh identifier after a reply whose order had its number" {
  path = each("", "/")
  entries: List<(List<Value>, Text)> = [([order("ord-42")], "{path}ord-42"), ([user("42")], "/42")]
  var replay = replay_of(entries, swap_kinds(_, _, both_kinds()))
  expect replay.answer([order("ord-50")]) == "{path}ord-50"
  expect replay.answer([user("43")]) == "/43"
}

// An identifier is one or two letters with a dash between them, so that they often overlap.
type Letter = a | b | c
type Kind = order | user | shop
data Name { first: Letter, second: Letter?, kind: Kind }

fn Name.letters(self) -> List<Letter> {
  if @second is some(second) { [@first, second] } else { [@first] }
}

fn dashed(letters: [Letter]) -> Text { letters.map(letter => letter.name).join("-") }
fn Name.recorded(self) -> Text { dashed(@letters()) }
fn Name.fresh(self) -> Text { "<{@recorded()}>" }

// Reads from the left, taking the longest name each time. Returns those, and the text with them
// swapped.
fn read_names(letters: [Letter], names: [Name]) -> (List<Name>, Text) {
  var held = List<Name>(), parts = List<Text>(), at = 0
  while at < letters.size {
    here = names.filter(name => letters[at..].first_items(name.letters().size) == name.letters())
    if here.max_by(name => name.letters().size) is some(name) {
      held.push(name)
      parts.push(name.fresh())
      at += name.letters().size
    } else {
      parts.push(letters[at].name)
      at += 1
    }
  }

  (held, parts.join("-"))
}

fn Name.pair(self) -> ValuePair { id_pair(@recorded(), @fresh(), @kind.name) }

test "a text holds just the identifiers that are met when it's read from the left" (
  drawn: List<Name>,
  letters: List<Letter>,
) {
  names = Map.of(drawn, name => (name.recorded(), name)).values()
  (held, expected) = read_names(letters, names)
  text = dashed(letters)
  request = names.map(name => name.pair().recorded)
  kinds = Kind.all.map(kind => Text(kind.name))

  expect replayed(text, names.map(name => name.pair()), swap_kinds(_, _, kinds)) == expected

  // If the text goes out first, all the identifiers that it doesn't hold can still be fresh.
  for name in names {
    expect can_be_fresh_after(text, swap_kinds(_, _, kinds), name.pair(), request) != held.has(name)
  }
}

fn swap_apart(edit texts: List<Text>, edit ids: IdSwap) {
  if texts.is_empty() { return }

  texts[0] = ids.fresh_within(texts[0], "order")
  texts[1] = ids.fresh_within(texts[1], "user")
}

test "a text that's searched just for users holds one, even if an equal text holds an order" {
  entries: List<(List<Value>, List<Text>)> = [
    ([order("ord-42")], ["ord-42", "ord-42"]),
    ([user("42")], []),
  ]
  var replay = replay_of(entries, swap_apart)
  expect replay.answer([order("ord-50")]) == ["ord-50", "ord-42"]
  expect replay.answer([user("43")]) fails cassette.Miss { .. }
  expect replay.answer([user("42")]) succeeds
}

type Kinds = List<Kind> where 1 <= it.size <= 2

// The reply has a line for each list of kinds.
fn swap_lines(edit reply: Text, edit ids: IdSwap, searches: List<Kinds>) {
  var lines = reply.split('\n').map(line => Text(line))
  for at, kinds in searches.first_items(lines.size) {
    others = kinds[1..].map(kind => Text(kind.name))
    lines[at] = ids.fresh_within(lines[at], kinds[0].name, also: others)
  }

  reply = lines.join("\n")
}

test "a reply holds just what each of its calls would find alone" (
  drawn: List<Name>,
  searches: List<Kinds>,
) {
  names = Map.of(drawn, name => (name.recorded(), name)).values()
  letters = drawn.flat_map(name => name.letters())
  readings = searches.map(kinds => read_names(letters, names.filter(name => kinds.has(name.kind))))
  text = searches.map(_ => dashed(letters)).join("\n")
  request = names.map(name => name.pair().recorded)

  expect replayed(text, names.map(name => name.pair()), swap_lines(_, _, searches))
    == readings.map(reading => reading.1).join("\n")

  for name in names {
    expect can_be_fresh_after(text, swap_lines(_, _, searches), name.pair(), request)
      != readings.any(reading => reading.0.has(name))
  }
}
