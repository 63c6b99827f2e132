import ./fields { Id, exact, field, id, summarize }

fn request(values: [(Str, Value)]) -> Summary {
  summarize(exact("key"), values.map(((name, value)) => field(name, value)))
}

fn differences(recorded: Summary, actual: Summary, known: IdMap = IdMap.new()) -> List<Text> {
  compare(recorded, actual, known).differences.map(difference => "{difference}")
}

test "changed, missing and extra fields are all listed" {
  recorded = request([("item", exact("tea")), ("size", exact("big")), ("note", exact(""))])
  actual = request([("milk", exact("oat")), ("size", exact("big")), ("item", exact("jam"))])
  expect differences(recorded, actual) == [
    `item: recorded "tea", got "jam"`,
    `note: recorded "", got nothing`,
    `milk: recorded nothing, got "oat"`,
  ]
}

test "the conversation key is compared too" {
  expect differences(summarize(exact("ann"), []), summarize(exact("bo"), []))
    == [`conversation key: recorded "ann", got "bo"`]
}

test "a new identifier matches, and is paired" {
  comparison = compare(request([("order", id("a"))]), request([("order", id("x"))]), IdMap.new())
  expect comparison.differences.is_empty()
  expect comparison.pairs.fresh_for.get(Id { text: "a" }) == Id { text: "x" }
}

test "a known identifier has to keep its partner" {
  var known = IdMap.new()
  known.add(Pair { recorded: Id { text: "a" }, fresh: Id { text: "x" } })
  recorded = request([("order", id("a"))])
  expect differences(recorded, request([("order", id("x"))]), known).is_empty()
  expect differences(recorded, request([("order", id("a"))]), known)
    == [`order: recorded id "a", got id "a", but recorded id "a" is id "x" in this replay`]
}

test "identifiers are paired one to one within a request" {
  same = request([("from", id("a")), ("to", id("a"))])
  apart = request([("from", id("x")), ("to", id("y"))])
  expect differences(same, apart)
    == [`to: recorded id "a", got id "y", but recorded id "a" is id "x" in this replay`]

  expect differences(apart, same)
    == [`to: recorded id "y", got id "a", but recorded id "x" is id "a" in this replay`]
}

test "an identifier only matches another of its kind" {
  actual = each(exact("a"), id(""), id("a", "user"))
  expect differences(request([("order", id("a"))]), request([("order", actual)])).size == 1
}

type Word = a | b | c

fn exact_request(words: [(Word, Word)]) -> Summary {
  request(words.map(((name, text)) => (name.name, exact(text.name))))
}

test "just the fields that differ are listed" (
  left: List<(Word, Word)>,
  right: List<(Word, Word)>,
) {
  recorded = exact_request(left)
  actual = exact_request(right)
  found = compare(recorded, actual, IdMap.new()).differences
  for place in recorded.values.keys() + actual.values.keys() {
    expected = Difference {
      place,
      recorded: recorded.values.get(place),
      actual: actual.values.get(place),
    }

    listed = found.filter(difference => difference.place == place)
    if expected.recorded == expected.actual {
      expect listed.is_empty()
    } else {
      expect listed == [expected]
    }
  }
}

fn number(text: Str) -> Value { :number_id(Id { text }) }

test "a number never matches a string" {
  recorded = request([("qty", :literal("1")), ("order", number("1"))])
  expect differences(recorded, request([("qty", exact("1")), ("order", id("1"))]))
    == [`qty: recorded 1, got "1"`, `order: recorded id 1, got id "1"`]
}

test "a number is the same identifier as its text" {
  recorded = request([("order", number("1")), ("link", id("1"))])
  expect differences(recorded, request([("order", number("7")), ("link", id("7"))])).is_empty()
  expect differences(recorded, request([("order", number("7")), ("link", id("8"))]))
    == [`link: recorded id "1", got id "8", but recorded id "1" is id "7" in this replay`]
}
