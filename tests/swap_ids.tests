// Tries functions for `swap_ids` that don't do in a replay just what they did in its rehearsal.

import ./replays { order, replay_of, unless_panics, user }

import cassette { IdSwap, Value, id }

data Receipt { order: Text, others: List<Text> }

// In a rehearsal the order is unchanged, so this asks for nothing else.
fn swap_if_changed(edit receipt: Receipt, edit ids: IdSwap, by_search: Bool) {
  fresh = ids.fresh(receipt.order, "order")
  if fresh == receipt.order { return }

  receipt.order = fresh
  for edit other in receipt.others {
    other = if by_search { ids.fresh_within(other, "order") } else { ids.fresh(other, "order") }
  }
}

test "an identifier is swapped even if the rehearsal didn't ask for it" {
  entry: (List<Value>, Receipt) = ([order("a"), order("b")], Receipt { order: "a", others: ["b"] })
  var replay = replay_of([entry], swap_if_changed(_, _, each(false, true)))
  expect replay.answer([order("x"), order("y")]) == Receipt { order: "x", others: ["y"] }
}

table Other   | recorded: Str | fresh: Str {
  same_order  | "a"           | "x"
  changed     | "b"           | "y"
  unchanged   | "c"           | "c"
  made_up     | "d"           | "d"
  yet_to_come | "e"           | "z"
}

test "no identifier goes out that differs from its fresh one" (
  others: List<Other>,
  by_search: Bool,
) {
  receipt = Receipt { order: "a", others: others.map(other => Text(other.recorded)) }
  entries: List<(List<Value>, Receipt)> = [
    (["a", "b", "c"].map(order), receipt),
    ([order("e")], receipt),
  ]
  replay = replay_of(entries, swap_if_changed(_, _, by_search))
  reply = unless_panics(replay, ["x", "y", "c"].map(order))

  // It's too late to pair an identifier with itself, so a later request could give it a fresh one.
  if others.has(:yet_to_come) {
    expect reply is none
  } else {
    expect reply == Receipt { order: "x", others: others.map(other => Text(other.fresh)) }
  }
}

fn swap_then_join(edit texts: List<Text>, edit ids: IdSwap, first: Str, later: List<Text>) {
  var text = "see " + texts.map(part => ids.fresh_within(part, first)).join(" ")
  for kind in later { text = ids.fresh_within(text, kind) }
  texts = [text]
}

// Replays one entry, whose texts are swapped for one kind, joined, and then searched for others.
fn joined(
  recorded: List<Value>,
  texts: List<Text>,
  fresh: List<Value>,
  first: Str,
  later: List<Text>,
) -> List<Text>? {
  unless_panics(replay_of([(recorded, texts)], swap_then_join(_, _, first, later)), fresh)
}

test "a rebuilt text panics if its numbers have moved up by one" {
  expect joined(["1", "2"].map(order), ["1", "2"], ["2", "3"].map(order), "order", ["order"])
    is none
}

test "a rebuilt text panics if a part of its order was swapped as a user" {
  expect joined([user("u1"), order("u1-k")], ["u1-k"], [user("u2"), order("k2")], "user", ["order"])
    is none
}

test "a rebuilt text is checked for each kind that it's searched for" {
  expect joined([user("u1"), order("k1")], ["k1"], [user("u2"), order("u1")], "order", [
    "shop", "user",
  ]) is none
}

table Name    | recorded: Str | kind: Str {
  first_order | "1"           | "order"
  next_order  | "2"           | "order"
  buyer       | "3"           | "user"
  buyer_order | "3-k"         | "order"
}

// What each name is in a replay, in the table's order.
table Run   | names: Str {
  unrelated | "w x y z"
  moved_up  | "2 3 4 4-k"
  traded    | "2 1 3 k"
  crossed   | "3 9 1 3-j"
  displaced | "8 9 1 k"
}

fn Run.fresh(self, name: Name) -> Text { @names.words().list()[Int(name)] }
fn Run.request(self) -> List<Value> { Name.all.map(name => id(@fresh(name), name.kind)) }
fn recorded_request() -> List<Value> { Name.all.map(name => id(name.recorded, name.kind)) }

type Handling = untouched | whole | as_user
data Part { name: Name, handling: Handling }

fn swap_parts(edit text: Text, edit ids: IdSwap, parts: List<Part>) {
  swapped = parts.map(part => match part.handling {
    :untouched => Text(part.name.recorded)
    :whole => ids.fresh(part.name.recorded, part.name.kind)
    :as_user => ids.fresh_within(part.name.recorded, "user")
  })

  text = ids.fresh_within(ids.fresh_within("see {swapped.join(" ")}", "order"), "user")
}

test "a rebuilt text is right, unless its identifiers could be mistaken and it panics" (
  parts: List<Part>,
  run: Run,
) {
  replay = replay_of([(recorded_request(), Text(""))], swap_parts(_, _, parts))
  if unless_panics(replay, run.request()) is some(reply) {
    expect reply == "see {parts.map(part => run.fresh(part.name)).join(" ")}"
  } else {
    expect parts.any(part => part.handling != :untouched)
    expect run != :unrelated or parts.any(part => part.name == :buyer_order)
  }
}

data Row { order: Text, link: Text }

// A service that lists rows by their orders would list the fresh ones in another order.
fn swap_rows(edit rows: List<Row>, edit ids: IdSwap, kinds: List<Text>, sorts_before: Str) {
  for edit row in rows { row.order = ids.fresh(row.order, "order") }
  for kind in kinds {
    if kind == sorts_before { rows.sort_by(row => row.order[..]) }
    for edit row in rows { row.link = ids.fresh_within(row.link, kind) }
  }
}

test "rows can be sorted by identifiers that have traded places" {
  rows: List<Row> = [Row { order: "1", link: "/1" }, Row { order: "2", link: "/2" }]
  var replay = replay_of([(recorded_request(), rows)], swap_rows(_, _, ["order"], "order"))
  expect replay.answer(Run.traded.request()) == rows
}

test "a sorted row isn't taken for the swapped one before it" {
  rows: List<Row> = [
    Row { order: "0", link: "/1" },
    Row { order: "1", link: "/1" },
    Row { order: "2", link: "/2" },
  ]
  var replay = replay_of([(recorded_request(), rows)], swap_rows(_, _, ["order"], "order"))
  expect replay.answer(Run.traded.request()).map(row => row.link) == ["/2", "/1", "/2"]
}

type Names = List<Name> where it.size <= 2
data RowPlan { is_first: Bool, names: Names }

fn planned_row(plan: RowPlan, text_of: fn(Name) -> Text) -> Row {
  Row {
    order: text_of(if plan.is_first { :first_order } else { :next_order }),
    link: plan.names.map(name => "/{name.kind}s/{text_of(name)}").join(""),
  }
}

test "sorted rows come out as if they were written with the fresh identifiers" (
  plans: List<RowPlan>,
  run: Run,
) {
  kinds: List<Text> = if each(true, false) { ["order", "user"] } else { ["user", "order"] }
  rows = plans.map(plan => planned_row(plan, name => name.recorded))
  replay = replay_of([(recorded_request(), rows)], swap_rows(_, _, kinds, each("order", "user")))
  if unless_panics(replay, run.request()) is some(reply) {
    expect reply == plans
      .map(plan => planned_row(plan, name => run.fresh(name)))
      .sorted_by(row => row.order[..])
  } else {
    // Equal links whose orders have traded places can look just like links that are searched twice.
    expect run == :traded and Set.of(rows.map(row => row.link)).size < rows.size
  }
}

fn swap_twice(edit links: List<Text>, edit ids: IdSwap) {
  for edit link in links {
    link = ids.fresh_within(ids.fresh_within(link, "order"), "order")
  }
}

test "texts that are searched twice for one kind panic only if they look like sorted ones" {
  links: List<Text> = ["/1", "/2"]
  replay = replay_of([(recorded_request(), links)], swap_twice)
  expect unless_panics(replay, Run.moved_up.request()) is some(["/2", "/3"])
  expect unless_panics(replay, Run.traded.request()) is none
}

test "sorted texts panic if a swapped order looks just like a recorded user" {
  // The first two links become equal, and the last one shows that they've moved.
  rows: List<Row> = [
    Row { order: "1", link: "/3-k" },
    Row { order: "2", link: "/3" },
    Row { order: "11", link: "/" },
  ]
  replay = replay_of([(recorded_request(), rows)], swap_rows(_, _, ["order", "user"], "user"))
  expect unless_panics(replay, [order("9"), order("8"), user("4"), order("3")]) is none
}

test "they panic even if they were sorted first, since they could have moved again" {
  rows = [0, 1, 2].map(at => Row { order: ["1", "2", "11"][at], link: ["/3", "/3", "/2"][at] })
  replay = replay_of([(recorded_request(), rows)], swap_rows(_, _, ["order", "user"], "order"))
  expect unless_panics(replay, Run.moved_up.request()) is none
}

test "sorted links may repeat, or become another recorded one" {
  (links, fresh) =
    each((["/3/1", "/3/2", "/"], ["/", "/4/2", "/4/3"]), (["/3", "/3", "?2"], ["?3", "/4", "/4"]))
  rows = [0, 1, 2].map(at => Row { order: ["1", "2", "11"][at], link: links[at] })
  var replay = replay_of([(recorded_request(), rows)], swap_rows(_, _, ["order", "user"], "order"))
  expect replay.answer(Run.moved_up.request()).map(row => row.link).join(" ") == fresh.join(" ")
}

fn swap_first_twice(edit texts: List<Text>, edit ids: IdSwap) {
  texts[0] = ids.fresh(texts[0], "order")
  for edit text in texts { text = ids.fresh_within(text, "order") }
}

test "a rebuilt text isn't taken for a recorded one that's passed too" {
  texts: List<Text> = ["1", "2"]
  replay = replay_of([(recorded_request(), texts)], swap_first_twice)
  expect unless_panics(replay, Run.moved_up.request()) is none
}

test "a rebuilt text hasn't lost a user just because its order had that number" {
  expect joined([user("7"), order("7")], ["7"], [user("8"), order("9")], "order", ["user"])
    is some(["see 9"])
}
