// Tries functions for `swap_ids` that don't do in a replay just what they did in its rehearsal.

import ./helpers { order, replay_of, unless_panics, user }

import cassette { IdSwap, Value, id }

data Receipt { order: Text, others: List<Text> }

// In a rehearsal the order is unchanged, so this asks for nothing else.
fn swap_if_changed(edit receipt: Receipt, edit ids: IdSwap, by_search: Bool) {
  fresh = ids.fresh(receipt.order, "order")
  if fresh == receipt.order { return }

  receipt.order = fresh
  for edit other in receipt.others {
    other = if by_search { ids.fresh_within(other, "order") } else { ids.fresh(other, "order") }
  }
}

test "asking for an identifier that the rehearsal didn't ask for panics" {
  entry: (List<Value>, Receipt) = ([order("a"), order("b")], Receipt { order: "a", others: ["b"] })
  replay = replay_of([entry], swap_if_changed(_, _, each(false, true)))
  expect unless_panics(replay, [order("x"), order("y")]) is none
}

table Other   | recorded: Str {
  same_order  | "a"
  changed     | "b"
  unchanged   | "c"
  made_up     | "d"
  yet_to_come | "e"
}

test "an added call panics, whatever sort of identifier it asks for" (
  others: List<Other>,
  by_search: Bool,
) {
  receipt = Receipt { order: "a", others: others.map(other => Text(other.recorded)) }
  entries: List<(List<Value>, Receipt)> = [
    (["a", "b", "c"].map(order), receipt),
    ([order("e")], receipt),
  ]
  replay = replay_of(entries, swap_if_changed(_, _, by_search))
  reply = unless_panics(replay, ["x", "y", "c"].map(order))

  if others.is_empty() {
    expect reply == Receipt { order: "x", others: [] }
  } else {
    expect reply is none
  }
}

fn swap_then_join(edit texts: List<Text>, edit ids: IdSwap, first: Str, later: List<Text>) {
  var text = "see " + texts.map(part => ids.fresh_within(part, first)).join(" ")
  for kind in later { text = ids.fresh_within(text, kind) }
  texts = [text]
}

// Replays one entry, whose texts are swapped for one kind, joined, and then searched for others.
fn joined(
  recorded: List<Value>,
  texts: List<Text>,
  fresh: List<Value>,
  first: Str,
  later: List<Text>,
) -> List<Text>? {
  unless_panics(replay_of([(recorded, texts)], swap_then_join(_, _, first, later)), fresh)
}

test "a rebuilt text panics if its numbers have moved up by one" {
  expect joined(["1", "2"].map(order), ["1", "2"], ["2", "3"].map(order), "order", ["order"])
    is none
}

test "a rebuilt text panics if a part of its order was swapped as a user" {
  expect joined([user("u1"), order("u1-k")], ["u1-k"], [user("u2"), order("k2")], "user", ["order"])
    is none
}

test "a rebuilt text panics whichever kinds it's searched for" {
  expect joined([user("u1"), order("k1")], ["k1"], [user("u2"), order("u1")], "order", [
    "shop", "user",
  ]) is none
}

table Name    | recorded: Str | kind: Str {
  first_order | "1"           | "order"
  next_order  | "2"           | "order"
  buyer       | "3"           | "user"
  buyer_order | "3-k"         | "order"
}

// What each name is in a replay, in the table's order.
table Run   | names: Str {
  unrelated | "w x y z"
  moved_up  | "2 3 4 4-k"
  traded    | "2 1 3 k"
  crossed   | "3 9 1 3-j"
  displaced | "8 9 1 k"
}

fn Run.fresh(self, name: Name) -> Text { @names.words().list()[Int(name)] }
fn Run.request(self) -> List<Value> { Name.all.map(name => id(@fresh(name), name.kind)) }
fn recorded_request() -> List<Value> { Name.all.map(name => id(name.recorded, name.kind)) }

type Handling = untouched | whole | as_user
data Part { name: Name, handling: Handling }

fn swap_parts(edit text: Text, edit ids: IdSwap, parts: List<Part>) {
  swapped = parts.map(part => match part.handling {
    :untouched => Text(part.name.recorded)
    :whole => ids.fresh(part.name.recorded, part.name.kind)
    :as_user => ids.fresh_within(part.name.recorded, "user")
  })

  text = ids.fresh_within("see {swapped.join(" ")}", "order", also: ["user"])
}

fn Run.changes(self, part: Part) -> Bool {
  match part.handling {
    :untouched => false
    :whole => @fresh(part.name) != part.name.recorded
    :as_user => part.name is :buyer | :buyer_order and @fresh(:buyer) != Name.buyer.recorded
  }
}

test "a rebuilt text panics if one of its parts changed, and is right otherwise" (
  parts: List<Part>,
  run: Run,
) {
  replay = replay_of([(recorded_request(), Text(""))], swap_parts(_, _, parts))
  reply = unless_panics(replay, run.request())
  if parts.any(part => run.changes(part)) {
    expect reply is none
  } else {
    expect reply == "see {parts.map(part => run.fresh(part.name)).join(" ")}"
  }
}

data Row { order: Text, link: Text }

// A service that lists rows by their orders would list the fresh ones in another order.
fn swap_rows(edit rows: List<Row>, edit ids: IdSwap, kinds: List<Text>, sorts_early: Bool) {
  for edit row in rows { row.order = ids.fresh(row.order, "order") }
  if sorts_early { rows.sort_by(row => row.order[..]) }
  for edit row in rows {
    row.link = ids.fresh_within(row.link, kinds[0], also: kinds[1..])
  }

  rows.sort_by(row => row.order[..])
}

// Returns the links of these rows once they're swapped and sorted. Sorting them early has to panic.
fn sorted_links(orders: Str, links: Str, request: List<Value>) -> Text {
  rows = List.filled_by(orders.words().count(), at => Row {
    order: orders.words().list()[at],
    link: links.words().list()[at],
  })

  early = replay_of([(recorded_request(), rows)], swap_rows(_, _, ["order", "user"], true))
  expect unless_panics(early, request) is none

  var late = replay_of([(recorded_request(), rows)], swap_rows(_, _, ["order", "user"], false))
  late.answer(request).map(row => row.link).join(" ")
}

test "rows can be sorted by identifiers that have traded places, but only afterwards" {
  expect sorted_links("1 2", "/1 /2", Run.traded.request()) == "/1 /2"
  expect sorted_links("0 1 2", "/1 /1 /2", Run.traded.request()) == "/2 /1 /2"
}

test "sorted links may repeat, or become another recorded one" {
  expect sorted_links("1 2 11", "/3/1 /3/2 /", Run.moved_up.request()) == "/ /4/2 /4/3"
  expect sorted_links("1 2 11", "/3 /3 ?2", Run.moved_up.request()) == "?3 /4 /4"
  expect sorted_links("1 2 11", "/3 /3 /2", Run.moved_up.request()) == "/3 /4 /4"
}

test "a sorted link's fresh order may look just like a recorded user" {
  request: List<Value> = [order("9"), order("8"), user("4"), order("3")]
  expect sorted_links("1 2 11", "/3-k /3 /", request) == "/ /4 /3"
}

type Names = List<Name> where it.size <= 2
data RowPlan { is_first: Bool, names: Names }

fn planned_row(plan: RowPlan, text_of: fn(Name) -> Text) -> Row {
  Row {
    order: text_of(if plan.is_first { :first_order } else { :next_order }),
    link: plan.names.map(name => "/{name.kind}s/{text_of(name)}").join(""),
  }
}

// Returns the recorded links, in the order that an early sort leaves them in.
fn links_sorted_by(plans: [RowPlan], text_of: fn(Name) -> Text) -> List<Text> {
  plans
    .sorted_by(plan => planned_row(plan, text_of).order)
    .map(plan => planned_row(plan, name => name.recorded).link)
}

test "sorted rows come out with the fresh identifiers, unless an early sort moves their links" (
  plans: List<RowPlan>,
  run: Run,
) {
  kinds: List<Text> = if each(true, false) { ["order", "user"] } else { ["user", "order"] }
  sorts_early = each(true, false)
  rows = plans.map(plan => planned_row(plan, name => name.recorded))
  replay = replay_of([(recorded_request(), rows)], swap_rows(_, _, kinds, sorts_early))
  reply = unless_panics(replay, run.request())
  usual_links = links_sorted_by(plans, name => name.recorded)
  if sorts_early and links_sorted_by(plans, name => run.fresh(name)) != usual_links {
    expect reply is none
  } else {
    expect reply == plans
      .map(plan => planned_row(plan, name => run.fresh(name)))
      .sorted_by(row => row.order[..])
  }
}

fn swap_twice(edit links: List<Text>, edit ids: IdSwap) {
  for edit link in links {
    link = ids.fresh_within(ids.fresh_within(link, "order"), "order")
  }
}

test "texts that are searched twice for one kind panic" {
  links: List<Text> = ["/1", "/2"]
  replay = replay_of([(recorded_request(), links)], swap_twice)
  expect unless_panics(replay, Run.moved_up.request()) is none
  expect unless_panics(replay, Run.traded.request()) is none
}

fn swap_first_twice(edit texts: List<Text>, edit ids: IdSwap) {
  texts[0] = ids.fresh(texts[0], "order")
  for edit text in texts { text = ids.fresh_within(text, "order") }
}

test "a rebuilt text isn't taken for a recorded one that's passed too" {
  texts: List<Text> = ["1", "2"]
  replay = replay_of([(recorded_request(), texts)], swap_first_twice)
  expect unless_panics(replay, Run.moved_up.request()) is none
}

test "a rebuilt text panics even if nothing in it could be mistaken" {
  expect joined([user("7"), order("7")], ["7"], [user("8"), order("9")], "order", ["user"]) is none
}
