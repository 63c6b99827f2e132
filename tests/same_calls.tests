// Checks one rule: a reply only comes from a `swap_ids` that makes the calls that it makes when no
// identifier changes. Each part tries one way of breaking it, and drawn_calls.tests mixes them.
// json_replies.tests tries the ways that only `fresh_json` has.

import cassette { IdSwap, Value }
import ./drawn_calls { Action, Kind, Position, swap_by_actions }
import ./helpers {
  ValuePair, id_pair, order, order_pair, replay_of, replayed, swap_kinds, unless_panics, user_pair,
}

// Returns the texts that the actions leave, or none if `answer` panics.
fn acted(texts: List<Text>, pairs: List<ValuePair>, actions: List<Action>) -> List<Text>? {
  unless_panics(() => replayed(texts, pairs, swap_by_actions(_, _, actions)))
}

fn search(at: Position, kind: Kind) -> Action { :search(at, kind, none) }

type Method = fresh | fresh_within

// Passes the text at this position as an order.
fn Method.at(self, position: Position) -> Action {
  if self is :fresh { :fresh(position, :order) } else { search(position, :order) }
}

const traded: List<ValuePair> = [order_pair("1", "2"), order_pair("2", "1")]
const moved_up: List<ValuePair> = [order_pair("1", "2"), order_pair("2", "3")]

// Calls that are added, left out or changed.

test "a call that's added or left out panics" {
  pairs: List<ValuePair> = [order_pair("one", "two"), order_pair("two", each("one", "three"))]
  stop = Action.stop_if_equal(0, each(:one, :two))
  expect acted(["one", "two"], pairs, [:fresh(0, :order), stop, each(Method.all).at(1)]) is none
}

// In a rehearsal the first order is unchanged, so this asks for nothing else.
fn swap_if_changed(edit orders: List<Text>, edit ids: IdSwap, method: Method) {
  fresh = ids.fresh(orders[0], "order")
  if fresh == orders[0] { return }

  orders[0] = fresh
  for edit other in orders[1..] {
    other = if method is :fresh {
      ids.fresh(other, "order")
    } else {
      ids.fresh_within(other, "order")
    }
  }
}

table Other   | recorded: Str {
  same_order  | "a"
  changed     | "b"
  unchanged   | "c"
  made_up     | "d"
  yet_to_come | "e"
}

test "an added call panics, whatever sort of identifier it asks for" (
  others: List<Other>,
  method: Method,
) {
  orders = [Text("a")] + others.map(other => Text(other.recorded))
  entries: List<(List<Value>, List<Text>)> = [
    (["a", "b", "c"].map(order), orders),
    ([order("e")], orders),
  ]

  reply = unless_panics(() => {
    var replay = replay_of(entries, swap_if_changed(_, _, method))
    replay.answer(["x", "y", "c"].map(order))
  })

  if others.is_empty() { expect reply is some(["x"]) } else { expect reply is none }
}

type Variation = method | kind | added_kind | order_of_kinds | empty_text

// Its second call varies in just one way, and gives the same result.
fn swap_varied(edit text: Text, edit ids: IdSwap, variation: Variation) {
  is_changed = ids.fresh(text, "order") != text
  _ = match (is_changed, variation) {
    (true, :method) => ids.fresh("x", "order")
    (true, :kind) => ids.fresh_within("x", "user")
    (true, :added_kind) => ids.fresh_within("x", "order", also: ["user"])
    (true, :order_of_kinds) => ids.fresh_within("x", "order", also: ["user"])
    (false, :order_of_kinds) => ids.fresh_within("x", "user", also: ["order"])
    (true, :empty_text) => ids.fresh("")
    (false, :empty_text) => ""
    (false, _) => ids.fresh_within("x", "order")
  }
}

test "a call that differs panics, even if it changes nothing" {
  variation = each(Variation.all)
  expect unless_panics(() => replayed(Text("1"), traded, swap_varied(_, _, variation))) is none
}

fn swap_until_settled(edit text: Text, edit ids: IdSwap) {
  loop {
    fresh = ids.fresh(text, "order")
    if fresh == text { return }
    text = fresh
  }
}

test "the panic comes at the call that differs, even if swap_ids would never return" {
  expect unless_panics(() => replayed(Text("1"), traded, swap_until_settled)) is none
}

// Texts that are passed again once they've been swapped.

test "identifiers that have traded places come out right if they're passed once" {
  texts: List<Text> = ["1", "2"]
  method = each(Method.all)
  expect replayed(texts, traded, swap_by_actions(_, _, [method.at(0), method.at(1)])) == ["2", "1"]
}

test "passing a swapped text again panics, even if it has become another recorded one" {
  pairs = each(traded, moved_up)
  (first, second) = (each(Method.all), each(Method.all))
  expect acted(["1", "2"], pairs, [first.at(0), second.at(0), first.at(1), second.at(1)]) is none
  expect acted(["1", "2"], pairs, [first.at(0), second.at(0), second.at(1)]) is none

  twice = [0, 0, 1, 1].map(at => search(at, :order))
  expect acted(["/1", "/2"], pairs, twice) is none
}

test "passing the result of a search for orders to a search for users panics" {
  pairs: List<ValuePair> = [user_pair("100207", "100209"), order_pair("100201", "100207")]
  actions: List<Action> = [search(0, :order), search(0, :user)]
  expect acted(["/users/100207/orders/100201"], pairs, actions) is none
}

// Searches two texts for one kind, joins them to a word, and searches all that for another.
fn search_joined(
  one: Text,
  other: Text,
  pairs: List<ValuePair>,
  kinds: (Kind, Kind),
) -> List<Text>? {
  parts: List<Action> = [search(1, kinds.0), search(2, kinds.0)]
  acted(["see", one, other], pairs, parts + [:join(0, 1), :join(0, 2), search(0, kinds.1)])
}

test "passing a text that's built from swapped parts panics, whether or not it could go wrong" {
  expect search_joined("1", "2", moved_up, (:order, :order)) is none

  // The first search changes a part of an order, or gives an order a user's text.
  expect search_joined(
    "u1-k",
    "",
    [user_pair("u1", "u2"), order_pair("u1-k", "k2")],
    (:user, :order),
  ) is none
  expect search_joined("k1", "", [user_pair("u1", "u2"), order_pair("k1", "u1")], (:order, :user))
    is none

  // The second search finds nothing, since the user is gone from the text or no request has one.
  expect search_joined("7", "", [user_pair("7", "8"), order_pair("7", "9")], (:order, :user))
    is none
  expect search_joined("k1", "", [order_pair("k1", "u1")], (:order, :user)) is none
}

test "a text may be built from swapped parts if none of them changed" {
  actions: List<Action> = [each(Method.all).at(1), :join(0, 1), search(0, :user)]
  buyer = user_pair("u1", "u2")
  expect acted(["u1", "k1"], [buyer, order_pair("k1", "k1")], actions) is some(["u2/k1", "k1"])
  for fresh in ["k2", "u12", "u1", "u1-k"] {
    expect acted(["u1", "k1"], [buyer, order_pair("k1", fresh)], actions) is none
  }
}

table Name    | recorded: Str | kind: Str {
  first_order | "1"           | "order"
  next_order  | "2"           | "order"
  buyer       | "3"           | "user"
  buyer_order | "3-k"         | "order"
}

// What each name is in a replay, in the table's order.
table Run   | names: Str {
  unrelated | "w x y z"
  moved_up  | "2 3 4 4-k"
  traded    | "2 1 3 k"
  crossed   | "3 9 1 3-j"
  displaced | "8 9 1 k"
}

fn Run.fresh(self, name: Name) -> Text { @names.words().list()[Int(name)] }

fn Run.pairs(self) -> List<ValuePair> {
  Name.all.map(name => id_pair(name.recorded, @fresh(name), name.kind))
}

type Handling = untouched | whole | as_user
data Part { name: Name, handling: Handling }

fn swap_parts(edit text: Text, edit ids: IdSwap, parts: List<Part>) {
  swapped = parts.map(part => match part.handling {
    :untouched => Text(part.name.recorded)
    :whole => ids.fresh(part.name.recorded, part.name.kind)
    :as_user => ids.fresh_within(part.name.recorded, "user")
  })

  text = ids.fresh_within("see {swapped.join(" ")}", "order", also: ["user"])
}

fn Run.changes(self, part: Part) -> Bool {
  match part.handling {
    :untouched => false
    :whole => @fresh(part.name) != part.name.recorded
    :as_user => part.name is :buyer | :buyer_order and @fresh(:buyer) != Name.buyer.recorded
  }
}

test "a text that's built from any parts panics if one of them changed, and is right otherwise" (
  parts: List<Part>,
  run: Run,
) {
  reply = unless_panics(() => replayed(Text(""), run.pairs(), swap_parts(_, _, parts)))
  if parts.any(part => run.changes(part)) {
    expect reply is none
  } else {
    expect reply == "see {parts.map(part => run.fresh(part.name)).join(" ")}"
  }
}

// Rows that are sorted by their fresh orders, as the service would list them.

data Row { order: Text, link: Text }

// The kinds that links are searched for before the rows are sorted, and afterwards.
data Searches { before_sort: List<Text> = [], after_sort: List<Text> = [] }

const sort_last = Searches { before_sort: ["order", "user"] }
const sort_early = Searches { after_sort: ["order", "user"] }

fn swap_rows(edit rows: List<Row>, edit ids: IdSwap, searches: Searches) {
  for edit row in rows { row.order = ids.fresh(row.order, "order") }
  search_links(edit rows, edit ids, searches.before_sort)
  rows.sort_by(row => row.order[..])
  search_links(edit rows, edit ids, searches.after_sort)
}

fn search_links(edit rows: List<Row>, edit ids: IdSwap, kinds: List<Text>) {
  if kinds.is_empty() { return }
  for edit row in rows { swap_kinds(edit row.link, edit ids, kinds) }
}

fn sorted_rows(rows: List<Row>, pairs: List<ValuePair>, searches: Searches) -> List<Row>? {
  unless_panics(() => replayed(rows, pairs, swap_rows(_, _, searches)))
}

// Reads rows such as "1:/a 2:/b".
fn rows_of(text: Str) -> List<Row> {
  text.words().map(word => {
    (order, link) = word.cut(':')
    Row { order, link: link else panic("a row has a colon") }
  })
}

// Orders 1 and 2 get these, and order 3 gets the text that user 5 was recorded with.
fn orders_become(first: Str, second: Str) -> List<ValuePair> {
  [order_pair("1", first), order_pair("2", second), order_pair("3", "5"), user_pair("5", "6")]
}

test "rows keep their own links if they're sorted last, and panic if they're sorted early" {
  look_alike: List<ValuePair> = [
    order_pair("1", "9"),
    order_pair("2", "8"),
    user_pair("3", "4"),
    order_pair("3-k", "3"),
  ]

  (recorded, pairs, expected) = each(
    ("1:/3 2:/5", orders_become("9", "8"), "8:/6 9:/5"),
    // The orders have traded places.
    ("1:/1 2:/2", Run.traded.pairs(), "1:/1 2:/2"),
    ("0:/1 1:/1 2:/2", Run.traded.pairs(), "0:/2 1:/1 2:/2"),
    // Links repeat, or become another recorded one.
    ("1:/3/1 2:/3/2 11:/", Run.moved_up.pairs(), "11:/ 2:/4/2 3:/4/3"),
    ("1:/3 2:/3 11:?2", Run.moved_up.pairs(), "11:?3 2:/4 3:/4"),
    ("1:/3 2:/3 11:/2", Run.moved_up.pairs(), "11:/3 2:/4 3:/4"),
    // A link's fresh order looks just like a recorded user.
    ("1:/3-k 2:/3 11:/", look_alike, "11:/ 8:/4 9:/3"),
  )

  expect sorted_rows(rows_of(recorded), pairs, sort_last) == rows_of(expected)
  expect sorted_rows(rows_of(recorded), pairs, sort_early) is none
}

test "sorting early doesn't panic if it moves nothing" {
  expect replayed(rows_of("1:/3 2:/5"), orders_become("8", "9"), swap_rows(_, _, sort_early))
    == rows_of("8:/5 9:/6")
}

test "sorting early panics even if the links hold no order" {
  pairs: List<ValuePair> = [user_pair("u1", "u2"), order_pair("k1", "k3")]
  expect sorted_rows(rows_of("k1:/u1 k2:/nobody"), pairs, Searches { after_sort: ["user"] }) is none
}

test "sorting between two kinds' searches panics, even if only equal texts move" {
  searches = Searches { before_sort: ["order"], after_sort: ["user"] }
  expect sorted_rows(rows_of("1:/3 2:/5"), orders_become("9", "8"), searches) is none
}

type Names = List<Name> where it.size <= 2
data RowPlan { is_first: Bool, names: Names }

fn planned_row(plan: RowPlan, text_of: fn(Name) -> Text) -> Row {
  Row {
    order: text_of(if plan.is_first { :first_order } else { :next_order }),
    link: plan.names.map(name => "/{name.kind}s/{text_of(name)}").join(""),
  }
}

// Returns the recorded links, in the order that an early sort leaves them in.
fn links_sorted_by(plans: [RowPlan], text_of: fn(Name) -> Text) -> List<Text> {
  plans
    .sorted_by(plan => planned_row(plan, text_of).order)
    .map(plan => planned_row(plan, name => name.recorded).link)
}

test "sorted rows come out with the fresh identifiers, unless an early sort moves their links" (
  plans: List<RowPlan>,
  run: Run,
) {
  kinds: List<Text> = if each(true, false) { ["order", "user"] } else { ["user", "order"] }
  sorts_early = each(true, false)
  rows = plans.map(plan => planned_row(plan, name => name.recorded))
  searches = if sorts_early {
    Searches { after_sort: kinds }
  } else {
    Searches { before_sort: kinds }
  }

  reply = sorted_rows(rows, run.pairs(), searches)
  usual_links = links_sorted_by(plans, name => name.recorded)
  if sorts_early and links_sorted_by(plans, name => run.fresh(name)) != usual_links {
    expect reply is none
  } else {
    expect reply == plans
      .map(plan => planned_row(plan, name => run.fresh(name)))
      .sorted_by(row => row.order[..])
  }
}
