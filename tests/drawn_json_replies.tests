// Compares `fresh_json` with a slow model, which writes the drawn tree again with some leaves
// changed. So every other byte is compared too.

import cassette { IdSwap, Value, id }
import json
import ./json_samples { Kind, Leaf, Pointer, Tree, fits, short_pointers, spelled }
import ./helpers { can_be_fresh_after, id_pair, replay_of }

type Kinds = List<Kind> where it.size <= 2
data Rules { ids: Pointers, search: List<(Pointer, Kinds)> }
type Pointers = List<(Pointer, Kind)> where it.size <= 3

fn swap_ids(edit body: Text, edit ids: IdSwap, rules: Rules) {
  body = ids.fresh_json(
    body,
    ids: rules.ids.map(((pointer, kind)) => (spelled(pointer), Text(kind.name))),
    search: rules.search.map(((pointer, kinds)) => {
      (spelled(pointer), kinds.map(kind => Text(kind.name)))
    }),
  )
}

// What the recorded identifiers 0 and 1 are in a replay.
table Change | zero: Str | one: Str | is_numeric: Bool {
  unchanged  | "0"       | "1"      | true
  traded     | "1"       | "0"      | true
  half       | "0"       | "-7e1"   | true
  texts      | "007"     | "a\"\n"  | false
}

data Run { orders: Change, users: Change }

const recording_run = Run { orders: :unchanged, users: :unchanged }

fn Run.change(self, kind: Kind) -> Change {
  if kind is :order { @orders } else { @users }
}

fn Run.fresh(self, text: Str, kind: Kind) -> Text {
  match text {
    "0" => @change(kind).zero
    "1" => @change(kind).one
    else => text
  }
}

fn Run.request(self) -> List<Value> {
  Kind.all.flat_map(kind => ["0", "1"].map(text => id(@fresh(text, kind), kind.name)))
}

// Returns a leaf's text in parts, and the kinds that each part is looked up under.
fn model_reading(leaf: Leaf, trail: [Text], rules: Rules) -> (List<Text>, List<Kind>) {
  parts: List<Text> = match leaf {
    :string(word) => [word.text]
    :link(first, second) => ["/", first.text, "/", second.text]
    :number(digit) => ["{digit}"]
    :null => []
  }

  for (pointer, kind) in rules.ids {
    if fits(pointer, trail) { return ([parts.join("")], [kind]) }
  }

  for (pointer, kinds) in rules.search {
    if fits(pointer, trail) and leaf is not :number(_) { return (parts, kinds) }
  }

  (parts, [])
}

fn Run.model(self, tree: Tree, rules: Rules, is_loose: Bool) -> Text {
  tree.write([], is_loose, (leaf, trail) => {
    (parts, kinds) = model_reading(leaf, trail, rules)
    fresh = parts.map(part => {
      choices = kinds.map(kind => @fresh(part, kind)).filter(choice => choice != part)
      Text(choices.first() else part)
    })

    if fresh == parts { return leaf.json(is_loose) }
    if leaf is :number(_) and @change(kinds[0]).is_numeric { return fresh[0] }
    json.quote(fresh.join(""))
  })
}

test "a reply is JSON, and changes just as the model says" (
  drawn: Tree,
  rules: Rules,
  is_loose: Bool,
) {
  tree = drawn.pruned()
  for orders in Change.all {
    for users in Change.all {
      run = Run { orders, users }
      entries = [(recording_run.request(), tree.json(is_loose))]
      var replay = replay_of(entries, swap_ids(_, _, rules))
      reply = replay.answer(run.request())
      expect json.parse(reply) succeeds
      expect reply == run.model(tree, rules, is_loose)
    }
  }
}

test "any short path is swapped or searched as the model says" (drawn: Tree) {
  tree = drawn.pruned(2)
  run = Run { orders: :traded, users: :unchanged }
  for pointer in short_pointers() {
    as_id = Rules { ids: [(pointer, :order)], search: [] }
    for rules in [as_id, Rules { ids: [], search: [(pointer, [:order])] }] {
      entries = [(recording_run.request(), tree.json(true))]
      var replay = replay_of(entries, swap_ids(_, _, rules))
      expect replay.answer(run.request()) == run.model(tree, rules, true)
    }
  }
}

test "a reply holds just the identifiers that would change it" (drawn: Tree, rules: Rules) {
  tree = drawn.pruned()
  for kind in Kind.all {
    changed = if kind is :order {
      Run { ..recording_run, orders: :half }
    } else {
      Run { ..recording_run, users: :half }
    }

    pair = id_pair("1", "2", kind.name)
    expect can_be_fresh_after(tree.json(true), swap_ids(_, _, rules), pair, recording_run.request())
      == (changed.model(tree, rules, true) == tree.json(true))
  }
}
