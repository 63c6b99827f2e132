// Compares the package with a slow model of when two JSON bodies match. The model walks both trees
// side by side, and has no fields.

import cassette { Field, json_fields }
import ./json_samples { Kind, Leaf, Pointer, Tree, Word, fits, short_pointers, spelled }
import ./helpers { matches }

data Rules { ids: List<(Pointer, Kind)>, leave_out: Pointers }
type Pointers = List<Pointer> where it.size <= 2

fn fields_of(body: Str, rules: Rules) -> List<Field> {
  json_fields(
    "body",
    body,
    ids: rules.ids.map(((pointer, kind)) => (spelled(pointer), Text(kind.name))),
    leave_out: rules.leave_out.map(spelled),
  )
}

type Model { rules: Rules, pairs: List<(Kind, Text, Text)> = [] }

// Returns the text of a leaf that could be an identifier.
fn id_text(leaf: Leaf) -> Text? {
  match leaf {
    :string(:empty) | :null => none
    :string(word) => word.text
    :link(first, second) => "/{first.text}/{second.text}"
    :number(digit) => "{digit}"
  }
}

fn Model.is_same_leaf(edit self, one: Leaf, other: Leaf, trail: [Text]) -> Bool {
  kinds = @rules.ids.filter(each => fits(each.0, trail)).map(each => each.1)
  if kinds is [kind, ..] and id_text(one) is some(recorded) and id_text(other) is some(fresh) {
    @pairs.push((kind, recorded, fresh))
    return (one is :number(_)) == (other is :number(_))
  }

  one.json(false) == other.json(false)
}

fn Model.is_same(edit self, one: Tree, other: Tree, trail: List<Text>) -> Bool {
  match (one, other) {
    (:leaf(ones), :leaf(others)) => @is_same_leaf(ones, others, trail)
    (:array(ones), :array(others)) => {
      if ones.size != others.size { return false }
      for at, item in ones {
        if not @is_same(item, others[at], trail + ["{at}"]) { return false }
      }

      true
    }
    (:object(ones), :object(others)) => {
      for name in Word.all {
        inner = trail + [Text(name.text)]
        if @rules.leave_out.any(pointer => fits(pointer, inner)) { continue }

        values = (ones + others).filter(each => each.0 == name)
        if values.size == 1 { return false }
        if values is [first, second] and not @is_same(first.1, second.1, inner) { return false }
      }

      true
    }
    else => false
  }
}

fn model_matches(recorded: Tree, actual: Tree, rules: Rules) -> Bool {
  var model = Model { rules }
  model.is_same(recorded, actual, [])
    and model.pairs.all(p => model.pairs.all(q => p.0 != q.0 or (p.1 == q.1) == (p.2 == q.2)))
}

// Two drawn trees seldom match, so this makes those that are one change away.
fn neighbors(tree: Tree) -> List<Tree> {
  leaves: List<Leaf> = [:string(:zero), :string(:empty), :number(0), :number(1), :null]
  var found = leaves.map(leaf => Tree.leaf(leaf)) + [Tree.array([]), Tree.object([])]
  match tree {
    :leaf(_) => {}
    :array(items) => {
      found.push(:array(items.reversed()))
      found.push(:object(List.filled_by(items.size, at => (Word.all[at], items[at]))))
      for at, item in items {
        for changed in neighbors(item) {
          found.push(:array(copy items[..at] + [changed] + copy items[at + 1..]))
        }
      }
    }
    :object(members) => {
      found.push(:object(members.reversed()))
      for at, (name, value) in members {
        others = copy members[..at] + copy members[at + 1..]
        found.push(:object(others))
        for changed in neighbors(value) { found.push(:object(others + [(name, changed)])) }
      }
    }
  }

  found
}

fn expect_agreement(recorded: Tree, rules: Rules) {
  recorded_fields = fields_of(recorded.json(false), rules)
  for actual in neighbors(recorded) + [recorded] {
    expect matches(recorded_fields, fields_of(actual.json(true), rules))
      == model_matches(recorded, actual, rules)
  }
}

test "two bodies match just when the model says so" (drawn: Tree, rules: Rules) {
  expect_agreement(drawn.pruned(), rules)
}

test "any short path holds an identifier, or is left out, as the model says" (drawn: Tree) {
  for pointer in short_pointers() {
    expect_agreement(drawn.pruned(2), Rules { ids: [(pointer, :order)], leave_out: [] })
    expect_agreement(drawn.pruned(2), Rules { ids: [], leave_out: [pointer] })
  }
}
