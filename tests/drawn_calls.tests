// Draws a `swap_ids` as a list of actions on a reply's texts, and compares it with a slow model.
// The model shares the actions with it, and none of the package's code. same_calls.tests has lists
// of actions that were chosen by hand.

import cassette { IdSwap }
import ./helpers { ValuePair, id_pair, replayed, unless_panics }

pub type Number = one | two | three
pub type Kind = order | user
pub type Position = Int where 0 <= it <= 2

pub type Action =
  | fresh(Position, Kind)
  | search(Position, Kind, Kind?)
  | sort
  | join(Position, Position)
  | stop_if_equal(Position, Number)

type Actions = List<Action> where it.size <= 6

// A `fresh` has one kind.
data Asked { is_search: Bool, text: Text, kinds: List<Text> }

fn act(edit texts: List<Text>, actions: [Action], ask: fn(Asked) -> Text) {
  for action in actions {
    match action {
      :fresh(at, kind) => {
        texts[at] = ask(Asked { is_search: false, text: texts[at], kinds: [kind.name] })
      }
      :search(at, kind, other) => {
        var kinds: List<Text> = [kind.name]
        if other is some(second) { kinds.push(second.name) }
        texts[at] = ask(Asked { is_search: true, text: texts[at], kinds })
      }
      :sort => texts.sort()
      :join(at, other) => texts[at] = "{texts[at]}/{texts[other]}"
      :stop_if_equal(at, number) => if texts[at] == number.name { return }
    }
  }
}

pub fn swap_by_actions(edit texts: List<Text>, edit ids: IdSwap, actions: List<Action>) {
  act(edit texts, actions, asked => if asked.is_search {
    ids.fresh_within(asked.text, asked.kinds[0], also: asked.kinds[1..])
  } else {
    ids.fresh(asked.text, asked.kinds[0])
  })
}

// Each kind has all three numbers, so every fresh identifier looks like a recorded one.
table Shuffle | numbers: Str {
  unchanged   | "one two three"
  traded      | "two one three"
  rotated     | "two three one"
}

data Run { orders: Shuffle, users: Shuffle }

const recording_run = Run { orders: :unchanged, users: :unchanged }

fn Run.fresh(self, word: Str, kind: Str) -> Text {
  number = Number.from_name(word) else return word
  shuffle = if kind == "order" { @orders } else { @users }
  shuffle.numbers.words().list()[Int(number)]
}

fn Run.pairs(self) -> List<ValuePair> {
  Kind.all.flat_map(kind => Number.all.map(number => {
    id_pair(number.name, @fresh(number.name, kind.name), kind.name)
  }))
}

// Returns the calls that the actions make in this run, and the texts that they leave.
fn Run.model(self, recorded: List<Text>, actions: [Action]) -> (List<Asked>, List<Text>) {
  var calls = List<Asked>(), texts = recorded
  act(edit texts, actions, asked => {
    calls.push(asked)
    words: List<Str> = if asked.is_search { asked.text.split('/').list() } else { [asked.text] }
    words
      .map(word => {
        choices = asked.kinds.map(kind => @fresh(word, kind))
        Text(choices.first_where(choice => choice != word) else word)
      })
      .join("/")
  })

  (calls, texts)
}

test "there's a reply just if the calls are those made with no change, and each stands alone" (
  numbers: [Number; 3],
  actions: Actions,
) {
  run = Run { orders: each(Shuffle.all), users: each(Shuffle.all) }
  texts = numbers.map(number => Text(number.name))
  (usual_calls, _) = recording_run.model(texts, actions)
  (calls, expected) = run.model(texts, actions)

  reply = unless_panics(() => replayed(texts, run.pairs(), swap_by_actions(_, _, actions)))
  if calls == usual_calls { expect reply == expected } else { expect reply is none }
}
