// Two ways to work out what a text that `swap_ids` passes was in the recording. It may be a
// recorded text or the result of an earlier search, and the two can look alike.

import ./changes { Changes }
import ./draft { Draft }

// One call of `fresh_within`, with its text as it was recorded.
pub data Search { text: Text, kind: Text }

// How well a text fits the rehearsal, from best to worst.
pub type Fit = exact | searched_twice | rebuilt | misleading

// Takes each text for the one that the rehearsal had at the same turn.
pub type InOrder {
  rehearsed: [Search],
  turn: Size = 0,
  drafts: Map<(Text, Text), Draft> = Map(),  // By the rehearsal's text, and what it has become.
}

pub fn InOrder.new(rehearsed: [Search]) -> InOrder { InOrder { rehearsed } }

pub fn InOrder.trace(self, text: Str, kind: Str, edit changes: Changes) -> (Draft, Fit) {
  recorded = @expected_text()
  draft: Draft = @drafts.get((recorded, text)) else Draft { recorded: text }
  fit: Fit = if draft.recorded != recorded {
    if changes.could_mislead(recorded, draft.recorded, kind) { :misleading } else { :rebuilt }
  } else if text != recorded and draft.kinds.has(kind) {
    :searched_twice
  } else {
    :exact
  }

  (draft, fit)
}

// Notes what the text that was last traced has become.
pub fn InOrder.note(edit self, take draft: Draft, output: Str) {
  if @turn + 1 < @rehearsed.size { @drafts[(Text(@expected_text()), Text(output))] = draft }
  @turn += 1
}

// A text that comes after the rehearsal's last counts as rebuilt from nothing.
fn InOrder.expected_text(self) -> Str {
  if @rehearsed.get(@turn) is some(search) { search.text } else { "" }
}

// Takes each text for any one whose search is still to come, and each kind only once for a text.
pub type InAnyOrder {
  to_come: Map<Search, Int>,
  drafts: Map<Text, Map<Text, Draft>>,  // By what the text has become, and what it was.
}

pub fn InAnyOrder.new(rehearsed: [Search]) -> InAnyOrder {
  var made = InAnyOrder { to_come: Map(), drafts: Map() }
  for search in rehearsed {
    made.to_come.increment(search)
    made.note(Draft { recorded: search.text }, search.text)
  }

  made
}

// If several drafts would do, they have to give the same result for this kind.
pub fn InAnyOrder.trace(
  edit self,
  text: Str,
  kind: Str,
  render: fn(Draft) -> Text,
) -> (Draft, Fit) {
  // A text that's unchanged may be a second copy of one that has been searched.
  candidates = (@drafts.get(text)?.values() else []).filter(draft => {
    (draft.recorded == text or not draft.kinds.has(kind))
      and (@to_come.get(Search { text: draft.recorded, kind }) else 0) > 0
  })

  results = Set.of(candidates.map(draft => render(draft.with_kind(kind))))
  if results.size == 1 and candidates.max_by(draft => draft.kinds.size) is some(furthest) {
    @to_come[Search { text: furthest.recorded, kind }] -= 1
    return (furthest, :exact)
  }

  (Draft { recorded: text }, :misleading)
}

pub fn InAnyOrder.note(edit self, take draft: Draft, output: Str) {
  recorded = copy draft.recorded
  @drafts.get_or_insert(output, Map()).put(recorded, draft)
}
