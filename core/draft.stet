// Keeps a recorded text apart from the identifiers that go into it, so that another kind can be
// added without searching those that are there already.

import ./fields { Id }
import ./id_search { IdSearch }

// `kinds` are those that the text has been searched for, in order.
pub data Draft { recorded: Text, kinds: List<Text> = [] }

pub fn Draft.with_kind(take self, kind: Str) -> Draft {
  @kinds.push_unique(kind)
  self
}

// Returns the text with each identifier replaced. If one is of several kinds, the first kind that
// changes it wins.
pub fn Draft.render(self, search: IdSearch, fresh_for: fn(Id) -> Text) -> Text {
  var output = "", copied: Size = 0
  for (start, end) in search.find_all(@recorded, @kinds) {
    word = @recorded[start..end]
    choices = search.ids_for(word, @kinds).map(id => fresh_for(id))
    output.add(@recorded[copied..start])
    output.add(choices.first_where(choice => choice != word) else word)
    copied = end
  }

  output.add(@recorded[copied..])
  output
}
