// Judges whether it's safe to search a text that the user built from swapped parts. There's no
// telling where the fresh identifiers are in such a text, so this goes by which were handed out.

import ./fields { Id }
import ./id_search { IdSearch }

// The identifiers that have been changed so far in one reply.
pub type Changes {
  search: read IdSearch,
  changed: Set<Id> = Set(),
  lookalikes: Set<Id> = Set(),  // The recorded identifiers that can be found in the fresh ones.
  unsearched: List<Text> = [],  // The fresh ones that `lookalikes` doesn't cover yet.
}

pub fn Changes.new(search: IdSearch) -> Changes { Changes { search } }

pub fn Changes.add(edit self, recorded: Id, fresh: Str) {
  if fresh != recorded.text and @changed.add(recorded) { @unsearched.push(fresh) }
}

// Whether a search of `text` could take a fresh identifier for a recorded one, or miss one that has
// had a part of it swapped. `recorded` is what the text was in the rehearsal.
pub fn Changes.could_mislead(edit self, recorded: Str, text: Str, kind: Str) -> Bool {
  if @changed.is_empty() { return false }

  while @unsearched.pop() is some(fresh) {
    for each in @search.all_kinds() { @lookalikes.extend(@search.ids_in(fresh, [each])) }
  }

  expected = @search.ids_in(recorded, [kind])
  found = @search.ids_in(text, [kind])
  found.any(id => @lookalikes.has(id))
    or (found != expected and expected.any(id => @has_changed_part_of(id)))
}

fn Changes.has_changed_part_of(self, whole: Id) -> Bool {
  @search.all_kinds().any(
    kind => kind != whole.kind
      and @search.ids_in(whole.text, [kind])
        .any(part => part.text != whole.text and @changed.has(part))
  )
}
