// Gives the user's function the fresh identifiers to put in a reply.
//
// That function runs twice for an entry. A rehearsal, when the replay is made, finds out which
// identifiers the reply holds, so that they can be checked before the entry is used. The second run
// makes the reply.

import ./draft { Draft }
import ./fields { Id }
import ./id_map { IdMap }
import ./id_search { IdSearch }

pub type IdSwap { search: Frozen<IdSearch>, fresh_for: Map<Id, Id>, asked_for: Set<Id> }

// Returns the identifiers that `swap_ids` asks for in this reply.
pub fn ids_in<Reply: Owned + Copy>(
  reply: Reply,
  swap_ids: fn(edit Reply, edit IdSwap),
  search: Frozen<IdSearch>,
) -> List<Id> {
  var scratch = copy reply, swap = IdSwap { search, fresh_for: Map(), asked_for: Set() }
  swap_ids(edit scratch, edit swap)
  swap.asked_for.keys()
}

// Returns a swap for a reply that holds `reply_ids`, all of which have been paired.
pub fn for_reply(reply_ids: [Id], ids: IdMap, search: Frozen<IdSearch>) -> IdSwap {
  require every id in reply_ids { ids.fresh_for.has(id) }

  fresh_for = Map.of(reply_ids, id => (id, ids.fresh_for[id]))
  IdSwap { search, fresh_for, asked_for: Set() }
}

// Returns what a recorded identifier is in this replay. One that no request has brought stays as it
// was recorded, and later requests have to use it that way.
pub fn IdSwap.fresh(edit self, recorded: Str, kind: Str = "") -> Text {
  if recorded.is_empty() { return "" }

  id = Id { text: recorded, kind }
  @asked_for.add(id)
  if @fresh_for.get(id) is some(fresh) { fresh.text } else { recorded }
}

// Returns the text with `fresh` applied to each identifier of this kind that a recorded request
// has, unless it's only part of a longer run of ASCII letters and digits. This can't tell an
// identifier from other text that looks like it, so use `fresh` for short ones such as "1".
pub fn IdSwap.fresh_within(edit self, text: Str, kind: Str = "") -> Text {
  var draft = Draft.new(text)
  for (start, end) in @search.find_all(text, kind) {
    draft.swap(start, end, @fresh(text[start..end], kind))
  }

  draft.render()
}
