// Gives the user's function the fresh identifiers to put in a reply.
//
// That function runs twice for an entry. A rehearsal, when the replay is made, finds out which
// identifiers the reply holds, so that they can be checked before the entry is used. The second run
// makes the reply. The rehearsal changes nothing, so it also shows what each text was in the
// recording, which tells a recorded text from one that has had identifiers put in.

import ./changes { Changes }
import ./draft { Draft }
import ./fields { Id }
import ./id_map { IdMap }
import ./id_search { IdSearch }

pub type IdSwap {
  search: read IdSearch,
  ids: read IdMap,
  asked_for: Set<Id> = Set(),  // By `fresh`.
  changes: Changes,
  kinds_by_text: Map<Text, List<Text>> = Map(),  // What each draft's text has been searched for.
  recorded_texts: List<Text> = [],               // The rehearsal's `texts`.
  next_text: Size = 0,
  drafts: Map<(Text, Text), Draft> = Map(),  // By the recorded text, and what it has become.
}

// The identifiers that `swap_ids` asks for in a reply, and the texts that it searches.
pub data Rehearsal { ids: List<Id>, texts: List<Text> }

pub fn rehearse<Reply: Owned + Copy>(
  reply: Reply,
  swap_ids: fn(edit Reply, edit IdSwap),
  search: IdSearch,
) -> Rehearsal {
  ids = IdMap.new()
  var scratch = copy reply, swap = IdSwap { search, ids, changes: Changes.new(search) }
  swap_ids(edit scratch, edit swap)
  Rehearsal { ids: swap.held_ids(), texts: swap.recorded_texts }
}

// Returns a recorded reply with its fresh identifiers, once those of its rehearsal are paired.
pub fn perform<Reply: Owned + Copy>(
  recorded: Reply,
  swap_ids: fn(edit Reply, edit IdSwap),
  search: IdSearch,
  recorded_texts: [Text],
  ids: IdMap,
) -> Reply {
  var reply = recorded, swap = IdSwap { search, ids, recorded_texts, changes: Changes.new(search) }
  swap_ids(edit reply, edit swap)

  // This one would go out as it was recorded, and a later request could still give it a fresh one.
  if swap.held_ids().any(id => not ids.fresh_for.has(id) and search.has(id.text, id.kind)) {
    panic("swap_ids asked for an id that it skips when no id changes: have it ask every time")
  }

  reply
}

// Returns what a recorded identifier is in this replay. One that no request has brought stays as it
// was recorded, and later requests have to use it that way.
pub fn IdSwap.fresh(edit self, recorded: Str, kind: Str = "") -> Text {
  spec asked = Id { text: recorded, kind }

  claim identical(self, IdSwap { ..old self, asked_for: @asked_for, changes: @changes })
  claim result
    == if not recorded.is_empty() and @ids.fresh_for.get(asked) is some(fresh) {
      fresh.text
    } else {
      recorded
    }

  // A rehearsal notes each identifier that's asked for, with its kind.
  claim every id: Id {
    @asked_for.has(id) == ((old @asked_for).has(id) or (id == asked and not recorded.is_empty()))
  }

  if recorded.is_empty() { return "" }

  id = Id { text: recorded, kind }
  @asked_for.add(id)
  @partner_of(id)
}

fn IdSwap.partner_of(edit self, id: Id) -> Text {
  fresh = @ids.fresh_for.get(id) else return id.text
  @changes.add(id, fresh.text)
  fresh.text
}

// Returns the text with `fresh` applied to each identifier of this kind that a recorded request
// has, unless it's only part of a longer run of ASCII letters and digits. This can't tell an
// identifier from other text that looks like it, so use `fresh` for short ones such as "1".
//
// For a text that holds several kinds, pass the result of one call to the next as it is. What an
// earlier call put in is then never searched. If you build a text from swapped parts instead, this
// panics where it could take one of their fresh identifiers for a recorded one, or miss an
// identifier that has had a part of it swapped.
pub fn IdSwap.fresh_within(edit self, text: Str, kind: Str = "") -> Text {
  recorded = @next_recorded_text(text)

  // A text that an earlier call returned carries on from that call's draft.
  var draft: Draft = @drafts.get((recorded, text)) else Draft { recorded: text }
  if draft.recorded != recorded and @changes.could_mislead(recorded, draft.recorded, kind) {
    panic("fresh_within can't tell which ids are fresh: pass it a recorded text, or its own result")
  }

  draft.kinds.push_unique(kind)
  @kinds_by_text.get_or_insert(draft.recorded, []).push_unique(kind)
  search = @search
  output = draft.render(search, id => @partner_of(id))
  if @next_text < @recorded_texts.size { @drafts[(recorded, output)] = draft }
  output
}

// Returns the identifiers that are in the reply. Which of them a text holds isn't known until it
// has been searched for all its kinds, since user 42 may turn out to be part of order ord-42.
fn IdSwap.held_ids(self) -> List<Id> {
  var held = copy @asked_for
  for text, kinds in @kinds_by_text { held.extend(@search.ids_in(text, kinds)) }
  held.into_list()
}

// Returns what this call's text was in the rehearsal, or notes it if this is the rehearsal.
fn IdSwap.next_recorded_text(edit self, text: Str) -> Text {
  if @next_text == @recorded_texts.size { @recorded_texts.push(text) }
  @next_text += 1
  @recorded_texts[@next_text - 1]
}
