// Gives the user's function the fresh identifiers to put in a reply.
//
// That function runs more than once for an entry. A rehearsal, when the replay is made, finds out
// which identifiers the reply holds, so that they can be checked before the entry is used. A later
// run makes the reply. The rehearsal changes nothing, so it also shows what each text was in the
// recording, which tells a recorded text from one that has had identifiers put in.

import ./changes { Changes }
import ./fields { Id }
import ./id_map { IdMap }
import ./id_search { IdSearch }
import ./origins { Fit, InAnyOrder, InOrder, Search }

pub type IdSwap {
  search: read IdSearch,
  ids: read IdMap,
  origins: Origins,
  changes: Changes,
  asked_for: Set<Id> = Set(),   // The calls of `fresh` so far.
  searches: List<Search> = [],  // The calls of `fresh_within` so far.
  fit: Fit = :exact,            // The worst of those searches.
}

type Origins = in_order(InOrder) | in_any_order(InAnyOrder)

// The identifiers that `swap_ids` asks for in a reply, and the texts that it searches.
pub data Rehearsal { ids: List<Id>, searches: List<Search> }

fn IdSwap.new(search: IdSearch, ids: IdMap, take origins: Origins) -> IdSwap {
  IdSwap { search, ids, origins, changes: Changes.new(search) }
}

pub fn rehearse<Reply: Owned + Copy>(
  reply: Reply,
  swap_ids: fn(edit Reply, edit IdSwap),
  search: IdSearch,
) -> Rehearsal {
  ids = IdMap.new()
  var scratch = copy reply, swap = IdSwap.new(search, ids, :in_order(InOrder.new([])))
  swap_ids(edit scratch, edit swap)
  Rehearsal { ids: swap.held_ids(), searches: swap.searches }
}

// Returns a recorded reply with its fresh identifiers, once those of its rehearsal are paired.
pub fn perform<Reply: Owned + Copy>(
  recorded: Reply,
  swap_ids: fn(edit Reply, edit IdSwap),
  search: IdSearch,
  rehearsed: [Search],
  ids: IdMap,
) -> Reply {
  var reply = recorded, swap = IdSwap.new(search, ids, :in_order(InOrder.new(rehearsed)))
  swap_ids(edit reply, edit swap)

  // The texts may have come in another order, as they do if they're sorted by fresh identifiers.
  if swap.fit is not :exact {
    var reordered = recorded
    var retry = IdSwap.new(search, ids, :in_any_order(InAnyOrder.new(rehearsed)))
    swap_ids(edit reordered, edit retry)
    if retry.fit is :exact {
      // If both runs explain the texts, nothing says which is right.
      if swap.fit is :searched_twice { retry.fit = :misleading }
      reply = reordered
      swap = retry
    }
  }

  swap.panic_if_unsure(rehearsed)
  reply
}

fn IdSwap.panic_if_unsure(self, rehearsed: [Search]) {
  if @fit is :misleading {
    panic("fresh_within can't tell which ids are fresh: pass it recorded texts, in a fixed order")
  }

  // Such an id would go out as it was recorded, and a later request could give it a fresh one.
  unchecked = if @searches == rehearsed { @asked_for.keys() } else { @held_ids() }
  if unchecked.any(id => not @ids.fresh_for.has(id) and @search.has(id.text, id.kind)) {
    panic("swap_ids asked for an id that it skips when no id changes: have it ask every time")
  }
}

// Returns what a recorded identifier is in this replay. One that no request has brought stays as it
// was recorded, and later requests have to use it that way.
pub fn IdSwap.fresh(edit self, recorded: Str, kind: Str = "") -> Text {
  spec asked = Id { text: recorded, kind }

  claim identical(self, IdSwap { ..old self, asked_for: @asked_for, changes: @changes })
  claim result
    == if not recorded.is_empty() and @ids.fresh_for.get(asked) is some(fresh) {
      fresh.text
    } else {
      recorded
    }

  // A rehearsal notes each identifier that's asked for, with its kind.
  claim every id: Id {
    @asked_for.has(id) == ((old @asked_for).has(id) or (id == asked and not recorded.is_empty()))
  }

  if recorded.is_empty() { return "" }

  id = Id { text: recorded, kind }
  @asked_for.add(id)
  @partner_of(id)
}

fn IdSwap.partner_of(edit self, id: Id) -> Text {
  fresh = @ids.fresh_for.get(id) else return id.text
  @changes.add(id, fresh.text)
  fresh.text
}

// Returns the text with `fresh` applied to each identifier of this kind that a recorded request
// has, unless it's only part of a longer run of ASCII letters and digits. This can't tell an
// identifier from other text that looks like it, so use `fresh` for short ones such as "1".
//
// If the text holds several kinds, list the rest in `also`. Where an identifier is of more than one
// of them, the first that changes it wins.
//
// If you build a text from swapped parts, this panics where it could take one of their fresh
// identifiers for a recorded one, or miss an identifier that has had a part of it swapped.
pub fn IdSwap.fresh_within(edit self, text: Str, kind: Str = "", also: [Text] = []) -> Text {
  var output = @swap_kind(text, kind)
  for other in also { output = @swap_kind(output, other) }
  output
}

fn IdSwap.swap_kind(edit self, text: Str, kind: Str) -> Text {
  search = @search
  ids = @ids
  (earlier, fit) = match edit @origins {
    :in_order(origins) => origins.trace(text, kind, edit @changes)
    :in_any_order(origins) => origins.trace(text, kind, each => {
      each.render(search, id => (ids.fresh_for.get(id) else id).text)
    })
  }

  if Int(fit) > Int(@fit) { @fit = fit }
  @searches.push(Search { text: earlier.recorded, kind })
  draft = earlier.with_kind(kind)
  output = draft.render(search, id => @partner_of(id))
  match edit @origins {
    :in_order(origins) => origins.note(draft, output)
    :in_any_order(origins) => origins.note(draft, output)
  }

  output
}

// Returns the identifiers that are in the reply. Which of them a text holds isn't known until it
// has been searched for all its kinds, since user 42 may turn out to be part of order ord-42.
fn IdSwap.held_ids(self) -> List<Id> {
  var kinds_by_text = Map<Text, List<Text>>()
  for each in @searches {
    invariant if @searches.is_empty() { kinds_by_text.is_empty() }

    kinds_by_text.get_or_insert(each.text, []).push_unique(each.kind)
  }

  var held = copy @asked_for
  for text, kinds in kinds_by_text {
    invariant if kinds_by_text.is_empty() { identical(held, @asked_for) }

    held.extend(@search.ids_in(text, kinds))
  }

  held.into_list()
}
