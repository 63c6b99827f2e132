// Gives the user's function the fresh identifiers to put in a reply.
//
// That function runs more than once for an entry. A rehearsal, when the replay is made, finds out
// which identifiers the reply holds, so that they can be checked before the entry is used. A later
// run makes the reply, and has to make the same calls. The rehearsal changes nothing, so those
// calls only pass recorded texts.

import ./fields { Id }
import ./id_map { IdMap }
import ./id_search { IdSearch }
import ./json_replies { JsonReply }
import ./swap_call { SwapCall, spell }

// It's unique because the calls on a copy would go unnoted.
pub unique type IdSwap {
  search: read IdSearch,
  ids: read IdMap,
  rehearsed: [SwapCall]?,  // The calls that have to be made, or none if this is the rehearsal.
  calls: List<SwapCall> = [],
}
  // No call returns unless it's the one that the rehearsal made at that turn.
  claim if @rehearsed is some(expected) {
    @calls.size <= expected.size and @calls == expected[..@calls.size]
  }

// The identifiers that a reply holds, and the calls that `swap_ids` makes for it.
pub data Rehearsal { ids: List<Id>, calls: List<SwapCall> }

pub fn rehearse<Reply: Owned + Copy>(
  reply: Reply,
  swap_ids: fn(edit Reply, edit IdSwap),
  search: IdSearch,
) -> Rehearsal {
  claim is_held_by(result.ids, result.calls, search)

  ids = IdMap.new()
  var scratch = copy reply, swap = IdSwap { search, ids, rehearsed: none }
  swap_ids(edit scratch, edit swap)
  Rehearsal { ids: held_ids(swap.calls, search), calls: swap.calls }
}

// Returns a recorded reply with its fresh identifiers, once those of its rehearsal are paired.
pub fn perform<Reply: Owned + Copy>(
  recorded: Reply,
  swap_ids: fn(edit Reply, edit IdSwap),
  search: IdSearch,
  rehearsed: [SwapCall],
  ids: IdMap,
) -> Reply {
  var reply = recorded, swap = IdSwap { search, ids, rehearsed }
  swap_ids(edit reply, edit swap)
  swap.check_next(none)
  reply
}

// Returns what a recorded identifier is in this replay. One that has no partner yet stays as it
// was recorded, and later requests have to use it that way.
pub fn IdSwap.fresh(edit self, recorded: Str, kind: Str = "") -> Text {
  spec asked = Id { text: recorded, kind }

  claim identical(self, IdSwap { ..old self, calls: @calls })
  claim @calls == old @calls + [:fresh(asked)]
  claim result
    == if not recorded.is_empty() and @ids.fresh_for.get(asked) is some(fresh) {
      fresh.text
    } else {
      recorded
    }

  id = Id { text: recorded, kind }
  @note(:fresh(id))
  if recorded.is_empty() { "" } else { @partner_of(id) }
}

// Returns the text with `fresh` applied to each identifier of this kind that a recorded request
// has, unless it's only part of a longer run of ASCII letters and digits, or would start or end
// inside a percent escape. This can't tell an identifier from other text that looks like it, so use
// `fresh` for short ones such as "1".
//
// It also finds an identifier as `percent_encode` spells it, and then encodes the fresh one too.
//
// Pass each recorded text once. If it holds several kinds, list the rest in `also`. Where an
// identifier is of more than one of them, the first that changes it wins.
pub fn IdSwap.fresh_within(edit self, text: Str, kind: Str = "", also: [Text] = []) -> Text {
  claim identical(self, IdSwap { ..old self, calls: @calls })
  claim @calls.size == (old @calls).size + 1 and @calls[..@calls.size - 1] == old @calls
  claim @calls.last() is some(:fresh_within(noted, noted_kinds))
    and noted == text
    and noted_kinds == [Text(kind)] + also

  var kinds: List<Text> = [kind]
  kinds.extend(also)
  output = @search.replace_all(text, kinds, id => @partner_of(id))
  @note(:fresh_within(text, kinds))
  output
}

// Returns a JSON body with `fresh` applied to the strings and numbers at the paths in `ids`, each
// of which has a kind, and `fresh_within` to the other strings at the paths in `search`, each of
// which has its kinds. Every other byte stays, and so does a value that doesn't change. A number
// becomes a string if its fresh identifier isn't a JSON number.
//
// Paths are as in `json_fields`. A body that it would compare whole is returned as it is.
pub fn IdSwap.fresh_json(
  edit self,
  body: Str,
  ids: [(Text, Text)] = [],
  search: [(Text, List<Text>)] = [],
) -> Text {
  claim identical(self, IdSwap { ..old self, calls: @calls })
  claim @calls.size == (old @calls).size + 1 and @calls[..@calls.size - 1] == old @calls
  claim @calls.last() is some(:fresh_json(noted))
    and noted.body == body
    and noted.ids == ids
    and noted.search == search

  reply = JsonReply { body, ids, search }
  output = reply.replace_all(@search, id => @partner_of(id))
  @note(:fresh_json(reply))
  output
}

fn IdSwap.partner_of(self, id: Id) -> Text { (@ids.fresh_for.get(id) else id).text }

fn IdSwap.note(edit self, take call: SwapCall) {
  @check_next(call)
  @calls.push(call)
}

// Panics unless this is what the rehearsal did next. None stands for the end of `swap_ids`.
fn IdSwap.check_next(self, call: SwapCall?) {
  rehearsed = @rehearsed else return
  if call == rehearsed.get(@calls.size) { return }

  number = @calls.size + 1
  actual = spell(call)
  expected = spell(rehearsed.get(@calls.size))
  panic(
    "swap_ids's call {number} is {actual}, but it's {expected} when no id changes: pass each recorded text once, and sort or join afterwards"
  )
}

// Those that go through `fresh` come first, since a miss names just the first that clashes.
fn held_ids(calls: [SwapCall], search: IdSearch) -> List<Id> {
  claim is_held_by(result, calls, search)

  var held = Set<Id>()
  for done, call in calls {
    invariant every id: Id {
      held.has(id) == any each in calls[..done] { each is :fresh(_) and holds(each, id, search) }
    }

    if call is :fresh(id) and not id.text.is_empty() { held.add(id) }
  }

  for done, call in calls {
    invariant every id: Id {
      held.has(id)
        == any at, each in calls { (each is :fresh(_) or at < done) and holds(each, id, search) }
    }

    match call {
      :fresh(_) => {}
      :fresh_within(text, kinds) => held.extend(search.ids_in(text, kinds))
      :fresh_json(reply) => held.extend(reply.ids_in(search))
    }
  }

  held.into_list()
}

// Whether these are just the identifiers that each call would find if it were the only one.
spec fn is_held_by(ids: [Id], calls: [SwapCall], search: IdSearch) -> Bool {
  every id: Id {
    ids.has(id) == any call in calls { holds(call, id, search) }
  }
}

spec fn holds(call: SwapCall, id: Id, search: IdSearch) -> Bool {
  match call {
    :fresh(asked) => asked == id and not id.text.is_empty()
    :fresh_within(text, kinds) => search.ids_in(text, kinds).has(id)
    :fresh_json(reply) => reply.ids_in(search).has(id)
  }
}
