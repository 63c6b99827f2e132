// Records a test's requests to an outside service, with their replies, and answers later runs from
// that recording.

pub module

import json { Json }
import ./core/comparison
import ./core/fields { is_summary }
import ./core/id_map
import ./core/id_search { IdSearch }
import ./core/id_swap { Rehearsal }
import ./core/json_requests
import ./core/miss
import ./core/pair_error
import ./core/player { Player, is_answer, is_first_choice, is_pairing, is_recorded, is_refusal }
import ./core/report
import ./core/script { Step }
import ./core/swap_call { SwapCall }
import ./core/urls

// What a request is compared by.
pub type Field = fields.Field
pub type Value = fields.Value
pub type Id = fields.Id

// What gives a reply its fresh identifiers.
pub type IdSwap = id_swap.IdSwap

// What a refused request fails with, and its parts.
pub type Miss = miss.Miss
pub type Closest = miss.Closest
pub type Standing = miss.Standing
pub type Difference = comparison.Difference
pub type Pair = id_map.Pair
pub type Place = fields.Place
pub type Summary = fields.Summary

// What `Replay.pair` fails with, and its reason.
pub type PairError = pair_error.PairError
pub type PairProblem = pair_error.PairProblem

// What a replay ends with.
pub type Report = report.Report
pub type Unused = report.Unused

// One request and the reply that it got.
pub data Entry<Request: Owned, Reply: Owned> {
  request: Request,
  reply: Reply,
  is_repeatable: Bool = false,
}

pub Entry<Request: Json, Reply: Json> is Json

// Entries in the order that they happened. It can be saved as JSON if its requests and replies can.
pub data Recording<Request: Owned, Reply: Owned> { entries: List<Entry<Request, Reply>> }

pub Recording<Request: Json, Reply: Json> is Json

pub fn Recording.new() -> Recording<Request, Reply> { Recording { entries: [] } }

pub fn Recording.add(
  edit self,
  take request: Request,
  take reply: Reply,
  is_repeatable: Bool = false,
) {
  claim identical(
    @entries,
    old @entries + [Entry { request: old request, reply: old reply, is_repeatable }],
  )

  @entries.push(Entry { request, reply, is_repeatable })
}

// One field of a request. Their order only matters among those that have the same name.
pub fn field(name: Str, take value: Value) -> Field {
  claim result.name == name and result.value == old value

  fields.field(name, value)
}

// A value that has to be the same on every run.
pub fn exact(text: Str) -> Value {
  claim result == :exact(text)

  fields.exact(text)
}

// An identifier, which may be different on each run. Give a kind to those that are numbered
// separately, so that order 1 isn't taken for user 1. An empty text is compared exactly.
pub fn id(text: Str, kind: Str = "") -> Value {
  claim match result {
    :exact(same) => text.is_empty() and same.is_empty()
    :id(made) => not text.is_empty() and made.text == text and made.kind == kind
    :literal(_) | :number_id(_) => false
  }

  fields.id(text, kind)
}

// Returns a field for each of a URL's segments and query parameters, or just one if it doesn't
// decode. In a route such as `/users/{user}`, braces hold a kind and stand for a segment that's an
// identifier. The first route that fits wins, and a malformed one panics. `ids` has the parameters
// that hold identifiers, each with its kind, and `leave_out` has those that aren't compared.
pub fn url_fields(
  name: Str,
  url: Str,
  routes: [Text] = [],
  ids: [(Text, Text)] = [],
  leave_out: [Text] = [],
) -> List<Field> {
  urls.fields_of(name, url, routes, ids, leave_out)
}

// Returns a field for each innermost value of a JSON body, or just one if it isn't JSON, repeats a
// member's name or nests over 100 deep. `ids` has the paths that hold identifiers, each with its
// kind, and `leave_out` has those of members that aren't compared. A path is a JSON Pointer, in
// which `*` stands for any one member or item. The first that fits wins, and a malformed one
// panics.
pub fn json_fields(
  name: Str,
  body: Str,
  ids: [(Text, Text)] = [],
  leave_out: [Text] = [],
) -> List<Field> {
  json_requests.fields_of(name, body, ids, leave_out)
}

// One run through a recording.
pub type Replay<Request: Owned, Reply: Owned + Copy> {
  pub readonly recording: Recording<Request, Reply>,
  fields_of: fn(Request) -> List<Field>,
  conversation_of: fn(Request) -> Value,
  swap_ids: fn(edit Reply, edit IdSwap),
  search: IdSearch,
  rehearsed: List<List<SwapCall>>,  // The `calls` of each entry's rehearsal.
  player: Player,
  misses: List<Miss> = [],
}
  claim @player.script.steps.size == @recording.entries.size
  claim @rehearsed.size == @recording.entries.size
  claim finds_just(@search, @player.script.steps)

// Whether the search has each identifier of these steps' requests, and no others.
spec fn finds_just(search: IdSearch, steps: [Step]) -> Bool {
  every id: Id {
    search.has(id) == (not id.text.is_empty() and is_recorded(steps, id))
  }
}

fn search_for(steps: [Step]) -> IdSearch {
  claim finds_just(result, steps)

  IdSearch.new(steps.flat_map(step => step.request.ids()))
}

// `fields_of` returns the parts of a request that are compared. Requests for which
// `conversation_of` returns the same key have to arrive in their recorded order. `swap_ids` passes
// each identifier in a recorded reply through the IdSwap, once, and stores the result in its place.
// It has to make the same calls whatever they return, so it may only sort or join afterwards.
pub fn Replay.new(
  take recording: Recording<Request, Reply>,
  take fields_of: fn(Request) -> List<Field>,
  take conversation_of: fn(Request) -> Value,
  take swap_ids: fn(edit Reply, edit IdSwap),
) -> Replay<Request, Reply> {
  claim identical(result.recording, old recording)
  claim identical(result.fields_of, old fields_of)
    and identical(result.conversation_of, old conversation_of)
    and identical(result.swap_ids, old swap_ids)
  claim result.player.ids.fresh_for.is_empty() and result.misses.is_empty()
  claim every at in 0..result.recording.entries.size { not result.player.script.is_used(at) }

  // Each step stands for the entry in its position. `answer` changes neither.
  claim every at, entry in result.recording.entries {
    step = result.player.script.steps[at]
    is_summary(step.request, result.conversation_of(entry.request), result.fields_of(entry.request))
      and step.is_repeatable == entry.is_repeatable
  }

  claim every at, entry in result.recording.entries {
    if id_swap.rehearse(entry.reply, result.swap_ids, result.search) returns rehearsal {
      result.player.script.steps[at].reply_ids == rehearsal.ids
        and result.rehearsed[at] == rehearsal.calls
    }
  }

  var steps = recording.entries.map(entry => Step {
    request: fields.summarize(conversation_of(entry.request), fields_of(entry.request)),
    is_repeatable: entry.is_repeatable,
  })

  // A reply may hold an identifier from any request, even a later one.
  search = search_for(steps)
  var rehearsed = List<List<SwapCall>>()
  for at, entry in recording.entries {
    Rehearsal { ids, calls } = id_swap.rehearse(entry.reply, swap_ids, search)
    steps[at].reply_ids = ids
    rehearsed.push(calls)
  }

  player = Player.new(steps)
  Replay { recording, fields_of, conversation_of, swap_ids, search, rehearsed, player }
}

// Returns the recorded reply to this request, with fresh identifiers. A refused request uses no
// entry and pairs no identifiers, so the replay can go on. Panics if `swap_ids` doesn't make the
// calls that it makes when no identifier changes.
pub fn Replay.answer(edit self, request: Request) -> Reply fails Miss {
  spec asked = old fields.summarize(@conversation_of(request), @fields_of(request))

  claim identical(self, Replay { ..old self, player: @player, misses: @misses })

  // The reply is that of an entry whose turn it was, and whose request is this one.
  claim if succeeds {
    identical(@misses, old @misses) and any position in 0..@recording.entries.size {
      is_answer(old @player, @player, asked, position)
        and is_first_choice(old @player, asked, position)
        and identical(result, @reply_at(position))
    }
  }

  // A request is only refused if no entry could answer it, and then it's explained and listed.
  claim if fails Miss(refusal) {
    is_refusal(old @player, @player, asked)
      and miss.explains(refusal, @player, asked)
      and identical(@misses, old @misses + [refusal])
  }

  // If it matches an entry that's next, only a clash can have stopped it, and the miss shows one.
  claim if fails Miss(refusal) {
    if miss.matches_next(@player, asked) { miss.shows_clash(refusal) }
  }

  summary = fields.summarize(@conversation_of(request), @fields_of(request))
  position = @player.play(summary) else {
    refusal = miss.explain(@player, summary)
    @misses.push(refusal)
    fail refusal
  }

  @reply_at(position)
}

// Returns the reply of an entry that has answered, with its fresh identifiers.
fn Replay.reply_at(self, position: Size) -> Reply {
  require position < @recording.entries.size

  reply = @recording.entries[position].reply
  id_swap.perform(reply, @swap_ids, @search, @rehearsed[position], @player.ids)
}

// Says that `fresh` stands for `recorded` from now on, just as if a request had brought it. Fails
// if either text is empty, if no recorded request has that identifier under that kind, or if either
// of the two already has another partner. A call that fails changes nothing.
pub fn Replay.pair(edit self, recorded: Str, fresh: Str, kind: Str = "") fails PairError {
  spec asked = Pair { recorded: Id { text: recorded, kind }, fresh: Id { text: fresh, kind } }
  spec has_empty = recorded.is_empty() or fresh.is_empty()
  spec is_known = old is_recorded(@player.script.steps, asked.recorded)

  claim succeeds == (not has_empty and is_known and (old @player.ids).allows(asked))

  // No entry is used and the report stays as it was, and a failure changes nothing at all.
  claim identical(self, Replay { ..old self, player: @player })
  claim if succeeds { is_pairing(old @player, @player, asked) }
  claim if fails { identical(self, old self) }

  // The reason that a failure gives is true.
  claim if fails PairError(problem) {
    problem.pair == asked and match problem.reason {
      :empty => has_empty
      :not_recorded => not has_empty and not is_known
      :conflict(other) => is_known
        and not has_empty
        and @player.ids.has(other)
        and (other.recorded == asked.recorded) != (other.fresh == asked.fresh)
    }
  }

  pair = Pair { recorded: Id { text: recorded, kind }, fresh: Id { text: fresh, kind } }
  if recorded.is_empty() or fresh.is_empty() { fail PairError { reason: :empty, pair } }
  if not @search.has(pair.recorded) { fail PairError { reason: :not_recorded, pair } }
  if @player.ids.conflict_with(pair) is some(other) {
    fail PairError { reason: :conflict(other), pair }
  }

  @player.pair(pair)
}

// Lists the entries that haven't been used so far, and the requests that were refused.
pub fn Replay.report(self) -> Report {
  claim report.lists_unused(result.unused, @player.script) and identical(result.misses, @misses)

  Report { unused: report.unused_steps(@player.script), misses: @misses }
}

// Fails with the report, unless every entry was used and no request was refused.
pub fn Replay.finish(self) fails Report {
  claim succeeds
    == (@misses.is_empty()
      and every at in 0..@recording.entries.size { @player.script.is_used(at) })
  claim if fails Report(failed) { identical(failed, @report()) }

  outcome = @report()
  if not outcome.is_clean() { fail outcome }
}
