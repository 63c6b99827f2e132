// Chooses the step that answers a request, and remembers the identifiers that it paired.

import ./clash { is_reply_clash, pair_reply_ids }
import ./comparison {
  Comparison, Difference, compare, is_accounted_for, is_real, is_same_request, share_a_place,
}
import ./fields { Id, Place, Summary, Value }
import ./id_map { IdMap, Pair }
import ./openings { Openings, is_opening, is_unclaimed }
import ./outlines { is_same_outline, numbers_agree, sizes_agree }
import ./script { Script, Step, is_in }

pub type Player { pub readonly script: Script, pub readonly ids: IdMap, openings: Openings }
  // A conversation can't begin without claiming its key, and until then it can be looked up.
  claim every at in 0..@script.steps.size {
    if is_unclaimed(@script.steps[at].request.conversation, @ids) { not @script.is_used(at) }
  }

  claim every at in 0..@script.steps.size {
    if is_opening(@script, at) and is_unclaimed(@script.steps[at].request.conversation, @ids) {
      @openings.lists(at, @script.steps[at].request, @ids)
    }
  }

  claim @openings.is_tidy(@script)

// What would come of answering a request with a step. `differences` are those between the two
// requests, and the reply is only checked for a `clash` if there are none.
pub data Trial { differences: List<Difference>, clash: Difference?, pairs: IdMap }

pub fn Trial.passes(self) -> Bool { @differences.is_empty() and @clash is none }

data Match { position: Size, pairs: IdMap }

pub fn Player.new(take steps: List<Step>) -> Player {
  claim identical(result.script.steps, old steps) and result.ids.fresh_for.is_empty()
  claim every at in 0..result.script.steps.size { not result.script.is_used(at) }

  script = Script.new(steps)
  Player { openings: Openings.new(script), script, ids: IdMap.new() }
}

// Uses the step that answers this request and returns its position, if there is one.
pub fn Player.play(edit self, request: Summary) -> Size? {
  claim if result is some(position) { is_answer(old self, self, request, position) }
  claim if result is some(position) { is_first_choice(old self, request, position) }
  claim if result is none { is_refusal(old self, self, request) }

  // A key that's known can only be answered by its own conversation.
  prove every step in @script.steps {
    if can_answer(step, request, @ids) and @ids.recorded_value(request.conversation) is some(key) {
      step.request.conversation == key
    }
  } by {
    if can_answer(step, request, @ids) { known_values_agree(step, request, @ids) }
  }

  found = try match @ids.recorded_value(request.conversation) {
    some(key) => @find_in(key, request)
    none => @find_opening(request)
  }

  @script.mark_used(found.position)
  @ids.add_all(found.pairs)
  found.position
}

// Pairs two identifiers without using a step. If the recorded one is a key, that claims it.
pub fn Player.pair(edit self, pair: Pair) {
  proved require @ids.allows(pair)

  claim is_pairing(old self, self, pair)

  @ids.add(pair)
}

// Compares a request with a step's, and doesn't look at the step's reply.
pub fn Player.compare_request(self, position: Size, request: Summary) -> Comparison {
  require position < @script.steps.size

  compare(@script.steps[position].request, request, @ids)
}

// Finds out whether a step's request and reply would both do, whether or not it's that step's turn.
pub fn Player.try_answering(self, position: Size, request: Summary) -> Trial {
  require position < @script.steps.size

  spec step = @script.steps[position]

  claim @ids.allows_all(result.pairs)
  claim if result.passes() { @is_paired(position, request, result.pairs) }
  claim result.passes() == can_answer(step, request, @ids)

  // Each listed difference is real, and each place where the requests differ is listed once.
  claim every each in result.differences {
    is_real(each, step.request, request, @ids, result.pairs)
  }

  claim every place: Place {
    is_accounted_for(place, result.differences, step.request, request, result.pairs)
  }

  // A clash is real too, and is then all that's wrong.
  claim if result.clash is some(found) {
    result.differences.is_empty() and is_reply_clash(found, step.reply_ids, @ids, result.pairs)
  }

  Comparison { differences, pairs } = @compare_request(position, request)
  var trial = Trial { differences, clash: none, pairs }
  if trial.differences.is_empty() {
    trial.clash = pair_reply_ids(@script.steps[position].reply_ids, @ids, edit trial.pairs)
  }

  trial
}

fn Player.find_in(self, key: Value, request: Summary) -> Match? {
  claim if result is some(found) {
    is_in(@script.steps, found.position, key) and every at in 0..@script.steps.size {
      if is_in(@script.steps, at, key)
          and @script.is_ready(at)
          and not @script.is_used(at)
          and can_answer(@script.steps[at], request, @ids) {
        found.position == at
      }
    }
  }

  claim if result is some(found) { @is_match(found, request) }
  claim if result is none {
    every at in 0..@script.steps.size {
      not (is_in(@script.steps, at, key)
        and @script.is_ready(at)
        and can_answer(@script.steps[at], request, @ids))
    }
  }

  // The next step goes before a repeat, or a poll that was recorded as "pending" and then as "done"
  // would stay pending forever.
  if @script.next_in(key) is some(next) and @match_at(next, request) is some(found) { return found }
  @match_at(try @script.repeat_in(key), request)
}

// A new key could stand for any recorded one, so it gets the first conversation that matches.
fn Player.find_opening(edit self, request: Summary) -> Match? {
  proved require @ids.recorded_value(request.conversation) is none

  claim identical(@script, old @script) and identical(@ids, old @ids)
  claim if result is some(found) { is_first_choice(self, request, found.position) }
  claim if result is some(found) { @is_match(found, request) }
  claim if result is none { has_no_answer(self, request) }

  clues = @openings.clues(request, @ids)
  for clue in clues { @openings.drop_stale(clue, @script.steps, @ids) }

  // A step that could answer is an unclaimed opening, and no clue rules it out.
  prove every at in 0..@script.steps.size {
    if @script.is_ready(at) and can_answer(@script.steps[at], request, @ids) {
      is_unclaimed(@script.steps[at].request.conversation, @ids)
        and every clue in clues { @openings.positions(clue).has(at) }
    }
  } by {
    if @script.is_ready(at) and can_answer(@script.steps[at], request, @ids) {
      known_values_agree(@script.steps[at], request, @ids)
      numbers_agree(@openings.outlines, @script.steps[at].request, request)
      prove is_unclaimed(@script.steps[at].request.conversation, @ids)
      prove is_opening(@script, at)
    }
  }

  positions = @openings.candidates(clues)
  for done, at in reverse positions {
    invariant every tried in positions[done..] {
      not (@script.is_ready(tried) and can_answer(@script.steps[tried], request, @ids))
    }

    key = @script.steps[at].request.conversation
    if is_unclaimed(key, @ids) and @find_in(key, request) is some(found) { return found }
  }

  none
}

fn Player.match_at(self, position: Size, request: Summary) -> Match? {
  proved require @script.is_ready(position)

  claim if result is some(found) { @is_match(found, request) and found.position == position }
  claim if can_answer(@script.steps[position], request, @ids) { result is not none }

  if not may_answer(@script.steps[position], request, @ids) { return none }

  trial = @try_answering(position, request)
  if trial.passes() { Match { position, pairs: take trial.pairs } } else { none }
}

// Rules out most steps, in a time that only depends on the request's size. A full comparison copies
// every difference, which each repeat of a small poll would do to a large step that comes next.
fn may_answer(step: Step, request: Summary, known: IdMap) -> Bool {
  claim if can_answer(step, request, known) { result } by {
    known_values_agree(step, request, known)
    sizes_agree(step.request, request)
  }

  step.request.values.size == request.values.size and request.values.all((place, value) => {
    recorded = step.request.values.get(place) else return false
    expected = known.recorded_value(value) else return true
    recorded == expected
  })
}

// Whether the step at `position` could answer the request, and `after` differs from `before` by
// just that.
pub spec fn is_answer(before: Player, after: Player, request: Summary, position: Size) -> Bool {
  steps = before.script.steps
  identical(after.script.steps, steps)
    and before.script.is_ready(position)
    and (every at in 0..steps.size {
      after.script.is_used(at) == (at == position or before.script.is_used(at))
    })
    and is_same_request(steps[position].request, request, after.ids)
    and pairs_just(steps[position], request, before.ids, after.ids)
}

// Whether each other unused step that could answer comes later, and none loses to a repeat.
pub spec fn is_first_choice(player: Player, request: Summary, position: Size) -> Bool {
  script = player.script
  position < script.steps.size and every at in 0..script.steps.size {
    if script.is_ready(at)
        and not script.is_used(at)
        and can_answer(script.steps[at], request, player.ids) {
      not script.is_used(position) and position <= at
    }
  }
}

// Whether no step could answer the request, and nothing was used or paired.
pub spec fn is_refusal(before: Player, after: Player, request: Summary) -> Bool {
  identical(after.script, before.script)
    and identical(after.ids, before.ids)
    and has_no_answer(before, request)
}

// Whether none of the steps that may be used now could answer the request.
pub spec fn has_no_answer(player: Player, request: Summary) -> Bool {
  every at in 0..player.script.steps.size {
    not (player.script.is_ready(at) and can_answer(player.script.steps[at], request, player.ids))
  }
}

// Whether the two identifiers are partners in `after`, and it differs from `before` by just that.
pub spec fn is_pairing(before: Player, after: Player, pair: Pair) -> Bool {
  identical(after.script, before.script)
    and after.ids.has(pair)
    and after.ids.has_all(before.ids)
    and every recorded, fresh in after.ids.fresh_for {
      recorded == pair.recorded or before.ids.has(Pair { recorded, fresh })
    }
}

// Whether some step's request has this identifier, as its key or in a field.
pub spec fn is_recorded(steps: [Step], id: Id) -> Bool {
  any step in steps { holds(step.request, id) }
}

// Whether the earlier pairs are kept, and only this request's and reply's identifiers are added.
// All of the reply's have a partner, and a new one that only the reply holds stands for itself.
spec fn pairs_just(step: Step, request: Summary, before: IdMap, after: IdMap) -> Bool {
  after.has_all(before)
    and (every recorded, fresh in after.fresh_for {
      pair = Pair { recorded, fresh }
      before.has(pair) or brings(step, request, pair)
    })
    and every id in step.reply_ids {
      after.fresh_for.has(id)
        and (before.fresh_for.has(id)
          or holds(step.request, id)
          or after.has(Pair { recorded: id, fresh: id }))
    }
}

// Whether some way of pairing the new identifiers makes this the step's request, and leaves a
// partner for each identifier in its reply.
pub spec fn can_answer(step: Step, request: Summary, known: IdMap) -> Bool {
  any ids: IdMap {
    known.allows_all(ids)
      and is_same_request(step.request, request, ids)
      and every id in step.reply_ids {
        ids.has(Pair { recorded: id, fresh: id })
          or known.fresh_for.has(id)
          or holds(step.request, id)
      }
  }
}

// Whether answering the request with this step is a reason to pair these two identifiers.
spec fn brings(step: Step, request: Summary, pair: Pair) -> Bool {
  share_a_place(step.request, request, pair)
    or (pair.fresh == pair.recorded and step.reply_ids.has(pair.recorded))
}

spec fn holds(request: Summary, id: Id) -> Bool {
  any _, value in request.values { value.as_id() == id }
}

proof fn known_values_agree(step: Step, request: Summary, known: IdMap) {
  require can_answer(step, request, known)

  claim is_same_outline(step.request, request)
  claim every place, value in request.values {
    step.request.values.get(place) is some(recorded) and match known.recorded_value(value) {
      some(expected) => recorded == expected
      none => is_unclaimed(recorded, known)
    }
  }
}

spec fn Player.is_match(self, found: Match, request: Summary) -> Bool {
  @script.is_ready(found.position)
    and @ids.allows_all(found.pairs)
    and @is_paired(found.position, request, found.pairs)
}

// Whether these pairs make the request that of the step, complete those for its reply, and do no
// more.
spec fn Player.is_paired(self, position: Size, request: Summary, pairs: IdMap) -> Bool {
  position < @script.steps.size
    and is_same_request(@script.steps[position].request, request, pairs)
    and (every recorded, fresh in pairs.fresh_for {
      brings(@script.steps[position], request, Pair { recorded, fresh })
    })
    and every id in @script.steps[position].reply_ids {
      @ids.fresh_for.has(id) or pairs.fresh_for.has(id)
    }
}
