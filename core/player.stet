// Chooses the step that answers a request, and remembers the identifiers that it paired.

import ./comparison { Comparison, compare, is_same_request, pair_reply_ids }
import ./fields { Summary, Value }
import ./id_map { IdMap }
import ./openings { Openings, is_unclaimed }
import ./script { Script, Step }

pub type Player { pub readonly script: Script, pub readonly ids: IdMap, openings: Openings }

data Match { position: Size, pairs: IdMap }

pub fn Player.new(take steps: List<Step>) -> Player {
  claim identical(result.script.steps, old steps) and result.ids.fresh_for.is_empty()
  claim every at in 0..result.script.steps.size { not result.script.is_used(at) }

  script = Script.new(steps)
  Player { openings: Openings.new(script), script, ids: IdMap.new() }
}

// Uses the step that answers this request and returns its position, if there is one.
pub fn Player.play(edit self, request: Summary) -> Size? {
  claim identical(@script.steps, old @script.steps)
  claim @ids.has_all(old @ids)
  claim if result is none {
    identical(@script, old @script) and identical(@ids, old @ids)
  }

  claim if result is some(position) {
    (old @script).is_ready(position)
      and is_same_request(@script.steps[position].request, request, @ids)
      and every id in @script.steps[position].reply_ids { @ids.fresh_for.has(id) }
  }

  claim every at in 0..@script.steps.size {
    @script.is_used(at) == (result == at or (old @script).is_used(at))
  }

  found = try match @ids.recorded_value(request.conversation) {
    some(key) => @find_in(key, request)
    none => @find_opening(request)
  }

  @script.mark_used(found.position)
  @ids.add_all(found.pairs)
  found.position
}

pub fn Player.compare_with(self, position: Size, request: Summary) -> Comparison {
  require position < @script.steps.size

  step = @script.steps[position]
  var found = compare(step.request, request, @ids)
  if found.differences.is_empty()
      and pair_reply_ids(step.reply_ids, @ids, edit found.pairs) is some(difference) {
    found.differences.push(difference)
  }

  found
}

fn Player.find_in(self, key: Value, request: Summary) -> Match? {
  claim if result is some(found) { @is_match(found, request) }

  // The next step goes before a repeat, or a poll that was recorded as "pending" and then as "done"
  // would stay pending forever.
  if @script.next_in(key) is some(next) and @try_step(next, request) is some(found) { return found }
  @try_step(try @script.repeat_in(key), request)
}

// A new key could stand for any recorded one, so it gets the first conversation that matches.
fn Player.find_opening(edit self, request: Summary) -> Match? {
  claim identical(@script, old @script) and identical(@ids, old @ids)
  claim if result is some(found) { @is_match(found, request) }

  clue = @openings.best_clue(request, @ids)
  @openings.drop_claimed(clue, @script.steps, @ids)
  for at in reverse @openings.positions(clue) {
    key = @script.steps[at].request.conversation
    if is_unclaimed(key, @ids) and @find_in(key, request) is some(found) { return found }
  }

  none
}

fn Player.try_step(self, position: Size, request: Summary) -> Match? {
  proved require @script.is_ready(position)

  claim if result is some(found) { @is_match(found, request) }

  Comparison { differences, pairs } = @compare_with(position, request)
  if differences.is_empty() { Match { position, pairs } } else { none }
}

spec fn Player.is_match(self, found: Match, request: Summary) -> Bool {
  @script.is_ready(found.position)
    and @ids.allows_all(found.pairs)
    and is_same_request(@script.steps[found.position].request, request, found.pairs)
    and every id in @script.steps[found.position].reply_ids {
      @ids.fresh_for.has(id) or found.pairs.fresh_for.has(id)
    }
}
