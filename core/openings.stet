// Narrows down the conversations that a request with a new key could be opening, so that it needn't
// be compared with all of them.

import ./fields { Place, Summary, Value }
import ./id_map { IdMap }
import ./script { Script, Step }

// What's known about the recorded request that's being looked for.
pub type Clue = anything | has(Place, Value)

// The first steps of the conversations whose keys are identifiers, listed under each clue that they
// fit. The earliest is last, so that it's cheap to drop.
pub type Openings { by_clue: Map<Clue, List<Size>> }

pub fn Openings.new(script: Script) -> Openings {
  var by_clue = Map<Clue, List<Size>>()
  for at, step in reverse script.steps {
    key = step.request.conversation
    if key is not :id(_) or script.first.get(key) != at { continue }

    by_clue.get_or_insert(:anything, []).push(at)
    for place, value in step.request.values {
      by_clue.get_or_insert(:has(place, value), []).push(at)
    }
  }

  Openings { by_clue }
}

// Returns the positions that fit a clue, from the latest to the earliest. Some may be claimed.
pub fn Openings.positions(self, clue: Clue) -> [Size] {
  if @by_clue.get(clue) is some(positions) { positions } else { [] }
}

// Returns the clue from this request that leaves the fewest positions.
pub fn Openings.best_clue(self, request: Summary, ids: IdMap) -> Clue {
  var best = Clue.anything
  for place, value in request.values {
    clue = Clue.has(place, ids.recorded_value(value) else continue)
    if @positions(clue).size < @positions(best).size { best = clue }
  }

  best
}

// Forgets the earliest positions for as long as they're claimed, so that a long run of sessions
// that open alike isn't searched again for each one.
pub fn Openings.drop_claimed(edit self, clue: Clue, steps: [Step], ids: IdMap) {
  edit positions = @by_clue.get(clue) else return
  while positions.last() is some(at) and not is_unclaimed(steps[at].request.conversation, ids) {
    _ = positions.pop()
  }
}

// Whether a recorded key is an identifier that has no fresh one yet.
pub fn is_unclaimed(key: Value, ids: IdMap) -> Bool { key is :id(id) and not ids.fresh_for.has(id) }
