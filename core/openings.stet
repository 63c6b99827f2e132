// Narrows down the conversations that a request with a new key could be opening, so that it needn't
// be compared with all of them.

import ./fields { Place, Summary, Value }
import ./id_map { IdMap }
import ./outlines { Outlines }
import ./script { Script, Step }

// What's known about the recorded request that's being looked for.
pub type Clue = outline(i128) | has(Place, Value)

// The first steps of the conversations whose keys are identifiers, listed under each clue that they
// fit. The earliest is last, so that it's cheap to drop.
pub type Openings { pub readonly outlines: Outlines, by_clue: Map<Clue, List<Size>> }

pub fn Openings.new(script: Script) -> Openings {
  claim result.is_tidy(script)
  claim every at in 0..script.steps.size {
    if is_opening(script, at) { result.lists(at, script.steps[at].request) }
  }

  requests: List<read Summary> = script.first.filter_map((key, at) => if key.as_id() is not none {
    script.steps[at].request
  } else {
    none
  })

  var openings = Openings { outlines: Outlines.new(requests), by_clue: Map() }
  for at, step in reverse script.steps {
    invariant openings.is_tidy(script) and openings.starts_from(at)
    invariant every later in at..script.steps.size {
      if is_opening(script, later) { openings.lists(later, script.steps[later].request) }
    }

    key = step.request.conversation
    if key.as_id() is not none and script.first.get(key) == at { openings.add(at, step.request) }
  }

  openings
}

fn Openings.add(edit self, at: Size, request: Summary) {
  claim @lists(at, request) and @has_all(old self)
  claim @stays_tidy(old self, at)

  @add_under(@outline_clue(request), at)
  for place, value in request.values {
    invariant @stays_tidy(old self, at)

    if value.as_id() is not none { @add_under(:has(place, value), at) }
  }
}

fn Openings.add_under(edit self, clue: Clue, at: Size) {
  claim @positions(clue).has(at) and @has_all(old self)
  claim @stays_tidy(old self, at)

  @by_clue.get_or_insert(clue, []).push(at)
}

// Returns the positions that fit a clue, from the latest to the earliest. Some may be claimed.
pub fn Openings.positions(self, clue: Clue) -> [Size] {
  if @by_clue.get(clue) is some(positions) { positions } else { [] }
}

pub fn Openings.outline_clue(self, request: Summary) -> Clue { :outline(@outlines.number(request)) }

// Returns the clue from this request that leaves the fewest positions.
pub fn Openings.best_clue(self, request: Summary, ids: IdMap) -> Clue {
  claim result == @outline_clue(request)
    or (result is :has(place, recorded)
      and request.values.get(place) is some(value)
      and value.as_id() is not none
      and ids.recorded_value(value) == recorded)

  var best = @outline_clue(request)
  for place, value in request.values {
    if value.as_id() is none { continue }  // The outline covers it.

    clue = Clue.has(place, ids.recorded_value(value) else continue)
    if @positions(clue).size < @positions(best).size { best = clue }
  }

  best
}

// Forgets the earliest positions for as long as they're claimed, so that a long run of sessions
// that open alike isn't searched again for each one.
pub fn Openings.drop_claimed(edit self, clue: Clue, steps: [Step], ids: IdMap) {
  claim identical(@outlines, old @outlines)
  claim every script: Script {
    if (old self).is_tidy(script) { @is_tidy(script) }
  }

  claim every other: Clue {
    every at in 0..steps.size {
      if is_unclaimed(steps[at].request.conversation, ids) and (old self).positions(other).has(at) {
        @positions(other).has(at)
      }
    }
  }

  edit positions = @by_clue.get(clue) else return
  while positions.last() is some(at) and not is_unclaimed(steps[at].request.conversation, ids) {
    _ = positions.pop()
  }
}

// Whether a recorded key is an identifier that has no fresh one yet.
pub fn is_unclaimed(key: Value, ids: IdMap) -> Bool {
  key.as_id() is some(id) and not ids.fresh_for.has(id)
}

pub spec fn is_opening(script: Script, at: Size) -> Bool {
  at < script.steps.size
    and script.steps[at].request.conversation.as_id() is not none
    and script.first.get(script.steps[at].request.conversation) == at
}

// Whether a position is listed under every clue that its request fits.
pub spec fn Openings.lists(self, at: Size, request: Summary) -> Bool {
  @positions(@outline_clue(request)).has(at) and every place, value in request.values {
    value.as_id() is none or @positions(:has(place, value)).has(at)
  }
}

// Whether each list holds nothing but openings, from the latest to the earliest.
pub spec fn Openings.is_tidy(self, script: Script) -> Bool {
  every clue: Clue {
    every i, at in @positions(clue) {
      is_opening(script, at) and every later in @positions(clue)[..i] { later >= at }
    }
  }
}

spec fn Openings.stays_tidy(self, before: Openings, at: Size) -> Bool {
  every script: Script {
    if before.is_tidy(script) and before.starts_from(at) and is_opening(script, at) {
      @is_tidy(script) and @starts_from(at)
    }
  }
}

spec fn Openings.starts_from(self, first: Int) -> Bool {
  every clue: Clue {
    every at in @positions(clue) { at >= first }
  }
}

spec fn Openings.has_all(self, other: Openings) -> Bool {
  identical(@outlines, other.outlines) and every clue: Clue {
    every at: Size {
      if other.positions(clue).has(at) { @positions(clue).has(at) }
    }
  }
}
