// Narrows down the conversations that a request with a new key could be opening, so that it needn't
// be compared with all of them.
//
// An opening is the first step of a conversation whose key is an identifier. Each identifier of the
// request gives a clue about the opening that could answer it, and each opening is listed under the
// clues that it fits. The answer has to fit every clue, so it's enough to search one clue's list.

import ./fields { Place, Summary, Value }
import ./id_map { IdMap }
import ./outlines { Outlines }
import ./script { Script, Step }

// Says that the opening has this outline, and what it has in this place.
pub data Clue { outline: i128, place: Place, wanted: Wanted }

// An identifier that the replay knows stands for just one recorded value. A new one could stand for
// any that's unclaimed.
pub type Wanted = exactly(Value) | any_unclaimed

// Each list has the earliest position last, so that it's cheap to drop.
pub type Openings { pub readonly outlines: Outlines, by_clue: Map<Clue, List<Size>> }

pub fn Openings.new(script: Script) -> Openings {
  claim result.is_tidy(script)
  claim every at in 0..script.steps.size {
    if is_opening(script, at) { result.lists(at, script.steps[at].request, IdMap.new()) }
  }

  requests: List<read Summary> = script.first.filter_map((key, at) => if key.as_id() is not none {
    script.steps[at].request
  } else {
    none
  })

  var openings = Openings { outlines: Outlines.new(requests), by_clue: Map() }
  for at, step in reverse script.steps {
    invariant openings.is_tidy(script) and openings.starts_from(at)
    invariant every later in at..script.steps.size {
      if is_opening(script, later) {
        openings.lists(later, script.steps[later].request, IdMap.new())
      }
    }

    key = step.request.conversation
    if key.as_id() is not none and script.first.get(key) == at { openings.add(at, step.request) }
  }

  openings
}

// Lists an opening under both of the clues that each of its identifiers fits.
fn Openings.add(edit self, at: Size, request: Summary) {
  claim @lists(at, request, IdMap.new()) and @has_all(old self)
  claim @stays_tidy(old self, at)

  outline = @outlines.number(request)
  for place, value in request.values {
    invariant every clue: Clue {
      if fits(request, clue, @outlines, IdMap.new()) and not _rest.has(clue.place) {
        @positions(clue).has(at)
      }
    }

    if value.as_id() is none { continue }  // The outline covers it.

    @add_under(Clue { outline, place, wanted: :exactly(value) }, at)
    @add_under(Clue { outline, place, wanted: :any_unclaimed }, at)
  }
}

fn Openings.add_under(edit self, clue: Clue, at: Size) {
  claim @positions(clue).has(at) and @has_all(old self)
  claim @stays_tidy(old self, at)

  @by_clue.get_or_insert(clue, []).push(at)
}

// Returns the positions that are listed under a clue, from the latest to the earliest. Some may be
// stale.
pub fn Openings.positions(self, clue: Clue) -> [Size] {
  if @by_clue.get(clue) is some(positions) { positions } else { [] }
}

// Returns a clue for each of the request's identifiers, including its key.
pub fn Openings.clues(self, request: Summary, ids: IdMap) -> List<Clue> {
  claim every clue in result {
    clue.outline == @outlines.number(request)
      and request.values.get(clue.place) is some(value)
      and value.as_id() is not none
      and match clue.wanted {
        :exactly(recorded) => ids.recorded_value(value) == recorded
        :any_unclaimed => ids.recorded_value(value) is none
      }
  }

  outline = @outlines.number(request)
  request.values.filter_map((place, value) => if value.as_id() is not none {
    Clue { outline, place, wanted: wanted_for(value, ids) }
  } else {
    none
  })
}

fn wanted_for(value: Value, ids: IdMap) -> Wanted {
  recorded = ids.recorded_value(value) else return :any_unclaimed
  :exactly(recorded)
}

// Returns the positions that may fit all the clues, from the latest to the earliest. One that does
// is in every clue's list. So it's in the shortest, and it isn't before the earliest of any other
// list, which is why the shortest can be cut there. Without that cut, each session could be
// compared with all of an earlier group that only another clue rules out.
pub fn Openings.candidates(self, clues: [Clue]) -> [Size] {
  require not clues.is_empty()

  claim every script: Script {
    if @is_tidy(script) {
      is_in_order(result, script) and every at: Size {
        if (every clue in clues { @positions(clue).has(at) }) { result.has(at) }
      }
    }
  }

  var shortest = @positions(clues[0]), start: Size = 0
  for clue in clues {
    invariant any each in clues { shortest == @positions(each) }
    invariant start == 0 or any each in clues { @positions(each).last() == start }

    positions = @positions(clue)
    start = max(start, positions.last() else return [])
    if positions.size < shortest.size { shortest = positions }
  }

  shortest[..shortest.partition_point(at => at >= start)]
}

// Forgets the earliest positions for as long as they're stale, so that a long run of sessions
// that open alike isn't searched again for each one.
pub fn Openings.drop_stale(edit self, clue: Clue, steps: [Step], ids: IdMap) {
  claim identical(@outlines, old @outlines)
  claim every script: Script {
    if (old self).is_tidy(script) { @is_tidy(script) }
  }

  claim every at in 0..steps.size {
    request = steps[at].request
    if is_unclaimed(request.conversation, ids) and (old self).lists(at, request, ids) {
      @lists(at, request, ids)
    }
  }

  edit positions = @by_clue.get(clue) else return
  while positions.last() is some(at) and is_stale(steps[at].request, clue, ids) {
    _ = positions.pop()
  }
}

// Whether an opening will never be found by this clue again, because its key has been claimed, or
// else the identifier that the clue wants unclaimed.
fn is_stale(opening: Summary, clue: Clue, ids: IdMap) -> Bool {
  not is_unclaimed(opening.conversation, ids)
    or (clue.wanted is :any_unclaimed and not is_unclaimed(opening.values[clue.place], ids))
}

// Whether a recorded value is an identifier that has no fresh one yet.
pub fn is_unclaimed(value: Value, ids: IdMap) -> Bool {
  value.as_id() is some(id) and not ids.fresh_for.has(id)
}

pub spec fn is_opening(script: Script, at: Size) -> Bool {
  at < script.steps.size
    and script.steps[at].request.conversation.as_id() is not none
    and script.first.get(script.steps[at].request.conversation) == at
}

// Whether a position is listed under every clue that its request fits.
pub spec fn Openings.lists(self, at: Size, request: Summary, ids: IdMap) -> Bool {
  every clue: Clue {
    if fits(request, clue, @outlines, ids) { @positions(clue).has(at) }
  }
}

// Whether the clue is true of a recorded request, given the identifiers that are paired so far.
spec fn fits(request: Summary, clue: Clue, outlines: Outlines, ids: IdMap) -> Bool {
  clue.outline == outlines.number(request)
    and request.values.get(clue.place) is some(value)
    and value.as_id() is not none
    and match clue.wanted {
      :exactly(recorded) => value == recorded
      :any_unclaimed => is_unclaimed(value, ids)
    }
}

// Whether every clue's list is in order, which `candidates` needs to cut one.
pub spec fn Openings.is_tidy(self, script: Script) -> Bool {
  every clue: Clue { is_in_order(@positions(clue), script) }
}

// Whether a list holds nothing but openings, from the latest to the earliest.
spec fn is_in_order(positions: [Size], script: Script) -> Bool {
  every i, at in positions {
    is_opening(script, at) and every later in positions[..i] { later >= at }
  }
}

// Whether listing the opening at `at` has kept the lists tidy, provided that none of them had an
// earlier one. `new` sees to that by going through the steps backward.
spec fn Openings.stays_tidy(self, before: Openings, at: Size) -> Bool {
  every script: Script {
    if before.is_tidy(script) and before.starts_from(at) and is_opening(script, at) {
      @is_tidy(script) and @starts_from(at)
    }
  }
}

// Whether no list has a position before `first`.
spec fn Openings.starts_from(self, first: Int) -> Bool {
  every clue: Clue {
    every at in @positions(clue) { at >= first }
  }
}

// Whether all that `other` lists is still listed, under the same clues.
spec fn Openings.has_all(self, other: Openings) -> Bool {
  identical(@outlines, other.outlines) and every clue: Clue {
    every at: Size {
      if other.positions(clue).has(at) { @positions(clue).has(at) }
    }
  }
}
