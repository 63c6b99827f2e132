// Pairs recorded identifiers with fresh ones, one to one.

import ./fields { Id, Value }

pub data Pair { recorded: Id, fresh: Id }

pub type IdMap {
  pub readonly fresh_for: Map<Id, Id> = Map(),
  pub readonly recorded_for: Map<Id, Id> = Map(),
}
  claim every recorded, fresh in @fresh_for { @recorded_for.get(fresh) == recorded }
  claim every fresh, recorded in @recorded_for { @fresh_for.get(recorded) == fresh }

pub fn IdMap.new() -> IdMap { IdMap {} }

// Returns a pair that gives one of these two identifiers a different partner, if there is one.
pub fn IdMap.conflict_with(self, pair: Pair) -> Pair? {
  claim (result is none) == @allows(pair)
  claim if result is some(other) { @has(other) and other != pair }

  if @fresh_for.get(pair.recorded) is some(fresh) and fresh != pair.fresh {
    return Pair { recorded: pair.recorded, fresh }
  }

  if @recorded_for.get(pair.fresh) is some(recorded) and recorded != pair.recorded {
    return Pair { recorded, fresh: pair.fresh }
  }

  none
}

// Returns what this value was in the recording, or none if it's an identifier that's new.
pub fn IdMap.recorded_value(self, value: Value) -> Value? {
  fresh = value.as_id() else return value
  value.with_id(try @recorded_for.get(fresh))
}

pub fn IdMap.add(edit self, pair: Pair) {
  proved require @allows(pair)

  claim @has(pair)
  claim every other: Id {
    other == pair.recorded or @fresh_for.get(other) == (old @fresh_for).get(other)
  }

  @fresh_for[pair.recorded] = pair.fresh
  @recorded_for[pair.fresh] = pair.recorded
}

pub fn IdMap.add_all(edit self, other: IdMap) {
  proved require @allows_all(other)

  claim every id: Id {
    @fresh_for.get(id) == (other.fresh_for.get(id) else (old @fresh_for).get(id))
  }

  for recorded, fresh in other.fresh_for { @add(Pair { recorded, fresh }) }
}

pub spec fn IdMap.has(self, pair: Pair) -> Bool { @fresh_for.get(pair.recorded) == pair.fresh }

// Whether the two are partners already, or neither has one.
pub spec fn IdMap.allows(self, pair: Pair) -> Bool {
  @has(pair) or (not @fresh_for.has(pair.recorded) and not @recorded_for.has(pair.fresh))
}

pub spec fn IdMap.allows_all(self, other: IdMap) -> Bool {
  every recorded, fresh in other.fresh_for { @allows(Pair { recorded, fresh }) }
}

pub spec fn IdMap.has_all(self, other: IdMap) -> Bool {
  every recorded, fresh in other.fresh_for { @has(Pair { recorded, fresh }) }
}
