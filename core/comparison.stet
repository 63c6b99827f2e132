// Decides whether a request is the one that was recorded, and says how it differs if it isn't.

import ./fields { Id, Place, Summary, Value }
import ./id_map { IdMap, Pair }

// `recorded` or `actual` is none if that request has nothing in this place. If both are
// identifiers that can't be paired, `conflict` is the earlier pair that's in the way.
pub data Difference { place: Place, recorded: Value?, actual: Value?, conflict: Pair? = none }

// The request matches if there are no differences. `pairs` has the identifiers that it would pair,
// including those that are known already.
pub data Comparison { differences: List<Difference>, pairs: IdMap }

pub fn compare(recorded: Summary, actual: Summary, known: IdMap) -> Comparison {
  claim known.allows_all(result.pairs)
  claim if result.differences.is_empty() { is_same_request(recorded, actual, result.pairs) }

  // There's a difference only if no way of pairing the new identifiers would do.
  claim every ids: IdMap {
    if ids.has_all(known) and is_same_request(recorded, actual, ids) {
      result.differences.is_empty() and ids.has_all(result.pairs)
    }
  }

  var differences = List<Difference>(), pairs = IdMap.new()
  for place, value in recorded.values {
    // Until there's a difference, the pairs so far explain each value that has been looked at.
    invariant every done, its_value in recorded.values {
      if differences.is_empty() and not _rest.has(done) {
        actual.values.get(done) is some(other) and is_same_value(its_value, other, pairs)
      }
    }

    invariant every ids: IdMap {
      if ids.has_all(known) and is_same_request(recorded, actual, ids) {
        differences.is_empty() and ids.has_all(pairs)
      }
    }

    if compare_values(place, value, actual.values.get(place), known, edit pairs) is some(found) {
      differences.push(found)
    }
  }

  for place, value in actual.values {
    invariant every ids: IdMap {
      if ids.has_all(known) and is_same_request(recorded, actual, ids) { differences.is_empty() }
    }

    if not recorded.values.has(place) {
      differences.push(Difference { place, recorded: none, actual: value })
    }
  }

  Comparison { differences, pairs }
}

// If the values are identifiers that can be paired, this adds them to `pairs`.
fn compare_values(
  place: Place,
  recorded: Value,
  actual: read Value?,
  known: IdMap,
  edit pairs: IdMap,
) -> Difference? {
  if recorded is :id(recorded_id)
      and actual is some(:id(fresh))
      and recorded_id.kind == fresh.kind {
    pair = Pair { recorded: recorded_id, fresh }
    if (known.conflict_with(pair) else pairs.conflict_with(pair)) is some(conflict) {
      return Difference { place, recorded, actual, conflict }
    }

    pairs.add(recorded_id, fresh)
    return none
  }

  if actual == recorded { none } else { Difference { place, recorded, actual } }
}

// A reply's identifier that has no partner yet goes out unchanged, so this pairs it with itself.
// That's a difference if it's already the fresh one of another, as the two would look alike.
pub fn pair_reply_ids(reply_ids: [Id], known: IdMap, edit pairs: IdMap) -> Difference? {
  proved require known.allows_all(pairs)

  claim known.allows_all(pairs) and pairs.has_all(old pairs)
  claim if result is none {
    every id in reply_ids { known.fresh_for.has(id) or pairs.fresh_for.has(id) }
  }

  claim every ids: IdMap {
    if keeps_new_ids(ids, reply_ids, known, old pairs) { result is none }
  }

  for done, id in reply_ids {
    invariant known.allows_all(pairs) and pairs.has_all(old pairs)
    invariant every other in reply_ids[..done] {
      known.fresh_for.has(other) or pairs.fresh_for.has(other)
    }

    invariant every ids: IdMap {
      if keeps_new_ids(ids, reply_ids, known, old pairs) { ids.has_all(pairs) }
    }

    if known.fresh_for.has(id) or pairs.fresh_for.has(id) { continue }

    unchanged = Value.id(id)
    if compare_values(:reply, unchanged, unchanged, known, edit pairs) is some(found) {
      return found
    }
  }

  none
}

// Whether `ids` has all the pairs so far, and pairs the reply's other identifiers with themselves.
pub spec fn keeps_new_ids(ids: IdMap, reply_ids: [Id], known: IdMap, pairs: IdMap) -> Bool {
  ids.has_all(known) and ids.has_all(pairs) and every id in reply_ids {
    ids.has(id, id) or known.fresh_for.has(id) or pairs.fresh_for.has(id)
  }
}

// Whether `actual` is `recorded` with each identifier replaced by its fresh one.
pub spec fn is_same_request(recorded: Summary, actual: Summary, ids: IdMap) -> Bool {
  (every place, value in recorded.values {
    actual.values.get(place) is some(other) and is_same_value(value, other, ids)
  }) and every place, _ in actual.values { recorded.values.has(place) }
}

pub spec fn is_same_value(recorded: Value, actual: Value, ids: IdMap) -> Bool {
  match recorded {
    :exact(_) => actual == recorded
    :id(id) => actual is :id(fresh) and fresh.kind == id.kind and ids.has(id, fresh)
  }
}

pub Difference is Shown {
  fn text(self) -> Text {
    outcome = if @place is :reply {
      "which would go out unchanged"
    } else {
      "got {describe(@actual)}"
    }

    values = "{@place}: recorded {describe(@recorded)}, {outcome}"
    conflict = @conflict else return values
    "{values}, but recorded {conflict.recorded} is {conflict.fresh} in this replay"
  }
}

fn describe(value: Value?) -> Text {
  if value is some(present) { "{present}" } else { "nothing" }
}
