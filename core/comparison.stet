// Decides whether a request is the one that was recorded, and says how it differs if it isn't.

import ./fields { Id, Place, Summary, Value }
import ./id_map { IdMap, Pair }

// `recorded` or `actual` is none if that request has nothing in this place. If both are
// identifiers that can't be paired, `conflict` is the earlier pair that's in the way.
pub data Difference { place: Place, recorded: Value?, actual: Value?, conflict: Pair? = none }

// The request matches if there are no differences. `pairs` has the identifiers that it would pair,
// including those that are known already.
pub data Comparison { differences: List<Difference>, pairs: IdMap }

pub fn compare(recorded: Summary, actual: Summary, known: IdMap) -> Comparison {
  claim known.allows_all(result.pairs)
  claim if result.differences.is_empty() { is_same_request(recorded, actual, result.pairs) }

  // There's a difference only if no way of pairing the new identifiers would do.
  claim every ids: IdMap {
    if known.allows_all(ids) and is_same_request(recorded, actual, ids) {
      result.differences.is_empty() and ids.has_all(result.pairs)
    }
  }

  // Each listed difference is real, and each place that differs is listed once.
  claim every each in result.differences { is_real(each, recorded, actual, known, result.pairs) }
  claim every place: Place {
    is_accounted_for(place, result.differences, recorded, actual, result.pairs)
  }

  claim every id, fresh in result.pairs.fresh_for {
    share_a_place(recorded, actual, Pair { recorded: id, fresh })
  }

  var differences = List<Difference>(), pairs = IdMap.new()
  for place, value in recorded.values {
    invariant known.allows_all(pairs)
    invariant every id, fresh in pairs.fresh_for {
      share_a_place(recorded, actual, Pair { recorded: id, fresh })
    }

    invariant every each in differences { is_real(each, recorded, actual, known, pairs) }
    invariant every other: Place {
      count_at(differences, other)
        <= if recorded.values.has(other) and not _rest.has(other) { 1 } else { 0 }
    }

    // The pairs so far explain each value that has been looked at and isn't listed.
    invariant every done, its_value in recorded.values {
      if not _rest.has(done) and count_at(differences, done) == 0 {
        actual.values.get(done) is some(other) and is_same_value(its_value, other, pairs)
      }
    }

    invariant every ids: IdMap {
      if known.allows_all(ids) and is_same_request(recorded, actual, ids) {
        differences.is_empty() and ids.has_all(pairs)
      }
    }

    if compare_values(place, value, actual.values.get(place), known, edit pairs) is some(found) {
      differences.push(found)
    }
  }

  for place, value in actual.values {
    invariant every each in differences { is_real(each, recorded, actual, known, pairs) }
    invariant every other: Place {
      if recorded.values.has(other) or not _rest.has(other) {
        is_accounted_for(other, differences, recorded, actual, pairs)
      } else {
        count_at(differences, other) == 0
      }
    }

    invariant every ids: IdMap {
      if known.allows_all(ids) and is_same_request(recorded, actual, ids) { differences.is_empty() }
    }

    if not recorded.values.has(place) {
      differences.push(Difference { place, recorded: none, actual: value })
    }
  }

  Comparison { differences, pairs }
}

// If the values are identifiers that can be paired, this adds them to `pairs`.
fn compare_values(
  place: Place,
  recorded: Value,
  actual: read Value?,
  known: IdMap,
  edit pairs: IdMap,
) -> Difference? {
  if recorded.as_id() is some(recorded_id)
      and actual is some(other)
      and other.as_id() is some(fresh)
      and recorded_id.kind == fresh.kind
      and (recorded is :number_id(_)) == (other is :number_id(_)) {
    pair = Pair { recorded: recorded_id, fresh }
    if (known.conflict_with(pair) else pairs.conflict_with(pair)) is some(conflict) {
      return Difference { place, recorded, actual, conflict }
    }

    pairs.add(pair)
    return none
  }

  if actual == recorded { none } else { Difference { place, recorded, actual } }
}

// Whether `actual` is `recorded` with each identifier replaced by its fresh one.
pub spec fn is_same_request(recorded: Summary, actual: Summary, ids: IdMap) -> Bool {
  (every place, value in recorded.values {
    actual.values.get(place) is some(other) and is_same_value(value, other, ids)
  }) and every place, _ in actual.values { recorded.values.has(place) }
}

pub spec fn is_same_value(recorded: Value, actual: Value, ids: IdMap) -> Bool {
  match recorded {
    :exact(_) | :literal(_) => actual == recorded
    :id(id) =>
      actual is :id(fresh) and fresh.kind == id.kind and ids.has(Pair { recorded: id, fresh })
    :number_id(id) => actual is :number_id(fresh)
      and fresh.kind == id.kind
      and ids.has(Pair { recorded: id, fresh })
  }
}

// Whether a difference shows what the two requests hold in its place, and those can't be the same.
pub spec fn is_real(
  difference: Difference,
  recorded: Summary,
  actual: Summary,
  known: IdMap,
  pairs: IdMap,
) -> Bool {
  difference.recorded == recorded.values.get(difference.place)
    and difference.actual == actual.values.get(difference.place)
    and is_justified(difference, known, pairs)
}

// Two identifiers of one kind, both numbers or neither, only differ if one of them has another
// partner, which is named.
pub spec fn is_justified(difference: Difference, known: IdMap, pairs: IdMap) -> Bool {
  if difference.recorded is some(:id(id) | :number_id(id))
      and difference.actual is some(:id(fresh) | :number_id(fresh))
      and (difference.recorded is some(:id(_))) == (difference.actual is some(:id(_)))
      and id.kind == fresh.kind {
    difference.conflict is some(pair)
      and (known.has(pair) or pairs.has(pair))
      and (pair.recorded == id) != (pair.fresh == fresh)
  } else {
    difference.recorded != difference.actual and difference.conflict is none
  }
}

// Whether a place is listed once, or else the two requests agree there.
pub spec fn is_accounted_for(
  place: Place,
  differences: [Difference],
  recorded: Summary,
  actual: Summary,
  pairs: IdMap,
) -> Bool {
  count_at(differences, place) == 1
    or (count_at(differences, place) == 0 and agrees_at(place, recorded, actual, pairs))
}

spec fn agrees_at(place: Place, recorded: Summary, actual: Summary, ids: IdMap) -> Bool {
  value = recorded.values.get(place) else return not actual.values.has(place)
  actual.values.get(place) is some(other) and is_same_value(value, other, ids)
}

spec fn count_at(differences: [Difference], place: Place) -> Int {
  differences.count(each => each.place == place)
}

// Whether `actual` has the pair's fresh identifier in some place where `recorded` has its other.
pub spec fn share_a_place(recorded: Summary, actual: Summary, pair: Pair) -> Bool {
  any place, value in recorded.values {
    value.as_id() == pair.recorded and actual.values.get(place) == value.with_id(pair.fresh)
  }
}

pub Difference is Shown {
  fn text(self) -> Text {
    outcome = if @place is :reply {
      "which would go out unchanged"
    } else {
      "got {describe(@actual)}"
    }

    values = "{@place}: recorded {describe(@recorded)}, {outcome}"
    conflict = @conflict else return values
    "{values}, but recorded {conflict.recorded} is {conflict.fresh} in this replay"
  }
}

fn describe(value: Value?) -> Text {
  if value is some(present) { "{present}" } else { "nothing" }
}
