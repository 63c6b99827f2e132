// Checks that a reply can go out. An identifier of the reply that has no partner yet goes out
// unchanged. That's a clash if it's already the fresh one of another, as the two would look alike.

import ./comparison { Difference, is_justified }
import ./fields { Id }
import ./id_map { IdMap, Pair }

// Pairs each of the reply's identifiers that has no partner with itself. Stops at the first that
// would clash, and returns that clash as a miss shows it.
pub fn pair_reply_ids(reply_ids: [Id], known: IdMap, edit pairs: IdMap) -> Difference? {
  proved require known.allows_all(pairs)

  claim known.allows_all(pairs) and pairs.has_all(old pairs)
  claim if result is none {
    every id in reply_ids { known.fresh_for.has(id) or pairs.fresh_for.has(id) }
  }

  claim every ids: IdMap {
    if keeps_new_ids(ids, reply_ids, known, old pairs) { result is none }
  }

  claim if result is some(found) { is_reply_clash(found, reply_ids, known, pairs) }
  claim every recorded, fresh in pairs.fresh_for {
    (old pairs).has(Pair { recorded, fresh }) or (fresh == recorded and reply_ids.has(recorded))
  }

  for done, id in reply_ids {
    invariant known.allows_all(pairs) and pairs.has_all(old pairs)
    invariant every recorded, fresh in pairs.fresh_for {
      (old pairs).has(Pair { recorded, fresh }) or (fresh == recorded and reply_ids.has(recorded))
    }

    invariant every other in reply_ids[..done] {
      known.fresh_for.has(other) or pairs.fresh_for.has(other)
    }

    invariant every ids: IdMap {
      if keeps_new_ids(ids, reply_ids, known, old pairs) { ids.has_all(pairs) }
    }

    if known.fresh_for.has(id) or pairs.fresh_for.has(id) { continue }

    unchanged = Pair { recorded: id, fresh: id }
    if (known.conflict_with(unchanged) else pairs.conflict_with(unchanged)) is some(conflict) {
      return Difference { place: :reply, recorded: :id(id), actual: :id(id), conflict }
    }

    pairs.add(unchanged)
  }

  none
}

// Whether a difference shows an identifier of the reply that has no partner, and the pair in which
// it's already the fresh one.
pub spec fn is_reply_clash(
  difference: Difference,
  reply_ids: [Id],
  known: IdMap,
  pairs: IdMap,
) -> Bool {
  difference.place is :reply
    and difference.recorded is some(:id(id))
    and difference.actual == difference.recorded
    and reply_ids.has(id)
    and not known.fresh_for.has(id)
    and not pairs.fresh_for.has(id)
    and is_justified(difference, known, pairs)
}

// Whether `ids` agrees with the pairs so far, and pairs the reply's other identifiers with
// themselves.
spec fn keeps_new_ids(ids: IdMap, reply_ids: [Id], known: IdMap, pairs: IdMap) -> Bool {
  known.allows_all(ids) and ids.has_all(pairs) and every id in reply_ids {
    ids.has(Pair { recorded: id, fresh: id }) or known.fresh_for.has(id) or pairs.fresh_for.has(id)
  }
}
