// Explains why a request has no reply.

import ./comparison { Difference, is_same_request }
import ./fields { Summary }
import ./id_map { IdMap }
import ./player { Player, Trial, has_no_answer }
import ./script { Script, is_in }

// `closest` is none only if the recording is empty. A failed test shows just the start of a value,
// so in these two records the reason comes before the long summaries.
pub data Miss { closest: Closest?, request: Summary }

// The entry at `position` in the recording, whose request is summarized in `recorded`. If there are
// no differences, then `standing` says why it couldn't be used. A clash in its reply is listed as a
// difference, if the requests have none.
pub data Closest {
  position: Size,
  standing: Standing,
  differences: List<Difference>,
  recorded: Summary,
}

// An entry that's waiting comes after `next`, which is its conversation's first unused one.
pub type Standing = next | repeatable | waiting(next: Size) | used

// How far an entry is from a request. Ranks are compared field by field, and the lowest is closest.
data Rank is Ordered {
  // A clash in the entry's reply isn't counted, since it doesn't make the two requests less alike.
  difference_count: Size,
  is_other_conversation: Bool,
  remoteness: Int,  // How unlikely it is that the test meant an entry with this standing.
  position: Size,
}

pub fn explain(player: Player, take request: Summary) -> Miss {
  claim explains(result, player, old request)
  claim if has_no_answer(player, old request) and matches_next(player, old request) {
    shows_clash(result)
  }

  position = closest_position(player, request) else return Miss { request, closest: none }
  prove if matches_next(player, request) {
    player.compare_request(position, request).differences.is_empty()
      and has_standing(player.script, position, :next)
  }

  Trial { differences, clash, .. } = player.try_answering(position, request)
  closest = Closest {
    position,
    recorded: player.script.steps[position].request,
    differences: if clash is some(found) { [found] } else { differences },
    standing: standing_of(player.script, position),
  }

  Miss { request, closest }
}

fn closest_position(player: Player, request: Summary) -> Size? {
  claim (result is none) == player.script.steps.is_empty()
  claim if result is some(position) { is_closest(player, request, position) }

  var best: Rank? = none
  for at in 0..player.script.steps.size {
    invariant (best is none) == (at == 0)
    invariant if best is some(chosen) { chosen.position < at and is_rank(chosen, player, request) }

    invariant if best is some(chosen) {
      every earlier in 0..at {
        earlier == chosen.position or is_closer(player, request, chosen.position, earlier)
      }
    }

    rank = rank_of(player, at, request)
    best = if best is some(chosen) and chosen < rank { chosen } else { rank }
  }

  best?.position
}

fn rank_of(player: Player, position: Size, request: Summary) -> Rank {
  require position < player.script.steps.size

  claim result.position == position and is_rank(result, player, request)

  differences = player.compare_request(position, request).differences
  is_other_conversation = differences.any(difference => difference.place is :conversation)
  remoteness = match standing_of(player.script, position) {
    :next => 0
    :repeatable => 1
    :waiting(_) => 2
    :used => 3
  }

  Rank { difference_count: differences.size, is_other_conversation, remoteness, position }
}

fn standing_of(script: Script, position: Size) -> Standing {
  require position < script.steps.size

  claim has_standing(script, position, result)

  key = script.steps[position].request.conversation
  if script.is_used(position) {
    return if script.repeat_in(key) == position { :repeatable } else { :used }
  }

  next = script.next_in(key) else panic("a conversation with an unused step has a next one")
  if next == position { :next } else { :waiting(next) }
}

// Whether the miss names the entry that's closer than all the others, and describes it truly.
pub spec fn explains(miss: Miss, player: Player, request: Summary) -> Bool {
  steps = player.script.steps
  identical(miss.request, request) and match miss.closest {
    none => steps.is_empty()
    some(closest) => closest.position < steps.size
      and identical(closest.recorded, steps[closest.position].request)
      and lists_obstacles(closest.differences, player.try_answering(closest.position, request))
      and has_standing(player.script, closest.position, closest.standing)
      and is_closest(player, request, closest.position)
  }
}

// Whether these are the trial's differences, followed by any clash.
spec fn lists_obstacles(listed: [Difference], trial: Trial) -> Bool {
  listed == if trial.clash is some(clash) { trial.differences + [clash] } else { trial.differences }
}

// Whether the request is that of some conversation's next entry, whatever its reply holds.
pub spec fn matches_next(player: Player, request: Summary) -> Bool {
  any at, step in player.script.steps {
    has_standing(player.script, at, :next) and any ids: IdMap {
      player.ids.allows_all(ids) and is_same_request(step.request, request, ids)
    }
  }
}

// Whether the miss names an entry that's next, and blames just a clash in its reply.
pub spec fn shows_clash(miss: Miss) -> Bool {
  miss.closest is some(closest)
    and closest.standing is :next
    and closest.differences is [only]
    and only.place is :reply
    and only.conflict is not none
}

spec fn is_closest(player: Player, request: Summary, position: Size) -> Bool {
  position < player.script.steps.size and every at in 0..player.script.steps.size {
    at == position or is_closer(player, request, position, at)
  }
}

// The entry with fewer differences is closer. A tie goes to the request's own conversation, and
// then to the entry that the test most likely meant.
spec fn is_closer(player: Player, request: Summary, one: Size, other: Size) -> Bool {
  script = player.script
  if one >= script.steps.size or other >= script.steps.size { return false }

  ones = player.compare_request(one, request).differences
  others = player.compare_request(other, request).differences
  if ones.size != others.size { return ones.size < others.size }
  if has_same_key(ones) != has_same_key(others) { return has_same_key(ones) }

  // Next and repeatable entries are ready, and next and waiting ones are unused.
  if script.is_ready(one) != script.is_ready(other) { return script.is_ready(one) }
  if script.is_used(one) != script.is_used(other) { return script.is_used(other) }
  one < other
}

// Whether a rank is true of the entry at its position.
spec fn is_rank(rank: Rank, player: Player, request: Summary) -> Bool {
  if rank.position >= player.script.steps.size { return false }

  differences = player.compare_request(rank.position, request).differences
  rank.difference_count == differences.size
    and rank.is_other_conversation != has_same_key(differences)
    and rank.remoteness
      == (if player.script.is_ready(rank.position) { 0 } else { 2 })
        + (if player.script.is_used(rank.position) { 1 } else { 0 })
}

spec fn has_same_key(differences: [Difference]) -> Bool {
  not differences.any(difference => difference.place is :conversation)
}

spec fn has_standing(script: Script, position: Size, standing: Standing) -> Bool {
  position < script.steps.size and match standing {
    :next => script.is_ready(position) and not script.is_used(position)
    :repeatable => script.is_ready(position) and script.is_used(position)
    :used => not script.is_ready(position) and script.is_used(position)
    :waiting(next) => not script.is_ready(position)
      and not script.is_used(position)
      and is_in(script.steps, next, script.steps[position].request.conversation)
      and script.is_ready(next)
      and not script.is_used(next)
  }
}

pub Miss is Shown {
  fn text(self) -> Text {
    var lines: List<Text> = ["no recorded reply for {@request}"]
    if @closest is some(closest) {
      lines.push("  closest is entries[{closest.position}] {closest.recorded}")
      for difference in closest.differences { lines.push("  {difference}") }
      match closest.standing {
        :next | :repeatable => {}
        :waiting(next) => lines.push("  it's too early for that entry: entries[{next}] comes first")
        :used => lines.push("  that entry has been used, and can't be used again")
      }
    } else {
      lines.push("  the recording is empty")
    }

    lines.join("\n")
  }
}
