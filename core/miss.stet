// Explains why a request has no reply.

import ./comparison { Difference }
import ./fields { Summary }
import ./player { Player }
import ./script { Script }

// `closest` is none only if the recording is empty. A failed test shows just the start of a value,
// so in these two records the reason comes before the long summaries.
pub data Miss { closest: Closest?, request: Summary }

// The entry at `position` in the recording, whose request is summarized in `recorded`. If there are
// no differences, then `standing` says why it couldn't be used.
pub data Closest {
  position: Size,
  standing: Standing,
  differences: List<Difference>,
  recorded: Summary,
}

// An entry that's waiting comes after `next`, which is its conversation's first unused one.
pub type Standing = next | repeatable | waiting(next: Size) | used

pub fn explain(player: Player, take request: Summary) -> Miss {
  claim (result.closest is none) == player.script.steps.is_empty()
  claim if result.closest is some(closest) {
    closest.position < player.script.steps.size
      and closest.differences == player.compare_with(closest.position, old request).differences
      and every at in 0..player.script.steps.size {
        closest.differences.size <= player.compare_with(at, old request).differences.size
      }
  }

  var best: Size? = none, best_rank = (0, false, 0)
  for at in 0..player.script.steps.size {
    invariant (best is none) == (at == 0)
    invariant if best is some(chosen) {
      chosen < at and best_rank.0 == player.compare_with(chosen, request).differences.size
    }

    invariant every earlier in 0..at {
      best_rank.0 <= player.compare_with(earlier, request).differences.size
    }

    rank = rank_of(player, at, request)
    if best is none or rank < best_rank {
      best = at
      best_rank = rank
    }
  }

  position = best else return Miss { request, closest: none }
  closest = Closest {
    position,
    recorded: player.script.steps[position].request,
    differences: player.compare_with(position, request).differences,
    standing: standing_of(player.script, position),
  }

  Miss { request, closest }
}

// The closest entry has the fewest differences. A tie goes to the request's own conversation, and
// then to the entry that the test most likely meant.
fn rank_of(player: Player, position: Size, request: Summary) -> (Int, Bool, Int) {
  require position < player.script.steps.size

  differences = player.compare_with(position, request).differences
  is_elsewhere = differences.any(difference => difference.place is :conversation)
  remoteness = match standing_of(player.script, position) {
    :next => 0
    :repeatable => 1
    :waiting(_) => 2
    :used => 3
  }

  (differences.size, is_elsewhere, remoteness)
}

fn standing_of(script: Script, position: Size) -> Standing {
  require position < script.steps.size

  key = script.steps[position].request.conversation
  if script.is_used(position) {
    return if script.repeat_in(key) == position { :repeatable } else { :used }
  }

  next = script.next_in(key) else panic("a conversation with an unused step has a next one")
  if next == position { :next } else { :waiting(next) }
}

pub Miss is Shown {
  fn text(self) -> Text {
    var lines: List<Text> = ["no recorded reply for {@request}"]
    if @closest is some(closest) {
      lines.push("  closest is entries[{closest.position}] {closest.recorded}")
      for difference in closest.differences { lines.push("  {difference}") }
      match closest.standing {
        :next | :repeatable => {}
        :waiting(next) => lines.push("  it's too early for that entry: entries[{next}] comes first")
        :used => lines.push("  that entry has been used, and can't be used again")
      }
    } else {
      lines.push("  the recording is empty")
    }

    lines.join("\n")
  }
}
