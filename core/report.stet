// Says how a replay went.

import ./fields { Summary }
import ./miss { Miss }
import ./script { Script }

// The misses are here too, because the code under test may have caught them and carried on.
pub data Report { unused: List<Unused>, misses: List<Miss> }

// The entry at `position` in the recording, whose request is summarized in `recorded`.
pub data Unused { position: Size, recorded: Summary }

pub fn Report.is_clean(self) -> Bool { @unused.is_empty() and @misses.is_empty() }

pub fn unused_steps(script: Script) -> List<Unused> {
  claim lists_unused(result, script)

  var unused = List<Unused>()
  for position, step in script.steps {
    invariant every at in 0..script.steps.size {
      unused.count(each => each.position == at)
        == if at < position and not script.is_used(at) { 1 } else { 0 }
    }

    if not script.is_used(position) { unused.push(Unused { position, recorded: step.request }) }
  }

  unused
}

// Whether the list has each step that was never used, once and with its request, and no others.
pub spec fn lists_unused(unused: [Unused], script: Script) -> Bool {
  (every each in unused {
    each.position < script.steps.size
      and identical(each.recorded, script.steps[each.position].request)
  })
    and every at in 0..script.steps.size {
      unused.count(each => each.position == at) == if script.is_used(at) { 0 } else { 1 }
    }
}

pub Report is Shown {
  fn text(self) -> Text {
    var lines: List<Text> = [
      "{@unused.size.with_noun("unused entry", "unused entries")}, "
        + @misses.size.with_noun("refused request", "refused requests"),
    ]

    for each in @unused {
      lines.push("unused: entries[{each.position}] {each.recorded}")
    }

    for each in @misses { lines.push("{each}") }
    lines.join("\n")
  }
}
