// Says how a replay went.

import ./fields { Summary }
import ./miss { Miss }
import ./script { Script }

// The misses are here too, because the code under test may have caught them and carried on.
pub data Report { unused: List<Unused>, misses: List<Miss> }

// The entry at `position` in the recording, whose request is summarized in `recorded`.
pub data Unused { position: Size, recorded: Summary }

pub fn Report.is_clean(self) -> Bool { @unused.is_empty() and @misses.is_empty() }

pub fn unused_steps(script: Script) -> List<Unused> {
  claim every each in result { each.position < script.steps.size }
  claim every at in 0..script.steps.size {
    result.count(each => each.position == at) == if script.is_used(at) { 0 } else { 1 }
  }

  var unused = List<Unused>()
  for position, step in script.steps {
    if not script.is_used(position) { unused.push(Unused { position, recorded: step.request }) }
  }

  unused
}

pub Report is Shown {
  fn text(self) -> Text {
    var lines: List<Text> = [
      "{@unused.size.with_noun("unused entry", "unused entries")}, "
        + @misses.size.with_noun("refused request", "refused requests"),
    ]

    for each in @unused {
      lines.push("unused: entries[{each.position}] {each.recorded}")
    }

    for each in @misses { lines.push("{each}") }
    lines.join("\n")
  }
}
