// Explains why a replay can't be told that one identifier stands for another.

import ./id_map { Pair }

// `pair` is the one that was asked for.
pub data PairError { reason: PairProblem, pair: Pair }

// A conflict holds the earlier pair that gives one of the two identifiers another partner.
pub type PairProblem = empty | not_recorded | conflict(Pair)

pub PairError is Shown {
  fn text(self) -> Text {
    why: Text = match @reason {
      :empty => "an identifier can't be empty"
      :not_recorded => "no recorded request has {@pair.recorded}"
      :conflict(other) => "recorded {other.recorded} is {other.fresh} in this replay"
    }

    "can't pair recorded {@pair.recorded} with {@pair.fresh}: {why}"
  }
}
