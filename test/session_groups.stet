// Replays two groups of sessions in both orders, and prints how long each replay takes.

import cassette { Field, IdSwap, Recording, Replay, Value, exact, field, id }

const group_size = 25_000

// A replay takes under a second, and minutes if each session is compared with the other group's.
const time_limit = 10s

type Group = buy | browse

data Call { session: Text, action: Text, shop: Text }
data TooSlow { first: Group }
data WrongReply { group: Group, number: Int }

fn call_fields(call: Call) -> List<Field> {
  [field("action", exact(call.action)), field("shop", id(call.shop))]
}

fn conversation(call: Call) -> Value { id(call.session) }
fn swap_ids(edit _reply: Int, edit _ids: IdSwap) {}

// `run` is part of each identifier, so that the recording and the replay have different ones.
fn call_for(group: Group, number: Int, run: Str) -> Call {
  Call { session: "{run}-{group}-{number}", action: group.name, shop: "{run}-shop-{number % 3}" }
}

fn run_groups(groups: [Group]) {
  started = Clock.monotonic()
  var recording = Recording<Call, Int>.new()
  for group in Group.all {
    for number in 0..group_size { recording.add(call_for(group, number, "old"), number) }
  }

  var replay = Replay.new(recording, call_fields, conversation, swap_ids)
  for group in groups {
    for number in 0..group_size {
      if replay.answer(call_for(group, number, "new")) != number {
        fail WrongReply { group, number }
      }

      if Clock.monotonic() - started > time_limit { fail TooSlow { first: groups[0] } }
    }
  }

  replay.finish()
  Console.print("{groups[0]} first: {Clock.monotonic() - started}")
}

fn main() {
  run_groups([:buy, :browse])
  run_groups([:browse, :buy])
}
