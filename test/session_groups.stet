// Replays two groups of sessions in both orders, and prints how long each replay takes.

import cassette { Field, IdSwap, Recording, Replay, Value, exact, field, id }
import ./timing { Timer }

const group_size = 25_000

// A replay takes under a second, and minutes if each session is compared with the other group's.
const time_limit = 10s

type Group = buy | browse

// The groups differ in an exact action, or in a user who's known. Or the buyers share a known user,
// and each of the others brings a new one.
type Contrast = action | known_user | new_users

// The recording has one group after the other, or has them take turns.
type Layout = grouped | alternating

data Shape { contrast: Contrast, layout: Layout, order: List<Group> }
data Call { session: Text, shop: Text, detail: Field }

fn call_fields(call: Call) -> List<Field> { [call.detail, field("shop", id(call.shop))] }
fn conversation(call: Call) -> Value { id(call.session) }
fn swap_ids(edit _reply: (Group, Int), edit _ids: IdSwap) {}

// `run` is part of each identifier, so that the recording and the replay have different ones.
fn call_for(contrast: Contrast, group: Group, number: Int, run: Str) -> Call {
  detail = match contrast {
    :action => field("action", exact(group.name))
    :new_users if group is :browse => field("user", id("{run}-guest-{number}"))
    :known_user | :new_users => field("user", id("{run}-{group}"))
  }

  Call { session: "{run}-{group}-{number}", shop: "{run}-shop-{number % 3}", detail }
}

fn recording_for(shape: Shape) -> Recording<Call, (Group, Int)> {
  var recording = Recording<Call, (Group, Int)>.new()
  for at in 0..2 * group_size {
    (group, number) = match shape.layout {
      :grouped => (Group.all[at / group_size], at % group_size)
      :alternating => (Group.all[at % 2], at / 2)
    }

    recording.add(call_for(shape.contrast, group, number, "old"), (group, number))
  }

  recording
}

fn run_shape(shape: Shape) {
  timer = Timer.start("{shape}", time_limit)
  var replay = Replay.new(recording_for(shape), call_fields, conversation, swap_ids)
  if shape.contrast is not :action { replay.pair("old-buy", "new-buy") }
  if shape.contrast is :known_user { replay.pair("old-browse", "new-browse") }

  for group in shape.order {
    for number in 0..group_size {
      reply = replay.answer(call_for(shape.contrast, group, number, "new"))
      timer.check_reply(number, reply, (group, number))
    }
  }

  replay.finish()
  timer.finish()
}

fn main() {
  for contrast in Contrast.all {
    for layout in Layout.all {
      run_shape(Shape { contrast, layout, order: [:buy, :browse] })
      run_shape(Shape { contrast, layout, order: [:browse, :buy] })
    }
  }
}
