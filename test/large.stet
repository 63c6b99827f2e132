// Replays large recordings of several shapes in a built program, and prints how long each takes.

import cassette { Field, IdSwap, Recording, Replay, Value, exact, field, id }
import ./timing { Timer }

const entry_count = 100_000

// Each shape takes a second or two, and minutes if the work grows with the square of its size.
const time_limit = 30s

data Call { key: Value, items: List<Text>, order: Text }

table Shape           | is_reversed: Bool {
  one_conversation    | false
  named_conversations | true
  alike_sessions      | false
  distinct_sessions   | true
  combined_sessions   | true
  paired_sessions     | true
}

fn call_fields(call: Call) -> List<Field> {
  call.items.map(item => field("item", exact(item))) + [field("order", id(call.order))]
}

fn call_conversation(call: Call) -> Value { call.key }
fn swap_ids(edit reply: Text, edit ids: IdSwap) { reply = ids.fresh_within(reply) }

fn session_for(number: Int, run: Str) -> Text { "{run}-session-{number}" }

// `run` is part of each identifier, so that the recording and the replay have different ones.
fn call_for(shape: Shape, number: Int, run: Str) -> Call {
  key = match shape {
    :one_conversation => exact("all")
    :named_conversations => exact("customer {number}")
    :alike_sessions | :distinct_sessions | :combined_sessions | :paired_sessions => {
      id(session_for(number, run))
    }
  }

  // Combined sessions share each of their items with many others, but no two have the same list.
  items: List<Text> = match shape {
    :distinct_sessions => ["item {number}"]
    :combined_sessions => number.zero_pad(5).char_list().map(digit => "{digit}")
    else => ["tea"]
  }

  Call { key, items, order: "{run}-order-{number}" }
}

fn reply_for(number: Int, run: Str) -> Text { "{number}: see /orders/{run}-order-{number}" }

fn run_shape(shape: Shape) {
  timer = Timer.start("{shape}", time_limit)
  var recording = Recording<Call, Text>.new()
  for number in 0..entry_count {
    recording.add(call_for(shape, number, "old"), reply_for(number, "old"))
  }

  var replay = Replay.new(recording, call_fields, call_conversation, swap_ids)

  // These sessions open alike and in reverse, so only their pairs tell them apart.
  if shape is :paired_sessions {
    for number in 0..entry_count {
      replay.pair(session_for(number, "old"), session_for(number, "new"))
    }
  }

  for turn in 0..entry_count {
    number = if shape.is_reversed { entry_count - 1 - turn } else { turn }
    timer.check_reply(
      number,
      replay.answer(call_for(shape, number, "new")),
      reply_for(number, "new"),
    )
  }

  replay.finish()
  timer.finish_with_miss(() => replay.answer(call_for(shape, -1, "new")))
}

fn main() {
  for shape in Shape.all { run_shape(shape) }
}
