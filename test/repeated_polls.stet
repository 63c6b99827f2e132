// Repeats a small poll before a large request, and prints how long the replay takes.

import cassette { Field, IdSwap, Recording, Replay, Value, exact, json_fields }

const poll_count = 10_000

// A replay takes under a second, and a minute if each poll reads the large request.
const time_limit = 10s

const poll = `{"op":"status"}`

data TooSlow {}
data WrongReply {}

fn body_fields(body: Text) -> List<Field> { json_fields("body", body) }
fn conversation(_body: Text) -> Value { exact("all") }
fn swap_ids(edit _reply: Text, edit _ids: IdSwap) {}

fn main() {
  started = Clock.monotonic()
  upload = "[{List.filled(25_000, `{"id":12345,"name":"green tea","qty":2}`).join(",")}]"
  var recording = Recording<Text, Text>.new()
  recording.add(poll, "busy", is_repeatable: true)
  recording.add(upload, "stored")

  var replay = Replay.new(recording, body_fields, conversation, swap_ids)
  for _ in 0..poll_count {
    if replay.answer(poll) != "busy" { fail WrongReply {} }
    if Clock.monotonic() - started > time_limit { fail TooSlow {} }
  }

  if replay.answer(upload) != "stored" { fail WrongReply {} }
  replay.finish()
  Console.print("{Clock.monotonic() - started}")
}
