// Searches replies for long identifiers of many lengths, and prints how long that takes.

import cassette { Field, IdSwap, Recording, Replay, Value, exact, field, id }

const entry_count = 1_000

// A replay takes under a second, and a minute or more if each length is tried at each place.
const time_limit = 10s

data TooSlow {}
data WrongReply { number: Int }

fn token_fields(token: Text) -> List<Field> { [field("token", id(token))] }
fn conversation(_token: Text) -> Value { exact("all") }
fn swap_ids(edit reply: Text, edit ids: IdSwap) { reply = ids.fresh_within(reply) }

// `run` is part of each identifier, so that the recording and the replay have different ones.
fn token_for(number: Int, run: Str) -> Text { "{run}{number}".pad_end(800 + number % 200, 'x') }

const rows: Text = `{"id":12345,"name":"green tea","qty":2},`.repeat(125)

fn main() {
  started = Clock.monotonic()
  var recording = Recording<Text, Text>.new()
  for number in 0..entry_count { recording.add(token_for(number, "old"), rows) }

  var replay = Replay.new(recording, token_fields, conversation, swap_ids)
  for number in 0..entry_count {
    if replay.answer(token_for(number, "new")) != rows { fail WrongReply { number } }
    if Clock.monotonic() - started > time_limit { fail TooSlow {} }
  }

  replay.finish()
  Console.print("{Clock.monotonic() - started}")
}
