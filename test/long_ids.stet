// Searches replies for long identifiers of many lengths, and prints how long each replay takes.

import cassette { Field, IdSwap, Recording, Replay, Value, exact, field, id }
import ./timing { Timer }

const entry_count = 1_000

// A replay takes under a second, and a minute or more if each length is tried at each place.
const time_limit = 10s

// Tokens differ at their start or at their end, or have to be percent-encoded.
type Style = distinct_start | distinct_end | encoded

// A reply has nothing like a token, or the starts of many, or a few whole ones.
type Content = rows | starts | tokens

fn token_fields(token: Text) -> List<Field> { [field("token", id(token))] }
fn conversation(_token: Text) -> Value { exact("all") }
fn swap_ids(edit reply: Text, edit ids: IdSwap) { reply = ids.fresh_within(reply) }

// `run` is part of each identifier, so that the recording and the replay have different ones.
fn token_for(style: Style, number: Int, run: Str) -> Text {
  size = 800 + number % 200
  match style {
    :distinct_start => "{run}{number}".pad_end(size, 'x')
    :distinct_end => "{run}{number}".pad_start(size, 'x')
    :encoded => "{run}/{number}".pad_end(size, 'x')
  }
}

// Each reply is about 5 KB. A token's start isn't an identifier, so it stays as it was recorded.
fn reply_for(style: Style, content: Content, number: Int, run: Str) -> Text {
  match content {
    :rows => `{"id":12345,"name":"green tea","qty":2},`.repeat(125)
    :starts => "{token_for(style, number, "old").percent_encode().first_bytes(9)} ".repeat(500)
    :tokens => "?after={token_for(style, number, run).percent_encode()} ".repeat(5)
  }
}

fn run_shape(style: Style, content: Content) {
  timer = Timer.start("{style}, {content}", time_limit)
  var recording = Recording<Text, Text>.new()
  for number in 0..entry_count {
    recording.add(token_for(style, number, "old"), reply_for(style, content, number, "old"))
  }

  var replay = Replay.new(recording, token_fields, conversation, swap_ids)
  for number in 0..entry_count {
    reply = replay.answer(token_for(style, number, "new"))
    timer.check_reply(number, reply, reply_for(style, content, number, "new"))
  }

  replay.finish()
  timer.finish()
}

fn main() {
  for style in Style.all {
    for content in Content.all { run_shape(style, content) }
  }
}
