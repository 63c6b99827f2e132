// Repeats a small poll before each sort of large request, and prints how long each replay takes.

import cassette { Field, IdSwap, Recording, Replay, Value, exact, json_fields }
import ./timing { Timer }

const poll_count = 10_000

// A replay takes under a second, and far longer if each poll reads or copies the large request.
const time_limit = 10s

const poll = `{"op":"status"}`

// The first two have many fields, and the second has the poll's among them. The others have one
// field, as the poll does.
type Upload = rows | poll_and_rows | long_text | long_name | long_id

fn body_fields(body: Text, upload: Upload) -> List<Field> {
  json_fields("body", body, ids: if upload is :long_id { [("/op", "")] } else { [] })
}

fn conversation(_body: Text) -> Value { exact("all") }
fn swap_ids(edit _reply: Text, edit _ids: IdSwap) {}

// The rows come to a megabyte. Copying one text is far cheaper, so it takes 20 MB to show that.
fn body_for(upload: Upload) -> Text {
  rows = "[{List.filled(25_000, `{"id":12345,"name":"green tea","qty":2}`).join(",")}]"
  long = "x".repeat(20_000_000)
  match upload {
    :rows => rows
    :poll_and_rows => "\{\"op\":\"status\",\"rows\":{rows}}"
    :long_text | :long_id => "\{\"op\":\"{long}\"}"
    :long_name => "\{\"{long}\":0}"
  }
}

fn run_polls(upload: Upload) {
  timer = Timer.start("{upload}", time_limit)
  body = body_for(upload)
  var recording = Recording<Text, Text>.new()
  recording.add(poll, "busy", is_repeatable: true)
  recording.add(body, "stored")

  var replay = Replay.new(recording, body_fields(_, upload), conversation, swap_ids)
  for number in 0..poll_count { timer.check_reply(number, replay.answer(poll), "busy") }
  timer.check_reply(poll_count, replay.answer(body), "stored")
  replay.finish()
  timer.finish()
}

fn main() {
  for upload in Upload.all { run_polls(upload) }
}
