// Replays many JSON bodies, and large ones of several shapes, and prints how long each takes.

import cassette { Field, IdSwap, Recording, Replay, Value, exact, json_fields, url_fields }
import ./timing { Timer }

// Each shape takes a few seconds at most, and far longer if the work grows with the square of its
// size.
const time_limit = 30s

data Request { url: Text, body: Text }

// All but the first are one request, whose body or URL is about a megabyte.
table Shape | count: Int {
  many      | 10_000
  lines     | 1
  dense     | 1
  wide      | 1
  deep      | 1
  long_name | 1
  long_text | 1
  long_url  | 1
}

const id_paths: List<(Text, Text)> = [("/id", "order"), ("/data/*/order", "order")]

fn request_fields(request: Request) -> List<Field> {
  url_fields("url", request.url, routes: [`/orders/{order}`], ids: [("ref", "order")])
    + json_fields("body", request.body, ids: id_paths, leave_out: ["/self", "/data/note"])
}

fn conversation(_request: Request) -> Value { exact("all") }

fn swap_ids(edit body: Text, edit ids: IdSwap) {
  body =
    ids.fresh_json(body, ids: id_paths, search: [("/data/note", ["order"]), ("/self", ["order"])])
}

fn joined(count: Size, part: fn(Size) -> Text, separator: Str = ",") -> Text {
  List.filled_by(count, part).join(separator)
}

fn lines(count: Size, order: Int) -> Text {
  "[{joined(count, at => "\{\"order\":{order + at},\"sku\":\"tea\",\"price\":1.50}")}]"
}

// The identifiers count up from `order`, so that the recording and the replay have different ones.
fn request_for(shape: Shape, order: Int) -> Request {
  content: Text = match shape {
    :many => lines(16, order)
    :lines => lines(25_000, order)
    :dense => "[{joined(500_000, _ => "0")}]"
    :wide => "\{{joined(100_000, at => "\"{at}\":0")}}"
    :deep => "{"[".repeat(99)}{joined(500_000, _ => "0")}{"]".repeat(99)}"
    :long_name => "\{\"{"a".repeat(500_000)}\":[{joined(250_000, _ => "0")}]}"
    :long_text => "\{\"note\":\"{"\\n\\ud83d/{order}".repeat(60_000)}\"}"
    :long_url => "null"
  }

  query = if shape is :long_url { joined(80_000, at => "ref={order + at}", "&") } else { "" }
  Request {
    url: "/orders/{order}?{query}",
    body: "\{\"id\":{order},\"self\":\"/orders/{order}\",\"data\":{content}}",
  }
}

fn run_shape(shape: Shape) {
  timer = Timer.start("{shape}", time_limit)
  var recording = Recording<Request, Text>.new()
  for number in 0..shape.count {
    request = request_for(shape, 1_000_000 + 16 * number)
    recording.add(request, request.body)
  }

  var replay = Replay.new(recording, request_fields, conversation, swap_ids)
  for number in 0..shape.count {
    request = request_for(shape, 2_000_000 + 16 * number)
    timer.check_reply(number, replay.answer(request), request.body)
  }

  replay.finish()
  timer.finish_with_miss(() => replay.answer(request_for(shape, 3_000_000)))
}

fn main() {
  for shape in Shape.all { run_shape(shape) }
}
