// Runs README.md's example of a URL and two JSON bodies.

import cassette {
  Field, IdSwap, Miss, Recording, Replay, Value, exact, field, json_fields, url_fields,
}
import ./helpers { listed }

data Request { method: Text, url: Text, body: Text }

fn request_fields(request: Request) -> List<Field> {
  url = url_fields(
    "url",
    request.url,
    routes: ["/users/me/orders", `/users/{user}/orders`],
    ids: [("after", "order")],
    leave_out: ["ts"],
  )

  body = json_fields("body", request.body, ids: [("/id", "order")], leave_out: ["/lines/*/at"])
  url + body + [field("method", exact(request.method))]
}

fn conversation(_request: Request) -> Value { exact("all") }

fn swap_ids(edit reply: Text, edit ids: IdSwap) {
  reply = ids.fresh_json(reply, ids: [("/id", "order")], search: [("/self", ["order", "user"])])
}

fn post(url: Str, body: Str) -> Request { Request { method: "POST", url, body } }

test "identifiers go from a URL and a body into the reply" {
  var recording = Recording<Request, Text>.new()
  recording.add(
    post("/users/u1/orders?ts=5", `{"id":1,"lines":[{"qty":1,"at":"09:00"}]}`),
    `{"id":1,"price":1.50,"self":"/users/u1/orders/1"}`,
  )

  var replay = Replay.new(recording, request_fields, conversation, swap_ids)
  expect replay.answer(post("/users/u2/orders", `{"lines":[{"qty":2}],"id":7}`)) fails Miss { .. }
  expect listed(replay.report().misses[0]) == ["body.lines[0].qty: recorded 1, got 2"]
  expect replay.answer(post("/users/u2/orders", `{"lines":[{"qty":1}],"id":7}`))
    == `{"id":7,"price":1.50,"self":"/users/u2/orders/7"}`
}
