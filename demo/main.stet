// Records two purchases from a shop, and then replays them with new order ids and without the shop.

import cassette { Field, IdSwap, Miss, Recording, Replay, Value, exact, field, id }
import json { Json }
import uuid

// The code under test, which reaches the shop through a port.

data Request is Json { customer: Text, action: Text, order: Text, item: Text = "" }
data Reply is Json { order: Text, message: Text }

port Shop {
  send(request: Request) -> Reply fails Miss
}

fn buy(customer: Str, item: Str) {
  order = "{uuid.v4(Random.bytes(16))}"
  placed = Shop.send(Request { customer, action: "place", order, item })
  paid = Shop.send(Request { customer, action: "pay", order: placed.order })
  Console.print("{customer} made order {order}: {paid.message}")
}

// The first run. A real recorder would call the service where this one makes up a reply.

type Recorder { recording: Recording<Request, Reply> }

Recorder is Shop {
  fn send(edit self, request: Request) -> Reply {
    reply = Reply { order: request.order, message: "see /orders/{request.order}/{request.action}" }
    @recording.add(request, reply)
    reply
  }
}

fn record() -> Text {
  var recorder = Recorder { recording: Recording.new() }
  with Shop = edit recorder {
    buy("ann", "tea")
    buy("bo", "jam")
  }

  json.encode(recorder.recording)
}

// Later runs.

fn request_fields(request: Request) -> List<Field> {
  [
    field("action", exact(request.action)),
    field("order", id(request.order)),
    field("item", exact(request.item)),
  ]
}

fn conversation(request: Request) -> Value { exact(request.customer) }

fn swap_ids(edit reply: Reply, edit ids: IdSwap) {
  reply.order = ids.fresh(reply.order)
  reply.message = ids.fresh_within(reply.message)
}

type Replayer { replay: Replay<Request, Reply> }

Replayer is Shop {
  fn send(edit self, request: Request) -> Reply fails Miss { @replay.answer(request) }
}

fn replay(saved: Str, purchases: [(Str, Str)]) {
  recording = json.decode<Recording<Request, Reply>>(saved)
  var replayer = Replayer { replay: Replay.new(recording, request_fields, conversation, swap_ids) }
  with Shop = edit replayer {
    for (customer, item) in purchases {
      buy(customer, item) catch _ { Console.print("{customer} couldn't buy {item}") }
    }
  }

  Console.print("{replayer.replay.report()}")
}

fn main() {
  Console.print("Recording:")
  saved = record()

  Console.print("\nReplaying, with the customers in the other order:")
  replay(saved, [("bo", "jam"), ("ann", "tea")])

  Console.print("\nReplaying a purchase that wasn't recorded:")
  replay(saved, [("ann", "tea"), ("bo", "honey")])
}
