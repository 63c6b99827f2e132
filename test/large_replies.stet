// Replays one entry whose reply holds a great many identifiers, in several shapes, and prints how
// long each takes.

import cassette { Field, IdSwap, Recording, Replay, Value, exact, field, id }
import ./timing { Timer }

const link_count = 100_000

// Each shape takes a second or two, and minutes if the work grows with the square of its size.
const time_limit = 30s

// A request, and the reply that goes with it.
data Exchange<Reply: Owned> { request: List<Field>, reply: Reply }

fn own_fields(request: List<Field>) -> List<Field> { request }
fn conversation(_request: List<Field>) -> Value { exact("all") }

fn run_shape<Reply: Owned + Copy + Equal + Shown>(
  name: Str,
  recorded: Exchange<Reply>,
  fresh: Exchange<Reply>,
  take swap_ids: fn(edit Reply, edit IdSwap),
) {
  timer = Timer.start(name, time_limit)
  var recording = Recording<List<Field>, Reply>.new()
  recording.add(recorded.request, recorded.reply)
  var replay = Replay.new(recording, own_fields, conversation, swap_ids)
  timer.check_reply(0, replay.answer(fresh.request), fresh.reply)
  replay.finish()
  timer.finish()
}

fn id_fields(texts: [Text], kind: Str = "") -> List<Field> {
  texts.map(text => field("id", id(text, kind)))
}

// The reply has many texts, and each of them is searched for two kinds.
fn wide(run: Str) -> Exchange<List<Text>> {
  users = List.filled_by(link_count, number => "{run}-user-{number}")
  orders = List.filled_by(link_count, number => "{run}-order-{number}")
  Exchange {
    request: id_fields(users, "user") + id_fields(orders, "order"),
    reply: List.filled_by(link_count, at => "/{users[at]}/{orders[at]}"),
  }
}

fn swap_links(edit links: List<Text>, edit ids: IdSwap) {
  for edit link in links { link = ids.fresh_within(link, "order", also: ["user"]) }
}

data Row { order: Text, link: Text }

// The reply has rows in the order of their identifiers, whichever order the request has them in.
fn sorted(run: Str, is_reversed: Bool) -> Exchange<List<Row>> {
  orders = List.filled_by(link_count, number => "{run}-{number.zero_pad(6)}")
  Exchange {
    request: id_fields(if is_reversed { orders.reversed() } else { orders }),
    reply: orders.map(order => Row { order, link: "/{order}" }),
  }
}

fn swap_rows(edit rows: List<Row>, edit ids: IdSwap) {
  for edit row in rows {
    row.order = ids.fresh(row.order)
    row.link = ids.fresh_within(row.link)
  }

  rows.sort_by(row => row.order[..])
}

// The reply is one long text, in which every identifier is encoded.
fn encoded(run: Str) -> Exchange<Text> {
  addresses = List.filled_by(link_count, number => "{run}+{number}@x.io")
  Exchange {
    request: id_fields(addresses),
    reply: addresses.map(address => "/confirm?to={address.percent_encode()}").join(" "),
  }
}

fn swap_text(edit text: Text, edit ids: IdSwap) { text = ids.fresh_within(text) }

fn main() {
  run_shape("wide", wide("old"), wide("new"), swap_links)
  run_shape(
    "sorted",
    sorted("old", is_reversed: false),
    sorted("new", is_reversed: true),
    swap_rows,
  )
  run_shape("encoded", encoded("old"), encoded("new"), swap_text)
}
