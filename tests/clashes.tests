// Checks the miss for a request whose entry has a reply that would clash.

import cassette { IdSwap, Replay, Standing, Value, exact }
import ./helpers { listed, order, replay_of }

fn swap_order(edit reply: Text, edit ids: IdSwap) { reply = ids.fresh(reply, "order") }

// Order 1 has been answered as order 2. Then come these actions, each with its reply's order.
fn replay_before(actions: [(Str, Str)]) -> Replay<List<Value>, Text> {
  var entries: List<(List<Value>, Text)> = [([order("1")], "")]
  for (action, reply) in actions { entries.push(([exact(action)], reply)) }
  var replay = replay_of(entries, swap_order)
  expect replay.answer([order("2")]) succeeds
  replay
}

fn expect_clash(edit replay: Replay<List<Value>, Text>, position: Size, standing: Standing) {
  expect replay.answer([exact("create")]) fails cassette.Miss { .. }
  miss = replay.report().misses[0]
  expect miss.closest.map(closest => (closest.position, closest.standing)) == (position, standing)
  expect listed(miss) == [
    `reply: recorded order id "2", which would go out unchanged, but recorded order id "1" is order id "2" in this replay`,
  ]
}

test "a later entry with the same request doesn't hide a clash" {
  var replay = replay_before([("create", "2"), ("create", "3")])
  expect_clash(edit replay, 1, :next)
}

test "a used entry with the same request doesn't hide a clash" {
  var replay = replay_before([("create", "5"), ("create", "2")])
  expect replay.answer([exact("create")]) == "5"
  expect_clash(edit replay, 2, :next)
}

test "a request that's too early is told so, and of its entry's clash" {
  var replay = replay_before([("list", ""), ("create", "2")])
  expect_clash(edit replay, 2, :waiting(1))
  expect "{replay.report()}".ends_with("it's too early for that entry: entries[1] comes first")
}

fn swap_listing(edit reply: Text, edit ids: IdSwap) {
  if reply == "listing" {
    reply = "{ids.fresh_within("/3", "order")} {ids.fresh("4", "order")}"
  }
}

test "of two clashes, the miss shows just the one that went through fresh" {
  entries: List<(List<Value>, Text)> = [
    (["1", "2"].map(order), ""),
    ([exact("list")], "listing"),
    (["3", "4"].map(order), ""),
  ]

  var replay = replay_of(entries, swap_listing)
  expect replay.answer(["3", "4"].map(order)) succeeds
  expect replay.answer([exact("list")]) fails cassette.Miss { .. }
  expect listed(replay.report().misses[0]) == [
    `reply: recorded order id "4", which would go out unchanged, but recorded order id "2" is order id "4" in this replay`,
  ]
}
