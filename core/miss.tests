import ./fields { exact, field, summarize }
import ./script { Step }

fn request(key: Str, item: Str, size: Str) -> Summary {
  summarize(exact(key), [field("item", exact(item)), field("size", exact(size))])
}

fn player_of(requests: [Summary]) -> Player {
  Player.new(requests.map(recorded => Step { request: recorded, is_repeatable: false }))
}

fn closest(player: Player, missed: Summary) -> (Size, Standing)? {
  explain(player, missed).closest.map(found => (found.position, found.standing))
}

test "a miss shows the entry with the fewest differences" {
  player = player_of([request("ann", "jam", "small"), request("bo", "tea", "big")])
  expect "{explain(player, request("bo", "tea", "small"))}" == """
    no recorded reply for (conversation key: "bo", item: "tea", size: "small")
      closest is entries[1] (conversation key: "bo", item: "tea", size: "big")
      size: recorded "big", got "small"
    """
}

test "a request that's too early is told what comes first" {
  player = player_of([request("ann", "jam", "big"), request("ann", "tea", "big")])
  expect "{explain(player, request("ann", "tea", "big"))}" == """
    no recorded reply for (conversation key: "ann", item: "tea", size: "big")
      closest is entries[1] (conversation key: "ann", item: "tea", size: "big")
      it's too early for that entry: entries[0] comes first
    """
}

test "a request that's sent twice is told that its entry is used" {
  tea = request("ann", "tea", "big")
  var player = player_of([tea, request("ann", "jam", "big")])
  expect player.play(tea) == 0
  expect "{explain(player, tea)}".ends_with("\n  that entry has been used, and can't be used again")
}

test "a tie goes to the request's own conversation" {
  player = player_of([request("bo", "tea", "big"), request("ann", "jam", "big")])
  expect closest(player, request("ann", "tea", "big")) == (1, :next)
}

test "a tie within a conversation goes to its next entry" {
  jam = request("ann", "jam", "big")
  var player = player_of([jam, jam, jam])
  expect player.play(jam) == 0
  expect closest(player, request("ann", "tea", "big")) == (1, :next)
}

test "a tie goes to the next entry, then a repeatable, a waiting and a used one" {
  // The entries that are compared have one difference, and the others have two.
  near = Step { request: request("ann", "jam", "big"), is_repeatable: true }
  far = Step { request: request("ann", "jam", "small"), is_repeatable: true }
  (steps, expected) = each(
    ([near, near, near, near], (2, Standing.next)),
    ([near, near, far, near], (1, Standing.repeatable)),
    ([near, far, far, near], (3, Standing.waiting(2))),
    ([near, far, far, far], (0, Standing.used)),
  )

  var player = Player.new(copy steps[..])
  for at in 0..2 { expect player.play(steps[at].request) == at }
  expect closest(player, request("ann", "tea", "big")) == expected
}

test "a used entry of the request's own conversation goes before another's next one" {
  jam = request("ann", "jam", "big")
  var player = player_of([request("bo", "tea", "big"), jam])
  expect player.play(jam) == 1
  expect closest(player, request("ann", "tea", "big")) == (1, :used)
}

test "fewer differences go before the request's own conversation" {
  player = player_of([request("ann", "jam", "small"), request("bo", "tea", "big")])
  expect closest(player, request("ann", "tea", "big")) == (1, :next)
}

test "any other tie goes to the earliest entry" {
  player = player_of([request("bo", "tea", "big"), request("cy", "tea", "big")])
  expect closest(player, request("ann", "tea", "big")) == (0, :next)
}

test "an entry that can still be repeated isn't called used up" {
  jam = request("ann", "jam", "big")
  var player = Player.new([Step { request: jam, is_repeatable: true }])
  expect player.play(jam) == 0
  expect closest(player, request("ann", "tea", "big")) == (0, :repeatable)
}

test "an empty recording has no closest entry" {
  expect "{explain(player_of([]), request("ann", "", ""))}".ends_with("\n  the recording is empty")
}

test "a miss prints every difference, even in the fields that its requests don't show" {
  recorded = summarize(exact("ann"), List.filled(30, field("item", exact("tea"))))
  actual = summarize(exact("ann"), List.filled(30, field("item", exact("jam"))))
  printed = "{explain(player_of([recorded]), actual)}"
  expect printed.count(", and 20 more)") == 2
  expect printed.count(`: recorded "tea", got "jam"`) == 30
}
