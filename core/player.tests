import ./fields { exact, field, id, summarize }

fn request(key: Value, action: Str) -> Summary { summarize(key, [field("action", exact(action))]) }

fn once(key: Value, action: Str) -> Step {
  Step { request: request(key, action), is_repeatable: false }
}

fn repeatable(key: Value, action: Str) -> Step { Step { ..once(key, action), is_repeatable: true } }

const ann = exact("ann")
const bo = exact("bo")

test "a step is used once, and equal requests get successive steps" {
  var player = Player.new([once(ann, "next"), once(ann, "next")])
  expect player.play(request(ann, "next")) == 0
  expect player.play(request(ann, "next")) == 1
  expect player.play(request(ann, "next")) is none
}

test "conversations interleave, but none can skip a step" {
  var player = Player.new([once(ann, "open"), once(ann, "close"), once(bo, "open")])
  expect player.play(request(ann, "close")) is none
  expect player.play(request(bo, "open")) == 2
  expect player.play(request(ann, "open")) == 0
  expect player.play(request(ann, "close")) == 1
}

test "a repeatable step answers until its conversation moves on" {
  var player = Player.new([repeatable(ann, "poll"), once(ann, "close")])
  expect player.play(request(ann, "close")) is none
  for _ in 0..3 { expect player.play(request(ann, "poll")) == 0 }
  expect player.play(request(ann, "close")) == 1
  expect player.play(request(ann, "poll")) is none
}

test "the next step wins over a repeat" {
  var player = Player.new([repeatable(ann, "poll"), repeatable(ann, "poll")])
  expect [0, 1, 1].all(position => player.play(request(ann, "poll")) == position)
}

test "a new session gets the first unclaimed conversation that opens as it does" {
  var player = Player.new([
    once(id("a"), "buy"),
    once(id("b"), "sell"),
    once(id("c"), "buy"),
    once(id("a"), "close"),
    once(id("c"), "close"),
  ])

  expect player.play(request(id("x"), "sell")) == 1
  expect player.play(request(id("y"), "buy")) == 0
  expect player.play(request(id("z"), "close")) is none
  expect player.play(request(id("y"), "buy")) is none
  expect player.play(request(id("z"), "buy")) == 2
  expect player.play(request(id("z"), "close")) == 4
  expect player.play(request(id("y"), "close")) == 3
}

test "a key that was paired in another conversation leads to its own" {
  login = Step { request: summarize(ann, [field("session", id("b"))]), is_repeatable: false }
  var player = Player.new([login, once(id("a"), "buy"), once(id("b"), "buy")])
  expect player.play(summarize(ann, [field("session", id("x"))])) == 0
  expect player.play(request(id("x"), "buy")) == 2
}

test "a refused request pairs nothing" {
  var player = Player.new([once(id("a"), "buy")])
  expect player.play(request(id("x"), "sell")) is none
  expect player.play(request(id("y"), "buy")) == 0
}

fn keyed(key: Value) -> Summary { summarize(key, []) }

test "a number that's an identifier can be a conversation key" {
  recorded = Step { request: keyed(:number_id(Id { text: "1" })), is_repeatable: false }
  var player = Player.new([recorded, recorded])
  expect player.play(keyed(id("7"))) is none
  expect player.play(keyed(:number_id(Id { text: "7" }))) == 0
  expect player.play(keyed(:number_id(Id { text: "8" }))) is none
  expect player.play(keyed(:number_id(Id { text: "7" }))) == 1
}
