import system { FakeStdout }
import tasks

test "a wrong reply fails, and says which it was" {
  timer = Timer.start("polls", 10s)
  expect timer.check_reply(3, 7, 7) succeeds
  expect timer.check_reply(4, 8, 7) fails WrongReply { name: "polls", number: 4, reply: "8" }
}

test "a replay fails once it's past its limit" with Console = FakeStdout.new() {
  timer = Timer.start("polls", 10s)
  _ = tasks.sleep(11s)
  expect timer.check_reply(0, 7, 7) fails TooSlow { name: "polls", .. }
  expect timer.finish() fails TooSlow { name: "polls", .. }
}

test "a last request that's answered fails" with Console = FakeStdout.new() {
  expect Timer.start("polls", 10s).finish_with_miss(() => 7) fails NotRefused { name: "polls" }
}
