import system { FakeLog, FakeStdout }

test "the demo replays with fresh ids, and explains its miss" {
  var stdout = FakeStdout.new()
  code = with Console = edit stdout, Log = FakeLog.new() { main() }
  expect code == 0

  output = stdout.out.utf8_lossy()
  expect output.contains("\n0 unused entries, 0 refused requests\n")
  expect output.contains("\n2 unused entries, 1 refused request\n")
  expect output.ends_with("\n  item: recorded \"jam\", got \"honey\"\n")

  // Each purchase has an id of its own, and finds it in its reply.
  purchases = output.lines().filter(line => line.contains(" made order "))
  orders = purchases.filter_map(line => line.words().get(3)?.trim_suffix(":"))
  expect Set.of(orders).size == 5
  for at, order in orders { expect purchases[at].ends_with("see /orders/{order}/pay") }
}
