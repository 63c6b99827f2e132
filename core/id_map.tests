fn pair(recorded: Str, fresh: Str) -> Pair {
  Pair { recorded: Id { text: recorded }, fresh: Id { text: fresh } }
}

fn map_of(recorded: Str, fresh: Str) -> IdMap {
  var ids = IdMap.new()
  ids.add(pair(recorded, fresh))
  ids
}

test "a pair rules out any other partner for either of its identifiers" {
  ids = map_of("a", "x")
  expect ids.conflict_with(pair("a", "x")) is none
  expect ids.conflict_with(pair("a", "y")) == pair("a", "x")
  expect ids.conflict_with(pair("b", "x")) == pair("a", "x")
}

test "two identifiers may trade places" {
  var ids = map_of("a", "b")
  expect ids.conflict_with(pair("b", "a")) is none
  ids.add_all(map_of("b", "a"))
  expect ids.fresh_for.size == 2
}

test "identifiers of another kind are unrelated" {
  user = Pair { recorded: Id { text: "1", kind: "user" }, fresh: Id { text: "3", kind: "user" } }
  expect map_of("1", "2").conflict_with(user) is none
}
