import ./fields { Id, exact, field, id, summarize }
import ./id_map { Pair }

fn pair(recorded: Str, fresh: Str) -> Pair {
  Pair { recorded: Id { text: recorded }, fresh: Id { text: fresh } }
}

fn opening(key: Value, item: Str, user: Str) -> Summary {
  summarize(key, [field("item", exact(item)), field("user", id(user))])
}

fn sample_script() -> Script {
  requests = [
    opening(id("a"), "tea", "u1"),
    opening(id("a"), "jam", "u1"),
    opening(exact("named"), "tea", "u1"),
    opening(id("b"), "tea", "u2"),
    opening(id("c"), "jam", "u3"),
  ]

  Script.new(requests.map(request => Step { request, is_repeatable: false }))
}

fn Openings.candidates_for(self, request: Summary, ids: IdMap) -> List<Size> {
  clues = @clues(request, ids)
  @candidates(clues)
}

test "a request is narrowed down by its outline and by each identifier that's known" {
  openings = Openings.new(sample_script())
  var ids = IdMap.new()
  ids.add(pair("u2", "v2"))
  expect openings.candidates_for(opening(id("x"), "tea", "v9"), ids) == [3, 0]
  expect openings.candidates_for(opening(id("x"), "tea", "v2"), ids) == [3]
  expect openings.candidates_for(opening(id("x"), "egg", "v2"), ids).is_empty()
  expect openings.candidates_for(summarize(id("x"), []), ids).is_empty()
}

test "only claimed conversations are dropped" {
  keys = [id("a"), id("a"), exact("named"), id("b"), id("c")]
  script =
    Script.new(keys.map(key => Step { request: opening(key, "tea", "u1"), is_repeatable: false }))
  var openings = Openings.new(script), ids = IdMap.new()
  ids.add(pair("a", "x"))
  ids.add(pair("c", "y"))
  clue = openings.clues(opening(id("z"), "tea", "u1"), ids)[0]
  openings.drop_stale(clue, script.steps, ids)
  expect openings.positions(clue) == [4, 3]
}

test "the openings before any clue's earliest are skipped" {
  users = ["u1", "u1", "u2", "u2", "u1"]
  script = Script.new(List.filled_by(users.size, at => Step {
    request: opening(id("{at}"), "tea", users[at]),
    is_repeatable: false,
  }))

  var openings = Openings.new(script), ids = IdMap.new()
  ids.add(pair("u1", "v1"))
  clues = openings.clues(opening(id("x"), "tea", "v9"), ids)
  for clue in clues { openings.drop_stale(clue, script.steps, ids) }
  expect openings.candidates(clues) == [4, 3, 2]
  expect openings.candidates_for(opening(id("x"), "tea", "v1"), ids) == [4, 1, 0]
}

type Choice = tea | jam | user | order

fn opening_with(key: Str, choices: [Choice]) -> Summary {
  fields = choices.map(choice => match choice {
    :tea | :jam => field("item", exact(choice.name))
    :user | :order => field("item", id(key, choice.name))
  })

  summarize(id(key), fields)
}

test "a request is only compared with openings that differ from it in nothing but identifiers" (
  recorded: List<List<Choice>>,
  asked: List<Choice>,
) {
  positions = List.filled_by(recorded.size, at => Size(at))
  script = Script.new(positions.map(at => Step {
    request: opening_with("{at}", recorded[at]),
    is_repeatable: false,
  }))

  openings = Openings.new(script)
  for choices in recorded + [asked] {
    expect openings.candidates_for(opening_with("new", choices), IdMap.new())
      == positions.filter(at => recorded[at] == choices).reversed()
  }
}

type Item = tea | jam
type User = ann | bo | cy

test "knowing an identifier never brings in openings with other exact fields" (
  recorded: List<(Item, User)>,
  asked: (Item, User),
) {
  script = Script.new(List.filled_by(recorded.size, at => Step {
    request: opening(id("{at}"), recorded[at].0.name, recorded[at].1.name),
    is_repeatable: false,
  }))

  openings = Openings.new(script)
  var ids = IdMap.new()
  ids.add(pair(asked.1.name, "fresh"))
  positions = openings.candidates_for(opening(id("new"), asked.0.name, "fresh"), ids)
  expect positions.all(at => recorded[at].0 == asked.0)
}
