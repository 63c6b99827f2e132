// Says which of the user's paths fits a value of a JSON body.

// A JSON Pointer's steps, with their escapes undone. A `*` stands for any one member or item.
pub data JsonPath { steps: List<Text> }

// The members' names and the items' numbers that lead to a value. A name is none if it has a lone
// surrogate, which no path can spell.
pub type Trail = List<Text?>

// Panics if the path is malformed.
pub fn parse(path: Str) -> JsonPath {
  if path.is_empty() { return JsonPath { steps: [] } }

  rest = path.strip_prefix("/") else panic("the path {path} doesn't start with a /")
  if rest.count("~") != rest.count("~0") + rest.count("~1") {
    panic("the path {path} has a ~ that isn't ~0, for a tilde, or ~1, for a slash")
  }

  JsonPath { steps: rest.split('/').map(step => step.replace("~1", "/").replace("~0", "~")) }
}

// Returns the position of the first path that fits.
pub fn find(paths: [JsonPath], trail: Trail) -> Size? {
  claim if result is some(at) { at < paths.size and fits(paths[at], trail) }
  claim every at, path in paths {
    if fits(path, trail) { result is some(first) and first <= at }
  }

  paths.find_where(
    path => path.steps.size == trail.size
      and every at, step in path.steps { step == "*" or trail[at] == step }
  )
}

spec fn fits(path: JsonPath, trail: Trail) -> Bool {
  path.steps.size == trail.size and every at in 0..trail.size {
    if path.steps[at] != "*" { trail[at] is some(name) and name == path.steps[at] }
  }
}
