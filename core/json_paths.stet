// Says which of the user's paths fits a value of a JSON body.

// A JSON Pointer's steps, with their escapes undone. A `*` stands for any one member or item.
pub data JsonPath { steps: List<Text> }

// A path, with the kind or kinds that the user gave for its values.
pub data Tagged<Tag> { path: JsonPath, tag: read Tag }

// The members' names and the items' numbers that lead to a value. A name is none if it has a lone
// surrogate, which no path can spell.
pub type Trail = List<Text?>

// Panics if the path is malformed.
pub fn parse(path: Str) -> JsonPath {
  if path.is_empty() { return JsonPath { steps: [] } }

  rest = path.strip_prefix("/") else panic("the path {path} doesn't start with a /")
  if rest.count("~") != rest.count("~0") + rest.count("~1") {
    panic("the path {path} has a ~ that isn't ~0, for a tilde, or ~1, for a slash")
  }

  JsonPath { steps: rest.split('/').map(step => step.replace("~1", "/").replace("~0", "~")) }
}

// Panics if any of the paths is malformed.
pub fn parse_tagged<Tag>(given: [(Text, Tag)]) -> List<Tagged<Tag>> {
  given.map(((path, tag)) => Tagged { path: parse(path), tag })
}

// Returns the tag of the first path that fits.
pub fn tag_at<Tag>(paths: [Tagged<Tag>], trail: Trail) -> read Tag? {
  claim (result is none) == not paths.any(each => fits(each.path, trail))
  claim if result is some(tag) {
    any at, first in paths {
      identical(tag, first.tag)
        and fits(first.path, trail)
        and every earlier in paths[..at] { not fits(earlier.path, trail) }
    }
  }

  paths.first_where(each => each.path.leads_to(trail))?.tag
}

pub fn JsonPath.leads_to(self, trail: Trail) -> Bool {
  claim result == fits(self, trail)

  @steps.size == trail.size and every at, step in @steps { step == "*" or trail[at] == step }
}

spec fn fits(path: JsonPath, trail: Trail) -> Bool {
  path.steps.size == trail.size and every at in 0..trail.size {
    if path.steps[at] != "*" { trail[at] is some(name) and name == path.steps[at] }
  }
}
