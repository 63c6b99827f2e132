// Says which segments of a URL are identifiers.

pub type Segment = fixed(Text) | id(kind: Text)

pub data Route { segments: List<Segment> }

const braces = ascii_set("\{}")

// Reads a route such as /users/{user}, and panics if it's malformed.
pub fn parse(route: Str) -> Route {
  if route.has('?') or route.has('#') {
    panic("the route {route} has a ? or a #, but a route only covers what comes before the query")
  }

  Route { segments: route.split('/').map(segment => parse_segment(segment, route)) }
}

fn parse_segment(segment: Str, route: Str) -> Segment {
  if segment.strip_prefix("\{")?.strip_suffix("}") is some(kind) and not has_brace(kind) {
    return :id(kind)
  }

  if has_brace(segment) {
    panic("the route {route} has a brace that isn't one of a pair around a whole segment")
  }

  :fixed(segment.percent_decode() else panic("the route {route} has a % that doesn't decode"))
}

fn has_brace(text: Str) -> Bool { text.find_in(braces) is not none }

// Whether a URL with these decoded segments is one of the route's.
pub fn Route.fits(self, segments: [Text]) -> Bool {
  @segments.size == segments.size and every at, segment in @segments {
    if segment is :fixed(text) { text == segments[at] } else { true }
  }
}
