// Takes a request's URL apart into fields.

import ./fields { Field, exact, field, id, name_part }
import ./routes { Route }

// A URL after splitting and decoding.
data Parts { segments: List<Text>, parameters: List<(Text, Text)>, fragment: Text? }

pub fn fields_of(
  name: Str,
  url: Str,
  route_texts: [Text],
  ids: [(Text, Text)],
  leave_out: [Text],
) -> List<Field> {
  known_routes = route_texts.map(route => routes.parse(route))
  parts = decode(url) else return [fields.whole(name, url)]

  var found = segment_fields(name, parts.segments, known_routes)
  for (parameter, text) in parts.parameters {
    if leave_out.has(parameter) { continue }

    listed = ids.first_where(each => each.0 == parameter)
    value = if listed is some((_, kind)) { id(text, kind) } else { exact(text) }
    found.push(field("{name}?{name_part(parameter)}", value))
  }

  if parts.fragment is some(text) { found.push(field("{name}#", exact(text))) }
  found
}

fn segment_fields(name: Str, segments: [Text], known_routes: [Route]) -> List<Field> {
  route = known_routes.first_where(each => each.fits(segments))
  var found = List<Field>()
  for at, text in segments {
    // Nothing comes before a leading slash. The others' numbers still show that it's there.
    if at == 0 and text.is_empty() and segments.size > 1 { continue }

    value = if route is some(chosen) and chosen.segments[at] is :id(kind) {
      id(text, kind)
    } else {
      exact(text)
    }

    found.push(field("{name}/{at}", value))
  }

  found
}

// This doesn't use `url.parse_query`, since that reads different bad escapes as the same text.
fn decode(url: Str) -> Parts? {
  (address, fragment) = url.cut('#')
  (path, query) = address.cut('?')
  var parts = Parts { segments: [], parameters: [], fragment: none }
  for segment in path.split('/') { parts.segments.push(try segment.percent_decode()) }
  for pair in (query else "").split('&') {
    if pair.is_empty() { continue }

    (name, value) = pair.cut('=')
    parts.parameters.push((try form_decode(name), try form_decode(value else "")))
  }

  if fragment is some(text) { parts.fragment = try text.percent_decode() }
  parts
}

fn form_decode(text: Str) -> Text? { text.percent_decode(plus_is_space: true) }
