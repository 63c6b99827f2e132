// Draws URLs as their decoded parts, and compares the package with a slow model of when two match.
// The model never reads a URL's text, and shares none of the package's code.

import cassette { Field, url_fields }
import ./helpers { matches }

table Word | text: Str | in_path: Str | in_query: Str | escaped: Str {
  empty    | ""        | ""           | ""            | ""
  letter   | "a"       | "a"          | "a"           | "%61"
  space    | "a b"     | "a%20b"      | "a+b"         | "%61%20b"
  plus     | "a+b"     | "a+b"        | "a%2Bb"       | "a%2bb"
  marks    | "/?&=é"   | "%2F%3F&=é"  | "/?%26%3Dé"   | "%2f%3f%26%3d%c3%a9"
}

type Kind = order | user
type Segment = fixed(Word) | braces(Kind)
type Route = List<Segment> where it.size <= 2
type Words = List<Word> where it.size <= 2
type Parameters = List<(Word, Word)> where it.size <= 4

data Rules { routes: List<Route>, ids: List<(Word, Kind)>, leave_out: Words }
data Address { first: Word, segments: Words, parameters: Parameters }

fn spelled_route(route: Route) -> Text {
  route
    .map(segment => match segment {
      :fixed(word) => "/{word.in_path}"
      :braces(kind) => "/\{{kind.name}}"
    })
    .join("")
}

fn fields_of(address: Address, rules: Rules, is_escaped: Bool) -> List<Field> {
  path = ([address.first] + copy address.segments).map(word => {
    if is_escaped { word.escaped } else { word.in_path }
  })

  query = address.parameters.map(((name, value)) => if is_escaped {
    "{name.escaped}={value.escaped}"
  } else {
    "{name.in_query}={value.in_query}"
  })

  url_fields(
    "url",
    "{path.join("/")}?{query.join("&")}",
    routes: rules.routes.map(spelled_route),
    ids: rules.ids.map(((name, kind)) => (Text(name.text), Text(kind.name))),
    leave_out: rules.leave_out.map(name => Text(name.text)),
  )
}

// A parameter's name, or none for a segment. The kind is none unless it's an identifier.
data Part { name: Word?, word: Word, kind: Kind? }

fn model_fits(route: Route, address: Address) -> Bool {
  if address.first != :empty or route.size != address.segments.size { return false }
  for at, segment in route {
    if segment is :fixed(word) and word != address.segments[at] { return false }
  }

  true
}

fn model_parts(address: Address, rules: Rules) -> List<Part> {
  var parts: List<Part> = [Part { name: none, word: address.first, kind: none }]
  fitting = rules.routes.filter(route => model_fits(route, address))
  for at, word in address.segments {
    kind: Kind? = if fitting is [route, ..] and route[at] is :braces(named) { named } else { none }
    parts.push(Part { name: none, word, kind })
  }

  for name in Word.all {
    kinds = rules.ids.filter(each => each.0 == name).map(each => each.1)
    for (other, word) in address.parameters {
      if other == name and not rules.leave_out.has(name) {
        parts.push(Part { name, word, kind: kinds.first() })
      }
    }
  }

  parts.map(part => if part.word is :empty { Part { ..part, kind: none } } else { part })
}

fn model_matches(ones: [Part], others: [Part]) -> Bool {
  ones.size == others.size and every at, one in ones {
    one.name == others[at].name
      and one.kind == others[at].kind
      and if one.kind is none {
        one.word == others[at].word
      } else {
        every also, another in ones {
          another.kind != one.kind
            or (another.word == one.word) == (others[also].word == others[at].word)
        }
      }
  }
}

// Two drawn URLs seldom match, so this tries each that's one change away.
fn neighbors(address: Address) -> List<Address> {
  var found: List<Address> = [address, Address { ..address, segments: [] }]
  found.push(Address { ..address, parameters: address.parameters.reversed() })
  for word in Word.all {
    found.push(Address { ..address, first: word })
    for at in 0..address.segments.size {
      var segments = copy address.segments[..]
      segments[at] = word
      found.push(Address { ..address, segments })
    }

    for at, (name, value) in address.parameters {
      for changed in [(word, value), (name, word)] {
        var parameters = copy address.parameters[..]
        parameters[at] = changed
        found.push(Address { ..address, parameters })
      }
    }
  }

  found
}

test "two URLs match just when the model says so" (
  segments: Words,
  parameters: Parameters,
  rules: Rules,
) {
  recorded = Address { first: :empty, segments, parameters }
  for actual in neighbors(recorded) {
    expect matches(fields_of(recorded, rules, false), fields_of(actual, rules, true))
      == model_matches(model_parts(recorded, rules), model_parts(actual, rules))
  }
}
