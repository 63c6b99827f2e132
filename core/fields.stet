// What's compared of a request: its conversation key and its named fields. The rest of core/ works
// on these, and never sees the user's own types.

import json

// An identifier that's generated anew on each run. Those of different kinds are unrelated, even if
// they have the same text, as order 1 and user 1 do.
pub data Id { text: Text, kind: Text = "" }

// The last two only come from JSON bodies. Different cases never match.
pub type Value =
  | exact(Text)
  | id(Id)
  // JSON for a number, true, false, null, [], {} or a string with a lone surrogate.
  | literal(Text)
  | number_id(Id)  // The same identifier as the `id` with its text, but written as a number.

pub data Field { name: Text, value: Value }

// Where a value is in an entry. A name may repeat, as a header's can, so `occurrence` counts the
// earlier fields that have it.
pub type Place = conversation | field(name: Text, occurrence: Size) | reply

// The conversation key is among the values too, so that it's compared as a field is.
pub data Summary { conversation: Value, values: Map<Place, Value> }
  where values.get(:conversation) == conversation

// A value that has to be the same on every run.
pub fn exact(text: Str) -> Value { :exact(text) }

// A value that may be different on each run. An empty text is the lack of an identifier, so it's
// compared exactly. Otherwise code that forgot to generate one would pass.
pub fn id(text: Str, kind: Str = "") -> Value {
  if text.is_empty() { :exact("") } else { :id(Id { text, kind }) }
}

pub fn Value.as_id(self) -> read Id? {
  match self {
    :id(found) | :number_id(found) => found
    :exact(_) | :literal(_) => none
  }
}

// Returns the value with another identifier in place of any that it has.
pub fn Value.with_id(self, other: Id) -> Value {
  match self {
    :id(_) => :id(other)
    :number_id(_) => :number_id(other)
    :exact(_) | :literal(_) => self
  }
}

pub fn field(name: Str, take value: Value) -> Field { Field { name, value } }

const plain_bytes = ascii_set_where(c => c is 'a'..='z' | 'A'..='Z' | '0'..='9' | '_' | '-')

// Spells a member's or a parameter's name as part of a field's. It's quoted unless it's a plain
// word, so that it can't be taken for several parts.
pub fn name_part(name: Str) -> Text {
  if not name.is_empty() and name.bytes.all(byte => plain_bytes.has(byte)) {
    name
  } else {
    json.quote(name)
  }
}

// The one field of a URL or a body that can't be taken apart. No part of another has its name.
pub fn whole(name: Str, text: Str) -> Field { field("{name} (whole)", exact(text)) }

pub fn summarize(take conversation: Value, fields: [Field]) -> Summary {
  claim is_summary(result, old conversation, fields)

  var values = Map<Place, Value>(), occurrences = Map<Text, Size>()
  values[:conversation] = conversation
  for at, each in fields {
    invariant values.get(:conversation) == conversation and not values.has(:reply)
    invariant every name: Text {
      (occurrences.get(name) else 0) == named(fields[..at], name).size
    }

    invariant has_fields(values, fields[..at])

    edit occurrence = occurrences.get_or_insert(each.name, 0)
    values[:field(each.name, occurrence)] = each.value
    occurrence += 1
  }

  Summary { conversation, values }
}

pub fn Summary.ids(self) -> List<Id> {
  claim every wanted: Id {
    result.has(wanted) == any _, value in @values { value.as_id() == wanted }
  }

  @values.filter_map((_, value) => if value.as_id() is some(found) { copy found } else { none })
}

// Whether a summary holds this key and these fields, and nothing else.
pub spec fn is_summary(summary: Summary, conversation: Value, fields: [Field]) -> Bool {
  summary.conversation == conversation
    and not summary.values.has(:reply)
    and has_fields(summary.values, fields)
}

spec fn has_fields(values: Map<Place, Value>, fields: [Field]) -> Bool {
  every place: Place {
    if place is :field(name, occurrence) {
      values.get(place) == named(fields, name).get(occurrence)?.value
    }
  }
}

spec fn named(fields: [Field], name: Text) -> [Field] { fields.filter(each => each.name == name) }

fn Id.label(self) -> Text {
  if @kind.is_empty() { "id" } else { "{@kind} id" }
}

pub Id is Shown {
  fn text(self) -> Text { "{@label()} {json.quote(@text)}" }
}

pub Value is Shown {
  fn text(self) -> Text {
    match self {
      :exact(text) => json.quote(text)
      :id(identifier) => "{identifier}"
      :literal(text) => text
      :number_id(identifier) => "{identifier.label()} {identifier.text}"
    }
  }
}

pub Place is Shown {
  fn text(self) -> Text {
    match self {
      :conversation => "conversation key"
      :field(name, 0) => name
      :field(name, occurrence) => "{name}[{occurrence}]"
      :reply => "reply"
    }
  }
}

// A body can have thousands of fields, which would bury a miss's differences.
const shown_field_count = 10

pub Summary is Shown {
  fn text(self) -> Text {
    var parts = List<Text>()
    for place, value in @values {
      if parts.size > shown_field_count { break }  // The key comes first, and isn't a field.
      parts.push("{place}: {value}")
    }

    if @values.size > parts.size { parts.push("and {@values.size - parts.size} more") }
    "({parts.join(", ")})"
  }
}
