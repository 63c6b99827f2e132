// Takes a request's JSON body apart into fields, one for each innermost value.
//
// A field's name says how its value is reached, as in body.lines[0].qty. No two ways are spelled
// alike, so the names also tell the body's shape.

import codec
import sha256
import ./fields { Field, Id, Value, exact, field, id, name_part }
import ./json_paths { JsonPath, Tagged, Trail }
import ./json_strings { JsonString }
import ./json_tree { Node }

// The fields inside an array or an object all repeat its name, so one with a long name and many
// values could fill the memory. A name of more bytes than this is shortened.
const longest_shared_name = 500

type Walk {
  body_name: Text,
  id_paths: List<Tagged<Text>>,
  left_out: List<JsonPath>,
  trail: Trail = [],
  found: List<Field> = [],
}

pub fn fields_of(name: Str, body: Str, ids: [(Text, Text)], leave_out: [Text]) -> List<Field> {
  var walk = Walk {
    body_name: name,
    id_paths: json_paths.parse_tagged(ids),
    left_out: leave_out.map(path => json_paths.parse(path)),
  }

  root = json_tree.parse(body) else return [fields.whole(name, body)]
  walk.visit(root, name)
  walk.found
}

fn Walk.visit(edit self, node: Node, name: Str) {
  match node.content {
    :string(string) => @add(name, string_value(string, @kind()))
    :number(text) => @add(name, number_value(text, @kind()))
    :keyword(text) => @add(name, :literal(text))
    :array(items) => @visit_items(items, name)
    :object(members) => @visit_members(members, name)
  }
}

fn Walk.visit_items(edit self, items: [Node], name: Str) {
  shared = @shortened(name)
  for at, item in items {
    @trail.push("{at}")
    @visit(item, "{shared}[{at}]")
    _ = @trail.pop()
  }

  if items.is_empty() { @add(name, :literal("[]")) }
}

fn Walk.visit_members(edit self, members: [(JsonString, Node)], name: Str) {
  shared = @shortened(name)
  var is_empty = true
  for (member, value) in members {
    @trail.push(member.as_text())
    if not @left_out.any(path => path.leads_to(@trail)) {
      part = if member.as_text() is some(text) { name_part(text) } else { member.quoted() }
      @visit(value, "{shared}.{part}")
      is_empty = false
    }

    _ = @trail.pop()
  }

  if is_empty { @add(name, :literal("\{}")) }
}

// A long name keeps its end, and a digest tells it from others that end alike.
fn Walk.shortened(self, name: Str) -> Text {
  if name.size <= longest_shared_name { return name }

  "{@body_name}…{codec.hex(sha256.sha256(name))}…{name.last_bytes(longest_shared_name / 2)}"
}

fn Walk.add(edit self, name: Str, take value: Value) { @found.push(field(name, value)) }

// Returns the kind of identifier that belongs at the end of the trail, if any does.
fn Walk.kind(self) -> Str? { json_paths.tag_at(@id_paths, @trail) }

fn string_value(string: JsonString, kind: Str?) -> Value {
  text = string.as_text() else return :literal(string.quoted())
  if kind is some(named) { id(text, named) } else { exact(text) }
}

fn number_value(text: Str, kind: Str?) -> Value {
  if kind is some(named) { :number_id(Id { text, kind: named }) } else { :literal(text) }
}
