// Finds and swaps the identifiers at the named paths of a reply's JSON body.

import json
import ./fields { Id }
import ./id_search { IdSearch }
import ./json_paths { Tagged, Trail }
import ./json_strings { JsonString }
import ./json_tree { Node }

// `ids` has the paths that hold identifiers, each with its kind. `search` has the paths of strings
// to search, each with its kinds.
pub data JsonReply { body: Text, ids: List<(Text, Text)>, search: List<(Text, List<Text>)> }

// A value that may change, which is written at `start..end` in the body.
data Target { start: Size, end: Size, role: Role }

type Role = string(Id) | number(Id) | searched(JsonString, kinds: List<Text>)

// Returns the identifiers that `replace_all` would replace.
pub fn JsonReply.ids_in(self, search: IdSearch) -> List<Id> {
  @targets().flat_map(target => match target.role {
    :string(id) | :number(id) => [id]
    :searched(string, kinds) => string.runs().flat_map(run => search.ids_in(run, kinds))
  })
}

// Returns the body with its fresh identifiers. Only a value that changes is written anew.
pub fn JsonReply.replace_all(self, search: IdSearch, fresh_for: fn(Id) -> Text) -> Text {
  var output = "", copied: Size = 0
  for target in @targets() {
    written = rewrite(target.role, search, fresh_for) else continue
    output.add(@body[copied..target.start])
    output.add(written)
    copied = target.end
  }

  output.add(@body[copied..])
  output
}

// Returns a value's new JSON, or none if it doesn't change.
fn rewrite(role: Role, search: IdSearch, fresh_for: fn(Id) -> Text) -> Text? {
  match role {
    :string(id) | :number(id) => {
      fresh = fresh_for(id)
      if fresh == id.text { return none }
      if role is :number(_) and json_tree.is_number(fresh) { fresh } else { json.quote(fresh) }
    }
    :searched(string, kinds) => {
      swapped = string.map_runs(run => search.replace_all(run, kinds, fresh_for))
      if swapped == string { none } else { swapped.quoted() }
    }
  }
}

type Walk {
  id_paths: List<Tagged<Text>>,
  search_paths: List<Tagged<List<Text>>>,
  trail: Trail = [],
  found: List<Target> = [],
}

// Returns them in the order that they're written. A body that can't be read has none.
fn JsonReply.targets(self) -> List<Target> {
  var walk = Walk {
    id_paths: json_paths.parse_tagged(@ids),
    search_paths: json_paths.parse_tagged(@search),
  }

  if json_tree.parse(@body) is some(root) { walk.visit(root) }
  walk.found
}

fn Walk.visit(edit self, node: Node) {
  match node.content {
    :string(string) => @add(node, @string_role(string))
    :number(text) => @add(node, @id_kind().map(kind => Role.number(Id { text, kind })))
    :keyword(_) => {}
    :array(items) => for at, item in items { @visit_inside("{at}", item) }
    :object(members) => for (name, value) in members { @visit_inside(name.as_text(), value) }
  }
}

fn Walk.visit_inside(edit self, take step: Text?, node: Node) {
  @trail.push(step)
  @visit(node)
  _ = @trail.pop()
}

fn Walk.add(edit self, node: Node, take role: Role?) {
  if role is some(known) {
    @found.push(Target { start: node.start, end: node.end, role: known })
  }
}

fn Walk.string_role(self, string: JsonString) -> Role? {
  if @id_kind() is some(kind) {
    text = try string.as_text()
    return if text.is_empty() { none } else { :string(Id { text, kind }) }
  }

  :searched(string, try json_paths.tag_at(@search_paths, @trail))
}

fn Walk.id_kind(self) -> Str? { json_paths.tag_at(@id_paths, @trail) }
