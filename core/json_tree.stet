// Reads a JSON body, and notes where each value is written. The json module doesn't give those
// positions, which a reply needs in order to keep its other bytes.

import json
import scan { Scanner }
import ./json_strings { JsonString }

// A value, which is written at `start..end` in its body.
pub data Node { start: Size, end: Size, content: Content }

pub type Content =
  | string(JsonString)
  | number(Text)   // As it's written.
  | keyword(Text)  // true, false or null.
  | array(List<Node>)
  | object(List<(JsonString, Node)>)

const spaces = ascii_set(" \t\r\n")
const number_bytes = ascii_set("0123456789+-.eE")

// Returns none if the body isn't JSON, repeats a member's name or nests too deeply.
pub fn parse(body: Str) -> Node? {
  claim terminates

  var input = scan.new(body)
  root = try (read_node(edit input) catch TooDeep(_) { none })
  if input.is_at_end() { root } else { none }
}

pub fn is_number(text: Str) -> Bool { json.Number.of(text) is not none }

// Reads a value and the spaces around it.
fn read_node(edit input: Scanner) -> Node? {
  claim if succeeds and result is not none { input.remaining() < old input.remaining() }

  input.skip_while(spaces)
  start = input.offset()
  content = try read_content(edit input)
  end = input.offset()
  input.skip_while(spaces)
  Node { start, end, content }
}

fn read_content(edit input: Scanner) -> Content? {
  claim if succeeds and result is not none { input.remaining() < old input.remaining() }

  if input.peek_byte() is some('[' | '{') { return read_nested(edit input) }
  if input.eat("\"") { return :string(try json_strings.read(edit input)) }
  for keyword in ["true", "false", "null"] {
    if input.eat(keyword) { return :keyword(keyword) }
  }

  written = input.eat_while(number_bytes)
  if is_number(written) { :number(written) } else { none }
}

fn read_nested(edit input: Scanner) -> Content? {
  max_depth 100

  claim if succeeds and result is not none { input.remaining() < old input.remaining() }

  if input.next() == '[' {
    :array(try read_items(edit input))
  } else {
    :object(try read_members(edit input))
  }
}

fn read_items(edit input: Scanner) -> List<Node>? {
  claim if succeeds and result is not none { input.remaining() < old input.remaining() }

  var items = List<Node>()
  while not eat_mark(edit input, "]") {
    if not items.is_empty() and not input.eat(",") { return none }
    items.push(try read_node(edit input))
  }

  items
}

fn read_members(edit input: Scanner) -> List<(JsonString, Node)>? {
  claim if succeeds and result is not none { input.remaining() < old input.remaining() }

  var members = List<(JsonString, Node)>(), names = Set<JsonString>()
  while not eat_mark(edit input, "}") {
    if not members.is_empty() and not input.eat(",") { return none }
    if not eat_mark(edit input, "\"") { return none }

    name = try json_strings.read(edit input)
    if names.has(name) or not eat_mark(edit input, ":") { return none }

    names.add(name)
    members.push((name, try read_node(edit input)))
  }

  members
}

// `Scanner.eat_token` would also skip spaces that JSON doesn't allow, such as a form feed.
fn eat_mark(edit input: Scanner, mark: Str) -> Bool {
  input.skip_while(spaces)
  input.eat(mark)
}
