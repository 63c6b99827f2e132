// Reads and writes one JSON string with nothing lost.

import json
import scan { Scanner }

// JSON can spell half of a surrogate pair, as JavaScript does when it cuts an emoji in two. A Text
// can't hold one, and `json.unquote` reads them all as U+FFFD. So this keeps the text before the
// first half, and then each half with the text that follows it. `rest` is nearly always empty.
pub data JsonString { first: Text, rest: List<(Int, Text)> = [] }

const quote_or_backslash = ascii_set("\"\\")

// Reads a string whose opening quote has been eaten, or returns none if it's malformed.
pub fn read(edit input: Scanner) -> JsonString? {
  claim input.remaining() <= old input.remaining()

  var string = JsonString { first: try read_run(edit input) }
  while not input.eat("\"") {
    half = try eat_code_unit(edit input)
    string.rest.push((half, try read_run(edit input)))
  }

  string
}

// Decodes the text up to the closing quote or a lone half.
fn read_run(edit input: Scanner) -> Text? {
  claim input.remaining() <= old input.remaining()

  start = input.offset()
  loop {
    _ = input.eat_until_one_of(quote_or_backslash)
    if input.peek_byte() != '\\' or not eat_escape(edit input) { break }
  }

  json.unquote("\"{input.text_since(start)}\"")
}

// Eats enough of an escape that the rest can't be taken for a quote or another escape. Returns
// false, and eats nothing, if it's a lone half.
fn eat_escape(edit input: Scanner) -> Bool {
  var ahead = input
  match eat_code_unit(edit ahead) {
    some(0xD800..=0xDBFF) => if eat_code_unit(edit ahead) is not some(0xDC00..=0xDFFF) {
      return false
    }
    some(0xDC00..=0xDFFF) => return false
    else => {
      _ = input.next()
      _ = input.next()
      return true
    }
  }

  input = ahead
  true
}

// Eats an escape such as \u00e9, and returns its number.
fn eat_code_unit(edit input: Scanner) -> Int? {
  claim input.remaining() <= old input.remaining()
  claim if result is not none { input.remaining() < old input.remaining() }

  if not input.eat("\\u") { return none }

  var unit = 0
  for _ in 0..4 {
    digit = try (try input.next()).to_digit(16)
    unit = unit * 16 + Int(digit)
  }

  unit
}

// Returns none if the string has a lone half.
pub fn JsonString.as_text(self) -> Str? {
  if @rest.is_empty() { @first } else { none }
}

pub fn JsonString.runs(self) -> List<Text> { [@first] + @rest.map(each => each.1) }

pub fn JsonString.map_runs(self, change: fn(Str) -> Text) -> JsonString {
  JsonString { first: change(@first), rest: @rest.map(((half, run)) => (half, change(run))) }
}

// Spells the string as JSON. Two strings have the same spelling just if they're equal.
pub fn JsonString.quoted(self) -> Text {
  var output = json.quote(@first)
  for (half, run) in @rest {
    _ = output.pop()
    output.add("\\u{half.hex(4)}{json.quote(run)[1..]}")
  }

  output
}
