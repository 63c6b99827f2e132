fn read_all(quoted: Str) -> JsonString? {
  var input = scan.new(try quoted.strip_prefix("\""))
  string = try read(edit input)
  if input.is_at_end() { string } else { none }
}

test "any text reads back" (text: Text) {
  string = read_all(json.quote(text)) else panic("it's a JSON string")
  expect string.as_text() == text and string.quoted() == json.quote(text)
}

expect read_all(`"\u00e9\/\\ud83d\"\uD83D\ude00"`) == JsonString { first: `é/\ud83d"😀` }

test "lone halves are kept apart from the text, and written back" {
  string = read_all(`"\u0061\uD83D\ud83d\ude00\ude01\ud83d\n"`) else panic("it's a JSON string")
  expect string == JsonString { first: "a", rest: [(0xD83D, "😀"), (0xDE01, ""), (0xD83D, "\n")] }
  expect string.as_text() is none and string.runs() == ["a", "😀", "", "\n"]
  expect string.quoted() == `"a\ud83d😀\ude01\ud83d\n"`
  expect string.map_runs(run => "<{run}>").quoted() == `"<a>\ud83d<😀>\ude01<>\ud83d<\n>"`
}

test "a malformed string is refused" {
  quoted =
    each(`"`, `"a`, `"\`, `"\"`, `"\x"`, `"\é"`, `"\u12"`, `"\u+123"`, `"\ud83d\u12"`, "\"\n\"")
  expect read_all(quoted) is none
}
