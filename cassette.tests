import json

test "a recording reads back from JSON" (entries: List<(Text, Int, Bool)>) {
  var recording = Recording<Text, Int>.new()
  for (request, reply, is_repeatable) in entries { recording.add(request, reply, is_repeatable) }

  expect recording.entries.size == entries.size
  expect json.decode<Recording<Text, Int>>(json.encode(recording)) == recording
}

test "a saved entry isn't repeatable unless it says so" {
  recording = json.decode<Recording<Text, Int>>(`{"entries":[{"request":"count","reply":3}]}`)
  expect recording.entries == [Entry { request: "count", reply: 3, is_repeatable: false }]
}

test "a recording can hold types that have no JSON" {
  var recording = Recording<Duration, Duration>.new()
  recording.add(1s, 2s)
  expect recording.entries[0].reply == 2s
}
