// What `swap_ids` asks of an IdSwap.

import json
import ./fields { Id }
import ./json_replies { JsonReply }

pub type SwapCall = fresh(Id) | fresh_within(text: Text, kinds: List<Text>) | fresh_json(JsonReply)

// Returns the call as it's written in `swap_ids`, with its default arguments left out.
pub fn spell(call: SwapCall?) -> Text {
  match call {
    some(:fresh(id)) => "fresh({arguments(id.text, [id.kind])})"
    some(:fresh_within(text, kinds)) => "fresh_within({arguments(text, kinds)})"
    some(:fresh_json(reply)) => "fresh_json({json_arguments(reply)})"
    none => "no call"
  }
}

fn arguments(text: Str, kinds: [Text]) -> Text {
  var written = json.quote(text)
  if not kinds[0].is_empty() { written.add(", {json.quote(kinds[0])}") }
  if kinds.size > 1 { written.add(", also: {quoted_list(kinds[1..])}") }

  written
}

fn json_arguments(reply: JsonReply) -> Text {
  ids = reply.ids.map(((path, kind)) => "({json.quote(path)}, {json.quote(kind)})")
  search = reply.search.map(((path, kinds)) => "({json.quote(path)}, {quoted_list(kinds)})")
  var written = json.quote(reply.body)
  if not ids.is_empty() { written.add(", ids: [{ids.join(", ")}]") }
  if not search.is_empty() { written.add(", search: [{search.join(", ")}]") }

  written
}

fn quoted_list(texts: [Text]) -> Text { "[{texts.map(text => json.quote(text)).join(", ")}]" }
