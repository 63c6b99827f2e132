// What `swap_ids` asks of an IdSwap.

import json
import ./fields { Id }

pub type SwapCall = fresh(Id) | fresh_within(text: Text, kinds: List<Text>)

// Returns the call as it's written in `swap_ids`, with its default arguments left out.
pub fn spell(call: SwapCall?) -> Text {
  match call {
    some(:fresh(id)) => "fresh({arguments(id.text, [id.kind])})"
    some(:fresh_within(text, kinds)) => "fresh_within({arguments(text, kinds)})"
    none => "no call"
  }
}

fn arguments(text: Str, kinds: [Text]) -> Text {
  var written = json.quote(text)
  if not kinds[0].is_empty() { written.add(", {json.quote(kinds[0])}") }
  if kinds.size > 1 {
    written.add(", also: [{kinds[1..].map(kind => json.quote(kind)).join(", ")}]")
  }

  written
}
