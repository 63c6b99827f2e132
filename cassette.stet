// Records a test's requests to an outside service, with their replies, and answers later runs from
// that recording.

pub module

import json { Json }

// One request and the reply that it got.
pub data Entry<Request: Owned, Reply: Owned> {
  request: Request,
  reply: Reply,
  is_repeatable: Bool = false,
}

pub Entry<Request: Json, Reply: Json> is Json

// Entries in the order that they happened. It can be saved as JSON if its requests and replies can.
pub data Recording<Request: Owned, Reply: Owned> { entries: List<Entry<Request, Reply>> }

pub Recording<Request: Json, Reply: Json> is Json

pub fn Recording.new() -> Recording<Request, Reply> { Recording { entries: [] } }

pub fn Recording.add(
  edit self,
  take request: Request,
  take reply: Reply,
  is_repeatable: Bool = false,
) {
  @entries.push(Entry { request, reply, is_repeatable })
}
