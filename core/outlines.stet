// Numbers a request by its outline: its places, its exact values and its identifiers' kinds. Those
// are the same on every run. Different outlines seldom share a number, and then it only costs time.

import random
import ./fields { Id, Place, Summary, Value }

// A request's number is the sum of its parts' codes, so the order of its fields doesn't matter.
pub type Outlines { codes: Map<(Place, Value), u32> }

pub fn Outlines.new(requests: [read Summary]) -> Outlines {
  var codes = Map<(Place, Value), u32>(), rng = random.new(0)
  for request in requests {
    for place, value in request.values {
      _ = codes.get_or_insert((place, outline_of(value)), u32(rng.below(1 << 32)))
    }
  }

  Outlines { codes }
}

pub fn Outlines.number(self, request: Summary) -> i128 {
  request.values.keys().sum(place => i128(@code_at(place, request)))
}

fn Outlines.code_at(self, place: Place, request: Summary) -> u32 {
  value = request.values.get(place) else return 0
  @codes.get((place, outline_of(value))) else 1
}

fn outline_of(value: Value) -> Value {
  if value.as_id() is some(id) { value.with_id(Id { text: "", kind: id.kind }) } else { value }
}

// Whether two requests differ in nothing but the texts of their identifiers.
pub spec fn is_same_outline(one: Summary, other: Summary) -> Bool {
  (every place, value in one.values {
    other.values.get(place) is some(others) and outline_of(value) == outline_of(others)
  }) and every place, _ in other.values { one.values.has(place) }
}

pub proof fn numbers_agree(outlines: Outlines, one: Summary, other: Summary) {
  require is_same_outline(one, other)

  claim outlines.number(one) == outlines.number(other)

  prove is_permutation(one.values.keys(), other.values.keys())

  sum_same(
    one.values.keys(),
    place => outlines.code_at(place, one),
    place => outlines.code_at(place, other),
  )
  permutation_sum(one.values.keys(), other.values.keys(), place => outlines.code_at(place, other))
}

pub proof fn sizes_agree(one: Summary, other: Summary) {
  require is_same_outline(one, other)

  claim one.values.size == other.values.size
}
