// Keeps track of whose turn it is in each conversation. It doesn't look at incoming requests.

import ./fields { Id, Summary, Value }

// What a replay needs to know about one entry of the recording.
pub data Step { request: Summary, is_repeatable: Bool, reply_ids: List<Id> = [] }

// A step is known by its position in the recording, and a conversation by its recorded key.
pub type Script {
  pub readonly steps: List<Step>,
  pub readonly first: Map<Value, Size>,  // Each conversation's first step.
  following: List<Size?>,  // For each step, the next one of its conversation.
  latest: Map<Value, Size>,  // The last step that was used, in each conversation that has begun.
}
  claim @following.size == @steps.size
  claim every at, step in @steps {
    is_next(@steps, step.request.conversation, at, @following[at])
  }
  claim every key: Value { is_next(@steps, key, -1, @first.get(key)) }
  claim every key, at in @latest { is_in(@steps, at, key) }

pub fn Script.new(take steps: List<Step>) -> Script {
  claim identical(result.steps, old steps)
  claim every at in 0..result.steps.size { not result.is_used(at) }

  var first = Map<Value, Size>(), following = List<Size?>.filled(steps.size, none)
  for at, step in reverse steps {
    invariant every key: Value { is_next(steps, key, at - 1, first.get(key)) }
    invariant every later in at..steps.size {
      is_next(steps, steps[later].request.conversation, later, following[later])
    }

    following[at] = first.get(step.request.conversation)
    first[step.request.conversation] = at
  }

  Script { steps, first, following, latest: Map() }
}

pub fn Script.is_used(self, position: Size) -> Bool {
  require position < @steps.size

  @latest.get(@steps[position].request.conversation) is some(latest) and position <= latest
}

// Returns the conversation's first unused step.
pub fn Script.next_in(self, key: Value) -> Size? {
  claim if result is some(at) {
    is_in(@steps, at, key) and @is_ready(at) and not @is_used(at)
  }

  claim every at in 0..@steps.size {
    if is_in(@steps, at, key) and @is_ready(at) and not @is_used(at) { result == at }
  }

  if @latest.get(key) is some(latest) { @following[latest] } else { @first.get(key) }
}

// Returns the step of this conversation that may be used again.
pub fn Script.repeat_in(self, key: Value) -> Size? {
  claim if result is some(at) { is_in(@steps, at, key) and @is_ready(at) and @is_used(at) }
  claim every at in 0..@steps.size {
    if is_in(@steps, at, key) and @is_ready(at) and @is_used(at) { result == at }
  }

  latest = try @latest.get(key)
  if @steps[latest].is_repeatable { latest } else { none }
}

pub fn Script.mark_used(edit self, position: Size) {
  proved require position < @steps.size and @is_ready(position)

  claim identical(@steps, old @steps) and identical(@first, old @first)
  claim every at in 0..@steps.size { @is_used(at) == (at == position or (old self).is_used(at)) }

  @latest[@steps[position].request.conversation] = position
}

// Whether a step may be used now: it's unused or repeatable, and in its conversation, all the
// earlier steps have been used and none of the later ones has.
pub spec fn Script.is_ready(self, position: Size) -> Bool {
  position < @steps.size
    and (@steps[position].is_repeatable or not @is_used(position))
    and every other in 0..@steps.size {
      if other != position and is_in(@steps, other, @steps[position].request.conversation) {
        @is_used(other) == (other < position)
      }
    }
}

pub spec fn is_in(steps: [Step], at: Int, key: Value) -> Bool {
  0 <= at < steps.size and steps[at].request.conversation == key
}

// Whether `next` is the conversation's first step after the position `after`.
spec fn is_next(steps: [Step], key: Value, after: Int, next: Size?) -> Bool {
  (if next is some(at) { at > after and is_in(steps, at, key) }) and every at in 0..steps.size {
    if at > after and is_in(steps, at, key) { next is some(found) and found <= at }
  }
}
