// Compares the package with a slow model, which is written from the rules and shares no code with
// it. There are few names, so that recorded and fresh identifiers often collide.

import cassette { Field, IdSwap, Recording, Replay, Value, exact, field, id }

type Letter = a | b | c | d
type Kind = order | user
data Name { letter: Letter, kind: Kind }
type Key = ann | bo | session(Name)
data Call { key: Key, is_write: Bool, ids: Names }
type Names = List<Name> where it.size <= 2
data Recorded { call: Call, reply_ids: Names, is_repeatable: Bool }
data Answer { position: Int, ids: List<(Text, Kind)> }

// Random calls seldom match, so most are made from an entry, by shifting each of its names.
type Move = any_call(Call) | like(u8, Letter) | like_unused(u8) | like_first_unused

fn id_for(name: Name) -> Value { id(name.letter.name, name.kind.name) }
fn spelled(name: Name) -> (Text, Kind) { (name.letter.name, name.kind) }

fn call_fields(call: Call) -> List<Field> {
  call.ids.map(name => field("id", id_for(name))) + [field("is_write", exact("{call.is_write}"))]
}

fn call_conversation(call: Call) -> Value {
  if call.key is :session(name) { id_for(name) } else { exact("{call.key}") }
}

fn swap_ids(edit answer: Answer, edit ids: IdSwap) {
  for edit each in answer.ids { each.0 = ids.fresh(each.0, each.1.name) }
}

type Model { entries: List<Recorded>, history: List<Int> = [], pairs: List<(Name, Name)> = [] }

fn Model.may_use(self, position: Int) -> Bool {
  if @history.has(position) and not @entries[position].is_repeatable { return false }
  for other, entry in @entries {
    if entry.call.key != @entries[position].call.key { continue }
    if other < position and not @history.has(other) { return false }
    if other > position and @history.has(other) { return false }
  }

  true
}

// Returns all the pairs that there would be if this entry answered the call.
fn Model.pairs_after(self, position: Int, call: Call) -> List<(Name, Name)>? {
  entry = @entries[position]
  if entry.call.is_write != call.is_write or entry.call.ids.size != call.ids.size { return none }

  var pairs = copy @pairs
  if entry.call.key is :session(recorded) and call.key is :session(fresh) {
    pairs.push((recorded, fresh))
  } else if entry.call.key != call.key {
    return none
  }

  for at, recorded in entry.call.ids { pairs.push((recorded, call.ids[at])) }
  for name in entry.reply_ids {
    if not pairs.any(pair => pair.0 == name) { pairs.push((name, name)) }
  }

  if pairs.any(pair => pair.0.kind != pair.1.kind) { return none }
  if pairs.all(p => pairs.all(q => (p.0 == q.0) == (p.1 == q.1))) { pairs } else { none }
}

fn Model.answer(edit self, call: Call) -> Answer? {
  for is_repeat in [false, true] {
    for position in 0..@entries.size {
      if @history.has(position) != is_repeat or not @may_use(position) { continue }
      @pairs = @pairs_after(position, call) else continue
      @history.push(position)
      ids = @entries[position].reply_ids.flat_map(name => {
        @pairs.filter(pair => pair.0 == name).first_items(1).map(pair => spelled(pair.1))
      })

      return Answer { position, ids }
    }
  }

  none
}

fn Model.unused(self) -> List<Int> {
  List.filled_by(@entries.size, at => at).filter(at => not @history.has(at))
}

fn Model.call_for(self, move: Move, usual_shift: Letter) -> Call? {
  unused = @unused()
  (position, shift) = match move {
    :any_call(call) => return call
    :like(pick, by_letter) => (Int(pick) % max(@entries.size, 1), by_letter)
    :like_unused(pick) => (try unused.get(Int(pick) % max(unused.size, 1)), usual_shift)
    :like_first_unused => (try unused.first(), usual_shift)
  }

  call = (try @entries.get(position)).call
  key: Key = if call.key is :session(name) { :session(shifted(name, shift)) } else { call.key }
  Call { key, is_write: call.is_write, ids: call.ids.map(name => shifted(name, shift)) }
}

fn shifted(name: Name, shift: Letter) -> Name {
  Name { ..name, letter: Letter.all[(Int(name.letter) + Int(shift)) % Letter.all.size] }
}

fn replay_of(entries: [Recorded]) -> Replay<Call, Answer> {
  var recording = Recording<Call, Answer>.new()
  for position, entry in entries {
    reply = Answer { position, ids: entry.reply_ids.map(spelled) }
    recording.add(entry.call, reply, entry.is_repeatable)
  }

  Replay.new(recording, call_fields, call_conversation, swap_ids)
}

test "a replay agrees with the model" (entries: List<Recorded>, moves: List<Move>, shift: Letter) {
  var replay = replay_of(entries), model = Model { entries }, miss_count = 0
  for move in moves {
    call = model.call_for(move, shift) else continue
    expected = model.answer(call)
    if expected is some(answer) {
      expect replay.answer(call) == answer
    } else {
      expect replay.answer(call) fails cassette.Miss { .. }
      miss_count += 1
    }
  }

  report = replay.report()
  expect report.unused.map(each => Int(each.position)) == model.unused()
  expect report.misses.size == miss_count

  // Every miss gives a reason.
  for miss in report.misses {
    expect (miss.closest is none) == entries.is_empty()
    if miss.closest is some(closest) and closest.differences.is_empty() {
      expect closest.standing is :used | :waiting(_)
    }
  }
}

test "a recording's own requests get its own replies" (entries: List<Recorded>) {
  var replay = replay_of(entries)
  for entry in replay_of(entries).recording.entries {
    expect replay.answer(entry.request) == entry.reply
  }

  expect replay.finish() succeeds
}
