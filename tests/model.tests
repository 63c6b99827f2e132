// Compares the package with a slow model, which is written from the rules and shares no code with
// it. There are few names, so that recorded and fresh identifiers often collide.

import cassette { Field, IdSwap, Recording, Replay, Value, exact, field, id }

type Letter = a | b | c | d
type Kind = order | user
data Name { letter: Letter, kind: Kind }
type Key = ann | bo | session(Name)
data Call { key: Key, is_write: Bool, ids: Names }
type Names = List<Name> where it.size <= 2
data Recorded { call: Call, reply_ids: Names, is_repeatable: Bool }
data Answer { position: Int, ids: List<(Text, Kind)> }

// Random calls seldom match, so most are made from an entry, by shifting each of its names.
type Move = any_call(Call) | like(u8, Letter) | like_unused(u8) | like_first_unused

// What a test may pair before a move. The usual shift agrees with most of the calls.
type Pairing = nothing | usual(Name) | shifted_by(Name, Letter)
type Outcome = paired | empty | not_recorded | conflict

fn id_for(name: Name) -> Value { id(name.letter.name, name.kind.name) }
fn spelled(name: Name) -> (Text, Kind) { (name.letter.name, name.kind) }

fn call_fields(call: Call) -> List<Field> {
  call.ids.map(name => field("id", id_for(name))) + [field("is_write", exact("{call.is_write}"))]
}

fn call_conversation(call: Call) -> Value {
  if call.key is :session(name) { id_for(name) } else { exact("{call.key}") }
}

fn swap_ids(edit answer: Answer, edit ids: IdSwap) {
  for edit each in answer.ids { each.0 = ids.fresh(each.0, each.1.name) }
}

type Model { entries: List<Recorded>, history: List<Int> = [], pairs: List<(Name, Name)> = [] }

fn Model.may_use(self, position: Int) -> Bool {
  if @history.has(position) and not @entries[position].is_repeatable { return false }
  for other, entry in @entries {
    if entry.call.key != @entries[position].call.key { continue }
    if other < position and not @history.has(other) { return false }
    if other > position and @history.has(other) { return false }
  }

  true
}

// Returns all the pairs that there would be if this entry answered the call.
fn Model.pairs_after(self, entry: Recorded, call: Call) -> List<(Name, Name)>? {
  if entry.call.is_write != call.is_write or entry.call.ids.size != call.ids.size { return none }

  var pairs = copy @pairs
  if entry.call.key is :session(recorded) and call.key is :session(fresh) {
    pairs.push((recorded, fresh))
  } else if entry.call.key != call.key {
    return none
  }

  for at, recorded in entry.call.ids { pairs.push((recorded, call.ids[at])) }
  for name in entry.reply_ids {
    if not pairs.any(pair => pair.0 == name) { pairs.push((name, name)) }
  }

  if pairs.any(pair => pair.0.kind != pair.1.kind) { return none }
  if is_one_to_one(pairs) { pairs } else { none }
}

fn is_one_to_one(pairs: [(Name, Name)]) -> Bool {
  pairs.all(p => pairs.all(q => (p.0 == q.0) == (p.1 == q.1)))
}

fn Model.answer(edit self, call: Call) -> Answer? {
  for is_repeat in [false, true] {
    for position in 0..@entries.size {
      if @history.has(position) != is_repeat or not @may_use(position) { continue }
      @pairs = @pairs_after(@entries[position], call) else continue
      @history.push(position)
      ids = @entries[position].reply_ids.flat_map(name => {
        @pairs.filter(pair => pair.0 == name).first_items(1).map(pair => spelled(pair.1))
      })

      return Answer { position, ids }
    }
  }

  none
}

// Returns the earliest entry that's next, and would answer the call if its reply held no names.
fn Model.next_match(self, call: Call) -> Int? {
  @unused().first_where(position => {
    @may_use(position)
      and @pairs_after(Recorded { ..@entries[position], reply_ids: [] }, call) is not none
  })
}

fn Model.pair(edit self, recorded: Name, fresh: Name) -> Outcome {
  if not @recorded_names().has(recorded) { return :not_recorded }
  if not is_one_to_one(@pairs + [(recorded, fresh)]) { return :conflict }
  @pairs.push((recorded, fresh))
  :paired
}

fn Model.recorded_names(self) -> List<Name> {
  var names = List<Name>()
  for entry in @entries {
    if entry.call.key is :session(name) { names.push(name) }
    names.extend(entry.call.ids)
  }

  names
}

fn Model.unused(self) -> List<Int> {
  List.filled_by(@entries.size, at => at).filter(at => not @history.has(at))
}

fn Model.call_for(self, move: Move, usual_shift: Letter) -> Call? {
  unused = @unused()
  (position, shift) = match move {
    :any_call(call) => return call
    :like(pick, by_letter) => (Int(pick) % max(@entries.size, 1), by_letter)
    :like_unused(pick) => (try unused.get(Int(pick) % max(unused.size, 1)), usual_shift)
    :like_first_unused => (try unused.first(), usual_shift)
  }

  call = (try @entries.get(position)).call
  key: Key = if call.key is :session(name) { :session(shifted(name, shift)) } else { call.key }
  Call { key, is_write: call.is_write, ids: call.ids.map(name => shifted(name, shift)) }
}

fn shifted(name: Name, shift: Letter) -> Name {
  Name { ..name, letter: Letter.all[(Int(name.letter) + Int(shift)) % Letter.all.size] }
}

fn replay_of(entries: [Recorded]) -> Replay<Call, Answer> {
  var recording = Recording<Call, Answer>.new()
  for position, entry in entries {
    reply = Answer { position, ids: entry.reply_ids.map(spelled) }
    recording.add(entry.call, reply, entry.is_repeatable)
  }

  Replay.new(recording, call_fields, call_conversation, swap_ids)
}

fn outcome_of(edit replay: Replay<Call, Answer>, recorded: Name, fresh: Name) -> Outcome {
  replay.pair(recorded.letter.name, fresh.letter.name, recorded.kind.name) catch problem {
    return match problem.reason {
      :empty => :empty
      :not_recorded => :not_recorded
      :conflict(_) => :conflict
    }
  }

  :paired
}

fn pair_for(pairing: Pairing, usual_shift: Letter) -> (Name, Name)? {
  match pairing {
    :nothing => none
    :usual(name) => (name, shifted(name, usual_shift))
    :shifted_by(name, shift) => (name, shifted(name, shift))
  }
}

test "a replay agrees with the model" (entries: List<Recorded>, moves: List<Move>, shift: Letter) {
  compare_with_model(entries, moves.map(move => (Pairing.nothing, move)), shift)
}

test "a replay agrees with the model when identifiers are paired along the way" (
  entries: List<Recorded>,
  turns: List<(Pairing, Move)>,
  shift: Letter,
) {
  compare_with_model(entries, turns, shift)
}

fn compare_with_model(entries: [Recorded], turns: [(Pairing, Move)], shift: Letter) {
  var replay = replay_of(entries), model = Model { entries }, miss_count = 0
  for (pairing, move) in turns {
    if pair_for(pairing, shift) is some((recorded, fresh)) {
      expect outcome_of(edit replay, recorded, fresh) == model.pair(recorded, fresh)
    }

    call = model.call_for(move, shift) else continue
    expected = model.answer(call)
    if expected is some(answer) {
      expect replay.answer(call) == answer
    } else {
      expect replay.answer(call) fails cassette.Miss { .. }
      if model.next_match(call) is some(position) {
        expect replay.report().misses[miss_count].closest is some(closest)
          and closest.position == position
          and closest.differences.map(difference => difference.place) == [:reply]
      }

      miss_count += 1
    }
  }

  report = replay.report()
  expect report.unused.map(each => Int(each.position)) == model.unused()
  expect report.misses.size == miss_count

  // Every miss gives a reason.
  for miss in report.misses {
    expect (miss.closest is none) == entries.is_empty()
    if miss.closest is some(closest) and closest.differences.is_empty() {
      expect closest.standing is :used | :waiting(_)
    }
  }
}

test "a recording's own requests get its own replies" (entries: List<Recorded>) {
  var replay = replay_of(entries)
  for entry in replay_of(entries).recording.entries {
    expect replay.answer(entry.request) == entry.reply
  }

  expect replay.finish() succeeds
}
