// Laws about a whole replay. This file is only here for its proofs, and can't be imported.

import ./core/comparison { is_same_request }
import ./core/fields { Id, Summary }
import ./core/id_map { IdMap, Pair }
import ./core/id_search { IdSearch }
import ./core/id_swap { IdSwap, perform, rehearse }
import ./core/player { Player }
import ./core/script { Step }

// What a test does at one turn.
pub type Move = ask(Summary) | pair(Pair)

// The step at `position` answered the request at `turn`.
pub data Answered { turn: Size, position: Size }

// Plays any requests and pairs against any recording. Returns the requests that were answered, in
// order, and the pairs that were accepted.
pub fn play_all(steps: List<Step>, moves: [Move]) -> (List<Answered>, List<Pair>, Player) {
  claim is_faithful(result.0, steps, moves, result.2)

  // The pairing that explains every answer, earlier or later, has each pair that was accepted.
  claim every pair in result.1 { result.2.ids.has(pair) }

  // No reply is given twice unless it's repeatable, and no conversation goes backward.
  claim is_orderly(result.0, steps)

  var player = Player.new(copy steps), history = List<Answered>(), accepted = List<Pair>()
  for turn, move in moves {
    invariant is_faithful(history, steps, moves, player)
    invariant every pair in accepted { player.ids.has(pair) }

    match move {
      :ask(request) => {
        if player.play(request) is some(position) { history.push(Answered { turn, position }) }
      }
      :pair(pair) => if player.ids.conflict_with(pair) is none {
        player.pair(pair)
        accepted.push(pair)
      }
    }
  }

  (history, accepted, player)
}

// One pairing of identifiers explains every answer, and just the steps that answered count as used.
spec fn is_faithful(history: [Answered], steps: [Step], moves: [Move], player: Player) -> Bool {
  player.script.steps.size == steps.size
    and (every each in history {
      each.turn < moves.size
        and each.position < steps.size
        and moves[each.turn] is :ask(request)
        and is_same_request(steps[each.position].request, request, player.ids)
    })
    and every at in 0..steps.size {
      player.script.is_used(at) == history.any(each => each.position == at)
    }
}

spec fn is_orderly(history: [Answered], steps: [Step]) -> Bool {
  (every each in history { each.position < steps.size }) and every j, later in history {
    every earlier in history[..j] {
      step = steps[earlier.position]
      if step.request.conversation == steps[later.position].request.conversation {
        earlier.position < later.position
          or (earlier.position == later.position and step.is_repeatable)
      }
    }
  }
}

fn swap_one(edit reply: Id, edit ids: IdSwap) { reply.text = ids.fresh(reply.text, reply.kind) }

// Rehearses a reply that's one identifier, and then makes it.
pub fn carry(recorded: Id, search: IdSearch, ids: IdMap) -> (List<Id>, Id) {
  require not recorded.text.is_empty() and ids.fresh_for.has(recorded)

  claim every id: Id { result.0.has(id) == (id == recorded) }
  claim result.1.text == ids.fresh_for[recorded].text

  rehearsal = rehearse(recorded, swap_one, search)
  (rehearsal.ids, perform(recorded, swap_one, search, rehearsal.calls, ids))
}

fn swap_twice(edit reply: Id, edit ids: IdSwap) {
  swap_one(edit reply, edit ids)
  swap_one(edit reply, edit ids)
}

// Passing an identifier twice by mistake never gives a wrong reply, even if it has traded places.
pub fn carry_twice(recorded: Id, search: IdSearch, ids: IdMap) -> Id {
  require not recorded.text.is_empty() and ids.fresh_for.has(recorded)

  claim result.text == ids.fresh_for[recorded].text

  perform(recorded, swap_twice, search, rehearse(recorded, swap_twice, search).calls, ids)
}

fn swap_two(edit reply: (Id, Id), edit ids: IdSwap) {
  before = copy reply.0.text
  swap_one(edit reply.0, edit ids)
  if reply.0.text == before { swap_one(edit reply.1, edit ids) }
}

// Nor does leaving out the second of two identifiers once the first has changed.
pub fn carry_skipping(first: Id, second: Id, search: IdSearch, ids: IdMap) -> Id {
  require not second.text.is_empty() and ids.fresh_for.has(second)

  claim result.text == ids.fresh_for[second].text

  calls = rehearse((first, second), swap_two, search).calls
  perform((first, second), swap_two, search, calls, ids).1
}
