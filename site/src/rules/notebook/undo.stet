// Takes back a move to a vine, as if she hadn't made it.
part of notebook

// Only walking can be taken back. She has seen a pick's reading, and mustn't get to throw it away.
fn move_to_undo(moves: [Move]) -> Int? {
  at = try latest_made(moves)
  if moves[at] is :go(_) { at } else { none }
}

pub fn Notebook.can_undo(self) -> Bool { move_to_undo(@moves) is not none }

// Takes back her latest move, or returns false if there's none that she can take back.
pub fn Notebook.undo(edit self) -> Bool {
  spec was = replay(old @moves)
  claim result == (old self).can_undo()
  claim if not result { identical(self, old self) }

  // She's one stop back, in the very walk that her latest move was made from.
  claim if result {
    was.stops == replay(@moves).stops + [was.here]
      and identical(walk_after(replay(@moves), :go(was.here)), was)
  }

  // It never puts a fruit back, reopens a call, or reaches another block or her record.
  claim replay(@moves).picks == was.picks and replay(@moves).call == was.call
  claim if was.call is not none { not result }
  claim identical(self, Notebook { ..old self, moves: @moves }) and @kept() == old @kept()

  at = move_to_undo(@moves) else return false

  // Whatever was refused after it goes too, or a replay might now accept it.
  @moves.truncate(at)
  true
}

// She can undo any move to a vine, and it leaves no trace, so no debrief can tell that she made it.
pub proof fn an_undone_slip_leaves_no_trace(notebook: Notebook, slip: Vine) {
  require replay(notebook.moves).refusal(:go(slip)) is none
  claim after_move(notebook, :go(slip)).can_undo()
  claim identical(after_undo(after_move(notebook, :go(slip))), notebook)
}

// Where her latest move is in the list. An edited save can have refused ones, which aren't moves.
fn latest_made(moves: [Move]) -> Int? {
  claim is_latest(moves, result)
  claim if moves.last() is some(move) and replay(moves[..moves.size - 1]).refusal(move) is none {
    result == moves.size - 1
  }

  var walk = Walk(), latest: Int? = none
  for at, move in moves {
    invariant identical(walk, replay(moves[..at])) and is_latest(moves[..at], latest)

    invariant if at > 0 and replay(moves[..at - 1]).refusal(moves[at - 1]) is none {
      latest == at - 1
    }

    proof replay_carries_on(moves[..at], move, moves[..at + 1])
    if walk.make(move) is none { latest = at }
  }

  latest
}

// The move at that place was made, and nothing after it has changed the walk.
spec fn is_latest(moves: [Move], place: Int?) -> Bool {
  at = place else return identical(replay(moves), Walk())
  0 <= at < moves.size
    and replay(moves[..at]).refusal(moves[at]) is none
    and identical(replay(moves), walk_after(replay(moves[..at]), moves[at]))
}

// Like `after_move`, this is only for claims.
fn after_undo(take notebook: Notebook) -> Notebook {
  _ = notebook.undo()
  notebook
}
