// Turns saved moves back into a walk. They go through the walk's rules again, so neither a reload
// nor an edited save can put a fruit in the tray twice.
import ./walk { Move, Walk, time_spent }

pub fn replay(moves: [Move]) -> Walk {
  var walk = Walk()
  for move in moves { _ = walk.make(move) }
  walk
}

// This holds for any save, and so after any run of moves and Undos.
pub proof fn the_clock_counts_the_moves_that_stand(moves: [Move]) {
  claim replay(moves).time_left == 3600 - time_spent(replay(moves))

  if moves.size > 0 {
    last = moves.size - 1
    the_clock_counts_the_moves_that_stand(moves[..last])
    replay_carries_on(moves[..last], moves[last], moves)
  }
}

// A replay starts from a new walk, and each move that's saved takes it one move further.
internal proof fn replay_carries_on(moves: [Move], move: Move, longer: [Move]) {
  require longer == moves + [move]
  claim identical(replay(longer), walk_after(replay(moves), move))
  claim if moves.is_empty() { identical(replay(moves), Walk()) }
}

// This is only for claims, which can't edit a walk, to say what a move would make of one.
internal fn walk_after(take walk: Walk, move: Move) -> Walk {
  _ = walk.make(move)
  walk
}
