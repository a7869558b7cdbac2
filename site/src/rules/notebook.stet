// What's saved in the browser. A walk is kept as its moves, and is replayed through the rules, so
// neither a reload nor an edited save can put a fruit in the tray twice.
import json { Json }
import ./walk { Move, Refusal, Walk }

pub data Notebook { block_number: Int = 1, moves: List<Move> = [] }
pub Notebook is Json

pub fn replay(moves: [Move]) -> Walk {
  var walk = Walk()
  for move in moves { _ = walk.make(move) }
  walk
}

// Writes the move down, or returns the reason that it can't be made.
pub fn Notebook.record(edit self, move: Move) -> Refusal? {
  if replay(@moves).refusal(move) is some(refusal) { return refusal }
  @moves.push(move)
  none
}
