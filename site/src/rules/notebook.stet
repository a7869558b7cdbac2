// What's saved in the browser. A walk is kept as its moves, and is replayed through the rules, so
// neither a reload nor an edited save can put a fruit in the tray twice.
import fields
import json { Json }
import ./block { Fruit }
import ./crop { Crop }
import ./debrief { Debrief }
import ./walk { Call, Move, Refusal, Walk }

pub data Entry { block_number: Int, fruit_picked: Int, score: Int, call: Call, is_right: Bool }
pub Entry is fields.Fields

pub data Notebook { block_number: Int = 1, moves: List<Move> = [], log: List<Entry> = [] }
pub Notebook is Json

pub fn replay(moves: [Move]) -> Walk {
  var walk = Walk()
  for move in moves { _ = walk.make(move) }
  walk
}

// Writes the move down, or returns the reason that it can't be made.
pub fn Notebook.record(edit self, move: Move) -> Refusal? {
  walk = replay(@moves)
  if walk.refusal(move) is some(refusal) { return refusal }
  @moves.push(move)
  if move is :call(call) { @log.push(entry_for(@block_number, walk.picks, call)) }
  none
}

fn entry_for(block_number: Int, picks: [Fruit], call: Call) -> Entry {
  debrief = Debrief(block_number, Crop.grow(block_number), picks, call)
  Entry {
    block_number,
    fruit_picked: picks.size,
    score: debrief.method.score(),
    call,
    is_right: debrief.is_call_right(),
  }
}

pub fn Notebook.move_on(edit self) {
  // A walk that's under way is never thrown away, and a revealed crop is never walked again.
  claim if replay(old @moves).call is none {
    identical(self, old self)
  } else {
    @block_number == old @block_number + 1 and @moves.is_empty() and @log == old @log
  }

  if replay(@moves).call is none { return }
  @block_number += 1
  @moves.clear()
}
