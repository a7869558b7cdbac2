// What's saved in the browser. A walk is kept as its moves, and is replayed through the rules, so
// neither a reload nor an edited save can put a fruit in the tray twice.
import fields
import json { Json }
import ./crop { Crop }
import ./debrief { Debrief }
import ./walk { Call, Move, Refusal, Walk }

pub data Entry { block_number: Int, fruit_picked: Int, score: Int, call: Call, is_right: Bool }
pub Entry is fields.Fields

pub data Notebook { block_number: Int = 1, moves: List<Move> = [], log: List<Entry> = [] }
pub Notebook is Json

pub fn replay(moves: [Move]) -> Walk {
  var walk = Walk()
  for move in moves { _ = walk.make(move) }
  walk
}

// The logbook and the page both take their figures from this. It's none until she has called.
pub fn Notebook.debrief(self) -> Debrief? {
  claim result?.call == replay(@moves).call
  claim if result is some(debrief) {
    identical(
      debrief,
      Debrief(@block_number, Crop.grow(@block_number), replay(@moves).picks, debrief.call),
    )
  }

  walk = replay(@moves)
  call = try walk.call
  Debrief(@block_number, Crop.grow(@block_number), walk.picks, call)
}

// Writes the move down, or returns the reason that it can't be made.
pub fn Notebook.record(edit self, move: Move) -> Refusal? {
  claim result == replay(old @moves).refusal(move)
  claim if result is not none { identical(self, old self) }
  claim if result is none {
    @moves == old @moves + [move] and @block_number == old @block_number
  }

  // All that's proved of Walk.make holds for the saved walk too.
  claim identical(replay(@moves), after(replay(old @moves), move))

  // A call adds one entry, which says what its debrief says. Nothing else touches the logbook.
  claim if move is :call(call) and result is none {
    @debrief() is some(debrief)
      and @log
        == old @log + [
          Entry {
            block_number: @block_number,
            fruit_picked: replay(old @moves).picks.size,
            score: debrief.method.score(),
            call,
            is_right: debrief.is_call_right(),
          },
        ]
  } else {
    @log == old @log
  }

  if replay(@moves).refusal(move) is some(refusal) { return refusal }
  @moves.push(move)
  proof replay_carries_on(old @moves, move, @moves)
  if move is :call(_) and @debrief() is some(debrief) {
    @log.push(entry_for(@block_number, debrief))
  }

  none
}

// A replay starts from a new walk, and each move that's saved takes it one move further.
proof fn replay_carries_on(moves: [Move], move: Move, longer: [Move]) {
  require longer == moves + [move]
  claim identical(replay(longer), after(replay(moves), move))
  claim if moves.is_empty() { identical(replay(moves), Walk()) }
}

fn after(take walk: Walk, move: Move) -> Walk {
  _ = walk.make(move)
  walk
}

fn entry_for(block_number: Int, debrief: Debrief) -> Entry {
  Entry {
    block_number,
    fruit_picked: debrief.method.fruit_picked,
    score: debrief.method.score(),
    call: debrief.call,
    is_right: debrief.is_call_right(),
  }
}

pub fn Notebook.move_on(edit self) {
  // A walk that's under way is never thrown away, and a revealed crop is never walked again.
  claim if replay(old @moves).call is none {
    identical(self, old self)
  } else {
    @block_number == old @block_number + 1 and @moves.is_empty() and @log == old @log
  }

  if replay(@moves).call is none { return }
  @block_number += 1
  @moves.clear()
}
