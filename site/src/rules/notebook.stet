// What's saved in the browser: this block's walk as its moves, her logbook and her earlier walks.
import json { Json }
import ./block { Fruit, Vine }
import ./brix { Brix }
import ./crop { Crop }
import ./debrief { Debrief }
import ./kept { Kept, keep }
import ./log { Entry, earlier_score, entry_for }
import ./moves { replay, replay_carries_on, walk_after }
import ./walk { Call, Move, Refusal, Walk }

part notebook/calls, notebook/readings, notebook/undo

pub data Notebook {
  block_number: Int = 1,
  moves: List<Move> = [],
  log: List<Entry> = [],
  // The walks that she has gone on from. An old save has none, however long its logbook is.
  earlier: List<Kept> = [],
}

pub Notebook is Json

// The logbook and the page both take their figures from this. It's none until she has called.
pub fn Notebook.debrief(self) -> Debrief? {
  claim result?.call == replay(@moves).call
  claim if result is some(debrief) {
    identical(
      debrief,
      Debrief(@block_number, Crop.grow(@block_number), replay(@moves).picks, debrief.call),
    )
  }

  walk = replay(@moves)
  call = try walk.call
  Debrief(@block_number, Crop.grow(@block_number), walk.picks, call)
}

// This block's walk, once she has called.
pub fn Notebook.called(self) -> Kept? {
  spec made = replay(@moves)
  claim if result is some(walk) {
    walk.block_number == @block_number and walk.route() == made.stops and walk.picks == made.picks
  }

  // A kept walk's debrief is the one that she got when she called.
  claim (result is none) == (@debrief() is none)
  claim if result is some(walk) and @debrief() is some(debrief) {
    identical(walk.debrief(), debrief)
  }

  keep(@block_number, replay(@moves))
}

// All the walks that she can look back at, with the latest last.
pub fn Notebook.kept(self) -> List<Kept> {
  if @called() is some(walk) { @earlier + [walk] } else { @earlier }
}

// Writes the move down, or returns the reason that it can't be made.
pub fn Notebook.make(edit self, move: Move) -> Refusal? {
  claim result == replay(old @moves).refusal(move)
  claim if result is not none { identical(self, old self) }
  claim if result is none {
    @moves == old @moves + [move] and @block_number == old @block_number
  }

  // All that's proved of Walk.make holds for the saved walk too.
  claim identical(replay(@moves), walk_after(replay(old @moves), move))

  // A call adds one entry, which says what its debrief says. Nothing else touches the logbook.
  claim if move is :call(call) and result is none {
    @debrief() is some(debrief)
      and @log
        == old @log + [
          Entry {
            block_number: @block_number,
            fruit_picked: replay(old @moves).picks.size,
            score: debrief.method.score(),
            call,
            is_right: debrief.is_call_right(),
          },
        ]
  } else {
    @log == old @log
  }

  // A walk is kept from the moment that it's called, and no sooner. No move changes a kept walk.
  claim if move is :call(_) and result is none {
    @called() is some(walk) and @kept() == old @kept() + [walk]
  } else {
    @kept() == old @kept()
  }

  // Nobody who calls today is told that she called under an earlier rule.
  claim if move is :call(_) and result is none and @debrief() is some(debrief) {
    earlier_score(@log, @block_number, debrief) is none
  }

  if replay(@moves).refusal(move) is some(refusal) { return refusal }
  @moves.push(move)
  proof replay_carries_on(old @moves, move, @moves)
  if move is :call(_) and @debrief() is some(debrief) {
    @log.push(entry_for(@block_number, debrief))
  }

  none
}

pub fn Notebook.move_on(edit self) {
  // A walk that's under way is never thrown away, and a revealed crop is never walked again.
  claim if replay(old @moves).call is none {
    identical(self, old self)
  } else {
    @block_number == old @block_number + 1 and @moves.is_empty() and @log == old @log
  }

  claim @kept() == old @kept()

  walk = @called() else return
  @earlier.push(walk)
  @block_number += 1
  @moves.clear()
}

// This is only for claims, which can't edit a notebook, to say what a move would make of one.
fn after_move(take notebook: Notebook, move: Move) -> Notebook {
  _ = notebook.make(move)
  notebook
}
