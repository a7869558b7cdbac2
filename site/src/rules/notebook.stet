// What's saved in the browser. This block's walk is saved as its moves, and is replayed through the
// rules, so neither a reload nor an edited save can put a fruit in the tray twice.
import fields
import json { Json }
import ./block { Fruit, Vine }
import ./brix { Brix }
import ./crop { Crop }
import ./debrief { Debrief }
import ./kept { Kept, keep }
import ./walk { Call, Move, Refusal, Walk, time_spent }

pub data Entry { block_number: Int, fruit_picked: Int, score: Int, call: Call, is_right: Bool }
pub Entry is fields.Fields

pub data Notebook {
  block_number: Int = 1,
  moves: List<Move> = [],
  log: List<Entry> = [],
  // The walks that she has gone on from. An old save has none, however long its logbook is.
  earlier: List<Kept> = [],
}

pub Notebook is Json

pub fn replay(moves: [Move]) -> Walk {
  var walk = Walk()
  for move in moves { _ = walk.make(move) }
  walk
}

// The logbook and the page both take their figures from this. It's none until she has called.
pub fn Notebook.debrief(self) -> Debrief? {
  claim result?.call == replay(@moves).call
  claim if result is some(debrief) {
    identical(
      debrief,
      Debrief(@block_number, Crop.grow(@block_number), replay(@moves).picks, debrief.call),
    )
  }

  walk = replay(@moves)
  call = try walk.call
  Debrief(@block_number, Crop.grow(@block_number), walk.picks, call)
}

// This block's walk, once she has called.
pub fn Notebook.called(self) -> Kept? {
  spec made = replay(@moves)
  claim if result is some(walk) {
    walk.block_number == @block_number and walk.route() == made.stops and walk.picks == made.picks
  }

  // A kept walk's debrief is the one that she got when she called.
  claim (result is none) == (@debrief() is none)
  claim if result is some(walk) and @debrief() is some(debrief) {
    identical(walk.debrief(), debrief)
  }

  keep(@block_number, replay(@moves))
}

// All the walks that she can look back at, with the latest last.
pub fn Notebook.kept(self) -> List<Kept> {
  if @called() is some(walk) { @earlier + [walk] } else { @earlier }
}

// The logbook's score for a block, if its debrief now gives another.
pub fn earlier_score(log: [Entry], block_number: Int, debrief: Debrief) -> Int? {
  claim if result is some(score) {
    score != debrief.method.score()
      and any entry in log { entry.block_number == block_number and entry.score == score }
  }

  entry = try log.last_where(line => line.block_number == block_number)
  if entry.score == debrief.method.score() { return none }
  entry.score
}

// Writes the move down, or returns the reason that it can't be made.
pub fn Notebook.make(edit self, move: Move) -> Refusal? {
  claim result == replay(old @moves).refusal(move)
  claim if result is not none { identical(self, old self) }
  claim if result is none {
    @moves == old @moves + [move] and @block_number == old @block_number
  }

  // All that's proved of Walk.make holds for the saved walk too.
  claim identical(replay(@moves), after(replay(old @moves), move))

  // A call adds one entry, which says what its debrief says. Nothing else touches the logbook.
  claim if move is :call(call) and result is none {
    @debrief() is some(debrief)
      and @log
        == old @log + [
          Entry {
            block_number: @block_number,
            fruit_picked: replay(old @moves).picks.size,
            score: debrief.method.score(),
            call,
            is_right: debrief.is_call_right(),
          },
        ]
  } else {
    @log == old @log
  }

  // A walk is kept from the moment that it's called, and no sooner. No move changes a kept walk.
  claim if move is :call(_) and result is none {
    @called() is some(walk) and @kept() == old @kept() + [walk]
  } else {
    @kept() == old @kept()
  }

  // Nobody who calls today is told that she called under an earlier rule.
  claim if move is :call(_) and result is none and @debrief() is some(debrief) {
    earlier_score(@log, @block_number, debrief) is none
  }

  if replay(@moves).refusal(move) is some(refusal) { return refusal }
  @moves.push(move)
  proof replay_carries_on(old @moves, move, @moves)
  if move is :call(_) and @debrief() is some(debrief) {
    @log.push(entry_for(@block_number, debrief))
  }

  none
}

// What a call is made on.
pub data Tray { block_number: Int, picks: List<Fruit> }

// Only the notebook can tell that a tray changed. Any other refusal is the walk's.
pub type CallRefusal = tray_changed | by_walk(Refusal)

// Writes down a call that she chose while she was looking at the tray `seen`.
pub fn Notebook.make_call(edit self, call: Call, seen: Tray) -> CallRefusal? {
  // A call, which is final, never covers any fruit or block but those that she saw.
  claim if result is none {
    @block_number == seen.block_number and replay(@moves).picks == seen.picks
  } else {
    identical(self, old self)
  }

  // She's told that the tray changed just when it did, unless it's too late to call again.
  // Otherwise it's a call like any other, wherever she has walked meanwhile.
  spec was = replay(old @moves)
  spec is_same = old @block_number == seen.block_number and was.picks == seen.picks
  claim if is_same or was.call is not none {
    result == was.refusal(:call(call)).map(reason => CallRefusal.by_walk(reason))
      and identical(self, recorded(old self, :call(call)))
  } else {
    result == :tray_changed
  }

  walk = replay(@moves)
  tray = Tray { block_number: @block_number, picks: walk.picks }
  if walk.call is none and tray != seen { return :tray_changed }
  @make(:call(call)).map(reason => CallRefusal.by_walk(reason))
}

fn recorded(take notebook: Notebook, move: Move) -> Notebook {
  _ = notebook.make(move)
  notebook
}

// A replay starts from a new walk, and each move that's saved takes it one move further.
proof fn replay_carries_on(moves: [Move], move: Move, longer: [Move]) {
  require longer == moves + [move]
  claim identical(replay(longer), after(replay(moves), move))
  claim if moves.is_empty() { identical(replay(moves), Walk()) }
}

fn after(take walk: Walk, move: Move) -> Walk {
  _ = walk.make(move)
  walk
}

fn entry_for(block_number: Int, debrief: Debrief) -> Entry {
  Entry {
    block_number,
    fruit_picked: debrief.method.fruit_picked,
    score: debrief.method.score(),
    call: debrief.call,
    is_right: debrief.is_call_right(),
  }
}

// Where her latest move is in the list. An edited save can have refused ones, which aren't moves.
fn latest_made(moves: [Move]) -> Int? {
  claim is_latest(moves, result)
  claim if moves.last() is some(move) and replay(moves[..moves.size - 1]).refusal(move) is none {
    result == moves.size - 1
  }

  var walk = Walk(), latest: Int? = none
  for at, move in moves {
    invariant identical(walk, replay(moves[..at])) and is_latest(moves[..at], latest)

    invariant if at > 0 and replay(moves[..at - 1]).refusal(moves[at - 1]) is none {
      latest == at - 1
    }

    proof replay_carries_on(moves[..at], move, moves[..at + 1])
    if walk.make(move) is none { latest = at }
  }

  latest
}

// The move at that place was made, and nothing after it has changed the walk.
spec fn is_latest(moves: [Move], place: Int?) -> Bool {
  at = place else return identical(replay(moves), Walk())
  0 <= at < moves.size
    and replay(moves[..at]).refusal(moves[at]) is none
    and identical(replay(moves), after(replay(moves[..at]), moves[at]))
}

// Only walking can be taken back. She has seen a pick's reading, and mustn't get to throw it away.
fn move_to_undo(moves: [Move]) -> Int? {
  at = try latest_made(moves)
  if moves[at] is :go(_) { at } else { none }
}

pub fn Notebook.can_undo(self) -> Bool { move_to_undo(@moves) is not none }

// Takes back her latest move, or returns false if there's none that she can take back.
pub fn Notebook.undo(edit self) -> Bool {
  spec was = replay(old @moves)
  claim result == (old self).can_undo()
  claim if not result { identical(self, old self) }

  // She's one stop back, in the very walk that her latest move was made from.
  claim if result {
    was.stops == replay(@moves).stops + [was.here]
      and identical(after(replay(@moves), :go(was.here)), was)
  }

  // It never puts a fruit back, reopens a call, or reaches another block or her record.
  claim replay(@moves).picks == was.picks and replay(@moves).call == was.call
  claim if was.call is not none { not result }
  claim identical(self, Notebook { ..old self, moves: @moves }) and @kept() == old @kept()

  at = move_to_undo(@moves) else return false

  // Whatever was refused after it goes too, or a replay might now accept it.
  @moves.truncate(at)
  true
}

// She can undo any move to a vine, and it leaves no trace, so no debrief can tell that she made it.
pub proof fn an_undone_slip_leaves_no_trace(notebook: Notebook, slip: Vine) {
  require replay(notebook.moves).refusal(:go(slip)) is none
  claim recorded(notebook, :go(slip)).can_undo()
  claim identical(undone(recorded(notebook, :go(slip))), notebook)
}

fn undone(take notebook: Notebook) -> Notebook {
  _ = notebook.undo()
  notebook
}

// This holds for any save, and so after any run of moves and Undos.
pub proof fn the_clock_counts_the_moves_that_stand(moves: [Move]) {
  claim replay(moves).time_left == 3600 - time_spent(replay(moves))

  if moves.size > 0 {
    last = moves.size - 1
    the_clock_counts_the_moves_that_stand(moves[..last])
    replay_carries_on(moves[..last], moves[last], moves)
  }
}

pub fn Notebook.move_on(edit self) {
  // A walk that's under way is never thrown away, and a revealed crop is never walked again.
  claim if replay(old @moves).call is none {
    identical(self, old self)
  } else {
    @block_number == old @block_number + 1 and @moves.is_empty() and @log == old @log
  }

  claim @kept() == old @kept()

  walk = @called() else return
  @earlier.push(walk)
  @block_number += 1
  @moves.clear()
}

// The readings in her tray. The page keeps the crop between moves, and is tested against this.
pub fn Notebook.readings(self) -> List<Brix> {
  Crop.grow(@block_number).readings_of(replay(@moves).picks)
}

// Take any two saves of one block, such as one walk at two moments, or two trainees' walks. A fruit
// in one's tray has that same reading in the other's tray, and in its debrief's crop.
pub proof fn each_fruit_has_one_value(one: Notebook, other: Notebook, fruit: Fruit) {
  require one.block_number == other.block_number
  claim if tray_reading(one, fruit) is some(reading) and tray_reading(other, fruit) is some(again) {
    again == reading
  }

  claim if tray_reading(one, fruit) is some(reading) and other.debrief() is some(debrief) {
    debrief.crop.reading(fruit) == reading
  }
}

spec fn tray_reading(notebook: Notebook, fruit: Fruit) -> Brix? {
  place = try replay(notebook.moves).picks.find(fruit)
  notebook.readings().get(place)
}

// Every pick has a reading, and her call is judged beside the average that she saw as she made it.
pub proof fn debrief_uses_the_walks_readings(notebook: Notebook) {
  claim notebook.readings().size == replay(notebook.moves).picks.size
  claim if notebook.debrief() is some(debrief) {
    debrief.own_average == brix.average_of(notebook.readings())
  }
}
