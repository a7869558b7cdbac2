// A call is made only on the tray that she saw, which another tab may have changed since.
part of notebook

// What a call is made on.
pub data Tray { block_number: Int, picks: List<Fruit> }

// Only the notebook can tell that a tray changed. Any other refusal is the walk's.
pub type CallRefusal = tray_changed | by_walk(Refusal)

// Writes down a call that she chose while she was looking at the tray `seen`.
pub fn Notebook.make_call(edit self, call: Call, seen: Tray) -> CallRefusal? {
  // A call, which is final, never covers any fruit or block but those that she saw.
  claim if result is none {
    @block_number == seen.block_number and replay(@moves).picks == seen.picks
  } else {
    identical(self, old self)
  }

  // She's told that the tray changed just when it did, unless it's too late to call again.
  // Otherwise it's a call like any other, wherever she has walked meanwhile.
  spec was = replay(old @moves)
  spec is_same = old @block_number == seen.block_number and was.picks == seen.picks
  claim if is_same or was.call is not none {
    result == was.refusal(:call(call)).map(reason => CallRefusal.by_walk(reason))
      and identical(self, after_move(old self, :call(call)))
  } else {
    result == :tray_changed
  }

  walk = replay(@moves)
  tray = Tray { block_number: @block_number, picks: walk.picks }
  if walk.call is none and tray != seen { return :tray_changed }
  @make(:call(call)).map(reason => CallRefusal.by_walk(reason))
}
