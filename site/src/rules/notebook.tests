test "an edited save can't break the rules" {
  walk = replay([:pick(0), :pick(0), :pick(900), :call(:ready), :pick(1), :call(:unready)])
  expect walk.picks == [0] and walk.call == :ready
}

test "calling twice logs once, and moving on twice skips no block" {
  var notebook = Notebook {}
  for move in [Move.pick(0), Move.call(:ready), Move.call(:unready)] { _ = notebook.record(move) }
  notebook.move_on()
  notebook.move_on()
  entry = Entry { block_number: 1, fruit_picked: 1, score: 14, call: :ready, is_right: false }
  expect notebook == Notebook { block_number: 2, log: [entry] }
}

test "she isn't told to call again on a changed tray that's been called already" {
  var notebook = Notebook { moves: [:pick(0), :pick(1), :call(:unready)] }
  expect notebook.record_call(:ready, Tray { block_number: 1, picks: [0] }) == :already_called
}
