test "calling twice logs once, and moving on twice skips no block" {
  var notebook = Notebook {}
  for move in [Move.pick(0), Move.call(:ready), Move.call(:unready)] { _ = notebook.make(move) }
  notebook.move_on()
  notebook.move_on()
  entry = Entry { block_number: 1, fruit_picked: 1, score: 14, call: :ready, is_right: false }
  walk = Kept { block_number: 1, stops: [0], picks: [0], call: :ready }
  expect notebook == Notebook { block_number: 2, log: [entry], earlier: [walk] }
}

test "she isn't told to call again on a changed tray that's been called already" {
  var notebook = Notebook { moves: [:pick(0), :pick(1), :call(:unready)] }
  expect notebook.make_call(:ready, Tray { block_number: 1, picks: [0] })
    == :by_walk(:already_called)
}

test "a walk is kept from the moment that it's called, with its route, and reads back" {
  var notebook = Notebook {}
  far = Vine { row: 7, bay: 11 }
  for move in [Move.pick(3), Move.go(far), Move.pick(2303)] { _ = notebook.make(move) }
  expect notebook.kept() == []

  _ = notebook.make(:call(:unready))
  walk = Kept { block_number: 1, stops: [0, 95], picks: [3, 2303], call: :unready }
  expect notebook.kept() == [walk] and walk.route() == [block.gate, far]

  notebook.move_on()
  _ = notebook.make(:pick(0))
  expect json.decode_saved<Notebook>(json.encode(notebook)).kept() == [walk]
}

test "an old save keeps the walk whose debrief it was left at" {
  var notebook =
    json.decode_saved<Notebook>(`{"block_number":3,"moves":[{"pick":4},{"call":"ready"}],"log":[]}`)
  walk = Kept { block_number: 3, stops: [0], picks: [4], call: :ready }
  expect notebook.kept() == [walk]
  notebook.move_on()
  expect notebook.kept() == [walk]
}

fn is_readable(stops: Str, picks: Str) -> Bool {
  walk = `{"block_number":1,"call":"ready","stops":` + stops + `,"picks":` + picks + "}"
  json.try_decode<Notebook>(`{"earlier":[` + walk + "]}") is not none
}

// An edited save can't have a kept walk with no fruit, a fruit twice, or anything off the block.
test is_readable {
  "[0,95]", "[0,2303]" => true
  "[0]", "[]"          => false
  "[0]", "[5,6,5]"     => false
  "[0]", "[2304]"      => false
  "[96]", "[0]"        => false
}
