fn walk_of(moves: [Move]) -> Walk {
  var walk = Walk()
  for move in moves {
    refusal = walk.make(move)
    expect refusal is none
  }

  walk
}

test "walking and picking take the time that they should" {
  // Fruit 648 is the lowest on this vine.
  walk = walk_of([:go(Vine { row: 2, bay: 3 }), :pick(648), :pick(655), :pick(664)])
  expect walk.time_left == 3600 - (2 * 40 + 3 * 20) - 30 - 60 - 120
  expect walk.picks == [648, 655, 664]
  expect walk.stops == [block.gate, Vine { row: 2, bay: 3 }]
}

test "a fruit is still gone after she walks away and comes back" {
  walk = walk_of([:pick(3), :go(Vine { row: 0, bay: 1 }), :go(block.gate)])
  expect walk.refusal(:pick(3)) == :already_picked
  expect walk.refusal(:pick(4)) is none
  expect walk.refusal(:pick(24)) == :out_of_reach
}

test "the tray holds thirty" {
  var moves = List.filled_by(30, fruit => Move.pick(fruit))
  moves.insert(24, :go(Vine { row: 0, bay: 1 }))
  walk = walk_of(moves)
  expect walk.refusal(:pick(30)) == :tray_full and not walk.can_pick_more()
}

test "someone who only wanders is stopped while there's still time for one low fruit" {
  var walk = Walk()
  for step in 1..1000 { _ = walk.make(:go(Vine { row: 0, bay: step % 2 })) }
  expect walk.time_left == 40 and walk.here == block.gate
  expect walk.refusal(:pick(7)) == :no_time
  expect walk.refusal(:pick(0)) is none
}

test "a call needs a sample, and ends the walk" {
  expect Walk().refusal(:call(:ready)) == :tray_empty
  walk = walk_of([:pick(0), :call(:ready)])
  expect walk.refusal(each(Move.pick(1), Move.call(:unready))) == :already_called
}

test "a walk that leaves just the time for a low fruit is accepted, and so is that pick" {
  var walk = Walk { time_left: 90 }
  expect walk.refusal(:go(Vine { row: 2, bay: 0 })) == :no_time
  for move in [Move.go(Vine { row: 1, bay: 1 }), Move.pick(312)] { _ = walk.make(move) }
  expect walk.picks == [312] and walk.time_left == 0
  expect walk.refusal(:call(:ready)) is none
}

test "with this vine's low fruit gone, there's more to pick only if she can reach the next one's" {
  picks = block.all_fruit()[..7]
  expect Walk { picks, time_left: 50 }.can_pick_more()
  expect not Walk { picks, time_left: 40 }.can_pick_more()
}
