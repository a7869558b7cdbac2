const second_vine = Vine { row: 0, bay: 1 }

test "Undo goes back as far as her latest pick, and never past a call" {
  var notebook = Notebook { moves: [:go(second_vine), :pick(24), :go(block.gate)] }
  expect notebook.undo() and notebook.moves == [:go(second_vine), :pick(24)]
  expect not notebook.undo() and notebook.moves == [:go(second_vine), :pick(24)]

  for move in [Move.go(block.gate), Move.call(:ready)] { _ = notebook.make(move) }
  expect not notebook.undo() and notebook.kept()[0].stops == [0, 1, 0]
  notebook.move_on()
  expect not notebook.undo() and notebook.block_number == 2
}

test "a refused move in an edited save is neither undone nor brought to life" {
  // Fruit 0 is out of reach from the second vine, but wouldn't be once she's back at the gate.
  var notebook = Notebook { moves: [:go(second_vine), :go(second_vine), :pick(0)] }
  expect notebook.undo() and notebook.moves == []

  expect not Notebook { moves: [:pick(0), :go(block.gate)] }.can_undo()
  expect not Notebook { moves: [:pick(0), :call(:ready), :go(second_vine)] }.can_undo()
}

type Step = walk_to(Vine) | pick_here(u8) | undo

test "any run of walking, picking and undoing agrees with a stack of the walks that she has had" (
  steps: List<Step>,
) {
  var notebook = Notebook {}, walk = Walk(), since_pick = List<Walk>()
  for step in steps {
    match step {
      :walk_to(vine) => {
        before = copy walk
        if walk.make(:go(vine)) is none { since_pick.push(before) }
        _ = notebook.make(:go(vine))
      }
      :pick_here(place) => {
        fruit = walk.here.fruit()[place % 24]
        if walk.make(:pick(fruit)) is none { since_pick.clear() }
        _ = notebook.make(:pick(fruit))
      }
      :undo => {
        expect notebook.undo() == not since_pick.is_empty()
        if since_pick.pop() is some(before) { walk = before }
      }
    }

    expect replay(notebook.moves) == walk and notebook.can_undo() == not since_pick.is_empty()
  }
}
