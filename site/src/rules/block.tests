test "every fruit hangs on exactly one vine" {
  expect all_vines().flat_map(vine => vine.fruit()) == all_fruit()
  for vine in all_vines() { expect vine.fruit().all(fruit => vine_of(fruit) == vine) }
}

test "the distance from the edge is to the nearest of the four sides" {
  expect Vine { row: 1, bay: 5 }.distance_from_edge() == 1
  expect Vine { row: 7, bay: 5 }.distance_from_edge() == 0
  expect Vine { row: 3, bay: 2 }.distance_from_edge() == 2
  expect Vine { row: 4, bay: 10 }.distance_from_edge() == 1
}

test "a corner vine has two neighbors" {
  expect gate.neighbor(:uphill) == Vine { row: 0, bay: 1 }
  expect gate.neighbor(:next_row) == Vine { row: 1, bay: 0 }
  expect gate.neighbor(:downhill) is none and gate.neighbor(:previous_row) is none

  far_corner = Vine { row: 7, bay: 11 }
  expect far_corner.neighbor(:uphill) is none and far_corner.neighbor(:next_row) is none
}
