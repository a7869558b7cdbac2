// Walks that several tests take.
import ./block { Fruit, Vine }
import ./notebook { Notebook }
import ./walk { Call }

// C tilts a little to the top and the edge, D takes one token fruit from the foot, and E is fair.
// F keeps to the lowest vine of each slope zone, G favors the upper vines, H does so mildly, and J
// favors neither.
pub type Plan = c | d | e | start_of_e | f | f_without_top | g | h | j

// Each leg is a row, and the vines in it that she takes a fruit from.
pub fn Plan.legs(self) -> List<(Int, List<Int>)> {
  match self {
    :c => [
      (1, [1, 3, 6, 7, 8, 9, 10, 11, 12]),
      (3, [12, 11, 10, 9, 8, 7, 1]),
      (7, [2, 4, 5, 6, 7, 8, 10, 11, 12]),
      (8, [11, 10, 9, 7, 4]),
    ]
    :d => [
      (1, [3, 4, 5, 6, 7, 8, 9, 10, 11, 12]),
      (2, [11, 10, 9, 8, 7, 6, 5, 4]),
      (4, [4, 5, 6, 7, 8, 9, 10]),
      (5, [10, 8, 7, 6, 5]),
    ]
    :e => [
      (1, [1, 3, 5, 6, 8, 10, 12]),
      (4, [12, 11, 10, 9, 8, 7, 6, 5, 4, 3, 2, 1]),
      (6, [3, 4]),
      (7, [1, 2, 5, 6, 8, 9, 10, 11, 12]),
    ]
    :start_of_e => [(1, [1])]
    :f => handfuls_ending_at(9)
    :f_without_top => handfuls_ending_at(5)
    :g => [
      (1, [2, 3, 6, 7, 8, 11, 12]),
      (3, [12, 11, 8, 7, 6, 3, 2]),
      (6, [3, 6, 7, 8, 9, 10, 11, 12]),
      (7, [12, 11, 10, 8, 7, 6, 3, 2]),
    ]
    :h => [
      (1, [1, 2, 3, 8, 11, 12]),
      (3, [12, 11, 10, 8, 7, 6, 3, 2, 1]),
      (6, [2, 3, 6, 8, 9, 10, 11, 12]),
      (7, [11, 10, 8, 7, 5, 3, 2]),
    ]
    :j => [
      (1, [2, 3, 4, 9, 10]),
      (3, [12, 11, 10, 8, 7, 6, 3, 1]),
      (5, [1, 2, 4, 6, 7, 9, 10, 11]),
      (7, [12, 10, 9, 8, 7, 6, 4, 3, 2]),
    ]
  }
}

// She crosses rows 1 to 5 at vine 1, comes back at vine 4, and crosses them again at the last vine.
fn handfuls_ending_at(last_vine: Int) -> List<(Int, List<Int>)> {
  var legs = List<(Int, List<Int>)>()
  for i, count in [2, 1, 2, 1, 2] { legs.push((1 + i, List.filled(count, 1))) }
  for i, count in [2, 2, 2, 4, 2] { legs.push((5 - i, List.filled(count, 4))) }
  for i, count in [1, 4, 2, 2, 1] { legs.push((1 + i, List.filled(count, last_vine))) }
  legs
}

// Her first pick is fruit 8 or fruit 1, and she counts on seven each time.
fn Plan.first_place(self) -> Int {
  if self is :c | :d | :e | :start_of_e { 7 } else { 0 }
}

pub fn Plan.picks(self) -> List<Fruit> {
  var picks = List<Fruit>()
  for (row, vines) in @legs() {
    for vine in vines {
      place = (@first_place() + picks.size * 7) % 24
      picks.push(Vine { row: row - 1, bay: vine - 1 }.fruit()[place])
    }
  }

  picks
}

// She takes each walk on the next block, and is left at the last one's debrief.
pub fn take_walks(edit notebook: Notebook, plans: [Plan], call: Call = :unready) {
  for plan in plans {
    notebook.move_on()
    for fruit in plan.picks() {
      _ = notebook.record(:go(block.vine_of(fruit)))
      expect notebook.record(:pick(fruit)) is none
    }

    expect notebook.record(:call(call)) is none
  }
}

pub fn after_walks(plans: [Plan], call: Call = :unready) -> Notebook {
  var notebook = Notebook {}
  take_walks(edit notebook, plans, call: call)
  notebook
}
