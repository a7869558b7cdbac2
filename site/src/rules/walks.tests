// Three walks that take one fruit at each stop, for the tests of her record.
import ./block { Fruit, Vine }
import ./notebook { Notebook }
import ./walk { Call }

// C leans a little to the top and the edge, D takes one token fruit from the foot, and E is fair.
// The last stops after E's first fruit.
pub type Plan = c | d | e | start_of_e

// Each leg is a row, and the vines in it that she stops at.
pub fn Plan.legs(self) -> List<(Int, List<Int>)> {
  match self {
    :c => [
      (1, [1, 3, 6, 7, 8, 9, 10, 11, 12]),
      (3, [12, 11, 10, 9, 8, 7, 1]),
      (7, [2, 4, 5, 6, 7, 8, 10, 11, 12]),
      (8, [11, 10, 9, 7, 4]),
    ]
    :d => [
      (1, [3, 4, 5, 6, 7, 8, 9, 10, 11, 12]),
      (2, [11, 10, 9, 8, 7, 6, 5, 4]),
      (4, [4, 5, 6, 7, 8, 9, 10]),
      (5, [10, 8, 7, 6, 5]),
    ]
    :e => [
      (1, [1, 3, 5, 6, 8, 10, 12]),
      (4, [12, 11, 10, 9, 8, 7, 6, 5, 4, 3, 2, 1]),
      (6, [3, 4]),
      (7, [1, 2, 5, 6, 8, 9, 10, 11, 12]),
    ]
    :start_of_e => [(1, [1])]
  }
}

pub fn Plan.picks(self) -> List<Fruit> {
  var picks = List<Fruit>()
  for (row, vines) in @legs() {
    for vine in vines {
      picks.push(Vine { row: row - 1, bay: vine - 1 }.fruit()[(picks.size + 1) * 7 % 24])
    }
  }

  picks
}

// She takes each walk on the next block, and is left at the last one's debrief.
pub fn take_walks(edit notebook: Notebook, plans: [Plan], call: Call = :unready) {
  for plan in plans {
    notebook.move_on()
    for fruit in plan.picks() {
      _ = notebook.record(:go(block.vine_of(fruit)))
      expect notebook.record(:pick(fruit)) is none
    }

    expect notebook.record(:call(call)) is none
  }
}

pub fn after_walks(plans: [Plan], call: Call = :unready) -> Notebook {
  var notebook = Notebook {}
  take_walks(edit notebook, plans, call: call)
  notebook
}
