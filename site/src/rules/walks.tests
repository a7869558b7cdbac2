// The walks that tests take, whether through the rules or on the page.
import ./block { Fruit, Vine }
import ./notebook { Notebook }
import ./walk { Call }

pub type Plan =
  // It's spread over every zone.
  | fair
  // It's just the first pick of `fair`.
  | one_fruit
  // It's fair, and stops ten short of a full tray.
  | twenty_fruit
  // She takes the six lowest fruit from each of the five vines nearest the gate.
  | lazy
  // She goes up row 2, down row 4 and up row 8, which is fair.
  | three_rows
  // The same with row 7 looks just as fair, but like row 2 it's one vine in from the edge.
  | one_vine_in
  // It's well spread over thirty vines, except that none is at the foot.
  | no_foot
  // She takes one token fruit from the foot.
  | token_foot
  // She favors the top and the edge, though neither by enough to be a habit on its own.
  | small_tilts
  // She keeps to the lowest vine of each slope zone.
  | lowest_vines
  // The same, with vine 5 in place of vine 9, leaves out the top.
  | lowest_but_no_top
  // She favors the upper vines of the slope zones.
  | upper_vines
  // She favors them too, but so little that one tray passes.
  | mildly_upper
  // She takes as many from the lower vines as from the upper.
  | even_levels

// Each leg is a row, and the vines in it that she takes a fruit from.
fn Plan.legs(self) -> List<(Int, List<Int>)> {
  match self {
    :fair => [
      (1, [1, 3, 5, 6, 8, 10, 12]),
      (4, [12, 11, 10, 9, 8, 7, 6, 5, 4, 3, 2, 1]),
      (6, [3, 4]),
      (7, [1, 2, 5, 6, 8, 9, 10, 11, 12]),
    ]
    :one_fruit => [(1, [1])]
    :twenty_fruit => [
      (2, [1, 3, 5, 7, 9, 11]),
      (4, [12, 11, 10, 9, 7, 6, 5, 4, 3, 2]),
      (8, [2, 5, 8, 10]),
    ]
    :lazy => [(1, List.filled_by(30, earlier => 1 + earlier / 6))]
    :three_rows => three_rows_ending_in(8)
    :one_vine_in => three_rows_ending_in(7)
    :no_foot => [
      (1, [4, 5, 6, 7, 8, 9, 10, 11, 12]),
      (2, [11, 10, 9, 8, 7, 6, 5, 4]),
      (4, [4, 5, 6, 7, 8, 9, 10]),
      (5, [10, 8, 7, 6, 5, 4]),
    ]
    :token_foot => [
      (1, [3, 4, 5, 6, 7, 8, 9, 10, 11, 12]),
      (2, [11, 10, 9, 8, 7, 6, 5, 4]),
      (4, [4, 5, 6, 7, 8, 9, 10]),
      (5, [10, 8, 7, 6, 5]),
    ]
    :small_tilts => [
      (1, [1, 3, 6, 7, 8, 9, 10, 11, 12]),
      (3, [12, 11, 10, 9, 8, 7, 1]),
      (7, [2, 4, 5, 6, 7, 8, 10, 11, 12]),
      (8, [11, 10, 9, 7, 4]),
    ]
    :lowest_vines => handfuls_ending_at(9)
    :lowest_but_no_top => handfuls_ending_at(5)
    :upper_vines => [
      (1, [2, 3, 6, 7, 8, 11, 12]),
      (3, [12, 11, 8, 7, 6, 3, 2]),
      (6, [3, 6, 7, 8, 9, 10, 11, 12]),
      (7, [12, 11, 10, 8, 7, 6, 3, 2]),
    ]
    :mildly_upper => [
      (1, [1, 2, 3, 8, 11, 12]),
      (3, [12, 11, 10, 8, 7, 6, 3, 2, 1]),
      (6, [2, 3, 6, 8, 9, 10, 11, 12]),
      (7, [11, 10, 8, 7, 5, 3, 2]),
    ]
    :even_levels => [
      (1, [2, 3, 4, 9, 10]),
      (3, [12, 11, 10, 8, 7, 6, 3, 1]),
      (5, [1, 2, 4, 6, 7, 9, 10, 11]),
      (7, [12, 10, 9, 8, 7, 6, 4, 3, 2]),
    ]
  }
}

fn three_rows_ending_in(last_row: Int) -> List<(Int, List<Int>)> {
  [
    (2, [1, 2, 3, 4, 6, 7, 8, 10, 11, 12]),
    (4, [12, 11, 9, 8, 7, 6, 5, 3, 2, 1]),
    (last_row, [1, 2, 4, 5, 6, 7, 9, 10, 11, 12]),
  ]
}

// She crosses rows 1 to 5 at vine 1, comes back at vine 4, and crosses them again at the last vine.
fn handfuls_ending_at(last_vine: Int) -> List<(Int, List<Int>)> {
  var legs = List<(Int, List<Int>)>()
  for i, count in [2, 1, 2, 1, 2] { legs.push((1 + i, List.filled(count, 1))) }
  for i, count in [2, 2, 2, 4, 2] { legs.push((5 - i, List.filled(count, 4))) }
  for i, count in [1, 4, 2, 2, 1] { legs.push((1 + i, List.filled(count, last_vine))) }
  legs
}

// Where on its vine she takes a fruit, after so many earlier picks. Unless she's lazy, she starts
// at fruit 1 or fruit 8, and counts on seven each time.
fn Plan.place_after(self, earlier: Int) -> Int {
  match self {
    :lazy => earlier % 6
    :lowest_vines | :lowest_but_no_top | :upper_vines | :mildly_upper | :even_levels =>
      earlier * 7 % 24
    else => (7 + earlier * 7) % 24
  }
}

pub fn Plan.picks(self) -> List<Fruit> {
  var picks = List<Fruit>()
  for (row, vines) in @legs() {
    for vine in vines {
      picks.push(Vine { row: row - 1, bay: vine - 1 }.fruit()[@place_after(picks.size)])
    }
  }

  picks
}

pub fn Plan.times(self, count: Size) -> List<Plan> { List.filled(count, self) }

// She takes each walk on the next block, and is left at the last one's debrief.
pub fn take_walks(edit notebook: Notebook, plans: [Plan], call: Call = :unready) {
  for plan in plans {
    notebook.move_on()
    for fruit in plan.picks() {
      _ = notebook.make(:go(block.vine_of(fruit)))
      expect notebook.make(:pick(fruit)) is none
    }

    expect notebook.make(:call(call)) is none
  }
}

pub fn after_walks(plans: [Plan], call: Call = :unready) -> Notebook {
  var notebook = Notebook {}
  take_walks(edit notebook, plans, call: call)
  notebook
}
