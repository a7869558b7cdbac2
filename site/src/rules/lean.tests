import ./crop { Crop }
import ./lottery
import ./walks { Plan }

fn lean_on(number: Int, plan: Plan) -> Lean {
  Lean(compare(Crop.grow(number).canopy, plan.picks(), lottery.draw_samples(number, 30)))
}

fn counts(lean: Lean) -> List<Int> { lean.tallies().map(tally => tally.picked) }

test "a lean has each level's count, share and fair count, and the side that she favored" {
  (lowest, upper, even) =
    (lean_on(1, :lowest_vines), lean_on(1, :upper_vines), lean_on(1, :even_levels))
  expect counts(lowest) == [30, 0, 0] and lowest.favored() == :lower
  expect counts(upper) == [3, 7, 20] and upper.favored() == :upper
  expect counts(even) == [12, 6, 12] and even.favored() is none
  expect upper.tallies().map(tally => tally.fair_count()) == [12.5, 5.0, 12.5]
  expect upper.tallies().map(tally => tally.share(30).to_fixed(3)) == ["0.417", "0.167", "0.417"]
}

test "the same picks are compared with each block's own random samples" {
  expect lean_on(1, :upper_vines).as_far == 1 and lean_on(3, :upper_vines).as_far == 0
  expect lean_on(1, :even_levels).as_far == 1000
}

test "a random sample that leans exactly as far, either way, counts in the trainee's favor" {
  // Fruit 0 to 23 are on a lower vine, 24 to 47 on a middle one, and 48 to 71 on an upper one.
  samples: List<List<Fruit>> = [[2, 3, 25], [48, 49, 25], [0, 1, 48], [24, 25, 26]]
  expect Lean(compare(Crop.grow(1).canopy, [0, 1, 24], samples)).as_far == 2
}
