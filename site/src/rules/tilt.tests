import ./crop { Crop }
import ./lottery
import ./walks { Plan }

fn as_tilted_on(number: Int, picks: [Fruit]) -> Size {
  count_as_tilted(
    compare(Crop.grow(number).canopy, picks, lottery.draw_samples(number, picks.size))
  )
}

test "the same picks are compared with each block's own shade and random samples" {
  picks = Plan.small_tilts.picks()
  expect [1, 5, 7, 8].map(number => as_tilted_on(number, picks)) == [2, 7, 11, 10]
  expect as_tilted_on(1, picks.map(fruit => block.vine_of(fruit).fruit()[0])) == 0
}

test "a random sample that's exactly as tilted counts in the trainee's favor" {
  picks = Plan.small_tilts.picks()
  expect count_as_tilted(compare(Crop.grow(1).canopy, picks, [picks])) == 1
}

fn favored_on_slope(foot: Size, middle: Size, top: Size) -> Zone? {
  all = block.all_fruit()
  picks = all[0..foot] + all[72..72 + middle] + all[192..192 + top]
  favored_end(balance.examine(compare(Crop.grow(1).canopy, picks, []), :slope))
}

// The top is larger than the foot, so she can pick more there and still favor the foot.
test favored_on_slope {
  4, 12, 14 => :top
  9, 11, 10 => :foot
  7, 8, 9   => none
}
