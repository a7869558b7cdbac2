import ./crop { Crop }
import ./lottery

const tilted_picks: List<Fruit> = [
  7, 62, 141, 148, 179, 210, 217, 248, 279, 862, 821, 804, 787, 746, 729, 592,
  1775, 1806, 1837, 1868, 1875, 1906, 1961, 1968, 1999, 2270, 2253, 2212, 2171, 2106,
]

fn as_tilted_on(number: Int, picks: [Fruit]) -> Size {
  count_as_tilted(
    compare(Crop.grow(number).canopy, picks, lottery.draw_samples(number, picks.size))
  )
}

test "the same picks are compared with each block's own shade and random samples" {
  expect [1, 5, 7, 8].map(number => as_tilted_on(number, tilted_picks)) == [2, 7, 11, 10]
  expect as_tilted_on(1, tilted_picks.map(fruit => block.vine_of(fruit).fruit()[0])) == 0
}

test "a random sample that's exactly as tilted counts in the trainee's favor" {
  expect count_as_tilted(compare(Crop.grow(1).canopy, tilted_picks, [tilted_picks])) == 1
}

fn favored_on_slope(foot: Size, middle: Size, top: Size) -> Zone? {
  all = block.all_fruit()
  picks = all[0..foot] + all[72..72 + middle] + all[192..192 + top]
  favored_end(balance.examine(compare(Crop.grow(1).canopy, picks, []), :slope))
}

// The top is larger than the foot, so she can pick more there and still favor the foot.
test favored_on_slope {
  4, 12, 14 => :top
  9, 11, 10 => :foot
  7, 8, 9   => none
}
