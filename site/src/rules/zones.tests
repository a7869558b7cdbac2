fn some_canopy() -> Canopy {
  var rng = random.new(1)
  Canopy.grow(edit rng)
}

fn sizes(factor: Factor, sample: [Fruit]) -> List<Size> {
  canopy = some_canopy()
  factor.zones().map(zone => canopy.count_in(sample, zone))
}

test "the zones have the sizes that the block's plan gives them" {
  expect sizes(:slope, block.all_fruit()) == [24 * 24, 40 * 24, 32 * 24]
  expect sizes(:edge, block.all_fruit()) == [36 * 24, 28 * 24, 32 * 24]
  expect sizes(:height, block.all_fruit()) == [96 * 7, 96 * 9, 96 * 8]
}

test "most low fruit is shaded, and most high fruit is in the sun" {
  low = sizes(:light, block.all_fruit().filter(fruit => height_of(fruit) == :low))
  high = sizes(:light, block.all_fruit().filter(fruit => height_of(fruit) == :ladder))
  expect low[0] > low[1] + low[2] and low[2] > 0
  expect high[2] > high[0] + high[1] and high[0] > 0
}
