// No proof says that the generator is fair, so these measure it. Each limit comes from the chances.
import ./crop { Crop }

fn samples_of_forty_blocks() -> List<List<Fruit>> {
  var samples = List<List<Fruit>>()
  for number in 1..=40 { samples.append(draw_samples(number, 30)) }
  samples
}

test "every fruit is drawn as often as chance allows, and no more evenly than that" {
  var times = List.filled(2304, 0)
  for sample in samples_of_forty_blocks() {
    for fruit in sample { times[fruit] += 1 }
  }

  chance = 30.0 / 2304.0
  standard_error = (40_000.0 * chance * (1.0 - chance)).sqrt()
  var chi_squared = 0.0
  for count in times {
    errors = (F64(count) - 40_000.0 * chance) / standard_error
    expect errors.abs() <= 5.0
    chi_squared += errors * errors
  }

  expect (chi_squared - 2304.0).abs() <= 3.0 * F64(2 * 2304).sqrt()
}

test "no two samples are the same, in one block or in two" {
  expect Set.of(samples_of_forty_blocks().map(sample => sample.sorted())).size == 40_000
}

// The crop and its samples are both seeded by the block's number, which mustn't tie them together.
test "a block's samples favor neither its sweet fruit nor its sour" {
  number = each(1..=40)
  crop = Crop.grow(number)
  share = F64(block.all_fruit().count(fruit => crop.reading(fruit) >= 62)) / 2304.0
  sweet = draw_samples(number, 30).sum(sample => sample.count(fruit => crop.reading(fruit) >= 62))
  expect (F64(sweet) - 30_000.0 * share).abs() <= 4.0 * (30_000.0 * share * (1.0 - share)).sqrt()
}
