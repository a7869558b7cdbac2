// Measures how many full trays fail, and how many records aren't signed off, though they're picked
// by lot. That takes more trays than there's time to assess, so a quick model of README.md's rules
// judges them, and is compared with `assess` and `Record`.
import random
import ./crop { Crop }
import ./kept { Kept }
import ./lottery
import ./record { Record }

// The counts of a full tray and of its crop, or of several added up. Each list has the twelve
// zones, in the order of their table.
data Counts {
  picked: List<Int> = List.filled(12, 0),
  in_crop: List<Int> = List.filled(12, 0),
  lower_less_upper: Int = 0,
}

fn zone_counts(canopy: Canopy, sample: [Fruit]) -> List<Int> {
  var counts = List.filled(12, 0)
  for fruit in sample {
    for factor in Factor.all { counts[Int(canopy.zone_of(fruit, factor))] += 1 }
  }

  counts
}

fn count_tray(canopy: Canopy, in_crop: [Int], picks: [Fruit]) -> Counts {
  lower = picks.count(fruit => fruit / 24 % 12 + 1 is 1 | 4 | 5 | 9 | 10)
  upper = picks.count(fruit => fruit / 24 % 12 + 1 is 3 | 7 | 8 | 11 | 12)
  Counts { picked: zone_counts(canopy, picks), in_crop, lower_less_upper: lower - upper }
}

fn Counts.add(edit self, more: Counts) {
  for zone in Zone.all {
    @picked[Int(zone)] += more.picked[Int(zone)]
    @in_crop[Int(zone)] += more.in_crop[Int(zone)]
  }

  @lower_less_upper += more.lower_less_upper
}

fn Counts.surplus(self, zone: Zone) -> Int { @picked[Int(zone)] * 2304 - 30 * @in_crop[Int(zone)] }

fn Counts.lopsidedness(self, factor: Factor) -> Int {
  var furthest = 0
  for zone in Zone.all {
    if zone.factor == factor { furthest = max(furthest, @surplus(zone).abs()) }
  }

  furthest
}

fn Counts.total_tilt(self) -> Int {
  (@surplus(:foot) - @surplus(:top)).abs()
    + (@surplus(:outer) - @surplus(:inner)).abs()
    + (@surplus(:shade) - @surplus(:sun)).abs()
}

fn Counts.lean(self) -> Int { @lower_less_upper.abs() }

// The most of each measure that isn't a habit. There's a lopsidedness for each factor.
data Limits { lopsidedness: List<Int>, total_tilt: Int, lean: Int }

// At most 10 random samples reach a measure that's over the eleventh largest of theirs, and none
// reaches a lean that's over the largest.
fn limits_of(by_lot: [Counts]) -> Limits {
  Limits {
    lopsidedness: Factor.all.map(
      factor => nth_largest(11, by_lot.map(counts => counts.lopsidedness(factor)))
    ),
    total_tilt: nth_largest(11, by_lot.map(counts => counts.total_tilt())),
    lean: nth_largest(1, by_lot.map(counts => counts.lean())),
  }
}

fn nth_largest(rank: Int, values: [Int]) -> Int { values.sorted()[values.size - rank] }

fn Counts.has_habit(self, limits: Limits) -> Bool {
  @picked.has(0)
    or Factor.all.any(factor => @lopsidedness(factor) > limits.lopsidedness[Int(factor)])
    or @total_tilt() > limits.total_tilt
    or @lean() > limits.lean
}

const trays_per_block = 20_000

fn percent_failed(number: Int, trays: Int) -> F64 {
  canopy = Crop.grow(number).canopy
  all_fruit = block.all_fruit()
  in_crop = zone_counts(canopy, all_fruit)
  samples = lottery.draw_samples(number, 30)
  limits = limits_of(samples.map(sample => count_tray(canopy, in_crop, sample)))

  // The crop and the random samples come from streams 0 and 1.
  var rng = random.stream(number, 2), failed = 0
  for tray in 0..trays {
    picks = rng.sample(all_fruit, 30)
    has_habit = count_tray(canopy, in_crop, picks).has_habit(limits)
    if has_habit { failed += 1 }
    if tray < 25 or (has_habit and failed <= 25) {
      expect assess(canopy, picks, samples).is_sound() == not has_habit
    }
  }

  100.0 * F64(failed) / F64(trays)
}

fn is_within_three_errors(found: F64, percent: F64, trays: Int) -> Bool {
  (found - percent).abs() <= 3.0 * (percent * (100.0 - percent) / F64(trays)).sqrt()
}

test "on blocks 1 to 12, 4.1% of the full trays that are picked by lot fail" {
  set_time_limit(120s)

  // These are from this model, with four million trays a block.
  percents = [5.15, 4.08, 3.25, 4.53, 4.73, 4.97, 4.04, 3.07, 4.26, 4.48, 3.82, 3.28]
  var overall = 0.0
  for i, percent in percents {
    found = percent_failed(i + 1, trays_per_block)
    expect is_within_three_errors(found, percent, trays_per_block)
    overall += found / 12.0
  }

  expect is_within_three_errors(overall, 4.1, 12 * trays_per_block)
}

data ModelBlock { number: Int, canopy: Canopy, in_crop: List<Int>, limits: Limits }

fn percent_not_signed_off(first_block: Int, records: Int) -> F64 {
  all_fruit = block.all_fruit()
  var blocks = List<ModelBlock>(), random_records = List.filled(1000, Counts {})
  for number in first_block..first_block + 5 {
    canopy = Crop.grow(number).canopy
    in_crop = zone_counts(canopy, all_fruit)
    samples = lottery.draw_samples(number, 30).map(sample => count_tray(canopy, in_crop, sample))
    for i, counts in samples { random_records[i].add(counts) }
    blocks.push(ModelBlock { number, canopy, in_crop, limits: limits_of(samples) })
  }

  limits = limits_of(random_records)
  var rng = random.stream(first_block, 3), refused = 0
  for record in 0..records {
    var pool = Counts {}, walks = List<Kept>(), sound = List<Bool>()
    for model in blocks {
      picks = rng.sample(all_fruit, 30)
      tray = count_tray(model.canopy, model.in_crop, picks)
      pool.add(tray)
      sound.push(not tray.has_habit(model.limits))
      walks.push(Kept { block_number: model.number, stops: [], picks, call: :ready })
    }

    is_signed_off =
      sound.count(is_sound => is_sound) >= 4 and sound[4] and not pool.has_habit(limits)
    if not is_signed_off { refused += 1 }
    if record < 5 or (not is_signed_off and refused <= 10) {
      expect Record(walks).is_signed_off() == is_signed_off
    }
  }

  100.0 * F64(refused) / F64(records)
}

test "on blocks 1 to 12, 9.2% of the records of five full trays by lot aren't signed off" {
  set_time_limit(120s)

  // These are for blocks 1 to 5, 2 to 6 and so on, from this model with a million records each.
  percents = [9.66, 10.51, 10.76, 8.71, 9.04, 9.08, 7.91, 8.08]
  var overall = 0.0
  for i, percent in percents {
    found = percent_not_signed_off(i + 1, 5000)
    expect is_within_three_errors(found, percent, 5000)
    overall += found / 8.0
  }

  expect is_within_three_errors(overall, 9.2, 8 * 5000)
}
