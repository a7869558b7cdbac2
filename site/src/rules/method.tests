// Measures how many full trays fail, and how many records aren't signed off, though they're picked
// by lot. That takes more trays than there's time to assess, so a quick model of README.md's rules
// judges them, and is compared with `assess` and `Record`.
import random
import ./crop { Crop }
import ./kept { Kept }
import ./lottery
import ./record { Record }

// The twelve zones' counts, in the order of their table, and then the lower less the upper vines'.
fn zone_counts(canopy: Canopy, sample: [Fruit]) -> List<Int> {
  var counts = List.filled(13, 0)
  for fruit in sample {
    vine = fruit / 24 % 12 + 1
    if vine is 1 | 4 | 5 | 9 | 10 { counts[12] += 1 } else if vine is not 2 | 6 { counts[12] -= 1 }
    for factor in Factor.all { counts[Int(canopy.zone_of(fruit, factor))] += 1 }
  }

  counts
}

// How lopsided a full tray, or a pool of them, is in each factor, then its total tilt, and then
// its lean within the slope zones.
fn measures(counts: [Int], in_crop: [Int]) -> List<Int> {
  over = List.filled_by(12, zone => counts[zone] * 2304 - 30 * in_crop[zone])
  var all = List<Int>()
  for at in 0..12 by 3 {
    all.push(max(over[at].abs(), max(over[at + 1].abs(), over[at + 2].abs())))
  }

  all.push((over[0] - over[2]).abs() + (over[3] - over[5]).abs() + (over[9] - over[11]).abs())
  all.push(counts[12].abs())
  all
}

// At most 10 random samples reach a measure that's over the eleventh largest of theirs, and none
// reaches a lean that's over the largest.
fn limits_from(measured: [List<Int>]) -> List<Int> {
  List.filled_by(6, i => measured.map(six => six[i]).sorted()[if i == 5 { 999 } else { 1000 - 11 }])
}

fn shows_habit(counts: [Int], in_crop: [Int], limits: [Int]) -> Bool {
  hers = measures(counts, in_crop)
  counts[..12].has(0) or [0, 1, 2, 3, 4, 5].any(i => hers[i] > limits[i])
}

const trays_per_block = 20_000

fn percent_failed(number: Int, trays: Int) -> F64 {
  canopy = Crop.grow(number).canopy
  all_fruit = block.all_fruit()
  in_crop = zone_counts(canopy, all_fruit)
  samples = lottery.draw_samples(number, 30)
  limits = limits_from(samples.map(sample => measures(zone_counts(canopy, sample), in_crop)))

  // The crop and the random samples come from streams 0 and 1.
  var rng = random.stream(number, 2), failed = 0
  for tray in 0..trays {
    picks = rng.sample(all_fruit, 30)
    has_habit = shows_habit(zone_counts(canopy, picks), in_crop, limits)
    if has_habit { failed += 1 }
    if tray < 25 or (has_habit and failed <= 25) {
      expect assess(canopy, picks, samples).is_sound() == not has_habit
    }
  }

  100.0 * F64(failed) / F64(trays)
}

fn is_within_three_errors(found: F64, percent: F64, trays: Int) -> Bool {
  (found - percent).abs() <= 3.0 * (percent * (100.0 - percent) / F64(trays)).sqrt()
}

test "on blocks 1 to 12, 4.1% of the full trays that are picked by lot fail" {
  set_time_limit(120s)

  // These are from this model, with four million trays a block.
  percents = [5.15, 4.08, 3.25, 4.53, 4.73, 4.97, 4.04, 3.07, 4.26, 4.48, 3.82, 3.28]
  var overall = 0.0
  for i, percent in percents {
    found = percent_failed(i + 1, trays_per_block)
    expect is_within_three_errors(found, percent, trays_per_block)
    overall += found / 12.0
  }

  expect is_within_three_errors(overall, 4.1, 12 * trays_per_block)
}

// The counts of some full trays, and those of their crops, each added up.
data Sums { counts: List<Int> = List.filled(13, 0), in_crop: List<Int> = List.filled(13, 0) }

fn Sums.add(edit self, more: Sums) {
  for at in 0..13 {
    @counts[at] += more.counts[at]
    @in_crop[at] += more.in_crop[at]
  }
}

fn limits_of(random_sums: [Sums]) -> List<Int> {
  limits_from(random_sums.map(sums => measures(sums.counts, sums.in_crop)))
}

fn Sums.has_habit(self, limits: [Int]) -> Bool { shows_habit(@counts, @in_crop, limits) }

data ModelBlock { number: Int, canopy: Canopy, in_crop: List<Int>, limits: List<Int> }

fn percent_not_signed_off(first_block: Int, records: Int) -> F64 {
  all_fruit = block.all_fruit()
  var blocks = List<ModelBlock>(), random_records = List.filled(1000, Sums {})
  for number in first_block..first_block + 5 {
    canopy = Crop.grow(number).canopy
    in_crop = zone_counts(canopy, all_fruit)
    samples = lottery.draw_samples(number, 30)
      .map(sample => Sums { counts: zone_counts(canopy, sample), in_crop })
    for i, sums in samples { random_records[i].add(sums) }
    blocks.push(ModelBlock { number, canopy, in_crop, limits: limits_of(samples) })
  }

  limits = limits_of(random_records)
  var rng = random.stream(first_block, 3), refused = 0
  for record in 0..records {
    var pool = Sums {}, walks = List<Kept>(), sound = List<Bool>()
    for model in blocks {
      picks = rng.sample(all_fruit, 30)
      tray = Sums { counts: zone_counts(model.canopy, picks), in_crop: model.in_crop }
      pool.add(tray)
      sound.push(not tray.has_habit(model.limits))
      walks.push(Kept { block_number: model.number, stops: [], picks, call: :ready })
    }

    is_signed_off =
      sound.count(is_sound => is_sound) >= 4 and sound[4] and not pool.has_habit(limits)
    if not is_signed_off { refused += 1 }
    if record < 5 or (not is_signed_off and refused <= 10) {
      expect Record(walks).is_signed_off() == is_signed_off
    }
  }

  100.0 * F64(refused) / F64(records)
}

test "on blocks 1 to 12, 9.2% of the records of five full trays by lot aren't signed off" {
  set_time_limit(120s)

  // These are for blocks 1 to 5, 2 to 6 and so on, from this model with a million records each.
  percents = [9.66, 10.51, 10.76, 8.71, 9.04, 9.08, 7.91, 8.08]
  var overall = 0.0
  for i, percent in percents {
    found = percent_not_signed_off(i + 1, 5000)
    expect is_within_three_errors(found, percent, 5000)
    overall += found / 8.0
  }

  expect is_within_three_errors(overall, 9.2, 8 * 5000)
}
