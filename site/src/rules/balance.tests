import ./crop { Crop }
import ./lottery

// A sample with so many fruit from the foot, the middle and the top of the first row.
fn on_slope(foot: Size, middle: Size, top: Size) -> List<Fruit> {
  all = block.all_fruit()
  all[0..foot] + all[72..72 + middle] + all[192..192 + top]
}

fn examine_tray(canopy: Canopy, factor: Factor, picks: [Fruit], samples: [List<Fruit>]) -> Finding {
  examine(compare(canopy, picks, samples), factor)
}

fn slope_finding(picks: [Fruit]) -> Finding {
  examine_tray(Crop.grow(1).canopy, :slope, picks, lottery.draw_samples(1, picks.size))
}

test "a finding has each zone's count beside its share" {
  finding = slope_finding(on_slope(11, 1, 12))
  expect finding.tallies.map(tally => tally.picked) == [11, 1, 12]
  expect finding.tallies.map(tally => tally.fair_count().to_fixed(1)) == ["6.0", "10.0", "8.0"]
  expect finding.furthest_off().part == :mid_slope
}

test "a random sample that's exactly as lopsided counts in the trainee's favor" {
  samples = [on_slope(6, 10, 8), on_slope(6, 8, 10), on_slope(3, 12, 9), on_slope(7, 9, 8)]
  expect examine_tray(Crop.grow(1).canopy, :slope, on_slope(8, 9, 7), samples).as_lopsided == 2
}

test "the verdict changes after 10 and after 50 in a thousand" {
  finding = slope_finding([0])
  verdicts = [10, 11, 50, 51].map(as_lopsided => Finding { ..finding, as_lopsided }.verdict())
  expect verdicts == [:habit, :doubtful, :doubtful, :luck]
}

test "skipping a zone is a habit in a full tray, but two fruit prove nothing" {
  expect slope_finding(on_slope(12, 18, 0)).verdict() == :habit
  expect slope_finding(on_slope(2, 0, 0)).verdict() == :luck
  expect slope_finding(on_slope(10, 12, 8)).verdict() == :luck
}

test "on each of forty blocks, an empty foot is a habit, and a light one is luck" {
  set_time_limit(120s)
  number = each(1..=40)
  canopy = Crop.grow(number).canopy
  samples = lottery.draw_samples(number, 30)
  finding = examine_tray(canopy, :slope, on_slope(0, 17, 13), samples)
  expect finding.verdict() == :habit and finding.left_out()?.part == :foot
  expect finding.as_lopsided <= habit_limit
  expect examine_tray(canopy, :slope, on_slope(5, 14, 11), samples).verdict() == :luck
}

test "a zone that's left out is named, and compared with the samples that left it out too" {
  samples = [on_slope(0, 15, 15), on_slope(15, 15, 0), on_slope(1, 28, 1), on_slope(1, 1, 28)]
  finding = examine_tray(Crop.grow(1).canopy, :slope, on_slope(0, 25, 5), samples)
  expect finding.left_out()?.part == :foot and finding.as_lopsided == 1
}

test "an empty zone among three fruit is within luck" {
  finding = examine_tray(Crop.grow(2).canopy, :slope, on_slope(0, 2, 1), lottery.draw_samples(2, 3))
  expect finding.verdict() == :luck and finding.left_out() is none
}

test "a tray of 19 is judged by its lopsidedness, and a tray of 20 by its empty zone" {
  canopy = Crop.grow(1).canopy
  nineteen = examine_tray(canopy, :slope, on_slope(0, 11, 8), [on_slope(1, 17, 1)])
  expect nineteen.left_out() is none and nineteen.as_lopsided == 1
  twenty = examine_tray(canopy, :slope, on_slope(0, 11, 9), [on_slope(1, 18, 1)])
  expect twenty.left_out()?.part == :foot and twenty.as_lopsided == 0
}

fn ways(n: Int, k: Int) -> F64 {
  var product = 1.0
  for i in 0..k { product *= F64(n - i) / F64(i + 1) }
  product
}

// The exact chance that thirty random fruit put some slope zone at least `gap` from its share.
fn exact_chance(gap: F64) -> F64 {
  var chance = 0.0
  for foot in 0..=30 {
    for top in 0..=30 - foot {
      middle = 30 - foot - top
      gaps = [F64(foot) - 7.5, F64(middle) - 12.5, F64(top) - 10.0]
      if gaps.any(off => off.abs() >= gap) {
        chance += ways(576, foot) * ways(960, middle) * ways(768, top) / ways(2304, 30)
      }
    }
  }

  chance
}

test "the count of lopsided samples is within three standard errors of the exact chance" {
  top = each(11..=18)
  chance = exact_chance(F64(top - 10))
  foot = 7 - (top - 10) / 2
  found = slope_finding(on_slope(foot, 30 - foot - top, top)).as_lopsided
  expect (F64(found) - 1000.0 * chance).abs() <= 3.0 * (1000.0 * chance * (1.0 - chance)).sqrt()
}

test "someone who really picks by lot is seldom told that she has a habit" {
  set_time_limit(120s)
  canopy = Crop.grow(3).canopy
  samples = lottery.draw_samples(3, 30)
  var habits = 0
  for picks in lottery.draw_samples(99, 30)[..50] {
    habits += Factor.all.count(
      factor => examine_tray(canopy, factor, picks, samples).verdict() == :habit
    )
  }

  // About one of every hundred verdicts should be wrong, and these are two hundred.
  expect habits <= 5
}

// Tries every way of splitting a tray among the factor's zones, and weighs each by its chance.
fn chance_of_habit(canopy: Canopy, factor: Factor, size: Size, samples: [List<Fruit>]) -> F64 {
  [first, second, third] = factor.zones()
      .map(zone => block.all_fruit().filter(fruit => canopy.is_in(fruit, zone)))
    else panic("a factor has three zones")

  var comparison = compare(canopy, [], samples), chance = 0.0
  for from_first in 0..=size {
    for from_second in 0..=size - from_first {
      from_third = size - from_first - from_second
      picks = first[..from_first] + second[..from_second] + third[..from_third]
      comparison.own = compare(canopy, picks, []).own
      if examine(comparison, factor).verdict() == :habit {
        chance += ways(first.size, from_first) * ways(second.size, from_second)
          * ways(third.size, from_third) / ways(2304, size)
      }
    }
  }

  chance
}

test "by exact chances, at most one verdict in a hundred finds a habit in picking by lot" {
  set_time_limit(120s)
  size = each(3, 16, 30)
  canopy = Crop.grow(2).canopy
  samples = lottery.draw_samples(2, size)
  var chance = 0.0
  for factor in Factor.all {
    chance += chance_of_habit(canopy, factor, size, samples) / 4.0
  }

  expect chance <= 0.01
}

test "an empty zone is made a habit only where luck leaves one under once in a hundred" {
  set_time_limit(120s)
  number = each(1..=40)
  canopy = Crop.grow(number).canopy
  samples = lottery.draw_samples(number, covering_size)
  for zone in Zone.all {
    expect samples.count(sample => canopy.count_in(sample, zone) == 0) < 10
  }
}
