// Counts fruit by zone and by level. Habits are judged from these counts alone, for one tray or a
// pool of them.
import ./block { Fruit, fruit_count }
import ./levels { Level }
import ./lottery { sample_count }
import ./zones { Canopy, Zone }

// Her count in one part of the crop, which is a zone or a level. `fair` is that part's exact fair
// count, which is multiplied by the crop's size to keep it whole.
pub data Tally<Part> { part: Part, picked: Int, fair: Int }

// How far the count is over its fair count, multiplied in the same way.
pub fn Tally.surplus(self) -> Int { @picked * fruit_count - @fair }

// The number of picks that would match the part's share of the crop.
pub fn Tally.fair_count(self) -> F64 { F64(@fair) / F64(fruit_count) }

// The part's fair count over all the fruit that was picked.
pub fn Tally.share(self, sample_size: Int) -> F64 { F64(@fair) / F64(sample_size * fruit_count) }

// The first two lists are in the order of the zones' table, and the last in that of the levels'.
pub type Census { picked: List<Int>, fair: List<Int>, by_level: List<Int> }
  where picked.size == 12 and fair.size == 12 and by_level.size == 3

pub fn Census.tally(self, zone: Zone) -> Tally<Zone> {
  Tally { part: zone, picked: @picked[Int(zone)], fair: @fair[Int(zone)] }
}

pub fn Census.picked_at(self, level: Level) -> Int { @by_level[Int(level)] }

// Her census, and those of the random samples that it's set beside.
pub data Comparison { own: Census, random: List<Census> }

pub fn compare(canopy: Canopy, picks: [Fruit], samples: [List<Fruit>]) -> Comparison {
  claim is_census_of(result.own, canopy, picks)
  claim result.random.size == samples.size
  claim every i, sample in samples { is_census_of(result.random[i], canopy, sample) }

  in_crop = count_zones(canopy, block.all_fruit())
  Comparison {
    own: take_census(canopy, in_crop, picks),
    random: samples.map(sample => take_census(canopy, in_crop, sample)),
  }
}

// A zone's count less its fair count, in 2,304ths of a fruit. Like each measure of a habit, it has
// two specs. `_of_census` goes by the counts of a tray or a pool, and `_of_sample` by the fruit.
pub spec fn surplus_of_census(counted: Census, zone: Zone) -> Int {
  counted.tally(zone).picked * 2304 - counted.tally(zone).fair
}

pub spec fn surplus_of_sample(canopy: Canopy, zone: Zone, sample: [Fruit]) -> Int {
  canopy.count_in(sample, zone) * 2304 - sample.size * canopy.count_in(block.all_fruit(), zone)
}

pub spec fn is_census_of(census: Census, canopy: Canopy, sample: [Fruit]) -> Bool {
  every zone: Zone {
    census.tally(zone).picked == canopy.count_in(sample, zone)
      and census.tally(zone).fair == sample.size * canopy.count_in(block.all_fruit(), zone)
  } and every level: Level { census.picked_at(level) == level.count_in(sample) }
}

fn take_census(canopy: Canopy, in_crop: [Int], sample: [Fruit]) -> Census {
  Census {
    picked: count_zones(canopy, sample),
    fair: in_crop.map(count => sample.size * count),
    by_level: Level.all.map(level => Int(level.count_in(sample))),
  }
}

fn count_zones(canopy: Canopy, sample: [Fruit]) -> List<Int> {
  Zone.all.map(zone => Int(canopy.count_in(sample, zone)))
}

// Adds up several trays. The first random record pools each one's first random sample, and so on.
pub fn pool(trays: [Comparison]) -> Comparison {
  require every tray in trays { tray.random.size == sample_count }
  claim is_sum_of(result.own, trays.map(tray => tray.own))
  claim result.random.size == 1000
  claim every i in 0..1000 {
    is_sum_of(result.random[i], trays.map(tray => tray.random[i]))
  }

  Comparison {
    own: add_up(trays.map(tray => tray.own)),
    random: List.filled_by(sample_count, i => add_up(trays.map(tray => tray.random[i]))),
  }
}

pub spec fn is_sum_of(total: Census, parts: [Census]) -> Bool {
  every zone: Zone {
    total.tally(zone).picked == parts.sum(part => part.tally(zone).picked)
      and total.tally(zone).fair == parts.sum(part => part.tally(zone).fair)
  }
    and every level: Level {
      total.picked_at(level) == parts.sum(part => part.picked_at(level))
    }
}

fn add_up(parts: [Census]) -> Census {
  claim is_sum_of(result, parts)

  Census {
    picked: Zone.all.map(zone => parts.sum(part => part.tally(zone).picked)),
    fair: Zone.all.map(zone => parts.sum(part => part.tally(zone).fair)),
    by_level: Level.all.map(level => parts.sum(part => part.picked_at(level))),
  }
}
