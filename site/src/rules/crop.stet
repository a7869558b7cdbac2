// Grows a block's crop. The block's number decides everything, so it's the same for everyone.
import math
import random
import ./block { Fruit, Vine, bay_count, fruit_count }
import ./brix { Average, Brix }
import ./zones { Canopy, Zone }

// The readings are private, and nothing here changes them once they've been grown.
pub type Crop { pub readonly canopy: Canopy, readings: List<Brix> }
  where readings.size == fruit_count

pub fn Crop.reading(self, fruit: Fruit) -> Brix { @readings[fruit] }

pub fn Crop.readings_of(self, sample: [Fruit]) -> List<Brix> {
  // A fruit reads the same whenever it's picked, and whatever is picked with it.
  claim result.size == sample.size and every i, fruit in sample { result[i] == @reading(fruit) }

  sample.map(fruit => @readings[fruit])
}

pub fn Crop.average_of(self, sample: [Fruit]) -> Average? {
  claim (result is none) == sample.is_empty()
  claim if result is some(average) { is_average_of(average, self, sample) }

  brix.average_of(@readings_of(sample))
}

pub spec fn is_average_of(average: Average, crop: Crop, sample: [Fruit]) -> Bool {
  average.total == sample.sum(fruit => crop.reading(fruit)) and average.count == sample.size
}

pub fn Crop.average(self) -> Average {
  claim is_average_of(result, self, block.all_fruit())

  Average { total: @readings.sum(), count: fruit_count }
}

pub fn Crop.average_in(self, zone: Zone) -> Average? {
  spec in_zone = block.all_fruit().filter(fruit => @canopy.is_in(fruit, zone))
  claim if result is some(average) {
    is_average_of(average, self, in_zone)
  } else {
    in_zone.is_empty()
  }

  @average_of(block.all_fruit().filter(fruit => @canopy.is_in(fruit, zone)))
}

pub fn Crop.grow(block_number: Int) -> Crop {
  var rng = random.stream(block_number, 0)
  season = draw_season(edit rng)
  canopy = Canopy.grow(edit rng)

  var sweetness = List<F64>()
  for vine in block.all_vines() {
    of_vine = season.effect_of(vine) + 0.18 * noise(edit rng)
    for fruit in vine.fruit() {
      of_light = season.sun_gain * sunniness(canopy.zone_of(fruit, :light))
      sweetness.push(of_vine + of_light + 0.3 * noise(edit rng))
    }
  }

  shift = season.average - math.sum(sweetness) / F64(fruit_count)
  Crop { canopy, readings: sweetness.map(degrees => to_reading(degrees + shift)) }
}

// What sets one block apart from another, in degrees Brix.
type Season { average: F64, top_gain: F64, edge_gain: F64, sun_gain: F64 }

// Every block is close to the mark, so that the way it's sampled matters. The top and the edge are
// usually sweeter, but not always, so a trainee can't learn to allow for a lopsided route.
fn draw_season(edit rng: random.Rng) -> Season {
  Season {
    average: F64(brix.ready_mark) / 10.0 + sign(edit rng, 0.5) * between(edit rng, 0.1, 0.32),
    top_gain: sign(edit rng, 0.7) * between(edit rng, 0.9, 1.5),
    edge_gain: sign(edit rng, 0.7) * between(edit rng, 0.6, 1.0),
    sun_gain: between(edit rng, 0.9, 1.3),
  }
}

fn Season.effect_of(self, vine: Vine) -> F64 {
  @top_gain * F64(vine.bay) / F64(bay_count - 1) + @edge_gain * exposure(vine.distance_from_edge())
}

table exposure(distance_from_edge: Int) -> F64 {
  0    => 1.0
  1    => 0.4
  2    => 0.1
  else => 0.0
}

table sunniness(light: Zone) -> F64 {
  :sun     => 1.0
  :dappled => 0.5
  else     => 0.0
}

fn to_reading(degrees: F64) -> Brix { (degrees * 10.0).round().to_int_clamped(0, 200) }

fn between(edit rng: random.Rng, low: F64, high: F64) -> F64 { low + (high - low) * rng.float() }

fn sign(edit rng: random.Rng, chance_of_plus: F64) -> F64 {
  if rng.float() < chance_of_plus { 1.0 } else { -1.0 }
}

// This is bell-shaped, with a standard deviation of 1. Unlike `Rng.normal`, it's promised to stay
// the same from one release of Stet to the next, so a saved walk keeps its readings.
fn noise(edit rng: random.Rng) -> F64 { (rng.float() + rng.float() + rng.float() - 1.5) * 2.0 }
