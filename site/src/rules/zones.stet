// The four ways of dividing a crop into zones. Nothing here knows about sugar.
import random
import ./block { Fruit, Vine, fruit_count }

// A sampler's route decides the first two, and her reach decides the others.
pub table Factor | label: Str {
  slope          | "Slope"
  edge           | "Distance from the edge"
  height         | "Height"
  light          | "Shade"
}

pub table Zone | factor: Factor | label: Str      | place: Str {
  foot         | :slope         | "Foot"          | "at the foot of the slope"
  mid_slope    | :slope         | "Mid-slope"     | "in the middle of the slope"
  top          | :slope         | "Top"           | "at the top of the slope"
  outer        | :edge          | "Edge"          | "on the edge of the block"
  second       | :edge          | "One vine in"   | "one vine in from the edge"
  inner        | :edge          | "Interior"      | "in the interior"
  low          | :height        | "Easy reach"    | "within easy reach"
  stretch      | :height        | "At a stretch"  | "at a stretch"
  ladder       | :height        | "Up the ladder" | "up the ladder"
  shade        | :light         | "Deep shade"    | "in deep shade"
  dappled      | :light         | "Dappled"       | "in dappled light"
  sun          | :light         | "Full sun"      | "in full sun"
}

pub fn Factor.zones(self) -> [Zone; 3] {
  claim every zone: Zone { result.has(zone) == (zone.factor == self) }

  match self {
    :slope => [:foot, :mid_slope, :top]
    :edge => [:outer, :second, :inner]
    :height => [:low, :stretch, :ladder]
    :light => [:shade, :dappled, :sun]
  }
}

pub fn slope_of(vine: Vine) -> Zone {
  match vine.bay {
    0..=2 => :foot
    3..=7 => :mid_slope
    else => :top
  }
}

pub fn edge_of(vine: Vine) -> Zone {
  match vine.distance_from_edge() {
    0 => :outer
    1 => :second
    else => :inner
  }
}

pub fn height_of(fruit: Fruit) -> Zone {
  match block.place_on_vine(fruit) {
    0..=6 => :low
    7..=15 => :stretch
    else => :ladder
  }
}

type Light = Zone where it.factor == :light

// All that a sampler can see of a block without testing any fruit.
pub type Canopy { lights: List<Light> } where lights.size == fruit_count

pub fn Canopy.grow(edit rng: random.Rng) -> Canopy {
  var lights = List<Light>()
  for fruit in 0..fruit_count { lights.push(light_for(height_of(fruit), rng.below(100))) }
  Canopy { lights }
}

// Low fruit is mostly under the leaves, which is how a short reach comes to bias a sample.
table light_for(height: Zone, percentile: Int) -> Light {
  :low     | 0..=69  => :shade
  :low     | 70..=94 => :dappled
  :stretch | 0..=29  => :shade
  :stretch | 30..=79 => :dappled
  :ladder  | 0..=7   => :shade
  :ladder  | 8..=34  => :dappled
  _        | _       => :sun
}

pub fn Canopy.zone_of(self, fruit: Fruit, factor: Factor) -> Zone {
  claim result.factor == factor
  claim if factor == :light { result == @lights[fruit] } else { is_on_plan(fruit, result) }

  match factor {
    :slope => slope_of(block.vine_of(fruit))
    :edge => edge_of(block.vine_of(fruit))
    :height => height_of(fruit)
    :light => @lights[fruit]
  }
}

// Where README.md puts each zone. Rows, vines and places are counted from 1, as on the page.
spec fn is_on_plan(fruit: Fruit, zone: Zone) -> Bool {
  (row, vine, place) = (fruit / 288 + 1, fruit / 24 % 12 + 1, fruit % 24 + 1)
  is_outer = row == 1 or row == 8 or vine == 1 or vine == 12
  is_inner = 3 <= row <= 6 and 3 <= vine <= 10
  match zone {
    :foot => vine <= 3
    :mid_slope => 4 <= vine <= 8
    :top => vine >= 9
    :outer => is_outer
    :second => not is_outer and not is_inner
    :inner => is_inner
    :low => place <= 7
    :stretch => 8 <= place <= 16
    :ladder => place >= 17
    :shade | :dappled | :sun => false
  }
}

pub fn Canopy.is_in(self, fruit: Fruit, zone: Zone) -> Bool { @zone_of(fruit, zone.factor) == zone }

pub fn Canopy.count_in(self, sample: [Fruit], zone: Zone) -> Size {
  sample.count(fruit => @is_in(fruit, zone))
}

// Every fruit is in just one of a factor's zones.
pub proof fn counts_add_up(canopy: Canopy, factor: Factor, sample: [Fruit]) {
  spec three = factor.zones()
  claim canopy.count_in(sample, three[0])
      + canopy.count_in(sample, three[1])
      + canopy.count_in(sample, three[2])
    == sample.size
}
