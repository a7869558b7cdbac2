// Adds up a sample's leans, since several that are each within luck can still be a habit together.
import ./balance { Finding }
import ./block { Fruit, fruit_count }
import ./zones { Canopy, Factor, Zone }

// Height isn't here, since it affects sugar only through shade.
pub const factors = [Factor.slope, Factor.edge, Factor.light]

// How many of the random samples have a total tilt that's at least as large as hers.
pub fn count_as_tilted(canopy: Canopy, picks: [Fruit], samples: [List<Fruit>]) -> Size {
  claim result == samples.count(sample => total_tilt(canopy, sample) >= total_tilt(canopy, picks))

  crop_leads = factors.map(factor => lead(canopy, factor, block.all_fruit()))
  own_tilt = sum_of_tilts(canopy, crop_leads, picks)
  samples.count(sample => sum_of_tilts(canopy, crop_leads, sample) >= own_tilt)
}

// A tilt is how far a sample's lead is from its share of the crop's. It's multiplied by the crop's
// size to keep it whole.
fn sum_of_tilts(canopy: Canopy, crop_leads: [Int], sample: [Fruit]) -> Int {
  proved require crop_leads == factors.map(factor => lead(canopy, factor, block.all_fruit()))
  claim result == total_tilt(canopy, sample)

  var total = 0
  for i, factor in factors {
    total += (lead(canopy, factor, sample) * fruit_count - sample.size * crop_leads[i]).abs()
  }

  total
}

// How many more fruit are from the factor's last zone than from its first.
fn lead(canopy: Canopy, factor: Factor, sample: [Fruit]) -> Int {
  [first, _, last] = factor.zones()
  canopy.count_in(sample, last) - canopy.count_in(sample, first)
}

// The end zone that's further over its fair count, which needn't be the one with more picks.
pub fn favored_end(finding: Finding) -> Zone? {
  (first, last) = (finding.tallies[0], finding.tallies[2])
  toward_last = last.surplus(finding.sample_size()) - first.surplus(finding.sample_size())
  if toward_last == 0 { return none }
  if toward_last > 0 { last.zone } else { first.zone }
}

// A sample's total tilt, as README.md defines it, in 2,304ths of a fruit.
pub spec fn total_tilt(canopy: Canopy, sample: [Fruit]) -> Int {
  (over_share(canopy, :foot, sample) - over_share(canopy, :top, sample)).abs()
    + (over_share(canopy, :outer, sample) - over_share(canopy, :inner, sample)).abs()
    + (over_share(canopy, :shade, sample) - over_share(canopy, :sun, sample)).abs()
}

spec fn over_share(canopy: Canopy, zone: Zone, sample: [Fruit]) -> Int {
  canopy.count_in(sample, zone) * 2304 - sample.size * canopy.count_in(block.all_fruit(), zone)
}

// She's said to favor the end that's further over its fair count, and neither if they're level.
pub proof fn favored_end_is_further_over(
  canopy: Canopy,
  factor: Factor,
  picks: [Fruit],
  samples: [List<Fruit>],
) {
  spec named = favored_end(balance.examine(canopy, factor, picks, samples))
  spec first = factor.zones()[0]
  spec last = factor.zones()[2]
  claim if over_share(canopy, first, picks) > over_share(canopy, last, picks) { named == first }
  claim if over_share(canopy, first, picks) < over_share(canopy, last, picks) { named == last }
  claim if over_share(canopy, first, picks) == over_share(canopy, last, picks) { named is none }
}
