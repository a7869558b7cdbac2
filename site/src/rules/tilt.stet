// Adds up a sample's leans, since several that are each within luck can still be a habit together.
import ./balance { Finding }
import ./block { Fruit }
import ./census { Census, Comparison, compare }
import ./zones { Canopy, Factor, Zone }

// Height isn't here, since it affects sugar only through shade.
pub const factors = [Factor.slope, Factor.edge, Factor.light]

// How many of the random samples have a total tilt that's at least as large as hers.
pub fn count_as_tilted(comparison: Comparison) -> Size {
  claim result == comparison.random.count(other => tilt_of(other) >= tilt_of(comparison.own))

  own_tilt = sum_of_tilts(comparison.own)
  comparison.random.count(other => sum_of_tilts(other) >= own_tilt)
}

fn sum_of_tilts(counted: Census) -> Int {
  claim result == tilt_of(counted)

  var total = 0
  for factor in factors {
    [first, _, last] = factor.zones()
    total += (counted.tally(last).surplus() - counted.tally(first).surplus()).abs()
  }

  total
}

// The end zone that's further over its fair count, which needn't be the one with more picks.
pub fn favored_end(finding: Finding) -> Zone? {
  (first, last) = (finding.tallies[0], finding.tallies[2])
  toward_last = last.surplus() - first.surplus()
  if toward_last == 0 { return none }
  if toward_last > 0 { last.zone } else { first.zone }
}

// A census's total tilt, as README.md defines it, in 2,304ths of a fruit.
pub spec fn tilt_of(counted: Census) -> Int {
  (over_fair(counted, :foot) - over_fair(counted, :top)).abs()
    + (over_fair(counted, :outer) - over_fair(counted, :inner)).abs()
    + (over_fair(counted, :shade) - over_fair(counted, :sun)).abs()
}

spec fn over_fair(counted: Census, zone: Zone) -> Int {
  counted.tally(zone).picked * 2304 - counted.tally(zone).fair
}

// The same as `tilt_of`, for one sample.
pub spec fn total_tilt(canopy: Canopy, sample: [Fruit]) -> Int {
  (over_share(canopy, :foot, sample) - over_share(canopy, :top, sample)).abs()
    + (over_share(canopy, :outer, sample) - over_share(canopy, :inner, sample)).abs()
    + (over_share(canopy, :shade, sample) - over_share(canopy, :sun, sample)).abs()
}

spec fn over_share(canopy: Canopy, zone: Zone, sample: [Fruit]) -> Int {
  canopy.count_in(sample, zone) * 2304 - sample.size * canopy.count_in(block.all_fruit(), zone)
}

// She's said to favor the end that's further over its fair count, and neither if they're level.
pub proof fn favored_end_is_further_over(
  canopy: Canopy,
  factor: Factor,
  picks: [Fruit],
  samples: [List<Fruit>],
) {
  spec named = favored_end(balance.examine(compare(canopy, picks, samples), factor))
  spec first = factor.zones()[0]
  spec last = factor.zones()[2]
  claim if over_share(canopy, first, picks) > over_share(canopy, last, picks) { named == first }
  claim if over_share(canopy, first, picks) < over_share(canopy, last, picks) { named == last }
  claim if over_share(canopy, first, picks) == over_share(canopy, last, picks) { named is none }
}
