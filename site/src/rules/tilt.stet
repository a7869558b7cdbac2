// A tilt is how far a sample favors one end of a factor over the other. Tilts that are each within
// luck can still add up to a habit, which the page calls "Your leans together".
import ./balance { Finding }
import ./block { Fruit }
import ./census { Census, Comparison, compare, surplus_of_census, surplus_of_sample }
import ./zones { Canopy, Factor, Zone }

// Height isn't here, since it affects sugar only through shade.
pub const factors = [Factor.slope, Factor.edge, Factor.light]

// How many of the random samples have a total tilt that's at least as large as hers.
pub fn count_as_tilted(comparison: Comparison) -> Size {
  claim result
    == comparison.random.count(other => tilt_of_census(other) >= tilt_of_census(comparison.own))

  hers = total_tilt(comparison.own)
  comparison.random.count(other => total_tilt(other) >= hers)
}

fn total_tilt(counted: Census) -> Int {
  claim result == tilt_of_census(counted)

  var total = 0
  for factor in factors {
    [first, _, last] = factor.zones()
    total += (counted.tally(last).surplus() - counted.tally(first).surplus()).abs()
  }

  total
}

// The end zone that's further over its fair count, which needn't be the one with more picks.
pub fn favored_end(finding: Finding) -> Zone? {
  (first, last) = (finding.tallies[0], finding.tallies[2])
  toward_last = last.surplus() - first.surplus()
  if toward_last == 0 { return none }
  if toward_last > 0 { last.part } else { first.part }
}

// A census's total tilt, as README.md defines it, in 2,304ths of a fruit.
pub spec fn tilt_of_census(counted: Census) -> Int {
  (surplus_of_census(counted, :foot) - surplus_of_census(counted, :top)).abs()
    + (surplus_of_census(counted, :outer) - surplus_of_census(counted, :inner)).abs()
    + (surplus_of_census(counted, :shade) - surplus_of_census(counted, :sun)).abs()
}

pub spec fn tilt_of_sample(canopy: Canopy, sample: [Fruit]) -> Int {
  (surplus_of_sample(canopy, :foot, sample) - surplus_of_sample(canopy, :top, sample)).abs()
    + (surplus_of_sample(canopy, :outer, sample) - surplus_of_sample(canopy, :inner, sample)).abs()
    + (surplus_of_sample(canopy, :shade, sample) - surplus_of_sample(canopy, :sun, sample)).abs()
}

// She's said to favor the end that's further over its fair count, and neither in a tie.
pub proof fn favored_end_is_further_over(
  canopy: Canopy,
  factor: Factor,
  picks: [Fruit],
  samples: [List<Fruit>],
) {
  spec named = favored_end(balance.examine(compare(canopy, picks, samples), factor))
  spec first = factor.zones()[0]
  spec last = factor.zones()[2]
  spec at_first = surplus_of_sample(canopy, first, picks)
  spec at_last = surplus_of_sample(canopy, last, picks)
  claim if at_first > at_last { named == first }
  claim if at_first < at_last { named == last }
  claim if at_first == at_last { named is none }
}
