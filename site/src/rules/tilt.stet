// Adds up a sample's leans, since several that are each within luck can still be a habit together.
import ./block { Fruit }
import ./zones { Canopy, Zone }

// A sample's total tilt, as README.md defines it, in 2,304ths of a fruit.
pub spec fn total_tilt(canopy: Canopy, sample: [Fruit]) -> Int {
  (over_share(canopy, :foot, sample) - over_share(canopy, :top, sample)).abs()
    + (over_share(canopy, :outer, sample) - over_share(canopy, :inner, sample)).abs()
    + (over_share(canopy, :shade, sample) - over_share(canopy, :sun, sample)).abs()
}

spec fn over_share(canopy: Canopy, zone: Zone, sample: [Fruit]) -> Int {
  canopy.count_in(sample, zone) * 2304 - sample.size * canopy.count_in(block.all_fruit(), zone)
}
