// Tells habit from luck, by asking how often a random sample is as lopsided as the trainee's.
import ./block { Fruit, fruit_count }
import ./walk { tray_size }
import ./zones { Canopy, Factor, Zone }

// These are numbers of random samples, out of the thousand.
pub const habit_limit = 10
pub const doubtful_limit = 50

pub table Verdict | label: Str {
  luck            | "Within luck"
  doubtful        | "Doubtful"
  habit           | "Habit"
}

pub data Tally { key zone: Zone, picked: Size, in_crop: Size }

// A verdict can only be had from a Finding, and only this module can make one. So whatever shows a
// verdict has the counts and shares of all the factor's zones to show with it.
pub type Finding {
  pub readonly factor: Factor,
  pub readonly tallies: List<Tally>,
  // How many of the random samples were at least as lopsided. If a full tray left out a zone, those
  // are the ones that left it out too.
  pub readonly as_lopsided: Size,
}
  claim @tallies.size == 3 and every i in 0..3 { @tallies[i].zone == @factor.zones()[i] }

pub fn examine(canopy: Canopy, factor: Factor, picks: [Fruit], samples: [List<Fruit>]) -> Finding {
  claim result.factor == factor
  claim every tally in result.tallies {
    tally.picked == picks.count(fruit => canopy.zone_of(fruit, factor) == tally.zone)
      and tally.in_crop == canopy.count_in(block.all_fruit(), tally.zone)
  }

  // No pick is left out of the counts, or counted twice.
  claim result.sample_size() == picks.size

  // A zone is said to be left out just when a full tray has an empty one. The zone that's named is
  // empty, and the number that's quoted is of the random samples in which it's empty too.
  claim (result.left_out() is not none)
    == (picks.size == 30 and any tally in result.tallies { tally.picked == 0 })
  claim if result.left_out() is some(empty) {
    empty.zone.factor == factor
      and canopy.count_in(picks, empty.zone) == 0
      and result.as_lopsided == samples.count(sample => canopy.count_in(sample, empty.zone) == 0)
  }

  tallies = factor.zones().map(zone => Tally {
    zone,
    picked: canopy.count_in(picks, zone),
    in_crop: canopy.count_in(block.all_fruit(), zone),
  })

  as_lopsided = if left_out_of(tallies) is some(empty) {
    samples.count(sample => canopy.count_in(sample, empty.zone) == 0)
  } else {
    own_gap = widest_gap(canopy, tallies, picks)
    samples.count(sample => widest_gap(canopy, tallies, sample) >= own_gap)
  }

  Finding { factor, tallies, as_lopsided }
}

// The first zone that a full tray has no fruit from. The widest gap can't judge such a tray, since
// luck hardly ever empties a small zone, but far more often makes as wide a gap in a large one.
fn left_out_of(tallies: [Tally]) -> Tally? {
  if tallies.sum(tally => tally.picked) != tray_size { return none }
  tallies.first_where(tally => tally.picked == 0)
}

// How lopsided a sample is: the furthest that any zone's count is from its share.
fn widest_gap(canopy: Canopy, tallies: [Tally], sample: [Fruit]) -> Int {
  var widest = 0
  for tally in tallies {
    recounted = Tally { ..tally, picked: canopy.count_in(sample, tally.zone) }
    widest = max(widest, recounted.surplus(sample.size).abs())
  }

  widest
}

// How far the count is over its share. It's multiplied by the crop's size to keep it whole.
fn Tally.surplus(self, sample_size: Int) -> Int { @picked * fruit_count - sample_size * @in_crop }

pub fn Tally.share(self) -> F64 { F64(@in_crop) / F64(fruit_count) }

pub fn Finding.sample_size(self) -> Int { @tallies.sum(tally => tally.picked) }

// The number of picks that would match the zone's share of the crop.
pub fn Finding.fair_count(self, tally: Tally) -> F64 { tally.share() * F64(@sample_size()) }

pub fn Finding.furthest_off(self) -> Tally {
  size = @sample_size()
  @tallies.max_by(tally => tally.surplus(size).abs()) else panic("a factor has three zones")
}

pub fn Finding.left_out(self) -> Tally? { left_out_of(@tallies) }

pub fn Finding.verdict(self) -> Verdict {
  if @left_out() is not none or @as_lopsided <= habit_limit { return :habit }
  if @as_lopsided <= doubtful_limit { :doubtful } else { :luck }
}
