// Tells habit from luck, by asking how often a random sample is as lopsided as the trainee's.
import ./block { Fruit, fruit_count }
import ./zones { Canopy, Factor, Zone }

// These are numbers of random samples, out of the thousand.
pub const habit_limit = 10
pub const doubtful_limit = 50

// A tray with this many fruit has to have some from every zone. It's the fewest that can pass, and
// picking that many by lot misses even the smallest zone only three times in a thousand.
pub const covering_size = 20

pub table Verdict | label: Str {
  luck            | "Within luck"
  doubtful        | "Doubtful"
  habit           | "Habit"
}

pub data Tally { key zone: Zone, picked: Size, in_crop: Size }

// A verdict can only be had from a Finding, and only this module can make one. So whatever shows a
// verdict has the counts and shares of all the factor's zones to show with it.
pub type Finding {
  pub readonly factor: Factor,
  pub readonly tallies: List<Tally>,
  // How many of the random samples were at least as lopsided. If she left out a zone, those are the
  // ones that left it out too.
  pub readonly as_lopsided: Size,
}
  claim @tallies.size == 3 and every i in 0..3 { @tallies[i].zone == @factor.zones()[i] }

pub fn examine(canopy: Canopy, factor: Factor, picks: [Fruit], samples: [List<Fruit>]) -> Finding {
  claim result.factor == factor
  claim every tally in result.tallies {
    tally.picked == picks.count(fruit => canopy.zone_of(fruit, factor) == tally.zone)
      and tally.in_crop == canopy.count_in(block.all_fruit(), tally.zone)
  }

  // No pick is left out of the counts, or counted twice.
  claim result.sample_size() == picks.size

  // A zone is said to be left out just when a tray of 20 or more has an empty one. The zone that's
  // named is empty, and the number that's quoted is of the random samples in which it's empty too.
  claim (result.left_out() is not none)
    == (picks.size >= 20 and any tally in result.tallies { tally.picked == 0 })
  claim if result.left_out() is some(empty) {
    empty.zone.factor == factor
      and canopy.count_in(picks, empty.zone) == 0
      and result.as_lopsided == samples.count(sample => canopy.count_in(sample, empty.zone) == 0)
  }

  // Otherwise that number is of the random samples that were at least as lopsided.
  claim if result.left_out() is none {
    result.as_lopsided
      == samples.count(sample => lean(canopy, factor, sample) >= lean(canopy, factor, picks))
  }

  tallies = factor.zones().map(zone => Tally {
    zone,
    picked: canopy.count_in(picks, zone),
    in_crop: canopy.count_in(block.all_fruit(), zone),
  })

  prove tallies.sum(tally => tally.picked) == picks.size by {
    zones.counts_add_up(canopy, factor, picks)
  }

  as_lopsided = if left_out_of(tallies) is some(empty) {
    samples.count(sample => canopy.count_in(sample, empty.zone) == 0)
  } else {
    count_as_lopsided(canopy, tallies, picks, samples)
  }

  Finding { factor, tallies, as_lopsided }
}

fn count_as_lopsided(
  canopy: Canopy,
  tallies: [Tally],
  picks: [Fruit],
  samples: [List<Fruit>],
) -> Size {
  claim every factor: Factor {
    if has_shares_of(tallies, canopy, factor) {
      result == samples.count(sample => lean(canopy, factor, sample) >= lean(canopy, factor, picks))
    }
  }

  own_gap = widest_gap(canopy, tallies, picks)
  samples.count(sample => widest_gap(canopy, tallies, sample) >= own_gap)
}

spec fn has_shares_of(tallies: [Tally], canopy: Canopy, factor: Factor) -> Bool {
  tallies.size == 3 and every i in 0..3 {
    tallies[i].zone == factor.zones()[i]
      and tallies[i].in_crop == canopy.count_in(block.all_fruit(), tallies[i].zone)
  }
}

// How lopsided a sample is, as README.md defines it, in 2,304ths of a fruit.
spec fn lean(canopy: Canopy, factor: Factor, sample: [Fruit]) -> Int {
  three = factor.zones()
  max(
    off_share(canopy, three[0], sample),
    max(off_share(canopy, three[1], sample), off_share(canopy, three[2], sample)),
  )
}

spec fn off_share(canopy: Canopy, zone: Zone, sample: [Fruit]) -> Int {
  fair = sample.size * canopy.count_in(block.all_fruit(), zone)
  (canopy.count_in(sample, zone) * 2304 - fair).abs()
}

// The first zone that a large tray has no fruit from. The widest gap can't judge such a tray, since
// luck hardly ever empties a small zone, but far more often makes as wide a gap in a large one.
fn left_out_of(tallies: [Tally]) -> Tally? {
  if tallies.sum(tally => tally.picked) < covering_size { return none }
  tallies.first_where(tally => tally.picked == 0)
}

// How lopsided a sample is: the furthest that any zone's count is from its share.
fn widest_gap(canopy: Canopy, tallies: [Tally], sample: [Fruit]) -> Int {
  claim every factor: Factor {
    if has_shares_of(tallies, canopy, factor) { result == lean(canopy, factor, sample) }
  }

  var widest = 0
  for at, tally in tallies {
    invariant if every known in tallies {
      known.in_crop == canopy.count_in(block.all_fruit(), known.zone)
    } {
      (every i in 0..at { off_share(canopy, tallies[i].zone, sample) <= widest })
        and (widest == 0 or any i in 0..at { off_share(canopy, tallies[i].zone, sample) == widest })
    }

    recounted = Tally { ..tally, picked: canopy.count_in(sample, tally.zone) }
    widest = max(widest, recounted.surplus(sample.size).abs())
  }

  widest
}

// How far the count is over its share. It's multiplied by the crop's size to keep it whole.
pub fn Tally.surplus(self, sample_size: Int) -> Int {
  @picked * fruit_count - sample_size * @in_crop
}

pub fn Tally.share(self) -> F64 { F64(@in_crop) / F64(fruit_count) }

pub fn Finding.sample_size(self) -> Int { @tallies.sum(tally => tally.picked) }

// The number of picks that would match the zone's share of the crop.
pub fn Finding.fair_count(self, tally: Tally) -> F64 { tally.share() * F64(@sample_size()) }

pub fn Finding.furthest_off(self) -> Tally {
  claim @tallies.has(result)
  claim every tally in @tallies {
    tally.surplus(@sample_size()).abs() <= result.surplus(@sample_size()).abs()
  }

  size = @sample_size()
  @tallies.max_by(tally => tally.surplus(size).abs()) else panic("a factor has three zones")
}

pub fn Finding.left_out(self) -> Tally? { left_out_of(@tallies) }

pub fn Finding.verdict(self) -> Verdict {
  claim (result == :habit) == (@left_out() is not none or @as_lopsided <= 10)
  claim (result == :luck) == (@left_out() is none and @as_lopsided > 50)

  if @left_out() is not none or @as_lopsided <= habit_limit { return :habit }
  if @as_lopsided <= doubtful_limit { :doubtful } else { :luck }
}

// Nobody is accused while a more lopsided tray is let off, unless she left out a zone.
pub proof fn fairer_is_never_judged_worse(
  canopy: Canopy,
  factor: Factor,
  fairer: [Fruit],
  other: [Fruit],
  samples: [List<Fruit>],
) {
  require lean(canopy, factor, fairer) <= lean(canopy, factor, other)

  spec hers = examine(canopy, factor, fairer, samples)
  spec theirs = examine(canopy, factor, other, samples)
  claim if hers.left_out() is none and hers.verdict() == :habit { theirs.verdict() == :habit }
  claim if hers.left_out() is none and theirs.verdict() == :luck { hers.verdict() == :luck }
}
