// Tells habit from luck, by asking how often a random sample is as lopsided as the trainee's.
import ./block { Fruit }
import ./census { Census, Comparison, Tally, compare, surplus_of_census, surplus_of_sample }
import ./zones { Canopy, Factor, Zone }

// These are numbers of random samples, out of the thousand.
pub const habit_limit = 10
pub const doubtful_limit = 50

// A tray with this many fruit has to have some from every zone. It's the fewest that can pass, and
// picking that many by lot misses even the smallest zone only three times in a thousand.
pub const covering_size = 20

pub table Verdict | label: Str {
  luck            | "Within luck"
  doubtful        | "Doubtful"
  habit           | "Habit"
}

// A verdict can only be had from a Finding, and only this module can make one. So whatever shows a
// verdict has the counts and shares of all the factor's zones to show with it.
pub type Finding {
  pub readonly factor: Factor,
  pub readonly tallies: List<Tally<Zone>>,
  // How many of the random samples were at least as lopsided. If she left out a zone, those are the
  // ones that left it out too.
  pub readonly as_lopsided: Size,
}
  claim @tallies.size == 3 and every i in 0..3 { @tallies[i].part == @factor.zones()[i] }

pub fn examine(comparison: Comparison, factor: Factor) -> Finding {
  claim result.factor == factor
  claim every tally in result.tallies { tally == comparison.own.tally(tally.part) }
  claim if result.left_out() is some(empty) {
    result.tallies.has(empty)
      and empty.picked == 0
      and result.as_lopsided
        == comparison.random.count(other => other.tally(empty.part).picked == 0)
  } else {
    result.as_lopsided == comparison.random.count(
      other => lopsidedness_of_census(other, factor)
        >= lopsidedness_of_census(comparison.own, factor)
    )
  }

  tallies = factor.zones().map(zone => comparison.own.tally(zone))
  as_lopsided = if left_out_of(tallies) is some(empty) {
    comparison.random.count(other => other.tally(empty.part).picked == 0)
  } else {
    hers = lopsidedness(comparison.own, factor)
    comparison.random.count(other => lopsidedness(other, factor) >= hers)
  }

  Finding { factor, tallies, as_lopsided }
}

// How lopsided a census is, as README.md defines it, in 2,304ths of a fruit.
spec fn lopsidedness_of_census(counted: Census, factor: Factor) -> Int {
  three = factor.zones()
  furthest_from_zero(
    surplus_of_census(counted, three[0]),
    surplus_of_census(counted, three[1]),
    surplus_of_census(counted, three[2]),
  )
}

spec fn lopsidedness_of_sample(canopy: Canopy, factor: Factor, sample: [Fruit]) -> Int {
  three = factor.zones()
  furthest_from_zero(
    surplus_of_sample(canopy, three[0], sample),
    surplus_of_sample(canopy, three[1], sample),
    surplus_of_sample(canopy, three[2], sample),
  )
}

spec fn furthest_from_zero(first: Int, middle: Int, last: Int) -> Int {
  max(first.abs(), max(middle.abs(), last.abs()))
}

// This is what examining comes to for one tray, in terms of its fruit.
pub proof fn one_tray_is_examined_truly(
  canopy: Canopy,
  factor: Factor,
  picks: [Fruit],
  samples: [List<Fruit>],
) {
  spec finding = examine(compare(canopy, picks, samples), factor)
  claim every tally in finding.tallies {
    tally.picked == picks.count(fruit => canopy.zone_of(fruit, factor) == tally.part)
      and tally.fair == picks.size * canopy.count_in(block.all_fruit(), tally.part)
  }

  // No pick is left out of the counts, or counted twice.
  claim finding.sample_size() == picks.size

  // A zone is said to be left out just when a tray of 20 or more has an empty one. The zone that's
  // named is empty, and the number that's quoted is of the random samples in which it's empty too.
  claim (finding.left_out() is not none)
    == (picks.size >= 20 and any tally in finding.tallies { tally.picked == 0 })
  claim if finding.left_out() is some(empty) {
    empty.part.factor == factor
      and canopy.count_in(picks, empty.part) == 0
      and finding.as_lopsided == samples.count(sample => canopy.count_in(sample, empty.part) == 0)
  }

  // Otherwise that number is of the random samples that were at least as lopsided.
  claim if finding.left_out() is none {
    finding.as_lopsided == samples.count(
      sample => lopsidedness_of_sample(canopy, factor, sample)
        >= lopsidedness_of_sample(canopy, factor, picks)
    )
  }

  zones.counts_add_up(canopy, factor, picks)
}

// The first zone that a large tray has no fruit from. Lopsidedness can't judge such a tray, since
// luck hardly ever empties a small zone, but far more often puts a large one as far from its share.
fn left_out_of(tallies: [Tally<Zone>]) -> Tally<Zone>? {
  if tallies.sum(tally => tally.picked) < covering_size { return none }
  tallies.first_where(tally => tally.picked == 0)
}

// How lopsided a sample is: the furthest that any zone's count is from its share.
fn lopsidedness(counted: Census, factor: Factor) -> Int {
  claim result == lopsidedness_of_census(counted, factor)

  [first, middle, last] = factor.zones().map(zone => counted.tally(zone).surplus().abs())
    else panic("a factor has three zones")
  max(first, max(middle, last))
}

pub fn Finding.sample_size(self) -> Int { @tallies.sum(tally => tally.picked) }

pub fn Finding.furthest_off(self) -> Tally<Zone> {
  claim @tallies.has(result)
  claim every tally in @tallies { tally.surplus().abs() <= result.surplus().abs() }

  @tallies.max_by(tally => tally.surplus().abs()) else panic("a factor has three zones")
}

pub fn Finding.left_out(self) -> Tally<Zone>? {
  claim (result is not none)
    == (@sample_size() >= 20 and any tally in @tallies { tally.picked == 0 })

  left_out_of(@tallies)
}

pub fn Finding.verdict(self) -> Verdict {
  claim (result == :habit) == (@left_out() is not none or @as_lopsided <= 10)
  claim (result == :luck) == (@left_out() is none and @as_lopsided > 50)

  if @left_out() is not none or @as_lopsided <= habit_limit { return :habit }
  if @as_lopsided <= doubtful_limit { :doubtful } else { :luck }
}

// Nobody is accused while a more lopsided tray is let off, unless she left out a zone.
pub proof fn fairer_is_never_judged_worse(
  canopy: Canopy,
  factor: Factor,
  fairer: [Fruit],
  other: [Fruit],
  samples: [List<Fruit>],
) {
  require lopsidedness_of_sample(canopy, factor, fairer)
    <= lopsidedness_of_sample(canopy, factor, other)

  spec hers = examine(compare(canopy, fairer, samples), factor)
  spec theirs = examine(compare(canopy, other, samples), factor)
  claim if hers.left_out() is none and hers.verdict() == :habit { theirs.verdict() == :habit }
  claim if hers.left_out() is none and theirs.verdict() == :luck { hers.verdict() == :luck }

  one_tray_is_examined_truly(canopy, factor, fairer, samples)
  one_tray_is_examined_truly(canopy, factor, other, samples)
}
