// A lean is how far a sample favors the lower or the upper vines within the slope zones.
import ./block { Fruit }
import ./census { Census, Comparison, Tally, compare }
import ./levels { Level }
import ./zones { Canopy }

// As with a Finding, only this module can make one. So whatever names the habit has all three
// levels' counts and shares to show with it.
pub type Lean {
  own: Census,
  // How many of the random samples lean at least as far, either way.
  pub readonly as_far: Size,
}

pub fn Lean.new(comparison: Comparison) -> Lean {
  claim every level: Level { result.picked_at(level) == comparison.own.picked_at(level) }
  claim result.as_far
    == comparison.random.count(other => lean_of_census(other) >= lean_of_census(comparison.own))

  hers = toward_upper(comparison.own).abs()
  Lean {
    own: comparison.own,
    as_far: comparison.random.count(other => toward_upper(other).abs() >= hers),
  }
}

fn toward_upper(counted: Census) -> Int { counted.picked_at(:upper) - counted.picked_at(:lower) }

// A census's lean, as README.md defines it.
pub spec fn lean_of_census(counted: Census) -> Int {
  (counted.picked_at(:lower) - counted.picked_at(:upper)).abs()
}

pub spec fn lean_of_sample(sample: [Fruit]) -> Int {
  (Level.lower.count_in(sample) - Level.upper.count_in(sample)).abs()
}

fn Lean.picked_at(self, level: Level) -> Int { @own.picked_at(level) }

fn Lean.sample_size(self) -> Int {
  @picked_at(:lower) + @picked_at(:middle) + @picked_at(:upper)
}

pub fn Lean.tallies(self) -> List<Tally<Level>> {
  claim result.size == 3
  claim every i, tally in result {
    tally.part == Level.all[i] and tally.picked == @picked_at(tally.part)
  }

  // Every block has the same plan, so a level's share is the same in a pool as in a tray.
  Level.all.map(level => Tally {
    part: level,
    picked: @picked_at(level),
    fair: @sample_size() * level.fruit().size,
  })
}

pub fn Lean.favored(self) -> Level? {
  claim (result == :lower) == (@picked_at(:lower) > @picked_at(:upper))
  claim (result == :upper) == (@picked_at(:upper) > @picked_at(:lower))
  claim result != :middle

  if toward_upper(@own) == 0 { return none }
  if toward_upper(@own) > 0 { :upper } else { :lower }
}

// This is what a lean comes to for one tray, in terms of its fruit.
pub proof fn one_tray_is_measured_truly(canopy: Canopy, picks: [Fruit], samples: [List<Fruit>]) {
  spec found = Lean(compare(canopy, picks, samples))
  claim every level: Level { found.picked_at(level) == level.count_in(picks) }
  claim found.sample_size() == picks.size
  claim found.as_far == samples.count(sample => lean_of_sample(sample) >= lean_of_sample(picks))

  levels.counts_add_up(picks)
}
