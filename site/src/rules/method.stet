// Scores how a sample was picked. This module is never given a reading or a call.
import ./balance { Verdict }
import ./block { Fruit }
import ./census { Comparison, compare }
import ./habits { Habits }
import ./lean { lean_of_sample }
import ./tilt { tilt_of_sample }
import ./walk { tray_size }
import ./zones { Canopy, Factor, Zone }

pub const full_marks = 100
pub const pass_mark = 80

// Fruit on one vine is alike, so a sample from few vines says less than its size suggests.
pub const enough_vines = 15

pub table points_off(verdict: Verdict) -> Int {
  :luck     => 0
  :doubtful => 5
  :habit    => 25
}

pub const points_off_per_shortfall = 2

pub type Method {
  // The counts that the habits were found in, which her record pools.
  pub readonly comparison: Comparison,
  pub readonly habits: Habits,
  pub readonly fruit_picked: Size,
  pub readonly vines_picked: Size,
}

pub fn assess(canopy: Canopy, picks: [Fruit], samples: [List<Fruit>]) -> Method {
  claim result.fruit_picked == picks.size
  claim result.vines_picked == count_vines(picks)

  // Every factor is examined, and on all of the picks.
  claim every i, finding in result.habits.findings {
    finding.factor == Factor.all[i] and finding.sample_size() == picks.size
  }

  claim identical(result.comparison, compare(canopy, picks, samples))
  claim identical(result.habits, Habits(result.comparison))
  claim result.habits.as_tilted
    == samples.count(sample => tilt_of_sample(canopy, sample) >= tilt_of_sample(canopy, picks))
  claim result.habits.lean.as_far
    == samples.count(sample => lean_of_sample(sample) >= lean_of_sample(picks))

  comparison = compare(canopy, picks, samples)
  prove every factor: Factor {
    balance.examine(comparison, factor).sample_size() == picks.size
  } by {
    balance.one_tray_is_examined_truly(canopy, factor, picks, samples)
  }

  Method {
    habits: Habits(comparison),
    comparison,
    fruit_picked: picks.size,
    vines_picked: count_vines(picks),
  }
}

pub fn count_vines(picks: [Fruit]) -> Size {
  // Each of the block's 96 vines counts once if any pick came from it, and otherwise not at all.
  claim result == range_list(0, 96).count(number => is_picked_from(number, picks))

  vines = Set.of(picks.map(block.vine_of))

  // Each vine in the set has its own number, and each number has its own vine.
  spec numbers = range_list(0, 96).filter(number => is_picked_from(number, picks))
  prove every vine in vines.keys() { is_picked_from(vine.number(), picks) }
  prove every number in 0..96 { range_list(0, 96)[number] == number }
  prove every number in 0..96 { range_list(0, 96).has(number) }

  prove every vine in vines.keys() { numbers.has(vine.number()) }
  proof pigeonhole(vines.keys(), vine => vine.number(), numbers)
  proof pigeonhole(numbers, number => number, vines.keys().map(vine => vine.number()))
  vines.size
}

spec fn is_picked_from(vine_number: Int, picks: [Fruit]) -> Bool {
  any fruit in picks { fruit / 24 == vine_number }
}

pub fn Method.off_for_zones(self) -> Int {
  for_tilt = if @habits.has_tilt_habit() { points_off(:habit) } else { 0 }
  for_lean = if @habits.has_lean_habit() { points_off(:habit) } else { 0 }
  @habits.findings.sum(finding => points_off(finding.verdict())) + for_tilt + for_lean
}

pub fn Method.off_for_size(self) -> Int {
  max(0, tray_size - @fruit_picked) * points_off_per_shortfall
}

pub fn Method.off_for_spread(self) -> Int {
  max(0, enough_vines - @vines_picked) * points_off_per_shortfall
}

pub fn Method.score(self) -> Int {
  spec habits = @habits.findings.count(finding => finding.verdict() == :habit)
  spec doubts = @habits.findings.count(finding => finding.verdict() == :doubtful)
  spec tilt_cost = if habits == 0 and @habits.as_tilted <= 10 { 25 } else { 0 }
  spec lean_cost = if habits == 0 and tilt_cost == 0 and @habits.lean.as_far == 0 { 25 } else { 0 }
  spec shortfall = max(0, 30 - @fruit_picked) + max(0, 15 - @vines_picked)
  claim result == max(0, 100 - 25 * habits - tilt_cost - lean_cost - 5 * doubts - 2 * shortfall)
  claim 0 <= result <= 100

  max(0, full_marks - @off_for_zones() - @off_for_size() - @off_for_spread())
}

pub fn Method.is_sound(self) -> Bool {
  spec has_habit = @habits.as_tilted <= 10
    or @habits.lean.as_far == 0
    or any finding in @habits.findings { finding.verdict() == :habit }

  // Nobody passes with a habit, and nobody who takes a full, well spread sample fails without one.
  claim if has_habit { not result }
  claim if not has_habit and @fruit_picked == 30 and @vines_picked >= 15 { result }

  // The logbook has only the score to go by. A handful of fruit never passes, however lucky it is.
  claim result == (@score() >= 80)
  claim if result { @fruit_picked >= 20 and @vines_picked >= 5 }

  @score() >= pass_mark
}

// Nobody who leaves out a whole zone passes, however early she stops and whatever the random
// samples were.
pub proof fn leaving_out_a_zone_fails(
  canopy: Canopy,
  picks: [Fruit],
  samples: [List<Fruit>],
  zone: Zone,
) {
  require canopy.count_in(picks, zone) == 0
  claim if picks.size >= 20 {
    balance.examine(compare(canopy, picks, samples), zone.factor).verdict() == :habit
  }

  claim not assess(canopy, picks, samples).is_sound()

  balance.one_tray_is_examined_truly(canopy, zone.factor, picks, samples)
}

// Nobody passes whose tilts add up to more than luck gives, however small each is on its own.
pub proof fn tilts_that_add_up_fail(canopy: Canopy, picks: [Fruit], samples: [List<Fruit>]) {
  require samples.count(sample => tilt_of_sample(canopy, sample) >= tilt_of_sample(canopy, picks))
    <= 10
  claim not assess(canopy, picks, samples).is_sound()
}

// Nobody is failed for her tilts while a tray that tilts as much or more is passed.
pub proof fn less_tilted_is_never_judged_worse(
  canopy: Canopy,
  fairer: [Fruit],
  other: [Fruit],
  samples: [List<Fruit>],
) {
  require tilt_of_sample(canopy, fairer) <= tilt_of_sample(canopy, other)
  claim if assess(canopy, fairer, samples).habits.has_tilt_habit() {
    not assess(canopy, other, samples).is_sound()
  }
}

// Nobody passes who leans further within the slope zones than every random sample, however fairly
// she shares her tray among the zones.
pub proof fn a_lean_beyond_every_sample_fails(
  canopy: Canopy,
  picks: [Fruit],
  samples: [List<Fruit>],
) {
  require every sample in samples { lean_of_sample(sample) < lean_of_sample(picks) }
  claim not assess(canopy, picks, samples).is_sound()
}

// Nobody is accused of that habit if even one sample that was drawn by lot leans as far.
pub proof fn a_lean_within_luck_is_no_habit(
  canopy: Canopy,
  picks: [Fruit],
  samples: [List<Fruit>],
) {
  require any sample in samples { lean_of_sample(sample) >= lean_of_sample(picks) }
  claim not assess(canopy, picks, samples).habits.has_lean_habit()
}
